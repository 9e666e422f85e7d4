// Values that several modules' tests use.
import ./config { Config, ConfigFile, PeerInFile }
import ./rp_id { RpId }
import ./updates { HoldMs, Sequence, Source, Update }

// A time, counted from the start of a test.
pub fn at(elapsed: Duration) -> MonotonicTime { MonotonicTime.distant_past() + 1h + elapsed }

// The host 10.0.0.1, or the next few, sending to 239.1.1.1.
pub fn source(host: u16) -> Source {
  Source { address: :v4(0x0a00_0000 + u32(host)), group: :v4(0xef01_0101) }
}

pub fn announcement(
  sequence: Sequence,
  host: u16 = 1,
  hold: HoldMs = 90_000,
  originator: RpId = "far",
) -> Update {
  Update { originator, sequence, source: source(host), change: :announce(hold) }
}

pub fn withdrawal(sequence: Sequence, host: u16 = 1, originator: RpId = "far") -> Update {
  Update { originator, sequence, source: source(host), change: :withdraw }
}

// Whether the update would restore a source that the other one withdrew.
pub fn undoes(update: Update, withdrawn: Update) -> Bool {
  withdrawn.change is :withdraw
    and update.change is :announce(_)
    and update.source == withdrawn.source
    and update.sequence <= withdrawn.sequence
}

pub const secret = "a-secret-for-tests"

// The rendezvous point "m". Its peers a and b dial it, and it dials z.
pub fn test_config() -> Config {
  Config.new(ConfigFile {
    id: "m",
    operator_secret: secret,
    peers: [
      PeerInFile { id: "a", host: "127.0.0.1", port: 9001, secret },
      PeerInFile { id: "b", host: "127.0.0.1", port: 9002, secret },
      PeerInFile { id: "z", host: "127.0.0.1", port: 9026, secret },
    ],
  })
}
