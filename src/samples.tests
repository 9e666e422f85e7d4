// Values that several modules' tests use.
import ./rp_id { RpId }
import ./updates { HoldMs, Sequence, Source, Update }

// A time, counted from the start of a test.
pub fn at(elapsed: Duration) -> MonotonicTime { MonotonicTime.distant_past() + 1h + elapsed }

// The host 10.0.0.1, or the next few, sending to 239.1.1.1.
pub fn source(host: u16) -> Source {
  Source { address: :v4(0x0a00_0000 + u32(host)), group: :v4(0xef01_0101) }
}

pub fn announcement(
  sequence: Sequence,
  host: u16 = 1,
  hold: HoldMs = 90_000,
  originator: RpId = "far",
) -> Update {
  Update { originator, sequence, source: source(host), change: :announce(hold) }
}

pub fn withdrawal(sequence: Sequence, host: u16 = 1, originator: RpId = "far") -> Update {
  Update { originator, sequence, source: source(host), change: :withdraw }
}
