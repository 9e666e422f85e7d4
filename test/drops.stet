// Times 100,000 routine drops and their listing, on built daemons with 2 peers and with 300.
import net
import ./daemons { Daemon, check, join, nth_port, start, stop }
import ./samples { max_sources }

const absent_peers = 298

fn main() {
  port = nth_port(0)
  compare(port, i => "the-secret-of-peer-{i}")

  // These secrets have every size, and the second lot also begin as the sources' addresses do.
  compare(port, i => "{i}-".pad_end(16 + i % 113, 's'))
  compare(port, i => "2001:db8:1234:56-{i}-".pad_end(16 + i % 113, 's'))
}

fn announcement(i: Int) -> Text {
  address = "2001:db8:1234:5678:9abc:def0:{(1 + (i >> 8)).hex(1)}:{(1 + (i & 255)).hex(1)}"
  "ANNOUNCE x {i + 1} {address} ff3e:30:2001:db8:1234:5678:8000:1 90000\n"
}

// Returns how long it takes to drop b's lines and to list them, after so many earlier drops.
fn time_drops(edit daemon: Daemon, b: net.Conn, lines: Str, earlier: Int) -> Duration {
  since = Clock.monotonic()
  b.add(lines)
  daemon.await_line("DROPS {earlier + max_sources - 1}", " b wrong_peer ")
  listed = daemon.list("DROPS")
  elapsed = Clock.monotonic() - since
  check(
    listed.count(line => line.contains(" b wrong_peer ") and not line.contains("(secret)"))
      == max_sources,
    "each drop is listed in full",
  )
  elapsed
}

fn compare(port: net.Port, secret_of: fn(Int) -> Text) {
  next_port = nth_port(1)
  secrets = Map.of_pairs(List.filled_by(absent_peers, i => ("absent-{i}", secret_of(i))))
  ids: List<Text> = ["a", "b"] + secrets.keys()
  peers = ids.map(id => (id[..], port))
  var small = start("m", port, peers[..2], "x a\n")
  var large = start("n", next_port, peers, "x a\n", own_secrets: secrets)
  to_small = join(port, "b")
  to_large = join(next_port, "b")

  // The machine may be busy, so each gets its best of several tries.
  lines = List.filled_by(max_sources, announcement).join("")
  var few = forever, many = forever
  for earlier in 0..5 * max_sources by max_sources {
    few = min(few, time_drops(edit small, to_small, lines, earlier))
    many = min(many, time_drops(edit large, to_large, lines, earlier))
  }

  Log.line("the drops took {few} with 2 peers, and {many} with 300")
  check(many <= 2 * few, "more peers hardly slow the drops")

  to_large.add("before{secret_of(absent_peers - 1)}after\n")
  large.await_line("DROPS {5 * max_sources}", " b malformed (secret)")

  Net.close(to_small)
  Net.close(to_large)
  stop(edit small)
  stop(edit large)
}
