// Runs the built daemon on real sockets, with as many sources as one may announce, with a peer that
// falls as far behind as one may, and with a link that fails.
//
// It starts in an empty folder, with the program's path in PROGRAM and a free port in PORT.
import exec
import io
import net
import streams { LineReader }
import tasks
import ./daemons { Daemon, check, join, nth_port, run_for_all_sources, start, stop }
import ./samples { long_id, long_source, max_sources, s }

fn main() {
  port = nth_port(0)
  next_port = nth_port(1)
  pass_the_most_sources(port, next_port)
  leave_a_peer_behind(port, next_port)

  link_port = nth_port(2)
  lose_a_withdrawal(port, next_port, link_port)
}

fn pass_the_most_sources(port: net.Port, next_port: net.Port) {
  // b starts late, so it gets all of a's sources at once.
  var a = start("a", port, [("b", next_port)])
  run_for_all_sources(edit a, "ANNOUNCE")
  check(a.ask("ANNOUNCE 10.9.0.1 239.1.1.1") == "ERR cache_full", "one more is refused")
  var b = start("b", next_port, [("a", port)])
  b.await_size("SOURCES", max_sources)

  run_for_all_sources(edit a, "WITHDRAW")
  b.await_size("SOURCES", 0)
  check(b.list("DROPS").is_empty(), "nothing is dropped")

  // Once b has no route toward a, it drops all that a says.
  io.save("b.routes", "# none\n")
  _ = Exec.signal(b.process, :hup, group: false)
  b.await_size("ROUTES", 0)
  run_for_all_sources(edit a, "ANNOUNCE")
  b.await_size("DROPS", max_sources)
  check(b.list("DROPS").all(line => line.contains(" a no_route ")), "each drop has its reason")
  check(b.list("SOURCES").is_empty(), "nothing is cached without a route")

  stop(edit a)
  stop(edit b)
}

// Refreshes one source for just over a megabyte, and waits until the daemon has taken it all.
fn feed_megabyte(edit daemon: Daemon, feeder: net.Conn, edit sequence: Int) {
  var text = ""
  while text.size < 1 << 20 {
    sequence += 1
    text.add("ANNOUNCE {long_id} {sequence} {long_source(0)} 90000\n")
  }

  feeder.add(text)
  daemon.await_line("SOURCES", " {sequence} ")
}

fn leave_a_peer_behind(port: net.Port, unused_port: net.Port) {
  var daemon = start("m", port, [(long_id, unused_port), ("deaf", unused_port)]), sequence = 0
  feeder = join(port, long_id)

  // What it misses before it connects, which is about 14 MB, doesn't count against it.
  for _ in 0..90_000 {
    sequence += 1
    feeder.add("WITHDRAW {long_id} {sequence} {long_source(sequence)}\n")
  }

  feed_megabyte(edit daemon, feeder, edit sequence)
  deaf = join(port, "deaf")
  daemon.await_line("PEERS", "deaf up")

  // It keeps talking, so that its session doesn't end for silence.
  for _ in 0..63 {
    deaf.add("KEEPALIVE\n")
    feed_megabyte(edit daemon, feeder, edit sequence)
  }

  check(daemon.list("PEERS") == ["{long_id} up", "deaf up"], "a peer may be 63 MB behind")

  // The sockets hold a few more megabytes than the daemon does.
  for _ in 63..80 { feed_megabyte(edit daemon, feeder, edit sequence) }
  check(daemon.list("PEERS") == ["{long_id} up", "deaf down"], "only that peer loses its session")

  again = join(port, "deaf")
  var lines = LineReader.new(512)
  withdrawals = List.filled_by(90_000, i => "WITHDRAW {long_id} {i + 1} ")
  for beginning in ["WELCOME m"]
      + withdrawals
      + ["ANNOUNCE {long_id} {sequence} ", "SOLICIT deaf 64"] {
    has_line = tasks.limit_waits(30s, () => again.next_line(edit lines))
    check(
      has_line and lines.line().starts_with(beginning),
      "it's told what it missed when it's back",
    )
  }

  stop(edit daemon)
}

// Passes lines from one end of a link to the other, up to the first that has this verb. That one is
// passed on too, unless it's to be lost.
fn pass_lines(from: net.Conn, to: net.Conn, verb: Str, loses_last: Bool = false) {
  var lines = LineReader.new(512)
  loop {
    check(tasks.limit_waits(30s, () => from.next_line(edit lines)), "{verb} is sent")
    is_last = lines.line().starts_with(verb)
    if not (is_last and loses_last) { to.add(concat([lines.line(), "\n"])) }
    if is_last { return }
  }
}

// Waits for east to dial, and carries its greeting and west's welcome. Returns both ends.
fn open_link(link: net.Conn, west_port: net.Port) -> (net.Conn, net.Conn) {
  :ok(east) = tasks.limit_waits(30s, () => link.next_client()) else panic("east didn't dial")
  west = net.connect("127.0.0.1", west_port)
  pass_lines(east, west, "HELLO")
  pass_lines(west, east, "WELCOME")
  (east, west)
}

fn lose_a_withdrawal(east_port: net.Port, west_port: net.Port, link_port: net.Port) {
  link = net.listen("127.0.0.1", link_port)
  var west = start("west", west_port, [("east", east_port)])
  var east = start("east", east_port, [("west", link_port)])

  (from_east, to_west) = open_link(link, west_port)
  check(east.ask("ANNOUNCE {s}").starts_with("OK "), "ANNOUNCE works")
  pass_lines(from_east, to_west, "ANNOUNCE")
  west.await_size("SOURCES", 1)

  check(east.ask("WITHDRAW {s}").starts_with("OK "), "WITHDRAW works")
  pass_lines(from_east, to_west, "WITHDRAW", loses_last: true)
  _ = Net.close(from_east)
  _ = Net.close(to_west)
  check(west.list("SOURCES").size == 1, "the withdrawal was lost")

  (from_east_again, to_west_again) = open_link(link, west_port)
  pass_lines(from_east_again, to_west_again, "WITHDRAW")
  west.await_size("SOURCES", 0)

  stop(edit east)
  stop(edit west)
}
