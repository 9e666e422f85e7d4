// Runs built daemons that catch up after a restart and after a routing loop, and the largest round.
// Their hold times are an hour, so no refresh helps them.
import exec
import io
import net
import tasks
import ./daemons { Daemon, await_sessions, check, nth_port, originate, start, stop }
import ./samples { hour, long_id, long_source, max_sources, s, t }

fn main() {
  ports = List.filled_by(3, i => nth_port(i))
  restart_at_the_end_of_a_line(ports)
  leave_a_routing_loop(ports)
  pass_the_largest_round(ports)
}

// Lets the rounds that new sessions or routes have asked for go by.
fn settle() { _ = tasks.sleep(6s) }

fn sequence_in(line: Str) -> Int {
  line.words().get(3)?.to_int() else panic("{line} has no number")
}

fn start_west(ports: [net.Port]) -> Daemon {
  start("west", ports[2], [("mid", ports[1])], "east mid\nmid mid\n", hour)
}

fn restart_at_the_end_of_a_line(ports: [net.Port]) {
  var west = start_west(ports)
  var mid = start("mid", ports[1], [("east", ports[0]), ("west", ports[2])], hold_seconds: hour)
  var east = start("east", ports[0], [("mid", ports[1])], "mid mid\nwest mid\n", hour)
  await_sessions(edit mid)
  settle()
  announced = originate(edit east, "ANNOUNCE {s}")
  west.await_line("SOURCES", "east {s} {announced} ")

  stop(edit west)
  west = start_west(ports)
  await_sessions(edit west)
  since = Clock.monotonic()
  west.await_line("SOURCES", "east {s} ")
  check(Clock.monotonic() - since < 7s, "west is right again within 7 seconds")
  check(sequence_in(west.list("SOURCES")[0]) > announced, "the source has a higher number")

  stop(edit east)
  stop(edit mid)
  stop(edit west)
}

fn route_to_p(edit daemon: Daemon, id: Literal, next_hop: Str, other_route: Str) {
  io.save("{id}.routes", "p {next_hop}\n{other_route}\n")
  _ = Exec.signal(daemon.process, :hup, group: false)
  daemon.await_line("ROUTES", "p {next_hop}")
}

fn lists_only(edit daemon: Daemon, source: Str) -> Bool {
  daemon.list("SOURCES")[..] is [line] and line.starts_with("p {source} ")
}

fn leave_a_routing_loop(ports: [net.Port]) {
  var r = start("r", ports[2], [("p", ports[0]), ("q", ports[1])], hold_seconds: hour)
  var q = start("q", ports[1], [("p", ports[0]), ("r", ports[2])], hold_seconds: hour)
  var p = start("p", ports[0], [("q", ports[1]), ("r", ports[2])], hold_seconds: hour)
  await_sessions(edit p)
  await_sessions(edit q)
  _ = originate(edit p, "ANNOUNCE {s}")
  q.await_size("SOURCES", 1)
  r.await_size("SOURCES", 1)

  route_to_p(edit q, "q", "r", "r r")
  route_to_p(edit r, "r", "q", "q q")
  settle()
  withdrawn = originate(edit p, "WITHDRAW {s}")
  announced = originate(edit p, "ANNOUNCE {t}")
  for drop in ["WITHDRAW p {withdrawn} {s}", "ANNOUNCE p {announced} {t}"] {
    q.await_line("DROPS", " p wrong_peer {drop}")
    r.await_line("DROPS", " p wrong_peer {drop}")
  }

  check(lists_only(edit q, s) and lists_only(edit r, s), "the loop leaves both wrong")
  deadline = Clock.monotonic() + 7s
  route_to_p(edit q, "q", "p", "r r")
  while not (lists_only(edit q, t) and lists_only(edit r, t)) {
    check(Clock.monotonic() < deadline, "both are right again within 7 seconds")
    _ = tasks.sleep(5ms)
  }

  stop(edit p)
  stop(edit q)
  stop(edit r)
}

fn pass_the_largest_round(ports: [net.Port]) {
  var far = start("far", ports[2], [("hub", ports[1])], "{long_id} hub\nhub hub\n", hour)
  var hub = start("hub", ports[1], [(long_id, ports[0]), ("far", ports[2])], hold_seconds: hour)
  var origin = start(long_id, ports[0], [("hub", ports[1])], hold_seconds: hour)
  await_sessions(edit hub)

  // A new session on either link would repeat this withdrawal, which would be dropped.
  _ = originate(edit hub, "WITHDRAW {s}")
  for from in 0..max_sources by 1000 {
    origin.operator.connection.add(
      List.filled_by(1000, i => "ANNOUNCE {long_source(from + i)}\n").join("")
    )
    for _ in 0..1000 {
      check(origin.operator.read_line().starts_with("OK "), "ANNOUNCE works")
    }
  }

  last = originate(edit origin, "ANNOUNCE {long_source(0)}")
  check(far.ask("SOLICIT {long_id}") == "OK", "the request is sent")
  deadline = Clock.monotonic() + 60s
  while far.list("SOURCES").count(line => sequence_in(line) > last) < max_sources {
    check(Clock.monotonic() < deadline, "the whole round arrives")
    _ = tasks.sleep(1s)
  }

  check(hub.list("PEERS") == ["{long_id} up", "far up"], "both sessions are up")
  check(origin.list("DROPS").is_empty() and far.list("DROPS").is_empty(), "no session was lost")

  stop(edit origin)
  stop(edit hub)
  stop(edit far)
}
