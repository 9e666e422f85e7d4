// Runs built daemons whose operator clears a full cache, a half-full one, and a source that its
// originator's restart forgot.
import net
import tasks
import ./daemons { Daemon, await_sessions, check, join, nth_port, originate, start, stop }
import ./samples { hour, nth_source, s, t }

const room = 200_000

fn main() {
  port = nth_port(0)
  next_port = nth_port(1)
  clear_a_full_cache(port, next_port)
  refill_after_clearing(port, next_port)
  cure_a_forgotten_source(port, next_port)
}

// Announces a source of x for each of these numbers.
fn announcements(first: Int, count: Size) -> Text {
  List.filled_by(count, i => "ANNOUNCE x {first + i} {nth_source(first + i)} 3600000\n").join("")
}

fn start_hub(id: Literal, port: net.Port, unused_port: net.Port) -> Daemon {
  start(id, port, [("a", unused_port), ("b", unused_port)], "x a\ny a\n")
}

fn await_only_the_last_dropped(edit daemon: Daemon, last: Int) {
  daemon.await_line("DROPS", " a cache_full ANNOUNCE x {last} ")
  check(daemon.list("DROPS").size == 1, "all the others have room")
}

fn clear_a_full_cache(port: net.Port, unused_port: net.Port) {
  var daemon = start_hub("m", port, unused_port)
  a = join(port, "a")
  a.add(announcements(1, room + 1))
  await_only_the_last_dropped(edit daemon, room + 1)
  check(daemon.ask("CLEAR x") == "OK 200000", "every source is cleared")

  _ = tasks.sleep(2s)
  a.add("ANNOUNCE x 200002 {nth_source(room + 1)} 3600000\n")
  daemon.await_size("SOURCES", 1)
  check(
    daemon.list("SOURCES")[0].starts_with("x {nth_source(room + 1)} 200002 "),
    "it now has room",
  )
  stop(edit daemon)
}

// That's the most cleared entries that a tick leaves alone.
fn refill_after_clearing(port: net.Port, unused_port: net.Port) {
  var daemon = start_hub("n", port, unused_port)
  a = join(port, "a")
  a.add(announcements(1, room / 2))
  daemon.await_size("SOURCES", room / 2)
  check(daemon.ask("CLEAR x") == "OK 100000", "every source is cleared")

  a.add(announcements(room + 1, room + 1))
  await_only_the_last_dropped(edit daemon, 2 * room + 1)
  check(daemon.list("SOURCES").size == room, "the new sources have all the room")
  stop(edit daemon)
}

fn cure_a_forgotten_source(east_port: net.Port, west_port: net.Port) {
  var west = start("west", west_port, [("east", east_port)], hold_seconds: hour)
  var east = start("east", east_port, [("west", west_port)], hold_seconds: hour)
  _ = originate(edit east, "ANNOUNCE {s}")
  _ = originate(edit east, "ANNOUNCE {t}")
  west.await_size("SOURCES", 2)

  stop(edit east)
  east = start("east", east_port, [("west", west_port)], hold_seconds: hour)
  _ = originate(edit east, "ANNOUNCE {t}")
  await_sessions(edit east)
  await_sessions(edit west)
  check(west.list("SOURCES").size == 2, "west still lists both")

  check(west.ask("CLEAR east") == "OK 2", "both are cleared")
  check(west.ask("SOLICIT east") == "OK", "the request is sent")
  since = Clock.monotonic()
  west.await_line("SOURCES", "east {t} ")
  check(Clock.monotonic() - since < 7s, "west is right again within 7 seconds")
  check(west.list("SOURCES").size == 1, "the forgotten source stays away")

  stop(edit east)
  stop(edit west)
}
