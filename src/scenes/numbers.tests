// Sequence numbers and the date, and updates that are dropped as `too_high`.
import server/scenarios { checkpoint, move_clock }
import ./helpers {
  Setup, announce, ask, drops, join, nth_source, originate, receive, restart, send, sources, t,
  with_daemon, withdraw,
}

test "our sequence numbers keep rising after a restart, even if the date goes back" with scenarios {
  with_daemon(() => {
    before = originate("ANNOUNCE 10.9.0.1 239.1.1.1")
    expect before > checkpoint().at * 1000 - 60_000_000
    move_clock(-24h)
    restart([])
    expect sources().is_empty()
    expect originate("WITHDRAW 10.9.0.1 239.1.1.1") == before + 1
  })
}

test "a number that's far too high is dropped, and doesn't silence its originator" with scenarios {
  with_daemon(() => {
    join(["a", "b"])
    huge = withdraw(9_223_372_036_854_775_807)
    _ = send("a", announce(1) + huge)
    expect send("b", huge) == announce(1)
    expect drops() == ["1 a too_high {huge.trim()}", "2 b wrong_peer {huge.trim()}"]
    expect sources() == ["far 10.0.0.1 239.1.1.1 1 a"]

    restart(["a", "b"])
    join(["a"])
    _ = send("a", announce(2, t))
    expect sources() == ["far 10.0.0.2 239.1.1.1 2 a"]
  })
}

const some_date = 1_800_000_000_000_000
const day_micros = 86_400_000_000

test "a number may be just a day above the date, or above the highest that was accepted"
    with scenarios {
  with_daemon(Setup { stopped_date: some_date }, () => {
    join(["a"])
    _ = send("a", announce(1_800_086_400_000_001) + announce(1_800_086_400_000_000))
    expect drops() == ["1 a too_high {announce(1_800_086_400_000_001).trim()}"]
    expect sources() == ["far 10.0.0.1 239.1.1.1 1800086400000000 a"]

    restart(["a"], ["DATE={some_date - 365 * day_micros}"])
    join(["a"])
    _ = send("a", announce(1_800_172_800_000_001, t) + announce(1_800_086_400_000_001, t))
    expect drops() == ["1 a too_high {announce(1_800_172_800_000_001, t).trim()}"]
    expect sources() == ["far 10.0.0.2 239.1.1.1 1800086400000001 a"]
    expect ask("DROPS").contains(" 2026-01-15T08:00:00")
  })
}

type Days = Int where -2 <= it <= 2
type Nudge = Int where -1 <= it <= 1

// An update is numbered about so many days above the date, or above the highest so far.
type Move =
  | update(from_date: Bool, days: Days, nudge: Nudge, is_withdrawal: Bool)
  | restart(date_moves: Days)

test "whatever the date does, numbers that are too high are dropped as if they had never come" (
  moves: [Move; 8],
) with scenarios {
  set_time_limit(120s)
  with_daemon(Setup { stopped_date: some_date }, () => {
    var date = some_date, highest = 0, floor = 0
    join(["a", "b"])
    for host, move in moves {
      match move {
        :restart(days) => {
          date += days * day_micros
          floor = highest
          restart(["a", "b"], ["DATE={date}"])
          join(["a", "b"])
        }
        :update(from_date, days, nudge, is_withdrawal) => {
          sequence = max((if from_date { date } else { highest }) + days * day_micros + nudge, 1)
          line = if is_withdrawal {
            withdraw(sequence, nth_source(host))
          } else {
            announce(sequence, nth_source(host))
          }

          _ = send("a", line)
          is_too_high = sequence > max(date, highest) + day_micros
          if is_too_high or sequence <= floor {
            reason = if is_too_high { "too_high" } else { "stale" }
            expect receive("b") == ""
            expect drops().last() is some(drop) and drop.ends_with(" a {reason} {line.trim()}")
          } else {
            expect receive("b") == line
            highest = max(highest, sequence)
          }
        }
      }
    }
  })
}
