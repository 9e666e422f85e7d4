// The updates that a peer's new session begins with.
import server/scenarios { close, wait, write_bytes }
import ./helpers {
  announce, catch_up, drops, join, nth_source, originate, receive, send, sources, t, u, with_daemon,
  withdraw,
}

test "a peer that connects late is told what it missed, and an announcement only once"
    with scenarios {
  with_daemon(() => {
    join(["a"])
    _ = send("a", announce(1) + withdraw(2, t))
    wait(5s)

    [announced, withdrawn] = catch_up("b", "b").lines()[..] else panic("not 2 lines")
    expect "{withdrawn}\n" == withdraw(2, t)
    expect announced.strip_prefix("ANNOUNCE far 1 10.0.0.1 239.1.1.1 ")?.to_int() is some(hold)
      and 84_000 < hold <= 85_000

    close("b")
    expect catch_up("b", "b") == withdraw(2, t)
  })
}

test "each new session begins with the cached withdrawals, apart from the peer's own"
    with scenarios {
  with_daemon(() => {
    join(["a", "b"])
    script = announce(1) + announce(2, t) + withdraw(3)
    _ = send("a", script)
    expect receive("b") == script

    expect catch_up("b", "b's second") == withdraw(3)
    expect catch_up("b", "b's third") == withdraw(3)
    expect catch_up("a", "a's second") == ""
  })
}

test "withdrawals are sent again in order with what was missed, which is only sent once"
    with scenarios {
  with_daemon(() => {
    join(["a", "b"])
    _ = send("a", withdraw(4))
    expect receive("b") == withdraw(4)
    close("b")
    _ = send("a", announce(5, t) + withdraw(6, u))
    wait(5s)

    told = catch_up("b", "b's second")
    hold = told.lines().get(1)?.words().last()?.to_int() else 0
    expect told == withdraw(4) + announce(5, t, hold: hold) + withdraw(6, u)
    expect 84_000 < hold <= 85_000
    expect catch_up("b", "b's third") == withdraw(4) + withdraw(6, u)
  })
}

test "a withdrawal that an announcement has replaced isn't sent again" with scenarios {
  with_daemon(() => {
    join(["a", "b"])
    _ = send("a", withdraw(1) + announce(2))
    expect receive("b") == withdraw(1) + announce(2)
    expect catch_up("b", "b's second") == ""
    expect sources() == ["far 10.0.0.1 239.1.1.1 2 a"]
  })
}

test "a withdrawal that a new session repeats is dropped, and goes no further" with scenarios {
  with_daemon(() => {
    join(["a", "b"])
    _ = send("a", withdraw(7))
    expect catch_up("a", "a's second") == ""
    _ = send("a's second", withdraw(7))
    expect receive("b") == withdraw(7)
    expect drops() == ["1 a duplicate {withdraw(7).trim()}"]
  })
}

type Ending = replaced | closed | silent | long_line
type Host = Int where 1 <= it <= 3

// What a sends during one of b's sessions, whether b reads it, and how that session ends.
data SessionPlan { changes: [(Host, Bool); 2], is_read: Bool, ending: Ending }

test "however a session ends, the next repeats every withdrawal and no announcement" (
  plans: [SessionPlan; 3],
) with scenarios {
  set_time_limit(120s)
  with_daemon(() => {
    own = withdraw(originate("WITHDRAW 10.9.0.1 239.1.1.1"), "10.9.0.1 239.1.1.1", "m")
    var standing = List<(Host, Text)>(), sequence = 0
    expect catch_up("b", "b 0") == own
    for at, plan in plans {
      expect catch_up("a", "a {at}") == own
      for (host, is_withdrawal) in plan.changes {
        sequence += 1
        line = if is_withdrawal {
          withdraw(sequence, nth_source(host))
        } else {
          announce(sequence, nth_source(host))
        }

        _ = send("a {at}", line)
        standing.retain(((other, _)) => other != host)
        if is_withdrawal { standing.push((host, line)) }
      }

      session = "b {at}"
      if plan.is_read { expect receive(session).lines().size == plan.changes.size }
      match plan.ending {
        :replaced => {}
        :closed => close(session)
        :silent => wait(32s)
        :long_line => { _ = write_bytes(session, "x".repeat(600), 0s) }
      }

      expect catch_up("b", "b {at + 1}") == standing.map(((_, line)) => line).join("") + own
    }
  })
}
