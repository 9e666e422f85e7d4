// The sources that an operator announces here, and their refreshes.
import tasks
import server/scenarios { wait }
import ./helpers {
  Setup, Tenths, ask, join, originate, receive, send, sign_in, sources, with_daemon,
}

test "a local source is announced, refreshed and withdrawn, with rising numbers" with scenarios {
  with_daemon(() => {
    join(["a", "b"])
    first = originate("ANNOUNCE 10.9.0.1 239.1.1.1")
    expect receive(each("a", "b")) == "ANNOUNCE m {first} 10.9.0.1 239.1.1.1 9000\n"
    expect sources() == ["m 10.9.0.1 239.1.1.1 {first} m"]

    wait(4s)
    expect sources() == ["m 10.9.0.1 239.1.1.1 {first + 1} m"]
    expect originate("WITHDRAW 10.9.0.1 239.1.1.1") == first + 2
    wait(4s)
    expect sources().is_empty()
    expect ask("ANNOUNCE 10.9.0.1 10.9.0.2") == "ERR bad_command\n"
  })
}

test "local sources that are due together are each refreshed once at every peer" with scenarios {
  with_daemon(() => {
    join(["a", "b"])
    first = originate("ANNOUNCE 10.9.0.1 239.1.1.1")
    _ = originate("ANNOUNCE 10.9.0.2 239.1.1.1")
    wait(4s)
    expect receive(each("a", "b"))
      == List
        .filled_by(4, i => "ANNOUNCE m {first + i} 10.9.0.{i % 2 + 1} 239.1.1.1 9000\n")
        .join("")
  })
}

test "a local source is held for 90 seconds by default, and is listed with what's left"
    with scenarios {
  with_daemon(Setup { routes: "", hold_seconds: none }, () => {
    _ = originate("ANNOUNCE 10.9.0.1 239.1.1.1")
    wait(10s)
    expect ask("SOURCES").words().last()?.to_int() is some(left) and 79_500 < left <= 80_000
  })
}

test "a source with a hold time of 4 seconds is refreshed three times in that period"
    with scenarios {
  with_daemon(Setup { routes: "", hold_seconds: 4 }, () => {
    join(["a"])
    _ = originate("ANNOUNCE 10.9.0.1 239.1.1.1")
    _ = receive("a")
    wait(12s)
    expect receive("a").lines().size >= 9
  })
}

type ShortHold = Int where 3 <= it <= 12

test "a local source always has two thirds of its hold time left" (
  seconds: ShortHold,
  announce_after: Tenths,
) with scenarios {
  with_daemon(Setup { routes: "", hold_seconds: seconds }, () => {
    wait(announce_after * 100ms)
    _ = originate("ANNOUNCE 10.9.0.1 239.1.1.1")

    // Each listing takes a tenth of a second. The spare 10 ms are for ticks that come late.
    for _ in 0..seconds * 10 {
      expect ask("SOURCES").words().last()?.to_int() is some(left)
        and left >= seconds * 2000 / 3 - 10
    }
  })
}

test "operators who announce at once get different numbers, which a peer sees in order"
    with scenarios {
  with_daemon(() => {
    join(["a"])
    for i in 0..3 { sign_in("operator {i}") }
    answers = simulate(
      only: [],
      () => tasks.map_index(3, i => send("operator {i}", "ANNOUNCE 10.9.0.{i} 239.1.1.1\n")),
    )

    expect Set.of(answers).size == 3
    expect receive("a").lines().map(line => "OK {line.words().list()[2]}\n") == answers.sorted()
  })
}
