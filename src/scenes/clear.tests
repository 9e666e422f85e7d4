// Clearing an originator's sources.
import tasks
import server/scenarios { close, wait }
import ./helpers {
  announce, ask, catch_up, drops, expect_at_both, hello, join, nth_source, originate, receive,
  reload_routes, restart, s, send, sign_in, sources, t, u, with_daemon, withdraw, x_and_y,
}

test "CLEAR forgets one originator's sources here, tells nobody, and isn't a ban" with scenarios {
  with_daemon(x_and_y, () => {
    join(["a", "b"])
    script = announce(1, s, "x", hold: 3_600_000)
      + announce(2, t, "x", hold: 3_600_000)
      + announce(1, s, "y", hold: 3_600_000)
    expect send("a", script) == "" and receive("b") == script
    n = originate("ANNOUNCE {u}")
    expect_at_both(announce(n, u, "m"))
    expect ask("CLEAR x") == "OK 2\n"
    expect sources() == ["m {u} {n} m", "y {s} 1 a"]
    expect_at_both("")
    expect ask("DROPS") == "OK 0\n" and ask("CLEAR x") == "OK 0\n"

    refresh = announce(3, s, "x", hold: 3_600_000)
    expect send("a", refresh) == "" and receive("b") == refresh
    all_three = ["m {u} {n} m", "x {s} 3 a", "y {s} 1 a"]
    expect sources() == all_three

    expect ask("CLEAR m") == "ERR own_source\n" and ask("CLEAR w") == "OK 0\n"
    expect ask("CLEAR\nCLEAR x y\nCLEAR x/1") == "ERR bad_command\n".repeat(3)
    expect send("b", "CLEAR x\n") == ""
    expect drops() == ["1 b malformed CLEAR x"] and sources() == all_three

    reload_routes("y a\n")
    close("a")
    expect ask("CLEAR x") == "OK 1\n" and ask("CLEAR y") == "OK 1\n"
    expect sources() == ["m {u} {n} m"]
  })
}

test "CLEAR doesn't count an expired source, and a later peer isn't told of a cleared one"
    with scenarios {
  with_daemon(x_and_y, () => {
    join(["a"])
    _ = send(
      "a",
      announce(1, s, "x", hold: 3_600_000)
        + announce(2, t, "x", hold: 100)
        + announce(1, u, "y", hold: 3_600_000),
    )
    wait(1s)
    expect ask("CLEAR x") == "OK 1\n"
    expect send("b", hello("b")).lines()[..] is ["WELCOME m", told]
      and told.starts_with("ANNOUNCE y 1 {u} ")
  })
}

test "after CLEAR, nothing is restored or forwarded twice, and no withdrawal is lost"
    with scenarios {
  with_daemon(() => {
    join(["a", "b"])
    script = announce(1) + withdraw(2) + announce(3, t) + announce(5, u)
    expect send("a", script) == "" and receive("b") == script
    expect ask("CLEAR far") == "OK 2\n"
    wait(2s)

    expect send("a", script + withdraw(4, t)) == ""
    expect receive("b") == withdraw(4, t) and sources().is_empty()
    expect catch_up("b", "b's second") == withdraw(2) + withdraw(4, t)

    restart(["a", "b"])
    join(["a"])
    _ = send("a", script)
    expect sources().is_empty()
  })
}

test "operators who clear while a peer announces count each source once" with scenarios {
  with_daemon(() => {
    join(["a", "b"])
    sign_in("other operator")
    first = announce(1) + announce(2, t)
    second = announce(3, u) + announce(4, nth_source(4))
    _ = send("a", first)
    senders: List<(Str, Str)> = [
      ("operator", "CLEAR far\n"),
      ("a", second),
      ("other operator", "CLEAR far\n"),
    ]
    answers = simulate(only: [], () => tasks.map(senders, ((sender, text)) => send(sender, text)))

    counts = answers.filter_map(answer => answer.trim().strip_prefix("OK ")?.to_int())
    expect counts.size == 2 and counts.sum() >= 2 and counts.sum() + sources().size == 4
    expect receive("b") == first + second
  })
}
