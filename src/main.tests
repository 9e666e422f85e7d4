// These tests run the real main on a simulated network and clock.
import tasks
import server/scenarios {
  checkpoint, close, listen_at, move_clock, reload_config, run_command, send_sigterm,
  set_disk_fault, start, wait, write_bytes, write_bytes_until,
}
import ./scenes/helpers {
  Setup, Tenths, announce, arguments, ask, catch_up, config_json, drops, expect_at_both,
  expect_greeting, hello, join, nth_source, originate, receive, reload_routes, restart, s, send,
  sign_in, sources, t, u, wait_until, with_daemon, withdraw, x_and_y,
}

test "SIGHUP reloads the routes, and a bad file leaves the old ones" with scenarios {
  with_daemon(() => {
    reload_routes("far b\n")
    expect ask("ROUTES") == "OK 1\nfar b\n"

    since = checkpoint()
    reload_routes("near a\nfar x\n")
    expect ask("ROUTES") == "OK 1\nfar b\n"
    expect since.was_logged("line 2: the next hop isn't a configured peer")
  })
}

test "a bad config or routes file stops the daemon from starting" with scenarios {
  (config_text, routes_file, reason) = each(
    (config_json().replace(`"id": "b"`, `"id": "m"`), "", "an id is used twice"),
    (config_json().replace(`"id": "b"`, `"id": "a"`), "", "an id is used twice"),
    (config_json().replace("the-operators-secret", "short"), "", "16 to 128"),
    (config_json(), "far x\n", "line 1: the next hop isn't a configured peer"),
  )
  files: List<(Str, [u8])> = [("config.json", config_text), ("routes", routes_file)]
  scenarios.run(main, autostart: false, files: files, () => {
    result = run_command(arguments)
    expect result.exit_code == 2 and result.stderr.contains(reason)
  })
}

test "a shutdown doesn't wait for an idle operator" with scenarios {
  with_daemon(() => {
    since = checkpoint()
    send_sigterm()
    expect since.exit_codes() == [0]
    expect checkpoint().at - since.at < 1000
  })
}

test "the next hop's updates are cached, and forwarded once to the other peers" with scenarios {
  with_daemon(() => {
    join(["a", "b", "c"])
    expect send("a", announce(1) + announce(1) + announce(2, t)) == ""
    expect send("b", announce(3, u)) == announce(1) + announce(2, t)
    expect receive("c") == announce(1) + announce(2, t)
    expect sources() == ["far 10.0.0.1 239.1.1.1 1 a", "far 10.0.0.2 239.1.1.1 2 a"]

    expect send("a", withdraw(5) + announce(4) + announce(5)) == ""
    expect receive("b") == withdraw(5) and receive("c") == withdraw(5)
    expect sources() == ["far 10.0.0.2 239.1.1.1 2 a"]
  })
}

test "a source that isn't refreshed is gone, whatever the date does" with scenarios {
  with_daemon(() => {
    join(["a"])
    _ = send("a", announce(1, hold: 5000) + announce(2, t, hold: 5000))
    move_clock(each(-1h, 1h))
    wait(4s)
    expect sources().size == 2
    _ = send("a", announce(3, t, hold: 5000))
    wait(1s)
    expect sources() == ["far 10.0.0.2 239.1.1.1 3 a"]
  })
}

test "a reload, a lost session or a new one neither shortens nor extends a hold time"
    with scenarios {
  with_daemon(() => {
    join(["a"])
    _ = send("a", announce(1, hold: 8000))
    reload_routes("far b\n")
    close("a")
    join(["a"])
    wait(5s)
    expect sources() == ["far 10.0.0.1 239.1.1.1 1 a"]
    wait(2s)
    expect sources().is_empty()
  })
}

test "a reload changes which peer is believed" with scenarios {
  with_daemon(() => {
    join(["a", "b"])
    reload_routes("far b\n")
    expect send("a", announce(1)) == ""
    expect send("b", announce(2, t)) == "SOLICIT far 64\n"
    expect receive("a") == announce(2, t)
    expect sources() == ["far 10.0.0.2 239.1.1.1 2 b"]
  })
}

test "an operator can see why each update was dropped" with scenarios {
  with_daemon(() => {
    join(["a", "b"])
    _ = send("b", announce(1))
    _ = send("a", announce(2) + announce(2) + announce(1) + withdraw(3) + announce(3))
    _ = send("a", announce(4, s, "lost") + announce(4, s, "m"))
    _ = send("a", "ANNOUNCE far soon\n")
    expect drops() == [
      "1 b wrong_peer ANNOUNCE far 1 10.0.0.1 239.1.1.1 90000",
      "2 a duplicate ANNOUNCE far 2 10.0.0.1 239.1.1.1 90000",
      "3 a stale ANNOUNCE far 1 10.0.0.1 239.1.1.1 90000",
      "4 a withdrawn ANNOUNCE far 3 10.0.0.1 239.1.1.1 90000",
      "5 a no_route ANNOUNCE lost 4 10.0.0.1 239.1.1.1 90000",
      "6 a own_source ANNOUNCE m 4 10.0.0.1 239.1.1.1 90000",
      "7 a malformed ANNOUNCE far soon",
    ]
    expect drops("DROPS 6") == ["7 a malformed ANNOUNCE far soon"]
    expect ask("DROPS 6").starts_with("OK 1\n7 2027-03-01T09:00:")

    // Only the accepted updates went on, and a bad line didn't end the session.
    _ = send("a", announce(4))
    expect receive("b") == announce(2) + withdraw(3) + announce(4)
  })
}

test "a local source is announced, refreshed and withdrawn, with rising numbers" with scenarios {
  with_daemon(() => {
    join(["a", "b"])
    first = originate("ANNOUNCE 10.9.0.1 239.1.1.1")
    expect receive(each("a", "b")) == "ANNOUNCE m {first} 10.9.0.1 239.1.1.1 9000\n"
    expect sources() == ["m 10.9.0.1 239.1.1.1 {first} m"]

    wait(4s)
    expect sources() == ["m 10.9.0.1 239.1.1.1 {first + 1} m"]
    expect originate("WITHDRAW 10.9.0.1 239.1.1.1") == first + 2
    wait(4s)
    expect sources().is_empty()
    expect ask("ANNOUNCE 10.9.0.1 10.9.0.2") == "ERR bad_command\n"
  })
}

test "local sources that are due together are each refreshed once at every peer" with scenarios {
  with_daemon(() => {
    join(["a", "b"])
    first = originate("ANNOUNCE 10.9.0.1 239.1.1.1")
    _ = originate("ANNOUNCE 10.9.0.2 239.1.1.1")
    wait(4s)
    expect receive(each("a", "b"))
      == List
        .filled_by(4, i => "ANNOUNCE m {first + i} 10.9.0.{i % 2 + 1} 239.1.1.1 9000\n")
        .join("")
  })
}

test "a local source is held for 90 seconds by default, and is listed with what's left"
    with scenarios {
  with_daemon(Setup { routes: "", hold_seconds: none }, () => {
    _ = originate("ANNOUNCE 10.9.0.1 239.1.1.1")
    wait(10s)
    expect ask("SOURCES").words().last()?.to_int() is some(left) and 79_500 < left <= 80_000
  })
}

test "a source with a hold time of 4 seconds is refreshed three times in that period"
    with scenarios {
  with_daemon(Setup { routes: "", hold_seconds: 4 }, () => {
    join(["a"])
    _ = originate("ANNOUNCE 10.9.0.1 239.1.1.1")
    _ = receive("a")
    wait(12s)
    expect receive("a").lines().size >= 9
  })
}

type ShortHold = Int where 3 <= it <= 12

test "a local source always has two thirds of its hold time left" (
  seconds: ShortHold,
  announce_after: Tenths,
) with scenarios {
  with_daemon(Setup { routes: "", hold_seconds: seconds }, () => {
    wait(announce_after * 100ms)
    _ = originate("ANNOUNCE 10.9.0.1 239.1.1.1")

    // Each listing takes a tenth of a second. The spare 10 ms are for ticks that come late.
    for _ in 0..seconds * 10 {
      expect ask("SOURCES").words().last()?.to_int() is some(left)
        and left >= seconds * 2000 / 3 - 10
    }
  })
}

test "operators who announce at once get different numbers, which a peer sees in order"
    with scenarios {
  with_daemon(() => {
    join(["a"])
    for i in 0..3 { sign_in("operator {i}") }
    answers = simulate(
      only: [],
      () => tasks.map_index(3, i => send("operator {i}", "ANNOUNCE 10.9.0.{i} 239.1.1.1\n")),
    )

    expect Set.of(answers).size == 3
    expect receive("a").lines().map(line => "OK {line.words().list()[2]}\n") == answers.sorted()
  })
}

// A socket holds about 1,500 updates, and a save may take up to 2 seconds.
type Hundreds = Int where 1 <= it <= 30

// Stops the daemon, and returns all that b is sent, if it only starts to read after the delay.
fn stop_while_b_is_busy(delay: Duration) -> Text {
  (_, reply) = tasks.all(send_sigterm, () => {
    _ = tasks.sleep(delay)
    write_bytes_until("b", "", 20s, so_far => so_far.is_closed())
  })

  reply.bytes().utf8_lossy().replace("KEEPALIVE\n", "")
}

test "whenever the daemon is stopped, a peer is sent all that it had accepted" (
  size: Hundreds,
  save_time: Tenths,
  stop_after: Tenths,
  read_after: Tenths,
) with scenarios {
  with_daemon(() => {
    join(["a", "b"])
    set_disk_fault(:slow(save_time * 100ms), optional: true)
    script = List
      .filled_by(size * 100, i => if i % 3 == 0 { withdraw(i + 1) } else { announce(i + 1) })
      .join("")
    _ = write_bytes("a", script, 0s)
    wait(stop_after * 100ms)
    since = checkpoint()
    heard = stop_while_b_is_busy(read_after * 100ms)
    expect since.exit_codes() == [0]

    // The next run only accepts the updates that the first one didn't.
    set_disk_fault(:ok)
    start([])
    for peer in ["a", "b"] { close(peer) }
    join(["a", "b"])
    _ = send("a", script)
    rest = receive("b")
    expect heard.size + rest.size == script.size and heard + rest == script
  })
}

test "a stop waits for a peer to close its side, but only for five seconds" with scenarios {
  with_daemon(() => {
    join(["a", "b"])
    _ = send("a", announce(1))
    does_close = each(true, false)
    since = checkpoint()
    _ = tasks.all(send_sigterm, () => {
      expect write_bytes("a", "", 1s).is_closed()
      close("a")
      _ = tasks.sleep(3s)
      if does_close { close("b") }
    })

    expect since.exit_codes() == [0]
    expect (checkpoint().at - since.at) / 1000 == if does_close { 3 } else { 5 }
    expect not since.was_logged("peer a is slow")
    expect since.was_logged("peer b is slow") == not does_close
  })
}

test "a request is answered by a round at once, and any number more by one round later"
    with scenarios {
  with_daemon(x_and_y, () => {
    join(["a", "b"])
    _ = send("a", announce(1, u, "x"))
    n = originate("ANNOUNCE {s}")
    _ = originate("ANNOUNCE {t}")
    _ = originate("WITHDRAW {t}")
    _ = receive("a") + receive("b")

    began = checkpoint().at
    round = withdraw(n + 3, t, "m") + announce(n + 4, s, "m")
    expect send("b", "SOLICIT m 1\n") == round and receive("a") == round

    wait_until(began + 1000)
    expect send("a", "SOLICIT m 64\n".repeat(1000)) == ""
    wait_until(began + 2000)
    expect originate("WITHDRAW {s}") == n + 5
    expect_at_both(withdraw(n + 5, s, "m"))

    wait_until(began + 4600)
    expect_at_both("")
    wait_until(began + 5600)
    expect_at_both(withdraw(n + 6, s, "m") + withdraw(n + 7, t, "m"))

    wait(15s)
    expect_at_both("")
    expect ask("DROPS") == "OK 0\n"
  })
}

type Hundredths = Int where 0 <= it < 100

test "a round that waits is 5 to 6 seconds after the last, even if that was empty" (
  start_after: Hundredths,
) with scenarios {
  with_daemon(x_and_y, () => {
    join(["a", "b"])
    wait(start_after * 10ms)
    began = checkpoint().at
    expect send("a", "SOLICIT m 1\n") == ""
    n = originate("ANNOUNCE {s}")
    expect send("b", "SOLICIT m 1\n") == announce(n, s, "m")

    // It doesn't wait for a regular tick, which would leave it no time to be sent.
    wait_until(began + 4850)
    expect receive("b") == ""
    wait_until(began + 5150)
    expect receive("b") == announce(n + 1, s, "m")
  })
}

test "a request for another originator goes to the next hop alone, or is dropped for good"
    with scenarios {
  with_daemon(x_and_y, () => {
    join(["a", "b", "c"])
    expect send("b", "SOLICIT x 2\n") == ""
    expect receive("a") == "SOLICIT x 1\n"

    expect send("b", "SOLICIT x 1\nSOLICIT w 1\nSOLICIT x 65\n") == ""
    expect send("a", "SOLICIT x 9\n") == ""
    close("a")
    expect send("b", "SOLICIT x 9\n") == "" and receive("c") == ""
    expect drops() == [
      "1 b route_loop SOLICIT x 1",
      "2 b no_route SOLICIT w 1",
      "3 b malformed SOLICIT x 65",
      "4 a route_loop SOLICIT x 9",
      "5 b peer_down SOLICIT x 9",
    ]
    expect send("a", hello("a")) == "WELCOME m\nSOLICIT x 64\nSOLICIT y 64\n"
  })
}

test "each session with a next hop begins with its updates, and then its requests" with scenarios {
  with_daemon(x_and_y, () => {
    expect send("a", hello("a")) == "WELCOME m\nSOLICIT x 64\nSOLICIT y 64\n"
    expect send("b", hello("b")) == "WELCOME m\n"
    n = originate("WITHDRAW {s}")
    expect send("a again", hello("a"))
      == "WELCOME m\nWITHDRAW m {n} {s}\nSOLICIT x 64\nSOLICIT y 64\n"
    expect receive("b") == withdraw(n, s, "m")
  })
}

test "a peer that we dial is asked too, in the order of ROUTES, and not about us" with scenarios {
  with_daemon(() => {
    reload_routes("x-1 z\nm z\nx z\nY z\n")
    expect ask("ROUTES") == "OK 4\nY z\nm z\nx z\nx-1 z\n"
    listen_at("z", 9026)
    expect_greeting()
    expect send("z", "WELCOME z\n") == "SOLICIT Y 64\nSOLICIT x 64\nSOLICIT x-1 64\n"
    expect ask("SOLICIT m") == "OK\n" and receive("z") == ""
  })
}

test "an operator's request goes to the next hop, or is refused and isn't a drop" with scenarios {
  with_daemon(x_and_y, () => {
    join(["a", "b"])
    expect ask("SOLICIT y") == "OK\n"
    expect receive("a") == "SOLICIT y 64\n" and receive("b") == ""
    expect ask("SOLICIT w") == "ERR no_route\n"
    expect ask("SOLICIT\nSOLICIT y 64\nSOLICIT y/z") == "ERR bad_command\n".repeat(3)

    close("a")
    expect ask("SOLICIT y") == "ERR peer_down\n"
    expect ask("DROPS") == "OK 0\n"
    join(["a"])
  })
}

// Like `wait_until`, but keeps a's session open, and returns what it's sent meanwhile.
fn listen_until(date: Int) -> Text {
  var heard = ""
  while checkpoint().at < date - 11_000 {
    heard.add(send("a", "KEEPALIVE\n"))
    wait(10s)
  }

  wait_until(date)
  heard + send("a", "KEEPALIVE\n")
}

test "an operator's round repeats a withdrawal for one hold time, and puts off the next refresh"
    with scenarios {
  with_daemon(x_and_y, () => {
    join(["a"])
    began = checkpoint().at
    n = originate("ANNOUNCE {s}")
    _ = originate("WITHDRAW {t}")
    expect listen_until(began + 80_000).ends_with(announce(n + 3, s, "m"))
    expect ask("SOLICIT m") == "OK\n"
    expect listen_until(began + 100_000) == withdraw(n + 4, t, "m") + announce(n + 5, s, "m")

    expect ask("SOLICIT m") == "OK\n"
    expect listen_until(began + 128_000) == announce(n + 6, s, "m")
    expect listen_until(began + 131_000) == announce(n + 7, s, "m")
  })
}

test "peers and operators who ask at the same time get one round, and then one more"
    with scenarios {
  with_daemon(x_and_y, () => {
    sign_in("other operator")
    n = originate("WITHDRAW {s}")
    for peer in ["a", "b", "c"] { _ = send(peer, hello(peer)) }
    askers: List<(Str, Str)> = [
      ("a", "SOLICIT m 1\n"),
      ("b", "SOLICIT m 64\n"),
      ("operator", "SOLICIT m\n"),
      ("other operator", "SOLICIT m\n"),
    ]
    answers = simulate(only: [], () => tasks.map(askers, ((asker, line)) => send(asker, line)))

    first = withdraw(n + 1, s, "m")
    expect answers == [first, first, "OK\n", "OK\n"] and receive("c") == first
    wait(15s)
    expect receive("c") == withdraw(n + 2, s, "m")
  })
}

test "a reload at once asks each originator that has a new next hop, if that's up" with scenarios {
  with_daemon(x_and_y, () => {
    join(["a", "b"])
    reload_config([("routes", "z b\ny a\nx b\n")])
    expect receive("b") == "SOLICIT x 64\nSOLICIT z 64\n" and receive("a") == ""

    // These are the same routes, a bad file, and changes for ourselves and for a peer that's down.
    for text in ["x b\ny a\nz b\n", "x a\ny\n", "m a\nx c\nz b\n"] {
      reload_routes(text)
      expect_at_both("")
    }

    expect send("c", hello("c")) == "WELCOME m\nSOLICIT x 64\n"
    reload_routes("y a\n")
    expect receive("a") == "SOLICIT y 64\n"
    expect ask("DROPS") == "OK 0\n"
  })
}

test "a request follows the routes that were loaded last" with scenarios {
  with_daemon(x_and_y, () => {
    join(["a", "b", "c"])
    reload_routes("x b\n")
    expect send("c", "SOLICIT x 9\n") == ""
    expect receive("b") == "SOLICIT x 64\nSOLICIT x 8\n" and receive("a") == ""
  })
}

test "CLEAR forgets one originator's sources here, tells nobody, and isn't a ban" with scenarios {
  with_daemon(x_and_y, () => {
    join(["a", "b"])
    script = announce(1, s, "x", hold: 3_600_000)
      + announce(2, t, "x", hold: 3_600_000)
      + announce(1, s, "y", hold: 3_600_000)
    expect send("a", script) == "" and receive("b") == script
    n = originate("ANNOUNCE {u}")
    expect_at_both(announce(n, u, "m"))
    expect ask("CLEAR x") == "OK 2\n"
    expect sources() == ["m {u} {n} m", "y {s} 1 a"]
    expect_at_both("")
    expect ask("DROPS") == "OK 0\n" and ask("CLEAR x") == "OK 0\n"

    refresh = announce(3, s, "x", hold: 3_600_000)
    expect send("a", refresh) == "" and receive("b") == refresh
    all_three = ["m {u} {n} m", "x {s} 3 a", "y {s} 1 a"]
    expect sources() == all_three

    expect ask("CLEAR m") == "ERR own_source\n" and ask("CLEAR w") == "OK 0\n"
    expect ask("CLEAR\nCLEAR x y\nCLEAR x/1") == "ERR bad_command\n".repeat(3)
    expect send("b", "CLEAR x\n") == ""
    expect drops() == ["1 b malformed CLEAR x"] and sources() == all_three

    reload_routes("y a\n")
    close("a")
    expect ask("CLEAR x") == "OK 1\n" and ask("CLEAR y") == "OK 1\n"
    expect sources() == ["m {u} {n} m"]
  })
}

test "CLEAR doesn't count an expired source, and a later peer isn't told of a cleared one"
    with scenarios {
  with_daemon(x_and_y, () => {
    join(["a"])
    _ = send(
      "a",
      announce(1, s, "x", hold: 3_600_000)
        + announce(2, t, "x", hold: 100)
        + announce(1, u, "y", hold: 3_600_000),
    )
    wait(1s)
    expect ask("CLEAR x") == "OK 1\n"
    expect send("b", hello("b")).lines()[..] is ["WELCOME m", told]
      and told.starts_with("ANNOUNCE y 1 {u} ")
  })
}

test "after CLEAR, nothing is restored or forwarded twice, and no withdrawal is lost"
    with scenarios {
  with_daemon(() => {
    join(["a", "b"])
    script = announce(1) + withdraw(2) + announce(3, t) + announce(5, u)
    expect send("a", script) == "" and receive("b") == script
    expect ask("CLEAR far") == "OK 2\n"
    wait(2s)

    expect send("a", script + withdraw(4, t)) == ""
    expect receive("b") == withdraw(4, t) and sources().is_empty()
    expect catch_up("b", "b's second") == withdraw(2) + withdraw(4, t)

    restart(["a", "b"])
    join(["a"])
    _ = send("a", script)
    expect sources().is_empty()
  })
}

test "operators who clear while a peer announces count each source once" with scenarios {
  with_daemon(() => {
    join(["a", "b"])
    sign_in("other operator")
    first = announce(1) + announce(2, t)
    second = announce(3, u) + announce(4, nth_source(4))
    _ = send("a", first)
    senders: List<(Str, Str)> = [
      ("operator", "CLEAR far\n"),
      ("a", second),
      ("other operator", "CLEAR far\n"),
    ]
    answers = simulate(only: [], () => tasks.map(senders, ((sender, text)) => send(sender, text)))

    counts = answers.filter_map(answer => answer.trim().strip_prefix("OK ")?.to_int())
    expect counts.size == 2 and counts.sum() >= 2 and counts.sum() + sources().size == 4
    expect receive("b") == first + second
  })
}
