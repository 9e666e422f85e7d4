// Requests, and the rounds that answer them.
import tasks
import server/scenarios { checkpoint, close, listen_at, reload_config, wait }
import ./helpers {
  announce, ask, drops, expect_at_both, expect_greeting, hello, join, originate, receive,
  reload_routes, s, send, sign_in, t, u, wait_until, with_daemon, withdraw, x_and_y,
}

test "a request is answered by a round at once, and any number more by one round later"
    with scenarios {
  with_daemon(x_and_y, () => {
    join(["a", "b"])
    _ = send("a", announce(1, u, "x"))
    n = originate("ANNOUNCE {s}")
    _ = originate("ANNOUNCE {t}")
    _ = originate("WITHDRAW {t}")
    _ = receive("a") + receive("b")

    began = checkpoint().at
    round = withdraw(n + 3, t, "m") + announce(n + 4, s, "m")
    expect send("b", "SOLICIT m 1\n") == round and receive("a") == round

    wait_until(began + 1000)
    expect send("a", "SOLICIT m 64\n".repeat(1000)) == ""
    wait_until(began + 2000)
    expect originate("WITHDRAW {s}") == n + 5
    expect_at_both(withdraw(n + 5, s, "m"))

    wait_until(began + 4600)
    expect_at_both("")
    wait_until(began + 5600)
    expect_at_both(withdraw(n + 6, s, "m") + withdraw(n + 7, t, "m"))

    wait(15s)
    expect_at_both("")
    expect ask("DROPS") == "OK 0\n"
  })
}

type Hundredths = Int where 0 <= it < 100

test "a round that waits is 5 to 6 seconds after the last, even if that was empty" (
  start_after: Hundredths,
) with scenarios {
  with_daemon(x_and_y, () => {
    join(["a", "b"])
    wait(start_after * 10ms)
    began = checkpoint().at
    expect send("a", "SOLICIT m 1\n") == ""
    n = originate("ANNOUNCE {s}")
    expect send("b", "SOLICIT m 1\n") == announce(n, s, "m")

    // It doesn't wait for a regular tick, which would leave it no time to be sent.
    wait_until(began + 4850)
    expect receive("b") == ""
    wait_until(began + 5150)
    expect receive("b") == announce(n + 1, s, "m")
  })
}

// Like `wait_until`, but keeps a's session open, and returns what it's sent meanwhile.
fn listen_until(date: Int) -> Text {
  var heard = ""
  while checkpoint().at < date - 11_000 {
    heard.add(send("a", "KEEPALIVE\n"))
    wait(10s)
  }

  wait_until(date)
  heard + send("a", "KEEPALIVE\n")
}

test "an operator's round repeats a withdrawal for one hold time, and puts off the next refresh"
    with scenarios {
  with_daemon(x_and_y, () => {
    join(["a"])
    began = checkpoint().at
    n = originate("ANNOUNCE {s}")
    _ = originate("WITHDRAW {t}")
    expect listen_until(began + 80_000).ends_with(announce(n + 3, s, "m"))
    expect ask("SOLICIT m") == "OK\n"
    expect listen_until(began + 100_000) == withdraw(n + 4, t, "m") + announce(n + 5, s, "m")

    expect ask("SOLICIT m") == "OK\n"
    expect listen_until(began + 128_000) == announce(n + 6, s, "m")
    expect listen_until(began + 131_000) == announce(n + 7, s, "m")
  })
}

test "peers and operators who ask at the same time get one round, and then one more"
    with scenarios {
  with_daemon(x_and_y, () => {
    sign_in("other operator")
    n = originate("WITHDRAW {s}")
    for peer in ["a", "b", "c"] { _ = send(peer, hello(peer)) }
    askers: List<(Str, Str)> = [
      ("a", "SOLICIT m 1\n"),
      ("b", "SOLICIT m 64\n"),
      ("operator", "SOLICIT m\n"),
      ("other operator", "SOLICIT m\n"),
    ]
    answers = simulate(only: [], () => tasks.map(askers, ((asker, line)) => send(asker, line)))

    first = withdraw(n + 1, s, "m")
    expect answers == [first, first, "OK\n", "OK\n"] and receive("c") == first
    wait(15s)
    expect receive("c") == withdraw(n + 2, s, "m")
  })
}

test "a request for another originator goes to the next hop alone, or is dropped for good"
    with scenarios {
  with_daemon(x_and_y, () => {
    join(["a", "b", "c"])
    expect send("b", "SOLICIT x 2\n") == ""
    expect receive("a") == "SOLICIT x 1\n"

    expect send("b", "SOLICIT x 1\nSOLICIT w 1\nSOLICIT x 65\n") == ""
    expect send("a", "SOLICIT x 9\n") == ""
    close("a")
    expect send("b", "SOLICIT x 9\n") == "" and receive("c") == ""
    expect drops() == [
      "1 b route_loop SOLICIT x 1",
      "2 b no_route SOLICIT w 1",
      "3 b malformed SOLICIT x 65",
      "4 a route_loop SOLICIT x 9",
      "5 b peer_down SOLICIT x 9",
    ]
    expect send("a", hello("a")) == "WELCOME m\nSOLICIT x 64\nSOLICIT y 64\n"
  })
}

test "an operator's request goes to the next hop, or is refused and isn't a drop" with scenarios {
  with_daemon(x_and_y, () => {
    join(["a", "b"])
    expect ask("SOLICIT y") == "OK\n"
    expect receive("a") == "SOLICIT y 64\n" and receive("b") == ""
    expect ask("SOLICIT w") == "ERR no_route\n"
    expect ask("SOLICIT\nSOLICIT y 64\nSOLICIT y/z") == "ERR bad_command\n".repeat(3)

    close("a")
    expect ask("SOLICIT y") == "ERR peer_down\n"
    expect ask("DROPS") == "OK 0\n"
    join(["a"])
  })
}

test "each session with a next hop begins with its updates, and then its requests" with scenarios {
  with_daemon(x_and_y, () => {
    expect send("a", hello("a")) == "WELCOME m\nSOLICIT x 64\nSOLICIT y 64\n"
    expect send("b", hello("b")) == "WELCOME m\n"
    n = originate("WITHDRAW {s}")
    expect send("a again", hello("a"))
      == "WELCOME m\nWITHDRAW m {n} {s}\nSOLICIT x 64\nSOLICIT y 64\n"
    expect receive("b") == withdraw(n, s, "m")
  })
}

test "a peer that we dial is asked too, in the order of ROUTES, and not about us" with scenarios {
  with_daemon(() => {
    reload_routes("x-1 z\nm z\nx z\nY z\n")
    expect ask("ROUTES") == "OK 4\nY z\nm z\nx z\nx-1 z\n"
    listen_at("z", 9026)
    expect_greeting()
    expect send("z", "WELCOME z\n") == "SOLICIT Y 64\nSOLICIT x 64\nSOLICIT x-1 64\n"
    expect ask("SOLICIT m") == "OK\n" and receive("z") == ""
  })
}

test "a reload at once asks each originator that has a new next hop, if that's up" with scenarios {
  with_daemon(x_and_y, () => {
    join(["a", "b"])
    reload_config([("routes", "z b\ny a\nx b\n")])
    expect receive("b") == "SOLICIT x 64\nSOLICIT z 64\n" and receive("a") == ""

    // These are the same routes, a bad file, and changes for ourselves and for a peer that's down.
    for text in ["x b\ny a\nz b\n", "x a\ny\n", "m a\nx c\nz b\n"] {
      reload_routes(text)
      expect_at_both("")
    }

    expect send("c", hello("c")) == "WELCOME m\nSOLICIT x 64\n"
    reload_routes("y a\n")
    expect receive("a") == "SOLICIT y 64\n"
    expect ask("DROPS") == "OK 0\n"
  })
}

test "a request follows the routes that were loaded last" with scenarios {
  with_daemon(x_and_y, () => {
    join(["a", "b", "c"])
    reload_routes("x b\n")
    expect send("c", "SOLICIT x 9\n") == ""
    expect receive("b") == "SOLICIT x 64\nSOLICIT x 8\n" and receive("a") == ""
  })
}
