// How connections begin and end, and how much room each kind has.
import server/scenarios { close, listen_at, wait, write_bytes }
import ./helpers {
  announce, ask, drops, expect_greeting, hello, join, nth_source, receive, reload_routes, send,
  sign_in, sources, with_daemon, withdraw,
}

test "a peer's new session replaces its old one" with scenarios {
  with_daemon(() => {
    join(["a", "b"])
    expect send("b again", hello("b")) == "WELCOME m\nSOLICIT b 64\n"
    _ = send("a", announce(1))
    expect receive("b again") == announce(1)

    old_session = write_bytes("b", "", 1s)
    expect old_session.bytes().is_empty() and old_session.is_closed()
  })
}

test "the daemon dials a peer that starts late, and again when the session is lost" with scenarios {
  with_daemon(() => {
    wait(1m)
    listen_at("z", 9026)
    for sequence in 1..=2 {
      expect_greeting()
      join(["a"])
      expect send("z", "WELCOME z\n") == ""
      _ = send("a", announce(sequence))
      expect receive("z") == announce(sequence)
      close("a")
      close("z")
    }
  })
}

test "keepalives hold a quiet session open, and a silent one is ended" with scenarios {
  with_daemon(() => {
    join(["a", "b"])
    for _ in 0..4 {
      wait(10s)
      expect write_bytes("a", "KEEPALIVE\n", 1s).bytes() == "KEEPALIVE\n"
    }

    expect ask("PEERS") == "OK 4\na up\nb down\nc down\nz down\n"
    expect drops().is_empty()
  })
}

test "a connection has five seconds to say who it is" with scenarios {
  with_daemon(() => {
    _ = send("slow", "HEL")
    wait(4s)
    expect not write_bytes("slow", "LO", 100ms).is_closed()
    expect write_bytes("slow", "", 2s).is_closed()

    listen_at("z", 9026)
    expect_greeting()
    expect write_bytes("z", "", 7s).is_closed()
  })
}

test "an operator is disconnected after ten idle minutes" with scenarios {
  with_daemon(() => {
    wait(10m - 5s)
    expect not write_bytes("operator", "", 1s).is_closed()
    expect write_bytes("operator", "", 10s).is_closed()
  })
}

test "a crowd of silent strangers doesn't keep anyone out" with scenarios {
  with_daemon(() => {
    join(["a"])
    for i in 0..700 { _ = write_bytes("stranger {i}", "x", 1ms) }
    join(["b"])
    _ = send("a", announce(1))
    expect receive("b") == announce(1)
    expect sources().size == 1
  })
}

test "operators can't take all the room" with scenarios {
  with_daemon(() => {
    for i in 1..64 { sign_in("operator {i}") }
    expect send("late", "LOGIN the-operators-secret\n") == "ERR too_many_operators\n"
    join(["a"])

    close("operator 1")
    sign_in("later")
  })
}

test "operators who leave without reading their answers don't keep a peer out" with scenarios {
  with_daemon(() => {
    join(["a"])
    _ = send("a", List.filled_by(100, i => announce(i + 1, nth_source(i))).join(""))

    // That's more answers than a socket holds, and then a line that ends the session.
    script = "LOGIN the-operators-secret\n" + "SOURCES\n".repeat(20) + "x".repeat(600)
    for i in 0..700 {
      _ = write_bytes("leaver {i}", script, 0s)
      wait(10ms)
    }

    expect send("b", hello("b")).starts_with("WELCOME m\n")
  })
}

test "a peer that leaves its sessions unread doesn't keep another peer out" with scenarios {
  set_time_limit(120s)
  with_daemon(() => {
    // With so long a name, that's more withdrawals than a socket holds.
    name = "x".repeat(63)
    reload_routes("{name} a\n")
    join(["a"])
    withdrawals = List.filled_by(750, i => withdraw(1, nth_source(i), name))
    _ = send("a", withdrawals.join(""))

    for i in 0..700 {
      _ = write_bytes("leaver {i}", hello("b") + "x".repeat(600), 0s)
      wait(10ms)
    }

    expect send("c", hello("c")).starts_with("WELCOME m\n")
  })
}
