// Which of a peer's updates are accepted, under which routes, and how long their sources last.
import server/scenarios { checkpoint, close, move_clock, wait }
import ./helpers {
  announce, ask, drops, join, only_x, receive, reload_routes, s, send, sources, t, u, with_daemon,
  withdraw,
}

test "the next hop's updates are cached, and forwarded once to the other peers" with scenarios {
  with_daemon(() => {
    join(["a", "b", "c"])
    expect send("a", announce(1) + announce(1) + announce(2, t)) == ""
    expect send("b", announce(3, u)) == announce(1) + announce(2, t)
    expect receive("c") == announce(1) + announce(2, t)
    expect sources() == ["far 10.0.0.1 239.1.1.1 1 a", "far 10.0.0.2 239.1.1.1 2 a"]

    expect send("a", withdraw(5) + announce(4) + announce(5)) == ""
    expect receive("b") == withdraw(5) and receive("c") == withdraw(5)
    expect sources() == ["far 10.0.0.2 239.1.1.1 2 a"]
  })
}

test "an operator can see why each update was dropped" with scenarios {
  with_daemon(() => {
    join(["a", "b"])
    _ = send("b", announce(1))
    _ = send("a", announce(2) + announce(2) + announce(1) + withdraw(3) + announce(3))
    _ = send("a", announce(4, s, "lost") + announce(4, s, "m"))
    _ = send("a", "ANNOUNCE far soon\n")
    expect drops() == [
      "1 b wrong_peer ANNOUNCE far 1 10.0.0.1 239.1.1.1 90000",
      "2 a duplicate ANNOUNCE far 2 10.0.0.1 239.1.1.1 90000",
      "3 a stale ANNOUNCE far 1 10.0.0.1 239.1.1.1 90000",
      "4 a withdrawn ANNOUNCE far 3 10.0.0.1 239.1.1.1 90000",
      "5 a no_route ANNOUNCE lost 4 10.0.0.1 239.1.1.1 90000",
      "6 a own_source ANNOUNCE m 4 10.0.0.1 239.1.1.1 90000",
      "7 a malformed ANNOUNCE far soon",
    ]
    expect drops("DROPS 6") == ["7 a malformed ANNOUNCE far soon"]
    expect ask("DROPS 6").starts_with("OK 1\n7 2027-03-01T09:00:")

    // Only the accepted updates went on, and a bad line didn't end the session.
    _ = send("a", announce(4))
    expect receive("b") == announce(2) + withdraw(3) + announce(4)
  })
}

test "a source that isn't refreshed is gone, whatever the date does" with scenarios {
  with_daemon(() => {
    join(["a"])
    _ = send("a", announce(1, hold: 5000) + announce(2, t, hold: 5000))
    move_clock(each(-1h, 1h))
    wait(4s)
    expect sources().size == 2
    _ = send("a", announce(3, t, hold: 5000))
    wait(1s)
    expect sources() == ["far 10.0.0.2 239.1.1.1 3 a"]
  })
}

test "a reload, a lost session or a new one neither shortens nor extends a hold time"
    with scenarios {
  with_daemon(() => {
    join(["a"])
    _ = send("a", announce(1, hold: 8000))
    reload_routes("far b\n")
    close("a")
    join(["a"])
    wait(5s)
    expect sources() == ["far 10.0.0.1 239.1.1.1 1 a"]
    wait(2s)
    expect sources().is_empty()
  })
}

test "SIGHUP reloads the routes, and a bad file leaves the old ones" with scenarios {
  with_daemon(() => {
    reload_routes("far b\n")
    expect ask("ROUTES") == "OK 1\nfar b\n"

    since = checkpoint()
    reload_routes("near a\nfar x\n")
    expect ask("ROUTES") == "OK 1\nfar b\n"
    expect since.was_logged("line 2: the next hop isn't a configured peer")
  })
}

test "a routes file with no bytes leaves the old routes, and a blank line removes them"
    with scenarios {
  with_daemon(only_x, () => {
    since = checkpoint()
    reload_routes("")
    expect since.was_logged("reload: failed") and ask("ROUTES") == "OK 1\nx a\n"
    reload_routes("\n")
    expect ask("ROUTES") == "OK 0\n"
  })
}

test "a reload changes which peer is believed" with scenarios {
  with_daemon(() => {
    join(["a", "b"])
    reload_routes("far b\n")
    expect send("a", announce(1)) == ""
    expect send("b", announce(2, t)) == "SOLICIT far 64\n"
    expect receive("a") == announce(2, t)
    expect sources() == ["far 10.0.0.2 239.1.1.1 2 b"]
  })
}
