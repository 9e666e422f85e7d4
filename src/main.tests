// These tests run the real main on a simulated network and clock.
import tasks
import server/scenarios {
  checkpoint, close, move_clock, run_command, send_sigterm, set_disk_fault, start, wait,
  write_bytes, write_bytes_until,
}
import ./scenes/helpers {
  Setup, Tenths, announce, arguments, ask, config_json, drops, join, originate, receive,
  reload_routes, s, send, sign_in, sources, t, u, with_daemon, withdraw,
}

test "SIGHUP reloads the routes, and a bad file leaves the old ones" with scenarios {
  with_daemon(() => {
    reload_routes("far b\n")
    expect ask("ROUTES") == "OK 1\nfar b\n"

    since = checkpoint()
    reload_routes("near a\nfar x\n")
    expect ask("ROUTES") == "OK 1\nfar b\n"
    expect since.was_logged("line 2: the next hop isn't a configured peer")
  })
}

test "a bad config or routes file stops the daemon from starting" with scenarios {
  (config_text, routes_file, reason) = each(
    (config_json().replace(`"id": "b"`, `"id": "m"`), "", "an id is used twice"),
    (config_json().replace(`"id": "b"`, `"id": "a"`), "", "an id is used twice"),
    (config_json().replace("the-operators-secret", "short"), "", "16 to 128"),
    (config_json(), "far x\n", "line 1: the next hop isn't a configured peer"),
  )
  files: List<(Str, [u8])> = [("config.json", config_text), ("routes", routes_file)]
  scenarios.run(main, autostart: false, files: files, () => {
    result = run_command(arguments)
    expect result.exit_code == 2 and result.stderr.contains(reason)
  })
}

test "a shutdown doesn't wait for an idle operator" with scenarios {
  with_daemon(() => {
    since = checkpoint()
    send_sigterm()
    expect since.exit_codes() == [0]
    expect checkpoint().at - since.at < 1000
  })
}

test "the next hop's updates are cached, and forwarded once to the other peers" with scenarios {
  with_daemon(() => {
    join(["a", "b", "c"])
    expect send("a", announce(1) + announce(1) + announce(2, t)) == ""
    expect send("b", announce(3, u)) == announce(1) + announce(2, t)
    expect receive("c") == announce(1) + announce(2, t)
    expect sources() == ["far 10.0.0.1 239.1.1.1 1 a", "far 10.0.0.2 239.1.1.1 2 a"]

    expect send("a", withdraw(5) + announce(4) + announce(5)) == ""
    expect receive("b") == withdraw(5) and receive("c") == withdraw(5)
    expect sources() == ["far 10.0.0.2 239.1.1.1 2 a"]
  })
}

test "a source that isn't refreshed is gone, whatever the date does" with scenarios {
  with_daemon(() => {
    join(["a"])
    _ = send("a", announce(1, hold: 5000) + announce(2, t, hold: 5000))
    move_clock(each(-1h, 1h))
    wait(4s)
    expect sources().size == 2
    _ = send("a", announce(3, t, hold: 5000))
    wait(1s)
    expect sources() == ["far 10.0.0.2 239.1.1.1 3 a"]
  })
}

test "a reload, a lost session or a new one neither shortens nor extends a hold time"
    with scenarios {
  with_daemon(() => {
    join(["a"])
    _ = send("a", announce(1, hold: 8000))
    reload_routes("far b\n")
    close("a")
    join(["a"])
    wait(5s)
    expect sources() == ["far 10.0.0.1 239.1.1.1 1 a"]
    wait(2s)
    expect sources().is_empty()
  })
}

test "a reload changes which peer is believed" with scenarios {
  with_daemon(() => {
    join(["a", "b"])
    reload_routes("far b\n")
    expect send("a", announce(1)) == ""
    expect send("b", announce(2, t)) == "SOLICIT far 64\n"
    expect receive("a") == announce(2, t)
    expect sources() == ["far 10.0.0.2 239.1.1.1 2 b"]
  })
}

test "an operator can see why each update was dropped" with scenarios {
  with_daemon(() => {
    join(["a", "b"])
    _ = send("b", announce(1))
    _ = send("a", announce(2) + announce(2) + announce(1) + withdraw(3) + announce(3))
    _ = send("a", announce(4, s, "lost") + announce(4, s, "m"))
    _ = send("a", "ANNOUNCE far soon\n")
    expect drops() == [
      "1 b wrong_peer ANNOUNCE far 1 10.0.0.1 239.1.1.1 90000",
      "2 a duplicate ANNOUNCE far 2 10.0.0.1 239.1.1.1 90000",
      "3 a stale ANNOUNCE far 1 10.0.0.1 239.1.1.1 90000",
      "4 a withdrawn ANNOUNCE far 3 10.0.0.1 239.1.1.1 90000",
      "5 a no_route ANNOUNCE lost 4 10.0.0.1 239.1.1.1 90000",
      "6 a own_source ANNOUNCE m 4 10.0.0.1 239.1.1.1 90000",
      "7 a malformed ANNOUNCE far soon",
    ]
    expect drops("DROPS 6") == ["7 a malformed ANNOUNCE far soon"]
    expect ask("DROPS 6").starts_with("OK 1\n7 2027-03-01T09:00:")

    // Only the accepted updates went on, and a bad line didn't end the session.
    _ = send("a", announce(4))
    expect receive("b") == announce(2) + withdraw(3) + announce(4)
  })
}

test "a local source is announced, refreshed and withdrawn, with rising numbers" with scenarios {
  with_daemon(() => {
    join(["a", "b"])
    first = originate("ANNOUNCE 10.9.0.1 239.1.1.1")
    expect receive(each("a", "b")) == "ANNOUNCE m {first} 10.9.0.1 239.1.1.1 9000\n"
    expect sources() == ["m 10.9.0.1 239.1.1.1 {first} m"]

    wait(4s)
    expect sources() == ["m 10.9.0.1 239.1.1.1 {first + 1} m"]
    expect originate("WITHDRAW 10.9.0.1 239.1.1.1") == first + 2
    wait(4s)
    expect sources().is_empty()
    expect ask("ANNOUNCE 10.9.0.1 10.9.0.2") == "ERR bad_command\n"
  })
}

test "local sources that are due together are each refreshed once at every peer" with scenarios {
  with_daemon(() => {
    join(["a", "b"])
    first = originate("ANNOUNCE 10.9.0.1 239.1.1.1")
    _ = originate("ANNOUNCE 10.9.0.2 239.1.1.1")
    wait(4s)
    expect receive(each("a", "b"))
      == List
        .filled_by(4, i => "ANNOUNCE m {first + i} 10.9.0.{i % 2 + 1} 239.1.1.1 9000\n")
        .join("")
  })
}

test "a local source is held for 90 seconds by default, and is listed with what's left"
    with scenarios {
  with_daemon(Setup { routes: "", hold_seconds: none }, () => {
    _ = originate("ANNOUNCE 10.9.0.1 239.1.1.1")
    wait(10s)
    expect ask("SOURCES").words().last()?.to_int() is some(left) and 79_500 < left <= 80_000
  })
}

test "a source with a hold time of 4 seconds is refreshed three times in that period"
    with scenarios {
  with_daemon(Setup { routes: "", hold_seconds: 4 }, () => {
    join(["a"])
    _ = originate("ANNOUNCE 10.9.0.1 239.1.1.1")
    _ = receive("a")
    wait(12s)
    expect receive("a").lines().size >= 9
  })
}

type ShortHold = Int where 3 <= it <= 12

test "a local source always has two thirds of its hold time left" (
  seconds: ShortHold,
  announce_after: Tenths,
) with scenarios {
  with_daemon(Setup { routes: "", hold_seconds: seconds }, () => {
    wait(announce_after * 100ms)
    _ = originate("ANNOUNCE 10.9.0.1 239.1.1.1")

    // Each listing takes a tenth of a second. The spare 10 ms are for ticks that come late.
    for _ in 0..seconds * 10 {
      expect ask("SOURCES").words().last()?.to_int() is some(left)
        and left >= seconds * 2000 / 3 - 10
    }
  })
}

test "operators who announce at once get different numbers, which a peer sees in order"
    with scenarios {
  with_daemon(() => {
    join(["a"])
    for i in 0..3 { sign_in("operator {i}") }
    answers = simulate(
      only: [],
      () => tasks.map_index(3, i => send("operator {i}", "ANNOUNCE 10.9.0.{i} 239.1.1.1\n")),
    )

    expect Set.of(answers).size == 3
    expect receive("a").lines().map(line => "OK {line.words().list()[2]}\n") == answers.sorted()
  })
}

// A socket holds about 1,500 updates, and a save may take up to 2 seconds.
type Hundreds = Int where 1 <= it <= 30

// Stops the daemon, and returns all that b is sent, if it only starts to read after the delay.
fn stop_while_b_is_busy(delay: Duration) -> Text {
  (_, reply) = tasks.all(send_sigterm, () => {
    _ = tasks.sleep(delay)
    write_bytes_until("b", "", 20s, so_far => so_far.is_closed())
  })

  reply.bytes().utf8_lossy().replace("KEEPALIVE\n", "")
}

test "whenever the daemon is stopped, a peer is sent all that it had accepted" (
  size: Hundreds,
  save_time: Tenths,
  stop_after: Tenths,
  read_after: Tenths,
) with scenarios {
  with_daemon(() => {
    join(["a", "b"])
    set_disk_fault(:slow(save_time * 100ms), optional: true)
    script = List
      .filled_by(size * 100, i => if i % 3 == 0 { withdraw(i + 1) } else { announce(i + 1) })
      .join("")
    _ = write_bytes("a", script, 0s)
    wait(stop_after * 100ms)
    since = checkpoint()
    heard = stop_while_b_is_busy(read_after * 100ms)
    expect since.exit_codes() == [0]

    // The next run only accepts the updates that the first one didn't.
    set_disk_fault(:ok)
    start([])
    for peer in ["a", "b"] { close(peer) }
    join(["a", "b"])
    _ = send("a", script)
    rest = receive("b")
    expect heard.size + rest.size == script.size and heard + rest == script
  })
}

test "a stop waits for a peer to close its side, but only for five seconds" with scenarios {
  with_daemon(() => {
    join(["a", "b"])
    _ = send("a", announce(1))
    does_close = each(true, false)
    since = checkpoint()
    _ = tasks.all(send_sigterm, () => {
      expect write_bytes("a", "", 1s).is_closed()
      close("a")
      _ = tasks.sleep(3s)
      if does_close { close("b") }
    })

    expect since.exit_codes() == [0]
    expect (checkpoint().at - since.at) / 1000 == if does_close { 3 } else { 5 }
    expect not since.was_logged("peer a is slow")
    expect since.was_logged("peer b is slow") == not does_close
  })
}
