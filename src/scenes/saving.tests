// What outlasts a restart, and what a slow or failing disk holds up.
import tasks
import server/scenarios { checkpoint, move_clock, set_disk_fault, wait, write_bytes_until }
import ./helpers {
  announce, ask, drops, hello, join, nth_source, originate, receive, restart, s, send, sources, t,
  u, wait_until, with_daemon, withdraw, x_and_y,
}

test "a withdrawal that anyone has heard of outlasts any failure" with scenarios {
  with_daemon(() => {
    join(["a", "b"])
    heard = simulate(only: [:crash, :power_loss], () => {
      _ = send("a", announce(4) + withdraw(5))
      receive("b")
    })

    restart(["a", "b"])
    join(["a", "b"])
    _ = send("a", announce(4) + announce(5) + announce(6, t))
    if heard.contains("WITHDRAW") {
      expect receive("b") == announce(6, t)
      expect sources() == ["far 10.0.0.2 239.1.1.1 6 a"]
    }
  })
}

test "each originator's own number outlasts a restart" with scenarios {
  with_daemon(() => {
    join(["a"])
    _ = send("a", withdraw(9) + withdraw(5, s, "a"))
    restart(["a"])
    restart([])
    join(["a"])
    _ = send("a", announce(9) + announce(5, s, "a") + announce(6, t, "a"))
    expect sources() == ["a 10.0.0.2 239.1.1.1 6 a"]
  })
}

test "no peer or operator hears of an update while it's being saved" with scenarios {
  with_daemon(() => {
    join(["a", "b"])
    set_disk_fault(:slow(1500ms))
    (sender, line) = each(("a", withdraw(5)), ("operator", "WITHDRAW 10.9.0.1 239.1.1.1\n"))
    expect send(sender, line) == "" and receive("b") == ""

    wait(1500ms)
    expect receive("b").starts_with("WITHDRAW ")
    expect receive("operator").starts_with("OK ") == (sender == "operator")
  })
}

test "an update that arrives during a save waits for the next, and so does a listing of it"
    with scenarios {
  with_daemon(() => {
    join(["a", "b"])
    set_disk_fault(:slow(1500ms))
    began = checkpoint().at
    _ = send("a", announce(1))
    _ = send("a", announce(2, t))
    expect ask("SOURCES") == ""

    wait_until(began + 2400)
    expect receive("b") == announce(1) and receive("operator") == ""
    wait_until(began + 3100)
    expect receive("b") == announce(2, t) and receive("operator").starts_with("OK 2\n")
  })
}

test "a round is saved before anyone hears of it, and a restart forgets its sources"
    with scenarios {
  with_daemon(x_and_y, () => {
    join(["b"])
    n = originate("ANNOUNCE {s}")
    _ = originate("WITHDRAW {t}")
    _ = receive("b")
    set_disk_fault(:slow(1500ms))
    expect send("b", "SOLICIT m 1\n") == ""
    wait(1500ms)
    expect receive("b") == withdraw(n + 2, t, "m") + announce(n + 3, s, "m")

    set_disk_fault(:ok)
    move_clock(-24h)
    restart(["b"])
    join(["b"])
    expect send("b", "SOLICIT m 1\n") == ""
    expect originate("ANNOUNCE {u}") == n + 4
  })
}

// Sends the text, and returns what b is sent until it has so many bytes, or the time is up.
fn relay(sender: Str, text: Str, size: Size, time: Duration) -> Text {
  (_, heard) = tasks.all(
    () => write_bytes_until(sender, text, time, _ => false),
    () => write_bytes_until("b", "", time, so_far => so_far.bytes().size >= size),
  )
  heard.bytes().utf8_lossy()
}

test "with saves of half a second, 100,000 updates are saved and forwarded within 8 seconds"
    with scenarios {
  set_time_limit(120s)
  with_daemon(x_and_y, () => {
    join(["a", "b"])
    set_disk_fault(:slow(500ms))
    script = List.filled_by(100_000, i => announce(i + 1, nth_source(i), "x")).join("")
      + withdraw(100_001, nth_source(0), "x")
    heard = relay("a", script, script.size, 8s)
    expect heard.size == script.size
    expect heard == script

    set_disk_fault(:ok)
    restart(["a", "b"])
    join(["a"])
    late = announce(100_001, nth_source(0), "x")
    _ = send("a", late)
    expect drops() == ["1 a stale {late.trim()}"]
  })
}

type Thousands = Int where 1 <= it <= 20
type SaveTime = Int where 3 <= it <= 19  // in tenths of a second

test "a slow disk delays any burst by at least one save, and at most two" (
  size: Thousands,
  tenths: SaveTime,
  is_local: Bool,
) with scenarios {
  set_time_limit(120s)
  with_daemon(x_and_y, () => {
    first = originate("WITHDRAW {s}") + 1
    for peer in ["a", "b"] { _ = send(peer, hello(peer)) }
    commands = List.filled_by(size * 1000, i => "ANNOUNCE {nth_source(i)}\n").join("")
    originator = if is_local { "m" } else { "x" }
    lines =
      List.filled_by(size * 1000, i => announce(first + i, nth_source(i), originator)).join("")

    save_time = tenths * 100ms
    set_disk_fault(:slow(save_time))
    (sender, text) = if is_local { ("operator", commands) } else { ("a", lines) }
    expect relay(sender, text, lines.size, save_time - 100ms) == ""
    heard = relay(sender, "", lines.size, save_time + 300ms)
    expect heard.size == lines.size
    expect heard == lines
  })
}

test "updates still flow while the disk is bad, and are saved once it's better" with scenarios {
  with_daemon(() => {
    join(["a", "b"])
    since = checkpoint()
    set_disk_fault(each(:full, :slow(4s)))
    _ = send("a", withdraw(5))
    wait(2s)
    expect receive("b") == withdraw(5)
    expect since.was_logged("weren't saved")

    set_disk_fault(:ok)
    wait(15s)
    restart(["a", "b"])
    join(["a"])
    _ = send("a", announce(5))
    expect drops() == ["1 a stale {announce(5).trim()}"]
  })
}

test "a failed save is tried again after five seconds" with scenarios {
  with_daemon(() => {
    join(["a"])
    since = checkpoint()
    set_disk_fault(:full)
    _ = send("a", withdraw(5))
    wait(4s)
    expect since.log_lines().count(line => line.contains("weren't saved")) == 1
    wait(2s)
    expect since.log_lines().count(line => line.contains("weren't saved")) == 2
  })
}
