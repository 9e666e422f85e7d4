// How the daemon starts and stops. The other tests of the whole program are in scenes/, by subject.
import tasks
import server/scenarios {
  checkpoint, close, run_command, send_sigterm, set_disk_fault, start, wait, write_bytes,
  write_bytes_until,
}
import ./scenes/helpers {
  Tenths, announce, arguments, ask, config_json, join, only_x, receive, send, with_daemon, withdraw,
}

test "a bad config or routes file stops the daemon from starting" with scenarios {
  (config_text, routes_file, reason) = each(
    (config_json().replace(`"id": "b"`, `"id": "m"`), "", "an id is used twice"),
    (config_json().replace(`"id": "b"`, `"id": "a"`), "", "an id is used twice"),
    (config_json().replace("the-operators-secret", "short"), "", "16 to 128"),
    (config_json(), "far x\n", "line 1: the next hop isn't a configured peer"),
  )
  files: List<(Str, [u8])> = [("config.json", config_text), ("routes", routes_file)]
  scenarios.run(main, autostart: false, files: files, () => {
    result = run_command(arguments)
    expect result.exit_code == 2 and result.stderr.contains(reason)
  })
}

test "a second daemon can't use the same data folder, and doesn't disturb the first"
    with scenarios {
  with_daemon(only_x, () => {
    expect run_command(arguments.replace("8090", "8091")).exit_code == 3
    expect ask("ROUTES") == "OK 1\nx a\n"
  })
}

test "with DATA_THERE=1, a missing data folder stops the daemon from starting" with scenarios {
  config_text = config_json()
  files: List<(Str, [u8])> = [("config.json", config_text), ("routes", only_x.routes)]
  scenarios.run(main, autostart: false, settings: ["DATA_THERE=1"], files: files, () => {
    result = run_command(arguments)
    expect result.exit_code == 2 and result.stderr.contains("DATA_THERE")
    expect not (result.stdout + result.stderr).contains("listening on")
  })
}

test "a shutdown doesn't wait for an idle operator" with scenarios {
  with_daemon(() => {
    since = checkpoint()
    send_sigterm()
    expect since.exit_codes() == [0]
    expect checkpoint().at - since.at < 1000
  })
}

// A socket holds about 1,500 updates, and a save may take up to 2 seconds.
type Hundreds = Int where 1 <= it <= 30

// Stops the daemon, and returns all that b is sent, if it only starts to read after the delay.
fn stop_while_b_is_busy(delay: Duration) -> Text {
  (_, reply) = tasks.all(send_sigterm, () => {
    _ = tasks.sleep(delay)
    write_bytes_until("b", "", 20s, so_far => so_far.is_closed())
  })

  reply.bytes().utf8_lossy().replace("KEEPALIVE\n", "")
}

test "whenever the daemon is stopped, a peer is sent all that it had accepted" (
  size: Hundreds,
  save_time: Tenths,
  stop_after: Tenths,
  read_after: Tenths,
) with scenarios {
  with_daemon(() => {
    join(["a", "b"])
    set_disk_fault(:slow(save_time * 100ms), optional: true)
    script = List
      .filled_by(size * 100, i => if i % 3 == 0 { withdraw(i + 1) } else { announce(i + 1) })
      .join("")
    _ = write_bytes("a", script, 0s)
    wait(stop_after * 100ms)
    since = checkpoint()
    heard = stop_while_b_is_busy(read_after * 100ms)
    expect since.exit_codes() == [0]

    // The next run only accepts the updates that the first one didn't.
    set_disk_fault(:ok)
    start([])
    for peer in ["a", "b"] { close(peer) }
    join(["a", "b"])
    _ = send("a", script)
    rest = receive("b")
    expect heard.size + rest.size == script.size and heard + rest == script
  })
}

test "a stop waits for a peer to close its side, but only for five seconds" with scenarios {
  with_daemon(() => {
    join(["a", "b"])
    _ = send("a", announce(1))
    does_close = each(true, false)
    since = checkpoint()
    _ = tasks.all(send_sigterm, () => {
      expect write_bytes("a", "", 1s).is_closed()
      close("a")
      _ = tasks.sleep(3s)
      if does_close { close("b") }
    })

    expect since.exit_codes() == [0]
    expect (checkpoint().at - since.at) / 1000 == if does_close { 3 } else { 5 }
    expect not since.was_logged("peer a is slow")
    expect since.was_logged("peer b is slow") == not does_close
  })
}
