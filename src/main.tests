// These tests run the real main on a simulated network and clock. It's the rendezvous point "m".
import server/scenarios { checkpoint, reload_config, run_command, send_sigterm, wait, write_bytes }

const config_json = """
  \{
    "id": "m",
    "operator_secret": "the-operators-secret",
    "peers": [
      \{"id": "a", "secret": "secret-of-a-and-m"},
      \{"id": "b", "secret": "secret-of-b-and-m"}
    ]
  }
  """

const routes_text = "far a\na a\nb b\n"
const arguments = "--listen 127.0.0.1:8090 --config config.json --routes routes"

// Starts the daemon, signs the connection "operator" in, and runs the scene.
fn with_daemon(scene: fn()) {
  files: List<(Str, [u8])> = [("config.json", config_json), ("routes", routes_text)]
  scenarios.run(main, settings: arguments.words().list(), files: files, () => {
    sign_in("operator")
    scene()
  })
}

// Sends text on the named connection, which stays open, and returns what arrives soon after.
fn send(connection: Str, text: Str) -> Text {
  write_bytes(connection, text, 200ms).bytes().utf8_lossy()
}

fn sign_in(connection: Str) {
  expect send(connection, "LOGIN the-operators-secret\n") == "OK\n"
}

fn ask(command: Str) -> Text { send("operator", "{command}\n") }

test "an operator lists the routes, however the commands are split" with scenarios {
  with_daemon(() => {
    expect send("operator", "ROU") == ""
    expect send("operator", "TES\r\nHELP\nROUTES\n")
      == "OK 3\na a\nb b\nfar a\nERR bad_command\nOK 3\na a\nb b\nfar a\n"
  })
}

fn reload_routes(text: Str) {
  reload_config([("routes", text)])
  wait(1s)
}

test "SIGHUP reloads the routes, and a bad file leaves the old ones" with scenarios {
  with_daemon(() => {
    reload_routes("far b\n")
    expect ask("ROUTES") == "OK 1\nfar b\n"

    since = checkpoint()
    reload_routes("near a\nfar x\n")
    expect ask("ROUTES") == "OK 1\nfar b\n"
    expect since.was_logged("line 2: the next hop isn't a configured peer")
  })
}

test "nothing is answered without the operators' secret" with scenarios {
  with_daemon(() => {
    first_line = each("ROUTES", "LOGIN", "LOGIN secret-of-a-and-m", "POST / HTTP/1.1", "")
    reply = write_bytes("intruder", "{first_line}\nLOGIN the-operators-secret\nROUTES\n", 1s)
    expect reply.bytes() == "ERR denied\n" and reply.is_closed()
  })
}

test "an endless line closes its connection" with scenarios {
  with_daemon(() => {
    reply = write_bytes("operator", "x".repeat(600), 1s)
    expect reply.bytes() == "ERR line_too_long\n" and reply.is_closed()
  })
}

test "a bad config or routes file stops the daemon from starting" with scenarios {
  (config_text, routes_file, reason) = each(
    (config_json.replace(`"id": "b"`, `"id": "m"`), "", "an id is used twice"),
    (config_json.replace(`"id": "b"`, `"id": "a"`), "", "an id is used twice"),
    (config_json.replace("the-operators-secret", "short"), "", "16 to 128"),
    (copy config_json, "far x\n", "line 1: the next hop isn't a configured peer"),
  )
  files: List<(Str, [u8])> = [("config.json", config_text), ("routes", routes_file)]
  scenarios.run(main, autostart: false, files: files, () => {
    result = run_command(arguments)
    expect result.exit_code == 2 and result.stderr.contains(reason)
  })
}

test "a shutdown doesn't wait for an idle operator" with scenarios {
  with_daemon(() => {
    since = checkpoint()
    send_sigterm()
    expect since.exit_codes() == [0]
    expect checkpoint().at - since.at < 1000
  })
}
