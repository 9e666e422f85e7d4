// Who may sign in, and where a secret may not end up.
import server/scenarios { checkpoint, count_writes_containing, listen_at, run_command, write_bytes }
import ../main
import ./helpers {
  announce, arguments, ask, config_json, drops, expect_greeting, join, receive, reload_routes, s,
  send, sign_in, sources, with_daemon, withdraw, x_and_y,
}

test "nothing is answered without the right secret" with scenarios {
  with_daemon(() => {
    first_line = each(
      "ROUTES",
      "LOGIN",
      "LOGIN secret-of-a-and-m",
      "HELLO a secret-of-b-and-m",
      "HELLO a the-operators-secret",
      "HELLO x secret-of-a-and-m",
      "HELLO z secret-of-m-and-z",
      "POST / HTTP/1.1",
      "",
    )
    reply = write_bytes("intruder", "{first_line}\nLOGIN the-operators-secret\nROUTES\n", 1s)
    expect reply.bytes() == "ERR denied\n" and reply.is_closed()
  })
}

test "whoever answers at a peer's address has to be that peer" with scenarios {
  with_daemon(() => {
    reload_routes("far z\n")
    listen_at("z", 9026)
    expect_greeting()
    expect write_bytes("z", each("WELCOME y\n", "ERR denied\n") + announce(1), 1s).is_closed()
    expect sources().is_empty()
  })
}

const secrets: List<Text> = [
  "the-operators-secret",
  "secret-of-a-and-m",
  "secret-of-b-and-m",
  "secret-of-c-and-m",
  "secret-of-m-and-z",
]

test "a secret that's sent at the wrong time reaches no reply, listing, log or file"
    with scenarios {
  with_daemon(() => {
    since = checkpoint()
    join(["a", "b"])
    listen_at("z", 9026)
    expect_greeting()

    // These go to a stranger's, an operator's, a peer's and a dialed connection.
    line = each(
      "HELLO c secret-of-c-and-m",
      "HELLO c secret-of-c-and-m extra",
      "HELLO a secret-of-c-and-m",
      "hello c secret-of-c-and-m",
      "LOGIN the-operators-secret",
      "\tLogin\tthe-operators-secret",
      "ANNOUNCE far 1HELLO c secret-of-c-and-m",
      "HELO c secret-of-c-and-m",
      "the-operators-secret",
      "SOLICIT the-operators-secret",
      "LOGIN the-operators-secret".pad_end(600),
    )
    var said = ""
    for connection in ["stranger", "operator", "a", "z"] { said.add(send(connection, "{line}\n")) }
    reload_routes("{line}\n")

    sign_in("auditor")
    said.add(send("auditor", "DROPS\nSOURCES\nROUTES\nPEERS\n") + receive("b"))
    expect said.contains(" a malformed ")
    expect since.places_reached("peer a is up") == [:log]
    for secret in secrets {
      expect not said.contains(secret)
      expect since.places_reached(secret).is_empty() and count_writes_containing(secret) == 0
    }
  })
}

type WhichSecret = Int where 0 <= it < 5
type Offset = Int where 0 <= it <= 40

test "wherever a peer puts a secret in a line, it isn't listed" (
  which: WhichSecret,
  offset: Offset,
  is_twice: Bool,
) with scenarios {
  with_daemon(() => {
    join(["b"])
    secret = secrets[which].repeat(if is_twice { 2 } else { 1 })

    // In the originator's name, it leaves the update well formed.
    lines = [announce(1), withdraw(1), "AUTH b secret=\"é\"\n"].map(line => {
      at = line.first_bytes(min(offset, line.size - 1)).size
      line[..at] + secret + line[at..]
    })

    _ = send("b", lines.join("") + announce(1, s, secret))
    listing = ask("DROPS")
    expect listing.starts_with("OK 4\n") and not listing.contains(secrets[which])
  })
}

test "only the word that has a secret is hidden" with scenarios {
  with_daemon(() => {
    join(["a"])
    _ = send("a", "HELO a key=secret-of-a-and-m, some-other-long-word\n")
    expect drops() == ["1 a malformed HELO a (secret) some-other-long-word"]
  })
}

test "a request that's dropped doesn't give away a secret" with scenarios {
  with_daemon(x_and_y, () => {
    join(["b"])
    _ = send("b", "SOLICIT secret-of-a-and-m 9\n")
    expect drops() == ["1 b no_route SOLICIT (secret) 9"]
  })
}

test "a complaint about the config doesn't quote a secret" with scenarios {
  (good, bad) = each(
    (`"the-operators-secret"`, `"hunter2"`),
    (`"the-operators-secret"`, `"hunter2 with some spaces"`),
    (`"the-operators-secret"`, `hunter2-without-quotes`),
    (`"the-operators-secret"`, `"hunter2-without-its-end`),
    (`"the-operators-secret"`, `"hunter2-with-a-bad-\escape"`),
    (`"the-operators-secret"`, `["hunter2-in-a-long-list"]`),
    (`"secret-of-b-and-m"`, `"hunter2"`),
    (`"secret": "secret-of-b-and-m"`, `"secert": "hunter2-is-misplaced"`),
    (`"id": "b"`, `"id": "b", "secret": "hunter2-is-given-twice"`),
  )
  files: List<(Str, [u8])> = [("config.json", config_json().replace(good, bad)), ("routes", "")]
  scenarios.run(main.main, autostart: false, files: files, () => {
    result = run_command(arguments)
    expect result.exit_code == 2 and result.stderr.contains("config.json")
    expect not (result.stdout + result.stderr).contains("hunter2")
  })
}
