// How lines are read, and which addresses they may have.
import server/scenarios { close, write_bytes }
import ./helpers {
  announce, ask, drops, join, only_x, originate, receive, send, sources, t, with_daemon, withdraw,
  x_and_y,
}

test "an operator lists the routes, however the commands are split" with scenarios {
  with_daemon(() => {
    expect send("operator", "ROU") == ""
    expect send("operator", "TES\r\nHELP\nROUTES\n")
      == "OK 3\na a\nb b\nfar a\nERR bad_command\nOK 3\na a\nb b\nfar a\n"
  })
}

test "an endless line closes its connection" with scenarios {
  with_daemon(() => {
    reply = write_bytes("operator", "x".repeat(600), 1s)
    expect reply.bytes() == "ERR line_too_long\n" and reply.is_closed()
  })
}

test "the longest line has 512 bytes, counting its ending, however it's split" with scenarios {
  with_daemon(() => {
    ending = each("\n", "\r\n")
    first_part = each(0, 511)
    longest = "PEERS".pad_end(512 - ending.size) + ending
    expect send("operator", longest[..first_part]) == ""
    expect send("operator", longest[first_part..]).starts_with("OK 4\n")

    too_long = " " + longest
    expect send("operator", too_long[..first_part]) == ""
    reply = write_bytes("operator", too_long[first_part..], 1s)
    expect reply.bytes() == "ERR line_too_long\n" and reply.is_closed()
  })
}

test "an announcement that's too long ends its session, and is listed as a drop" with scenarios {
  with_daemon(() => {
    join(["a"])
    expect send("a", announce(1).pad_start(512)) == ""
    reply = write_bytes("a", announce(2, t).pad_start(513), 1s)
    expect reply.bytes() == "ERR line_too_long\n" and reply.is_closed()
    expect sources() == ["far 10.0.0.1 239.1.1.1 1 a"]
    expect drops() == ["1 a malformed (a line that was too long)"]
  })
}

test "an update that's cut off by the end of its session is ignored" with scenarios {
  with_daemon(() => {
    join(["a"])
    _ = send("a", announce(1) + announce(2, t).trim_suffix("0\n"))
    close("a")
    expect ask("PEERS").contains("a down")
    expect sources() == ["far 10.0.0.1 239.1.1.1 1 a"]
  })
}

test "an update is forwarded in its usual spelling, however it came" with scenarios {
  with_daemon(only_x, () => {
    join(["a", "b"])
    expect send("a", "ANNOUNCE  x\t007 2001:DB8:0::01 FF3E::0001 090000\r\n") == ""
    expect receive("b") == "ANNOUNCE x 7 2001:db8::1 ff3e::1 90000\n"
    expect send("a", "WITHDRAW x 8 2001:db8::1 ff3e:0::1\n") == ""
    expect receive("b") == "WITHDRAW x 8 2001:db8::1 ff3e::1\n"
    expect ask("SOURCES") == "OK 0\n" and ask("DROPS") == "OK 0\n"
  })
}

// Leaves two drops, which are numbered 1 and 2.
fn send_odd_keepalives() {
  join(["a"])
  expect send("a", "KEEPALIVE now\nkeepalive\nKEEPALIVE\r\n") == ""
}

test "a keepalive is that one word in capitals, and only a peer may send it" with scenarios {
  with_daemon(only_x, () => {
    send_odd_keepalives()
    expect drops() == ["1 a malformed KEEPALIVE now", "2 a malformed keepalive"]
    expect ask("PEERS").contains("\na up\n")
    expect ask("KEEPALIVE") == "ERR bad_command\n"
  })
}

test "DROPS takes one number, from 0 to the greatest Int" with scenarios {
  with_daemon(only_x, () => {
    send_odd_keepalives()
    expect drops("DROPS 0").size == 2
    for after in ["2", "9223372036854775807"] { expect ask("DROPS {after}") == "OK 0\n" }
    for after in ["-1", "9223372036854775808", "1 2"] {
      expect ask("DROPS {after}") == "ERR bad_command\n"
    }
  })
}

test "an address that can't be a group or a host is refused, whoever sends it" with scenarios {
  with_daemon(x_and_y, () => {
    join(["a", "b"])
    source = each(
      "2001:db8::1 2002:e000:1::1",
      "2001:db8::1 64:ff9b::ef01:101",
      "0.0.0.0 239.1.1.1",
      "::ffff:0.0.0.0 239.1.1.1",
      "255.255.255.255 239.1.1.1",
      ":: ff3e::1",
      "ff3e::2 ff3e::1",
    )
    expect ask("ANNOUNCE {source}\nWITHDRAW {source}") == "ERR bad_command\n".repeat(2)
    expect send("a", announce(1, source, "x") + withdraw(2, source, "x")) == ""
    expect drops()
      == ["1 a malformed ANNOUNCE x 1 {source} 90000", "2 a malformed WITHDRAW x 2 {source}"]
    expect receive("b") == "" and sources().is_empty()
  })
}

test "any other address may be a host" with scenarios {
  with_daemon(x_and_y, () => {
    n = originate("ANNOUNCE 2002:e000:1::1 ff3e::1")
    _ = originate("ANNOUNCE 127.0.0.1 224.0.0.1")
    _ = originate("ANNOUNCE 10.0.0.1 239.255.255.255")
    _ = originate("ANNOUNCE ::ffff:10.0.0.2 ::ffff:239.1.1.1")
    expect sources() == [
      "m 10.0.0.1 239.255.255.255 {n + 2} m",
      "m 10.0.0.2 239.1.1.1 {n + 3} m",
      "m 127.0.0.1 224.0.0.1 {n + 1} m",
      "m 2002:e000:1::1 ff3e::1 {n} m",
    ]
  })
}
