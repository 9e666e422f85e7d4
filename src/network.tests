// Three copies of the real main, each on its own simulated machine, and each a peer of the others.
import net
import server/scenarios { becomes_true, host, partition, heal_network, wait }
import ./main

const ids: List<Text> = ["a", "b", "c"]
const secret = "a-secret-for-tests"

fn start_daemon(id: Str, routes: Str) {
  peers = ids
    .filter(other => other != id)
    .map(
      other => "\{\"id\": \"{other}\", \"host\": \"{other}\", \"port\": 7000, \"secret\": \"{secret}\"}"
    )
  host(id).write_file(
    "config.json",
    "\{\"id\": \"{id}\", \"hold_seconds\": 9, \"operator_secret\": \"{secret}\", \"peers\": [{peers.join(",")}]}",
  )
  host(id).write_file("routes", routes)
  host(id).start_service("--listen 0.0.0.0:7000 --config config.json --routes routes --data data")
}

// Runs an operator's command on a machine, and returns the lines of its answer.
fn ask(id: Str, command: Str) -> List<Text> {
  host(id).run_function(() => {
    connection = net.connect("127.0.0.1", 7000)
    connection.add("LOGIN {secret}\n{command}\n")
    Net.shutdown(connection)
    var answer = List<u8>()
    while connection.next() is some(bytes) { answer.append(bytes) }
    answer.utf8_lossy().lines()[1..].map(line => copy line)
  })
}

fn has_source(id: Str) -> Bool {
  ask(id, "SOURCES").any(line => line.starts_with("a 10.9.0.1 239.1.1.1 "))
}

// The route from c toward a is by way of b.
fn with_triangle(scene: fn()) {
  scenarios.run(main.main, autostart: false, () => {
    for id in ids { _ = host(id) }
    start_daemon("a", "b b\nc c\n")
    start_daemon("b", "a a\nc c\n")
    start_daemon("c", "a b\nb b\n")
    wait(5s)
    _ = ask("a", "ANNOUNCE 10.9.0.1 239.1.1.1")
    wait(1s)
    scene()
  })
}

test "a source spreads along the routes, stays while it's refreshed, and goes when withdrawn"
    with scenarios {
  with_triangle(() => {
    // The announcement went around the triangle once, and then stopped.
    expect ask("a", "DROPS")[1].contains(" c own_source ANNOUNCE a ")
    expect ask("c", "DROPS")[1].contains(" a wrong_peer ANNOUNCE a ")
    expect ask("a", "DROPS").size == 2 and ask("c", "DROPS").size == 2

    // All that b drops is c's request, which came before b had a session with a.
    expect ask("b", "DROPS")[1].ends_with(" c peer_down SOLICIT a 64")
    expect ask("b", "DROPS").size == 2

    for _ in 0..20 {
      wait(2s)
      expect ids.all(id => has_source(id))
    }

    _ = ask("a", "WITHDRAW 10.9.0.1 239.1.1.1")
    wait(1s)
    expect not ids.any(id => has_source(id))
  })
}

test "a source expires while its next hop is cut off, and comes back afterward" with scenarios {
  with_triangle(() => {
    partition([host("b")])
    wait(10s)
    expect has_source("a") and not has_source("b") and not has_source("c")

    wait(40s)
    heal_network()
    expect becomes_true(40s, () => ids.all(id => has_source(id)))
  })
}

test "a rendezvous point that restarts asks for a round, and has its sources back" with scenarios {
  with_triangle(() => {
    host("b").kill()
    host("b").start()
    wait(7s)
    expect ids.all(id => has_source(id))
  })
}

// Runs a command at a for each of so many sources, which all have to be answered with OK.
fn run_for_sources(verb: Str, count: Size) {
  commands = List.filled_by(count, i => "{verb} 10.8.{i >> 8}.{i & 255} 239.1.1.1")
  expect ask("a", commands.join("\n")).count(line => line.starts_with("OK ")) == count
}

test "sources that are withdrawn just before a stop are gone at a peer that was busy"
    with scenarios {
  with_triangle(() => {
    run_for_sources("ANNOUNCE", 2000)
    wait(100ms)
    expect ask("b", "SOURCES")[0] == "OK 2001"

    // That's more withdrawals than a socket holds.
    host("b").pause(1s)
    run_for_sources("WITHDRAW", 2000)
    host("a").send_sigterm()
    wait(2s)
    expect ask("b", "SOURCES")[0] == "OK 1" and ask("c", "SOURCES")[0] == "OK 1"
  })
}

// ## README.md's cures for clocks and numbers

fn restart_and_announce(loses_data: Bool = false) {
  host("a").kill()
  if loses_data {
    host("a").edit_disk(disk => disk.files.retain((path, _) => not path.contains("data/")))
  }

  host("a").start()
  wait(5s)
  _ = ask("a", "ANNOUNCE 10.9.0.1 239.1.1.1")
  wait(10s)
}

// Whether b has lost a's source, and gave this reason for the latest refresh.
fn b_drops_source_as(reason: Str) -> Bool {
  not has_source("b")
    and ask("b", "DROPS").last() is some(drop)
    and drop.contains(" a {reason} ANNOUNCE a ")
}

fn move_all_clocks(by: Duration) {
  for id in ids { host(id).move_clock(by) }
}

test "a receiver whose clock was behind takes the next refresh once it's set" with scenarios {
  with_triangle(() => {
    for id in ["a", "c"] { host(id).move_clock(48h) }
    restart_and_announce()
    expect b_drops_source_as("too_high")

    host("b").move_clock(48h)
    wait(4s)
    expect ids.all(id => has_source(id))
  })
}

test "an originator that started two days ahead is heard a day later, or without its data"
    with scenarios {
  with_triangle(() => {
    host("a").move_clock(48h)
    restart_and_announce()
    host("a").move_clock(-48h)
    restart_and_announce()
    expect b_drops_source_as("too_high")

    if each(true, false) {
      restart_and_announce(loses_data: true)
    } else {
      move_all_clocks(24h)
      wait(4s)
    }

    expect ids.all(id => has_source(id))
  })
}

test "an originator whose peers hold a higher number is heard if it restarts after that date"
    with scenarios {
  with_triangle(() => {
    host("a").move_clock(23h)
    restart_and_announce()
    host("a").move_clock(-23h)
    restart_and_announce(loses_data: true)
    move_all_clocks(24h)
    wait(4s)
    expect b_drops_source_as("stale")

    restart_and_announce()
    expect ids.all(id => has_source(id))
  })
}

// ## Requests

test "a request that goes around a loop of routes is dropped once its hops are used up"
    with scenarios {
  scenarios.run(main.main, autostart: false, () => {
    for id in ids { _ = host(id) }
    start_daemon("a", "lost b\n")
    start_daemon("b", "lost c\n")
    start_daemon("c", "lost a\n")
    wait(5s)

    // Each has asked once already. 64 sessions are 21 times around, and one more.
    expect ids.sum(id => ask(id, "DROPS").size - 1) == 3
    expect ask("a", "SOLICIT lost") == ["OK"]
    wait(1m)
    expect ids.sum(id => ask(id, "DROPS").size - 1) == 4
    expect ask("b", "DROPS").last() is some(drop) and drop.ends_with(" a route_loop SOLICIT lost 1")
  })
}
