// Has 4 operators, and then 64, poll a built daemon whose 100,000 sources are held for 3 seconds.
import net
import tasks
import /test/daemons {
  await_sessions, check, nth_port, originate, run_for_all_sources, sign_in, start, stop,
}
import /test/samples { max_sources, s }

// Asks again as soon as it has read each answer.
fn poll_sources(edit operator: daemons.Operator) {
  deadline = Clock.monotonic() + 30s
  var answers = 0
  while Clock.monotonic() < deadline {
    operator.connection.add("SOURCES\n")
    check(operator.skip_listing() == max_sources, "every listing has every source")
    answers += 1
  }

  check(answers >= 3, "each operator gets answers throughout")
}

fn main() {
  east_port = nth_port(0)
  west_port = nth_port(1)
  var west = start("west", west_port, [("east", east_port)])
  var east = start("east", east_port, [("west", west_port)], hold_seconds: 3)
  await_sessions(edit east)
  run_for_all_sources(edit east, "ANNOUNCE")
  west.await_size("SOURCES", max_sources)

  // A new session would repeat this withdrawal, which would be dropped.
  _ = originate(edit west, "WITHDRAW {s}")
  Net.close(west.operator.connection)
  for count in [4, 64] {
    _ = tasks.sleep(1s)  // The earlier operators have to make room.
    _ = tasks.map_index(count, _ => {
      var operator = sign_in(west_port)
      poll_sources(edit operator)
    })
  }

  check(east.list("PEERS") == ["west up"] and east.list("DROPS").is_empty(), "the session lasts")
  stop(edit east)
  stop(edit west)
}
