// Passes 100,000 short-lived sources to a built daemon whose syncs are slowed by strace.
import exec
import io
import settings
import tasks
import ./daemons { await_sessions, check, nth_port, originate, run_for_all_sources, start, stop }
import ./samples { max_sources, s }

const slow_syncs: List<Text> = [
  "strace", "-D", "-f", "--seccomp-bpf", "-o", "/dev/null",
  "-e", "trace=fsync,fdatasync",
  "-e", "inject=fsync,fdatasync:delay_enter=100000",
]

fn can_slow_syncs() -> Bool {
  result = exec.run(exec.any_program(slow_syncs[0], slow_syncs[1..] + ["true"])) catch _ {
    return false
  }

  result.status is :exited(0)
}

fn main() {
  if not can_slow_syncs() {
    return io.save(
      settings.path("SKIP_FILE") else panic("SKIP_FILE isn't set"),
      "strace can't run here",
    )
  }

  east_port = nth_port(0)
  west_port = nth_port(1)
  var west = start("west", west_port, [("east", east_port)], hold_seconds: 9, wrapper: slow_syncs)
  var east = start("east", east_port, [("west", west_port)], hold_seconds: 9)
  await_sessions(edit east)
  run_for_all_sources(edit east, "ANNOUNCE")
  since = Clock.monotonic()

  // A new session would repeat this withdrawal, which would be dropped.
  _ = originate(edit west, "WITHDRAW {s}")
  _ = tasks.sleep(5s)
  while Clock.monotonic() < since + 5s + 2 * 9s {
    check(west.list("SOURCES").size == max_sources, "west lists every source")
    _ = tasks.sleep(500ms)
  }

  check(east.list("PEERS") == ["west up"] and east.list("DROPS").is_empty(), "the session lasts")
  stop(edit east)
  stop(edit west)
}
