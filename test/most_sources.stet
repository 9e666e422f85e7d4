// Passes as many sources as one may announce between two built daemons, withdraws them, and then
// has them all dropped.
import io
import ./daemons { check, nth_port, run_for_all_sources, start, stop }
import ./samples { max_sources }

fn main() {
  a_port = nth_port(0)
  b_port = nth_port(1)

  // b starts late, so it gets all of a's sources at once.
  var a = start("a", a_port, [("b", b_port)])
  run_for_all_sources(edit a, "ANNOUNCE")
  check(a.ask("ANNOUNCE 10.9.0.1 239.1.1.1") == "ERR cache_full", "one more is refused")
  var b = start("b", b_port, [("a", a_port)])
  b.await_size("SOURCES", max_sources)

  run_for_all_sources(edit a, "WITHDRAW")
  b.await_size("SOURCES", 0)
  check(b.list("DROPS").is_empty(), "nothing is dropped")

  // Once b has no route toward a, it drops all that a says.
  io.save("b.routes", "# none\n")
  _ = Exec.signal(b.process, :hup, group: false)
  b.await_size("ROUTES", 0)
  run_for_all_sources(edit a, "ANNOUNCE")
  b.await_size("DROPS", max_sources)
  check(b.list("DROPS").all(line => line.contains(" a no_route ")), "each drop has its reason")
  check(b.list("SOURCES").is_empty(), "nothing is cached without a route")

  stop(edit a)
  stop(edit b)
}
