// Has a built daemon pass updates to a peer that reads nothing for a while, or ever.
import io
import net
import streams { LineReader }
import tasks
import ./daemons { Daemon, await_sessions, check, join, nth_port, start, stop }
import ./samples { long_id, long_source, max_sources }

type Hub { daemon: Daemon, a: net.Conn, b: net.Conn, sent: Int = 0 }

// The numbers have as many digits as a real originator's.
const first_sequence = 1_000_000_000_000_000

// So many originators, and how many sources each one's round withdraws and announces.
data Shape { originators: Size, withdrawn: Size = 0, announced: Size }

// Two rounds of each come to well over 64 MB.
const shapes = [
  Shape { originators: 5, announced: max_sources },
  Shape { originators: 2, withdrawn: max_sources, announced: max_sources },
  Shape { originators: 3000, withdrawn: 10, announced: 90 },
]

fn main() {
  port = nth_port(0)
  for shape in shapes { fall_two_rounds_behind(port, shape) }
  fall_ever_further_behind(port)
  fall_64_megabytes_behind(port)
}

// ## Two rounds of every originator

fn originator(i: Int) -> Text { "{i}".pad_end(63, 'x') }

fn Hub.new(port: net.Port, originators: Size) -> Hub {
  routes = List.filled_by(originators, i => "{originator(i)} a\n").join("")
  var hub = Hub {
    daemon: start("m", port, [("a", port), ("b", port)], routes),
    a: join(port, "a"),
    b: join(port, "b"),
  }

  await_sessions(edit hub.daemon)
  hub
}

fn Hub.send_round(edit self, from: Int, shape: Shape) {
  name = originator(from)
  var text = ""
  for i in 0..shape.withdrawn + shape.announced {
    subject = "{name} {first_sequence + @sent} {long_source(i)}"
    text.add(
      if i < shape.withdrawn { "WITHDRAW {subject}\n" } else { "ANNOUNCE {subject} 86400000\n" }
    )
    @sent += 1
  }

  @a.add(text)
  @b.add("KEEPALIVE\n") catch _ {}  // Whether b still has its session is for PEERS to say.
}

// Returns the lines of PEERS, once the daemon has taken all that a has sent.
fn Hub.peers(edit self) -> List<Text> {
  @a.add("after {@sent}\n")
  @daemon.await_line("DROPS", " malformed after {@sent}")
  @daemon.list("PEERS")
}

fn Hub.catch_up(edit self) {
  check(@peers() == ["a up", "b up"], "b keeps its session")
  var lines = LineReader.new(512), heard = 0
  while heard < @sent {
    check(tasks.limit_waits(30s, () => @b.next_line(edit lines)), "b is sent every update")
    sequence = lines.line().words().get(2) else continue  // It's a welcome or a keepalive.
    check(sequence.to_int() == first_sequence + heard, "the updates are in order")
    heard += 1
  }
}

fn Hub.stop(edit self) {
  Net.close(@a)
  Net.close(@b)
  stop(edit @daemon)
  io.remove_tree("m")
}

fn fall_two_rounds_behind(port: net.Port, shape: Shape) {
  var hub = Hub.new(port, shape.originators)
  for _ in 0..2 {
    for from in 0..shape.originators { hub.send_round(from, shape) }
  }

  // It makes no difference if a tick then discards the cache's entries.
  _ = hub.peers()
  for from in 0..shape.originators { _ = hub.daemon.ask("CLEAR {originator(from)}") }
  _ = tasks.sleep(1100ms)
  hub.send_round(0, Shape { originators: 1, announced: 1 })
  hub.catch_up()
  hub.stop()
}

fn fall_ever_further_behind(port: net.Port) {
  var hub = Hub.new(port, originators: 5)
  for _ in 1..20 { hub.send_round(0, shapes[0]) }
  check(hub.peers() == ["a up", "b down"], "only b loses its session, before the twentieth round")
  hub.stop()
}

// ## The least that a peer may fall behind, which is 64 MB

// Refreshes one source for just over a megabyte, and waits until the daemon has taken it all.
fn feed_megabyte(edit daemon: Daemon, feeder: net.Conn, edit sequence: Int) {
  var text = ""
  while text.size < 1 << 20 {
    sequence += 1
    text.add("ANNOUNCE {long_id} {sequence} {long_source(0)} 90000\n")
  }

  feeder.add(text)
  daemon.await_line("SOURCES", " {sequence} ")
}

fn fall_64_megabytes_behind(port: net.Port) {
  var daemon = start("m", port, [(long_id, port), ("deaf", port)]), sequence = 0
  feeder = join(port, long_id)

  // What it misses before it connects, which is about 14 MB, doesn't count against it.
  for _ in 0..90_000 {
    sequence += 1
    feeder.add("WITHDRAW {long_id} {sequence} {long_source(sequence)}\n")
  }

  feed_megabyte(edit daemon, feeder, edit sequence)
  deaf = join(port, "deaf")
  daemon.await_line("PEERS", "deaf up")

  // It keeps talking, so that its session doesn't end for silence.
  for _ in 0..63 {
    deaf.add("KEEPALIVE\n")
    feed_megabyte(edit daemon, feeder, edit sequence)
  }

  check(daemon.list("PEERS") == ["{long_id} up", "deaf up"], "a peer may be 63 MB behind")

  // The sockets hold a few more megabytes than the daemon does.
  for _ in 63..80 { feed_megabyte(edit daemon, feeder, edit sequence) }
  check(daemon.list("PEERS") == ["{long_id} up", "deaf down"], "only that peer loses its session")

  again = join(port, "deaf")
  var lines = LineReader.new(512)
  withdrawals = List.filled_by(90_000, i => "WITHDRAW {long_id} {i + 1} ")
  for beginning in ["WELCOME m"]
      + withdrawals
      + ["ANNOUNCE {long_id} {sequence} ", "SOLICIT deaf 64"] {
    has_line = tasks.limit_waits(30s, () => again.next_line(edit lines))
    check(
      has_line and lines.line().starts_with(beginning),
      "it's told what it missed when it's back",
    )
  }

  stop(edit daemon)
}
