// Times a burst of updates through a built daemon, alone and then while operators keep asking for
// each kind of listing.
import net
import streams { LineReader }
import tasks
import ./daemons { check, join, nth_port, sign_in, start, stop }
import ./samples { max_sources, nth_source }

const operators = 16

// The fourth has nothing to show, but looks at every drop.
const listings: List<Text> = ["SOURCES", "ROUTES", "DROPS", "DROPS 100000", "PEERS"]

// The peers that the bursts go between.
type Peers { a: net.Conn, b: net.Conn, lines: LineReader = LineReader.new(512), sequence: Int = 0 }

fn burst(after: Int) -> Text {
  List.filled_by(max_sources, i => "ANNOUNCE x {after + i + 1} {nth_source(i)} 3600000\n").join("")
}

fn Peers.time_burst(edit self) -> Duration {
  text = burst(@sequence)
  @sequence += max_sources
  last = "ANNOUNCE x {@sequence} "
  sender = @a.id()
  @b.add("KEEPALIVE\n")
  since = Clock.monotonic()
  _ = tasks.all(
    () => while not @lines.line().starts_with(last) {
      check(@b.next_line(edit @lines), "b keeps its session")
    },
    () => sender.add(text),
  )
  Clock.monotonic() - since
}

// Keeps so many commands unanswered, until this task is canceled.
fn keep_asking(port: net.Port, command: Str, ahead: Size) {
  var operator = sign_in(port)
  operator.connection.add("{command}\n".repeat(ahead - 1))
  while not tasks.is_canceled() {
    tasks.uncanceled(forever, () => {
      operator.connection.add("{command}\n")
      _ = operator.skip_listing()
    })
  }
}

fn main() {
  port = nth_port(0)
  ids: List<Text> = ["a", "b"] + List.filled_by(300, i => "absent-{i}")
  routes = "x a\n" + List.filled_by(20_000, i => "far-{i} absent-0\n").join("")
  var daemon = start("m", port, ids.map(id => (id[..], port)), routes)
  var peers = Peers { a: join(port, "a"), b: join(port, "b") }
  peers.b.add(burst(0))
  daemon.await_size("DROPS", max_sources)

  for command in listings {
    for ahead in [1, 2000] {
      alone = peers.time_burst()
      busy = tasks.cancel_when(
        () => {
          _ = tasks.sleep(300ms)
          peers.time_burst()
        },
        () => {
          _ = tasks.map_index(operators, _ => keep_asking(port, command, ahead)) catch e {
            panic("an operator was cut off: {e}")
          }
        },
      )
      Log.line("{command}, {ahead} at a time: a burst took {busy}, against {alone}")
      check(busy < 3 * alone + 1s, "listings hardly slow the peers' updates")
    }
  }

  Net.close(peers.a)
  Net.close(peers.b)
  stop(edit daemon)
}
