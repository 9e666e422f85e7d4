// Loses a withdrawal on a link between two built daemons, whose next session has to repeat it.
import net
import streams { LineReader }
import tasks
import ./daemons { check, nth_port, start, stop }
import ./samples { s }

// Passes lines from one end of a link to the other, up to the first that has this verb. That one is
// passed on too, unless it's to be lost.
fn pass_lines(from: net.Conn, to: net.Conn, verb: Str, loses_last: Bool = false) {
  var lines = LineReader.new(512)
  loop {
    check(tasks.limit_waits(30s, () => from.next_line(edit lines)), "{verb} is sent")
    is_last = lines.line().starts_with(verb)
    if not (is_last and loses_last) { to.add(concat([lines.line(), "\n"])) }
    if is_last { return }
  }
}

// Waits for east to dial, and carries its greeting and west's welcome. Returns both ends.
fn open_link(link: net.Conn, west_port: net.Port) -> (net.Conn, net.Conn) {
  :ok(east) = tasks.limit_waits(30s, () => link.next_client()) else panic("east didn't dial")
  west = net.connect("127.0.0.1", west_port)
  pass_lines(east, west, "HELLO")
  pass_lines(west, east, "WELCOME")
  (east, west)
}

fn main() {
  east_port = nth_port(0)
  west_port = nth_port(1)
  link_port = nth_port(2)
  link = net.listen("127.0.0.1", link_port)
  var west = start("west", west_port, [("east", east_port)])
  var east = start("east", east_port, [("west", link_port)])

  (from_east, to_west) = open_link(link, west_port)
  check(east.ask("ANNOUNCE {s}").starts_with("OK "), "ANNOUNCE works")
  pass_lines(from_east, to_west, "ANNOUNCE")
  west.await_size("SOURCES", 1)

  check(east.ask("WITHDRAW {s}").starts_with("OK "), "WITHDRAW works")
  pass_lines(from_east, to_west, "WITHDRAW", loses_last: true)
  _ = Net.close(from_east)
  _ = Net.close(to_west)
  check(west.list("SOURCES").size == 1, "the withdrawal was lost")

  (from_east_again, to_west_again) = open_link(link, west_port)
  pass_lines(from_east_again, to_west_again, "WITHDRAW")
  west.await_size("SOURCES", 0)

  stop(edit east)
  stop(edit west)
}
