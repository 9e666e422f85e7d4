// Starts built daemons for the scripts, and speaks to them as an operator or a peer.
//
// A script starts in an empty folder, with the program's path in PROGRAM and a free port in PORT.
import exec
import io
import net
import settings
import streams { LineReader }
import tasks
import ./samples { max_sources, nth_source }

pub const secret = "a-secret-for-tests"

pub fn check(holds: Bool, rule: Str) {
  if not holds { panic("it isn't true that {rule}") }
}

// A script may use the port in PORT, and the next few.
pub fn nth_port(i: Int) -> net.Port {
  first = settings.port("PORT") else panic("PORT isn't set")
  net.Port.of(first.number() + i) else panic("there's no such port")
}

// ## Operators

pub data Operator { connection: net.Conn, lines: LineReader = LineReader.new(512) }

pub fn sign_in(port: net.Port) -> Operator {
  var operator = Operator { connection: net.connect("127.0.0.1", port) }
  check(operator.ask("LOGIN {secret}") == "OK", "an operator signs in")
  operator
}

pub fn Operator.read_line(edit self) -> Text {
  check(
    tasks.limit_waits(30s, () => @connection.next_line(edit @lines)),
    "the connection stays open",
  )
  @lines.line().utf8_lossy()
}

pub fn Operator.ask(edit self, command: Str) -> Text {
  @connection.add("{command}\n")
  @read_line()
}

// Passes on each line of a listing that has been asked for, and returns how many it had.
fn Operator.read_listing(edit self, time_limit: Duration, handle: fn([u8])) -> Int {
  tasks.limit_waits(time_limit, () => {
    check(@connection.next_line(edit @lines), "a listing is answered")
    count = @lines.line().strip_prefix("OK ")?.to_int() else panic("a listing was refused")
    for _ in 0..count {
      check(
        @connection.next_line(edit @lines) and not @lines.line().starts_with("OK "),
        "a listing is whole",
      )
      handle(@lines.line())
    }

    count
  })
}

pub fn Operator.list(edit self, command: Str) -> List<Text> {
  @connection.add("{command}\n")
  var lines = List<Text>()
  _ = @read_listing(30s, line => lines.push(line.utf8_lossy()))
  lines
}

// This is for a crowd of operators, whose listings wait for each other's.
pub fn Operator.skip_listing(edit self) -> Int {
  @read_listing(60s, _ => {})
}

// ## Daemons

// A running daemon, and an operator who is signed in to it.
pub data Daemon { process: exec.Child, operator: Operator }

// Each peer has an id and a port. Unless routes are given, each is the next hop toward itself. A
// wrapper is a command to run the daemon under.
pub fn start(
  id: Literal,
  port: net.Port,
  peers: [(Str, net.Port)],
  routes: Str? = none,
  hold_seconds: Int = 90,
  wrapper: [Text] = [],
  own_secrets: Map<Text, Text> = Map(),
) -> Daemon {
  direct = peers.map(((peer, _)) => "{peer} {peer}\n").join("")
  io.save("{id}.routes", routes else direct)
  entries = peers.map(((peer, peer_port)) => """
    \{"id": "{peer}", "host": "127.0.0.1", "port": {peer_port}, "secret": "{own_secrets.get(peer) else secret}"}
    """)
  io.save(
    "{id}.json",
    """
      \{
        "id": "{id}",
        "operator_secret": "{secret}",
        "hold_seconds": {hold_seconds},
        "peers": [{entries.join(", ")}]
      }
      """,
  )

  program = Env.get("PROGRAM") else panic("PROGRAM isn't set")
  words = wrapper + [
    copy Str(program),
    "--listen=127.0.0.1:{port}",
    "--config={id}.json",
    "--routes={id}.routes",
    "--data={id}",
  ]
  command = exec.any_program(words[0], words[1..])
  :started(process) = exec.start(command, exec.Start { output: :pipe, error: :inherit })
    else panic("{id} didn't start")
  if Exec.stream(process, :output)?.next() is none { panic("{id} didn't listen") }
  Daemon { process, operator: sign_in(port) }
}

pub fn stop(edit daemon: Daemon) {
  check(exec.stop(daemon.process, :term, 10s) is :exited(0), "a daemon stops cleanly")
}

// Begins a session as the peer.
pub fn join(port: net.Port, peer: Str) -> net.Conn {
  connection = net.connect("127.0.0.1", port)
  connection.add("HELLO {peer} {secret}\n")
  connection
}

pub fn Daemon.ask(edit self, command: Str) -> Text { @operator.ask(command) }

pub fn Daemon.list(edit self, command: Str) -> List<Text> { @operator.list(command) }

pub fn Daemon.await_size(edit self, command: Str, size: Int) {
  deadline = Clock.monotonic() + 30s
  while @list(command).size != size {
    check(Clock.monotonic() < deadline, "{command} comes to list {size}")
    _ = tasks.sleep(100ms)
  }
}

pub fn Daemon.await_line(edit self, command: Str, part: Str) {
  deadline = Clock.monotonic() + 30s
  while not @list(command).any(line => line.contains(part)) {
    check(Clock.monotonic() < deadline, "{command} comes to list {part}")
    _ = tasks.sleep(5ms)
  }
}

pub fn await_sessions(edit daemon: Daemon) {
  deadline = Clock.monotonic() + 30s
  while not daemon.list("PEERS").all(line => line.ends_with(" up")) {
    check(Clock.monotonic() < deadline, "the sessions come up")
    _ = tasks.sleep(5ms)
  }
}

pub fn originate(edit daemon: Daemon, command: Str) -> Int {
  daemon.ask(command).strip_prefix("OK ")?.to_int() else panic("{command} was refused")
}

// Sends a command for each source without waiting for the answers, which all have to be OK.
pub fn run_for_all_sources(edit daemon: Daemon, verb: Str) {
  socket = daemon.operator.connection.id()
  commands = List.filled_by(max_sources, i => "{verb} {nth_source(i)}\n")
  _ = tasks.all(
    () => for _ in 0..max_sources {
      check(daemon.operator.read_line().starts_with("OK "), "{verb} works")
    },
    () => socket.add(commands.join("")),
  )
}
