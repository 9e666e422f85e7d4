// What main.tests and the scenes here share. Each runs the real main on a simulated network and
// clock. It's the rendezvous point "m", so its peers a, b and c dial it, and it dials z.
import server/scenarios {
  checkpoint, close, power_loss, read_file, reload_config, start, wait, write_bytes,
}
import ../main

// ## The daemon

pub data Setup {
  routes: Text = "far a\na a\nb b\n",
  hold_seconds: Int? = 9,     // If it's none, the config leaves it out.
  stopped_date: Int? = none,  // in microseconds. A restart can set DATE to another.
}

// In these, a is the next hop toward the originator x, or toward both x and y.
pub const only_x = Setup { routes: "x a\n" }
pub const x_and_y = Setup { routes: "y a\nx a\n", hold_seconds: 90 }

pub const arguments = "--listen 127.0.0.1:8090 --config config.json --routes routes --data data"

pub fn config_json(hold_seconds: Int? = 9) -> Text {
  """
    \{
      "id": "m",
      "operator_secret": "the-operators-secret",
      {if hold_seconds is some(seconds) { "\"hold_seconds\": {seconds}," } else { "" }}
      "peers": [
        \{"id": "a", "host": "127.0.0.1", "port": 9001, "secret": "secret-of-a-and-m"},
        \{"id": "b", "host": "127.0.0.1", "port": 9002, "secret": "secret-of-b-and-m"},
        \{"id": "c", "host": "127.0.0.1", "port": 9003, "secret": "secret-of-c-and-m"},
        \{"id": "z", "host": "127.0.0.1", "port": 9026, "secret": "secret-of-m-and-z"}
      ]
    }
    """
}

// Starts the daemon, signs the connection "operator" in, and runs the scene.
pub fn with_daemon(setup: Setup = Setup {}, scene: fn()) {
  config = config_json(setup.hold_seconds)
  files: List<(Str, [u8])> = [("config.json", config), ("routes", setup.routes)]
  settings = arguments.words().list()
  if setup.stopped_date is some(micros) {
    date = "DATE={micros}"
    scenarios.run(
      main_at_stopped_date,
      settings: settings + [date[..]],
      files: files,
      () => as_operator(scene),
    )
  } else {
    scenarios.run(main.main, settings: settings, files: files, () => as_operator(scene))
  }
}

fn as_operator(scene: fn()) {
  sign_in("operator")
  scene()
}

fn main_at_stopped_date() -> u8 {
  micros = Env.get("DATE")?.to_int() else panic("DATE isn't set")
  with Clock = StoppedDate { date: Moment.epoch() + micros * 1us } { main.main() }
}

// A clock whose date stands still, while time passes as usual.
shared type StoppedDate { date: Moment }

StoppedDate is Clock {
  fn now(self) -> Moment { @date }

  fn monotonic(self) -> MonotonicTime { Clock.monotonic() }

  fn monotonic_micros(self) -> Int { Clock.monotonic_micros() }
}

pub fn reload_routes(text: Str) {
  reload_config([("routes", text)])
  wait(1s)
}

// Cuts the power, starts the daemon again, and drops these peers' dead connections.
pub fn restart(peers: [Str], settings: [Text] = []) {
  power_loss()
  start(settings)
  for peer in peers { close(peer) }
  close("operator")
  sign_in("operator")
}

// ## Time

pub type Tenths = Int where 0 <= it <= 15  // of a second

// Waits until the date is so many milliseconds.
pub fn wait_until(date: Int) { wait((date - checkpoint().at) * 1ms) }

// ## Connections

// Sends text on the named connection, which stays open, and returns what arrives soon after, apart
// from keepalives.
pub fn send(connection: Str, text: Str) -> Text {
  write_bytes(connection, text, 200ms).bytes().utf8_lossy().replace("KEEPALIVE\n", "")
}

pub fn receive(connection: Str) -> Text { send(connection, "") }

// ## Operators

pub fn sign_in(connection: Str) {
  expect send(connection, "LOGIN the-operators-secret\n") == "OK\n"
}

pub fn ask(command: Str) -> Text { send("operator", "{command}\n") }

// Runs an ANNOUNCE or a WITHDRAW, and returns the sequence number that it was given.
pub fn originate(command: Str) -> Int {
  answer = ask(command)
  answer.trim().strip_prefix("OK ")?.to_int() else panic("the answer was {answer}")
}

// The lines of a listing of sources, each without its last word, which is a time.
pub fn sources() -> List<Text> {
  listing = ask("SOURCES")
  lines = listing.lines()
  expect lines[0] == "OK {lines.size - 1}"
  lines[1..].map(line => copy line.cut_last(' ').0)
}

// The lines of a listing of drops, each without its second word, which is a time.
pub fn drops(command: Str = "DROPS") -> List<Text> {
  ask(command).lines()[1..].map(line => {
    var words = line.words().list()
    _ = words.remove(1)
    words.join(" ")
  })
}

// ## Peers

pub fn hello(peer: Str) -> Text { "HELLO {peer} secret-of-{peer}-and-m\n" }

// The requests that the peer's session begins with, under the routes that the file now has.
fn requests(peer: Str) -> Text {
  routes = read_file("routes") else panic("there's no routes file")
  originators = routes.lines().filter_map(line => line.strip_suffix(" {peer}"))
  originators.sorted().map(originator => "SOLICIT {originator} 64\n").join("")
}

// Opens a session as each of these peers, on a connection with the peer's name.
pub fn join(peers: [Str]) {
  for peer in peers {
    expect send(peer, hello(peer)) == "WELCOME m\n" + requests(peer)
  }
}

// Opens a session as the peer on a new connection, and returns the updates that come between the
// welcome and the requests.
pub fn catch_up(peer: Str, connection: Str) -> Text {
  reply = send(connection, hello(peer))
  reply.strip_prefix("WELCOME m\n")?.strip_suffix(requests(peer))
    else panic("the reply was {reply}")
}

// Waits for the daemon to dial z, and to greet it.
pub fn expect_greeting() {
  expect write_bytes("z", "", 15s).bytes() == "HELLO m secret-of-m-and-z\n"
}

pub fn expect_at_both(text: Str) { expect receive("a") == text and receive("b") == text }

// ## Updates

pub const s = "10.0.0.1 239.1.1.1"
pub const t = "10.0.0.2 239.1.1.1"
pub const u = "10.0.0.3 239.1.1.1"

// A different source for each number. Those for 1, 2 and 3 are s, t and u.
pub fn nth_source(i: Int) -> Text { "10.{i >> 16}.{(i >> 8) & 255}.{i & 255} 239.1.1.1" }

pub fn announce(
  sequence: Int,
  source: Str = s,
  originator: Str = "far",
  hold: Int = 90_000,
) -> Text {
  "ANNOUNCE {originator} {sequence} {source} {hold}\n"
}

pub fn withdraw(sequence: Int, source: Str = s, originator: Str = "far") -> Text {
  "WITHDRAW {originator} {sequence} {source}\n"
}
