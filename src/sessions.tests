// These tests run the daemon's tasks against scripted peers, on a network that delays, splits and
// breaks their connections. The daemon is "m", its peers a and b dial it, and it dials z.
import fake_net
import sim { always }
import test_peers { Client, PeerEvent, Server, Step, with_peers }
import server/mailbox
import ./dialer { Handover }
import ./exchange { Exchange }
import ./lister { Answers, Orders }
import ./owner { Owner }
import ./reloader { Reloads }
import ./samples { announcement, secret, source, test_config, undoes, withdrawal }
import ./saved { Saver, Writer }
import ./updates { Update }

// What has happened so far, inside the daemon and at its peers.
shared type Observations {
  exchange: Exchange? = none,
  withdrawals: List<Update> = [],    // all that the cache has ever shown
  heard: List<(Text, Update)> = [],  // each update that has reached a peer, with the peer's id
  refused: List<Text> = [],          // each operator who has been told that there's no room
}

shared port Watch = Observations {
  see_exchange,
  see_heard,
  withdrawn_stay_withdrawn,
  heard_by,
  is_up,
  see_refusal,
  refusals,
}

fn Observations.see_exchange(edit self, exchange: Exchange) {
  for originator, known in exchange.caches {
    for source, entry in known.entries {
      update = Update { originator, sequence: entry.sequence, source, change: :withdraw }
      if entry.state is :withdrawn { @withdrawals.push_unique(update) }
    }
  }

  @exchange = exchange
}

fn Observations.is_up(self, peer: RpId) -> Bool { @exchange?.connected.has(peer) else false }

fn Observations.see_heard(edit self, peer: Str, update: Update) { @heard.push((peer, update)) }

fn Observations.see_refusal(edit self, operator: Str) { @refused.push(operator) }

fn Observations.refusals(self) -> List<Text> { @refused }

fn Observations.heard_by(self, peer: Str) -> List<Update> {
  @heard.filter(((hearer, _)) => hearer == peer).map(((_, update)) => update)
}

// The rule has to hold in the cache, and in the order in which each peer hears things.
fn Observations.withdrawn_stay_withdrawn(self) -> Bool {
  for withdrawn in @withdrawals {
    entry =
      @exchange?.caches.get(withdrawn.originator)?.entries.get(withdrawn.source) else return false
    if entry.state is :active(_) and entry.sequence <= withdrawn.sequence { return false }
  }

  for at, (peer, update) in @heard {
    if @heard[..at].any(((hearer, earlier)) => hearer == peer and undoes(update, earlier)) {
      return false
    }
  }

  true
}

with fake_net,
  Watch = Observations {},
  Owner = mailbox.new(),
  Writer = mailbox.new(),
  Handover = dialer.new_handover(),
  Orders = lister.new_orders(),
  Answers = lister.new_answers(),
  Reloads = reloader.new_reloads()

// Runs the daemon with no disk. The next hop toward "far" is a, and after five seconds it's b.
fn run_daemon() {
  listener = net.listen("127.0.0.1", 8090)
  _ = tasks.all(
    () => run(test_config(), listener.id()),
    () => dialer.run(test_config()),
    lister.run,
    () => {
      var state = owner.State.new(test_config(), Map.of_pairs([("far", "a")]), Saver.new(Map()))
      mailbox.serve(Owner, request => {
        reply = state.handle(request)
        Watch.see_exchange(state.exchange)
        reply
      })
    },
    () => mailbox.serve(Writer, _ => none),
    () => if tasks.sleep(5s) is :woke { reloader.hand_over(Map.of_pairs([("far", "b")])) },
  )
}

// A peer that connects, and then sends each update after its delay in milliseconds.
fn scripted(peer: Str, script: [(Int, Update)]) -> Client {
  opening = [
    Step { after_ms: 10, action: :dial(8090) },
    test_peers.send(0, "HELLO {peer} {secret}\n"),
  ]
  steps = script.map(((delay, update)) => test_peers.send(delay, "{update.line()}\n"))
  Client { name: peer, steps: opening + steps }
}

// Every peer notes the updates that it hears, and z also answers the daemon's greeting.
fn hear(event: PeerEvent, edit received: List<u8>) -> List<Step> {
  var steps = List<Step>()
  while test_peers.read_line(edit received) is some(bytes) {
    line = bytes.utf8_lossy()
    if line.starts_with("HELLO") { steps.push(test_peers.send(0, "WELCOME z\n")) }
    if line == "ERR too_many_operators" { Watch.see_refusal(event.peer) }
    if updates.parse(line) is some(update) {
      Watch.see_heard(if event.port == 9026 { "z" } else { event.peer }, update)
    }
  }

  steps
}

// Returns whether every step of the scripts was taken.
fn play(a: [(Int, Update)], b: [(Int, Update)]) -> Bool {
  outcome = always(
    () => Watch.withdrawn_stay_withdrawn(),
    () => with_peers(
      12s,
      [Server { port: 9026 }],
      [scripted("a", a), scripted("b", b)],
      (event, received) => hear(event, edit received),
      () => run_daemon() catch _ {},
    ),
  )

  // Rule 7 repeats withdrawals, but only in a peer's next session, and none that has heard an
  // update gets one here. a and b dial once, and the faults that end z's session outlast the run.
  for peer in ["a", "b", "z"] {
    heard = Watch.heard_by(peer)
      .map(update => (update.source, update.sequence, update.change is :withdraw))
    expect Set.of(heard).size == heard.size
  }

  outcome.unfinished_steps.is_empty()
}

// The originator's updates come quickly by way of a. The way through b is so slow that its first
// announcement arrives after the withdrawal, and after b has become the next hop.
fn play_slow_path() -> Bool {
  play(a: [(1000, announcement(1)), (1000, withdrawal(2))], b: [
    (6000, announcement(1)),
    (1000, withdrawal(2)),
    (1000, announcement(3)),
  ])
}

test "an announcement that took a slow path doesn't restore its source" {
  expect play_slow_path()
  expect Watch.heard_by("z") == [announcement(1), withdrawal(2), announcement(3)]
  expect Watch.heard_by("b") == [announcement(1), withdrawal(2)]
  expect Watch.heard_by("a") == [announcement(3)]
}

test "whatever the network does, nothing is restored or heard twice" {
  _ = simulate(play_slow_path)
}

test "a peer that reads nothing for a minute loses its session, even if it keeps talking" {
  duration = each(55s, 65s)
  var deaf = scripted("b", []), feeder = scripted("a", [])
  deaf.steps.push(Step { action: :limit_reads(0, 1000) })
  feeder.steps.push(
    test_peers.send(100, updates.lines(List.filled_by(5000, i => announcement(i + 1))))
  )
  for _ in 0..6 {
    deaf.steps.push(test_peers.send(10_000, "KEEPALIVE\n"))
    feeder.steps.push(test_peers.send(10_000, "KEEPALIVE\n"))
  }

  _ = with_peers(duration, [], [feeder, deaf], (_, _) => [], () => run_daemon() catch _ {})
  expect Watch.is_up("a") and Watch.is_up("b") == (duration < 60s)
}

// What an operator does after it has asked for more than its socket holds.
type Ending = stays | shuts_down | sends_long_line

fn deaf_operator(name: Str, ending: Ending) -> Client {
  steps: List<Step> = [
    Step { after_ms: 500, action: :dial(8090) },
    Step { action: :limit_reads(0, 1000) },
    test_peers.send(0, "LOGIN {secret}\n" + "SOURCES\n".repeat(20)),
  ]
  last: List<Step> = match ending {
    :stays => []
    :shuts_down => [Step { action: :shutdown }]
    :sends_long_line => [test_peers.send(0, "x".repeat(600))]
  }

  Client { name, steps: steps + last }
}

test "an operator takes up its room for as long as its connection is open" (endings: [Ending; 4]) {
  set_time_limit(120s)
  sources = List.filled_by(100, i => (0, announcement(i + 1, host: u16(i))))
  operators = List.filled_by(64, i => deaf_operator("operator {i}", endings[i % 4]))
  late = Client {
    name: "late",
    steps: [Step { after_ms: 2000, action: :dial(8090) }, test_peers.send(0, "LOGIN {secret}\n")],
  }

  _ = with_peers(
    3s,
    [],
    operators + [scripted("a", sources), late],
    (event, received) => hear(event, edit received),
    () => run_daemon() catch _ {},
  )
  expect Watch.refusals() == ["late"]
}

// With so few values, updates often collide.
data Move { delay: Delay, sequence: SmallSequence, is_second_host: Bool, is_withdrawal: Bool }
type Delay = Int where 0 <= it <= 6
type SmallSequence = Int where 1 <= it <= 4
type Moves = List<Move> where it.size <= 6

fn script(start: Int, moves: Moves) -> List<(Int, Update)> {
  List.filled_by(moves.size, at => {
    move = moves[at]
    host: u16 = if move.is_second_host { 2 } else { 1 }
    update = if move.is_withdrawal {
      withdrawal(move.sequence, host)
    } else {
      announcement(move.sequence, host)
    }

    (move.delay * 150 + if at == 0 { start } else { 0 }, update)
  })
}

test "whatever two peers send around a change of route, nothing is restored or heard twice" (
  a: Moves,
  b: Moves,
) {
  expect play(script(3000, a), script(4500, b))
}
