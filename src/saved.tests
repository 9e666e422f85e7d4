// These tests run the daemon's tasks and its real store on a fake disk, cut the power, and check at
// every step that what a peer has heard can't be undone. Whenever a's session starts, it sends all
// its updates again, as if they had taken a slow path.
import fake_net
import net
import sim { always }
import system { FakeDisk, FakeLog }
import test_peers { Client, PeerEvent, Server, Step, with_peers }
import ./dialer { Handover }
import ./lister { Answers, Orders }
import ./owner { Owner }
import ./reloader { Reloads }
import ./samples { announcement, secret, test_config, undoes, withdrawal }
import ./sessions
import ./updates { Update }

// The latest state of the daemon's latest run, and all that z has heard in any run.
shared type Observations {
  exchange: Exchange? = none,
  saved: Int = 0,
  heard: List<Update> = [],
  runs: Int = 0,
}

shared port Watch = Observations { see_start, see_state, see_heard, keeps_what_was_heard, summary }

fn Observations.see_start(edit self) { @runs += 1 }

fn Observations.see_state(edit self, state: owner.State) {
  @exchange = state.exchange
  @saved = state.saver.on_disk.get("far") else 0
}

fn Observations.see_heard(edit self, update: Update) { @heard.push(update) }

fn Observations.summary(self) -> (Int, List<Update>) { (@runs, @heard) }

// This forbids any repeat, although rule 7 repeats the cached withdrawals in a new session. z only
// gets one of those after a restart, which has emptied the cache, and a's repeats can't refill it.
fn Observations.keeps_what_was_heard(self) -> Bool {
  for at, update in @heard {
    if update.sequence > @saved { return false }
    if @heard[..at].any(earlier => earlier.sequence == update.sequence or undoes(update, earlier)) {
      return false
    }

    entry = @exchange?.caches.get("far")?.entries.get(update.source) else continue
    if update.change is :withdraw and entry.state is :active(_) { return false }
  }

  true
}

with fake_net,
  Fs, Disk, FileInfo, FileControl = FakeDisk.new(),
  Log = FakeLog.new(),
  Watch = Observations {}

// Starts the daemon as after a power cut, and runs it until this task is canceled.
fn run_daemon() {
  Disk.restart(0)
  with saved_state.Store = database.open_in("data"),
      Owner = mailbox.new(),
      Writer = mailbox.new(),
      Handover = dialer.new_handover(),
      Orders = lister.new_orders(),
      Answers = lister.new_answers(),
      Reloads = reloader.new_reloads() {
    listener = net.listen("127.0.0.1", 8090)
    _ = database.upkeep()
      .run(
        () => tasks.all(
          () => sessions.run(test_config(), listener.id()),
          () => dialer.run(test_config()),
          run_writer,
          () => {
            var state = owner.State.new(test_config(), Map.of_pairs([("far", "a")]), Saver.load())
            Watch.see_start()
            Watch.see_state(state)
            while mailbox.receive(Owner) is some((ticket, request)) {
              reply = state.handle(request)
              Watch.see_state(state)

              // The cancel stands for a power cut, so a save that it interrupts gets no reply.
              if not tasks.is_canceled() { Owner.reply(ticket, reply) }
            }

            Owner.close()
          },
        )
      )
  }
}

const script: List<Update> = [announcement(1), withdrawal(2), announcement(3, host: 2)]

fn react(event: PeerEvent, edit received: List<u8>) -> List<Step> {
  if event.peer == "a" and event.kind is :ended | :reset | :refused {
    return [Step { after_ms: 300, action: :dial(8090) }]
  }

  if event.peer == "a" and event.kind is :opened {
    return [test_peers.send(0, "HELLO a {secret}\n")]
  }

  var steps = List<Step>()
  while test_peers.read_line(edit received) is some(bytes) {
    line = bytes.utf8_lossy()
    if line.starts_with("HELLO") { steps.push(test_peers.send(0, "WELCOME z\n")) }
    if line == "WELCOME m" {
      steps.append(script.map(update => test_peers.send(200, "{update.line()}\n")))
    }

    if updates.parse(line) is some(update) { Watch.see_heard(update) }
  }

  steps
}

// Rule 13 only promises this while the disk works.
fn holds_while_saves_work() -> Bool {
  Watch.keeps_what_was_heard() or Log.lines.any(line => line.contains("weren't saved"))
}

// Runs the daemon twice, and again after each crash.
fn play_with_restart() {
  _ = always(
    holds_while_saves_work,
    () => with_peers(
      10s,
      [Server { port: 9026 }],
      [Client { name: "a", steps: [Step { after_ms: 10, action: :dial(8090) }] }],
      (event, received) => react(event, edit received),
      () => for _ in 0..2 {
        sim.with_crashes(() => {
          _ = tasks.within(2s, () => run_daemon() catch _ {})
        })
      },
    ),
  )
}

test "after a power cut, a peer that repeats itself isn't believed" {
  play_with_restart()
  expect Watch.keeps_what_was_heard()
  expect Watch.summary() == (2, script)
}

test "whenever the power is cut, nothing that was heard is undone or heard again" {
  simulate(only: [:crash], play_with_restart)
  expect Watch.keeps_what_was_heard()
}

test "whatever the disk and the network do, that holds unless a failed save has been logged" {
  simulate(play_with_restart)
}
