// A plain model of rounds, from README.md's Catching up. The daemon is "m", with a hold time of 90
// seconds.
import server/mailbox
import ./samples { at, source, test_config }
import ./saved { Writer }

with Writer = mailbox.new()

type Host = u16 where 1 <= it <= 3

table Pause   | length: Duration {
  blink       | 100ms
  second      | 1s
  almost_five | 4900ms
  five        | 5s
  third       | 30s
  half        | 45s
}

type Step = announce(Host) | withdraw(Host) | peer_asks | operator_asks | wait(Pause)

// The operator's latest command about a host, and when a local source was last announced.
type Standing = withdrawn(at: MonotonicTime) | announced(at: MonotonicTime)

data Model {
  now: MonotonicTime = at(0s),
  hosts: Map<Source, Standing> = Map(),
  last_round: MonotonicTime? = none,
  is_round_wanted: Bool = false,
  sequence: Int? = none,
}

fn forwards_in(reply: Reply) -> List<Forward> {
  match reply {
    :answer(answer) => answer.outgoing.forwards
    :outgoing(outgoing) => outgoing.forwards
    else => panic("the reply has nothing for the peers")
  }
}

// Checks that the updates withdraw and then announce just these sources, under the next numbers.
fn Model.expect_updates(edit self, reply: Reply, withdrawn: [Source], announced: [Source]) {
  forwards = forwards_in(reply)
  sent = forwards.map(forward => forward.update)
  expect sent.map(update => update.change)
    == withdrawn.map(_ => updates.Change.withdraw)
      + announced.map(_ => updates.Change.announce(90_000))

  sources = sent.map(update => update.source)
  expect Set.of(sources[..withdrawn.size]) == Set.of(withdrawn)
  expect Set.of(sources[withdrawn.size..]) == Set.of(announced)

  for forward in forwards {
    expect forward.peers == Set.of(["a", "b"]) and forward.update.originator == "m"
    if @sequence is some(last) { expect forward.update.sequence == last + 1 }
    @sequence = forward.update.sequence
  }

  for each in announced { @hosts[each] = :announced(@now) }
}

fn Model.expect_round(edit self, reply: Reply) {
  withdrawn = @hosts.filter((_, it) => it is :withdrawn(time) and @now - time < 90s).keys()
  @expect_updates(reply, withdrawn, @hosts.filter((_, it) => it is :announced(_)).keys())
  @last_round = @now
  @is_round_wanted = false
}

fn Model.expect_answer(edit self, reply: Reply) {
  if @last_round is some(last) and @now - last < 5s {
    @is_round_wanted = true
    @expect_updates(reply, [], [])
  } else {
    @expect_round(reply)
  }
}

// A round that waits may begin at any tick that's 5 to 6 seconds after the last.
fn Model.expect_tick(edit self, reply: Reply, began_round: Bool) {
  if @is_round_wanted and @last_round is some(last) {
    expect @now - last <= 6s
    if began_round {
      expect @now - last >= 5s
      return @expect_round(reply)
    }
  }

  due = @hosts.filter((_, it) => it is :announced(time) and @now - time > 29s).keys()
  @expect_updates(reply, [], due)
}

test "rounds agree with a plain model" (steps: List<Step>) {
  var state = State.new(test_config(), Map(), Saver.new(Map())), model = Model {}
  for peer in ["a", "b"] { _ = state.handle_at(:connect(peer), model.now) }

  var next_tick = model.now + 1s
  for step in steps {
    match step {
      :announce(host) => {
        reply = state.handle_at(:command(:announce(source(host))), model.now)
        model.expect_updates(reply, [], [source(host)])
      }
      :withdraw(host) => {
        reply = state.handle_at(:command(:withdraw(source(host))), model.now)
        model.expect_updates(reply, [source(host)], [])
        model.hosts[source(host)] = :withdrawn(model.now)
      }
      :peer_asks => model.expect_answer(state.handle_at(:receive("b", "SOLICIT m 1"), model.now))
      :operator_asks => model.expect_answer(state.handle_at(:command(:solicit("m")), model.now))
      :wait(pause) => {
        until = model.now + pause.length
        while min(next_tick, state.pacer.due else next_tick) <= until {
          model.now = min(next_tick, state.pacer.due else next_tick)
          next_tick = model.now + 1s
          reply = state.handle_at(:tick, model.now)
          model.expect_tick(reply, began_round: state.pacer.last == model.now)
        }

        model.now = until
      }
    }
  }

  expect state.drops.count == 0
}
