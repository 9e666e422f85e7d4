import ./samples { announcement, at, source, withdrawal }

// At this date, no number may be over a day above its originator's highest.
const today = Moment.epoch()
const day = 86_400_000_000

// The rendezvous point "m", which is connected to a, b and c, and reaches "far" by way of a.
fn connected_exchange() -> Exchange {
  var exchange = Exchange.new("m", 90_000, Map.of_pairs([("far", "a"), ("m", "a")]), Map())
  for peer in ["a", "b", "c"] { _ = exchange.connect(peer, at(0s)) }
  exchange
}

test "an update from the next hop goes to the other peers, once" {
  var exchange = connected_exchange()
  update = each(announcement(1), withdrawal(1))
  expect exchange.receive("a", update, at(0s), today)
    == Forward { update, peers: Set.of(["b", "c"]) }
  expect exchange.receive("a", update, at(0s), today) fails Reason
}

test "an update from anywhere else is dropped, and leaves no trace" {
  var exchange = connected_exchange()
  expect exchange.receive(
    "b",
    each(announcement(9), withdrawal(9)),
    at(0s),
    today,
  ) fails :wrong_peer
  expect exchange.receive("a", announcement(9, originator: "a"), at(0s), today) fails :no_route
  expect exchange.receive("a", announcement(9, originator: "m"), at(0s), today) fails :own_source
  expect exchange.receive("a", announcement(1), at(0s), today) succeeds
}

test "after a change of route, the new next hop can't repeat or undo what the old one said" {
  var exchange = connected_exchange()
  _ = exchange.receive("a", announcement(1, host: 1), at(0s), today)
  _ = exchange.receive("a", withdrawal(3, host: 2), at(0s), today)

  exchange.set_routes(Map.of_pairs([("far", "b")]))
  expect exchange.is_active("far", source(1), at(1s))
  expect exchange.receive("a", announcement(4), at(1s), today) fails :wrong_peer
  expect exchange.receive("b", announcement(1, host: 1), at(1s), today) fails :duplicate
  expect exchange.receive("b", announcement(2, host: 2), at(1s), today) fails :withdrawn
  expect exchange.receive("b", announcement(4), at(1s), today).peers == Set.of(["a", "c"])
}

test "a number that's too high is only called that if the sender and the route are right" {
  var exchange = connected_exchange()
  update = each(announcement(day + 1), withdrawal(day + 1))
  expect exchange.receive("b", update, at(0s), today) fails :wrong_peer
  expect exchange.receive("a", Update { ..update, originator: "a" }, at(0s), today) fails :no_route
  expect exchange.receive(
    "a",
    Update { ..update, originator: "m" },
    at(0s),
    today,
  ) fails :own_source
  expect exchange.receive("a", update, at(0s), today) fails :too_high
  expect exchange.receive("a", update, at(0s), today + 1us) succeeds
}

test "a number that's saved already stays, however high it is, and so does our own" {
  huge = Int.max_value() - 1
  used = Map<RpId, Int>.of_pairs([("far", huge), ("m", huge)])
  var exchange = Exchange.new("m", 90_000, Map.of_pairs([("far", "a")]), used)
  expect exchange.receive("a", announcement(each(1, huge)), at(0s), today) fails :stale
  expect exchange.receive("a", announcement(huge + 1), at(0s), today) succeeds
  expect exchange.receive("a", withdrawal(huge + 1), at(0s), today) succeeds
  expect exchange.announce(source(1), at(0s)).update.sequence == huge + 1
}

test "two originators of one source don't affect each other" {
  var exchange = connected_exchange()
  exchange.set_routes(Map.of_pairs([("far", "a"), ("near", "a")]))
  _ = exchange.receive("a", withdrawal(9, originator: "near"), at(0s), today)
  _ = exchange.receive("a", announcement(1, originator: "far"), at(0s), today)
  expect exchange.is_active("far", source(1), at(0s))
  expect not exchange.is_active("near", source(1), at(0s))
}

test "a local source goes to every peer, and is refreshed until it's withdrawn" {
  var exchange = connected_exchange()
  expect exchange.announce(source(1), at(0s))
    == Forward { update: announcement(1, originator: "m"), peers: Set.of(["a", "b", "c"]) }
  _ = exchange.announce(source(2), at(10s))

  expect exchange.refresh(at(29s)).is_empty()
  expect exchange.refresh(at(30s)).map(each => each.update) == [announcement(3, originator: "m")]

  expect exchange.withdraw(source(1), at(31s)).update == withdrawal(4, originator: "m")
  expect exchange.refresh(at(1h)).map(each => each.update)
    == [announcement(5, host: 2, originator: "m")]
}

test "a peer that was down gets what it missed and still stands, and no announcement twice" {
  var exchange = connected_exchange()
  _ = exchange.receive("a", announcement(1, host: 1), at(0s), today)
  _ = exchange.receive("a", announcement(2, host: 2), at(0s), today)

  exchange.disconnect("b")
  expect exchange.receive("a", withdrawal(3, host: 2), at(0s), today).peers == Set.of(["c"])
  _ = exchange.receive("a", announcement(4, host: 3), at(0s), today)
  _ = exchange.receive("a", announcement(5, host: 3, hold: 10_000), at(0s), today)
  _ = exchange.receive("a", announcement(6, host: 4, hold: 4_000), at(0s), today)
  expect exchange.connect("b", at(4s))
    == [withdrawal(3, host: 2), announcement(5, host: 3, hold: 6_000)]

  if each(true, false) { exchange.disconnect("b") }
  expect exchange.connect("b", at(5s)) == [withdrawal(3, host: 2)]
}

test "an originator that has used over half of its room gets back what has ended" {
  var exchange = connected_exchange()
  for i in 0..=100_000 {
    host = Source { ..source(0), address: :v4(u32(i)) }
    _ = exchange.receive("a", Update { ..withdrawal(i + 1), source: host }, at(0s), today)
  }

  exchange.forget_ended(at(0s))
  expect exchange.caches["far"].entries.is_empty()
  expect exchange.receive("a", announcement(100_001), at(0s), today) fails :stale

  exchange.disconnect("b")
  expect exchange.connect("b", at(0s)).is_empty()
}

test "a peer that discards its ended entries while it catches up still takes every source" {
  var far = Exchange.new("far", 90_000, Map(), Map())
  var near = Exchange.new("m", 90_000, Map.of_pairs([("far", "far")]), Map())
  _ = far.connect("m", at(0s))
  _ = near.receive("far", far.announce(source(1), at(0s)).update, at(0s), today)
  for i in 1..100_000 {
    host = Source { ..source(0), address: :v4(u32(i)) }
    _ = near.receive("far", far.withdraw(host, at(0s)).update, at(0s), today)
  }

  // The oldest entry gets the newest number, and the next new one makes the peer discard entries.
  far.disconnect("m")
  _ = far.announce(source(2), at(0s))
  _ = far.announce(source(3), at(0s))
  _ = far.withdraw(source(1), at(0s))
  for update in far.connect("m", at(0s)) {
    if update.sequence <= 100_000 {
      expect near.receive("far", update, at(0s), today) fails :duplicate
    } else {
      expect near.receive("far", update, at(0s), today) succeeds
    }

    near.forget_ended(at(0s))
  }

  expect [u16(1), 2, 3].filter(host => near.is_active("far", source(host), at(0s))) == [2, 3]
}

fn round_at(edit exchange: Exchange, elapsed: Duration) -> List<Update> {
  forwards = exchange.round(at(elapsed))
  expect forwards.all(forward => forward.peers == exchange.connected)
  forwards.map(forward => forward.update)
}

test "a round withdraws and then announces our own sources, and counts as their refresh" {
  var exchange = connected_exchange()
  expect round_at(edit exchange, 0s).is_empty()

  _ = exchange.receive("a", announcement(1, host: 3), at(0s), today)
  _ = exchange.receive("a", withdrawal(2, host: 4), at(0s), today)
  _ = exchange.announce(source(1), at(0s))
  _ = exchange.withdraw(source(2), at(0s))
  expect round_at(edit exchange, 20s)
    == [withdrawal(3, host: 2, originator: "m"), announcement(4, originator: "m")]
  expect exchange.refresh(at(49s)).is_empty() and exchange.refresh(at(50s)).size == 1
}

test "rounds repeat a withdrawal for one hold time from the latest command" {
  var exchange = connected_exchange()
  _ = exchange.withdraw(source(1), at(0s))
  _ = exchange.withdraw(source(1), at(10s))
  expect round_at(edit exchange, 80s) == [withdrawal(3, originator: "m")]
  expect round_at(edit exchange, 100s - 1us) == [withdrawal(4, originator: "m")]
  expect round_at(edit exchange, 100s).is_empty()
}

test "a round doesn't withdraw a source that has been announced again, even if it's overdue" {
  var exchange = connected_exchange()
  _ = exchange.withdraw(source(1), at(0s))
  _ = exchange.announce(source(1), at(1s))
  expect round_at(edit exchange, each(2s, 1h)) == [announcement(3, originator: "m")]
}

test "a peer that's down during a round is told of it when it connects" {
  var exchange = connected_exchange()
  _ = exchange.announce(source(1), at(0s))
  _ = exchange.withdraw(source(2), at(0s))
  exchange.disconnect("b")
  round = round_at(edit exchange, 10s)
  expect round.size == 2 and exchange.connect("b", at(10s)) == round
}

test "a round doesn't repeat withdrawals that have been discarded from the cache" {
  var exchange = connected_exchange()
  _ = exchange.announce(source(1), at(0s))
  for i in 0..100_000 {
    _ = exchange.withdraw(Source { ..source(0), address: :v4(u32(i)) }, at(0s))
  }

  exchange.forget_ended(at(0s))
  expect round_at(edit exchange, 1s) == [announcement(100_002, originator: "m")]
}

// ## A model
// It keeps the whole history, and answers from SPEC.md's words. There's one originator, "far".

type Peer = a | b | c
type Host = u16 where 1 <= it <= 2
type Small = Int where 1 <= it <= 4
type Days = Int where 0 <= it <= 2

type Step =
  | announce(Peer, Host, sequence: Small, hold_seconds: Small)
  | withdraw(Peer, Host, sequence: Small)
  | shift_numbers(Days)
  | set_date(micros: Small)
  | route(Peer)
  | toggle(Peer)
  | wait(seconds: Small)
  | clear

data Accepted { update: Update, sender: Peer, time: MonotonicTime, told: List<Peer> }

data Model {
  next_hop: Peer = :a,
  up: List<Peer> = [:a, :b, :c],
  now: MonotonicTime = at(0s),
  date: Moment = today,
  history: List<Accepted> = [],
  cleared_before: Int = 0,  // the history's size at the last CLEAR
}

// Returns the peers that should be told, or none if the update should be dropped.
fn Model.receive(edit self, sender: Peer, update: Update) -> List<Peer>? {
  rank = (update.sequence, update.change is :withdraw)
  is_old = @history.any(
    past => past.update.source == update.source
      and (past.update.sequence, past.update.change is :withdraw) >= rank
  )
  is_too_high = update.sequence > @date.micros() + day
    and @history.all(past => update.sequence > past.update.sequence + day)
  if sender != @next_hop or is_old or is_too_high { return none }

  @history.push(Accepted { update, sender, time: @now, told: @up })
  @up.filter(peer => peer != sender)
}

// The position in the history of a host's last update, and that update as it stands now.
fn Model.standing(self, host: Host) -> (Int, Update)? {
  index = try @history.find_last_where(past => past.update.source == source(host))
  past = @history[index]
  :announce(hold) = past.update.change else return (index, past.update)
  if index < @cleared_before { return none }
  left = try HoldMs.of(hold - (@now - past.time).ms())
  (index, Update { ..past.update, change: :announce(left) })
}

fn Model.is_listed(self, host: Host) -> Bool {
  @standing(host) is some((_, update)) and update.change is :announce(_)
}

// Returns the announcements that the peer hasn't been told yet, and the others' withdrawals.
fn Model.connect(edit self, peer: Peer) -> List<Update> {
  @up.push(peer)
  var news = List<Update>()
  for host in [Host(1), 2] {
    (index, update) = @standing(host) else continue
    if @history[index].sender == peer { continue }
    if update.change is :announce(_) and @history[index].told.has(peer) { continue }
    @history[index].told.push(peer)
    news.push(update)
  }

  news
}

fn expect_same_verdict(edit exchange: Exchange, edit model: Model, sender: Peer, update: Update) {
  if not model.up.has(sender) { return }
  told = model.receive(sender, update) else {
    expect exchange.receive(RpId(sender.name), update, model.now, model.date) fails Reason
    return
  }

  expect exchange.receive(RpId(sender.name), update, model.now, model.date).peers
    == Set.of(told.map(peer => RpId(peer.name)))
}

test "the exchange agrees with a plain history" (steps: List<Step>) {
  var exchange = connected_exchange(), model = Model {}, shift = 0
  for step in steps {
    match step {
      :announce(peer, host, sequence, seconds) => {
        update = announcement(shift + sequence, host, seconds * 1000)
        expect_same_verdict(edit exchange, edit model, peer, update)
      }
      :withdraw(peer, host, sequence) =>
        expect_same_verdict(edit exchange, edit model, peer, withdrawal(shift + sequence, host))
      :shift_numbers(days) => shift = days * day
      :set_date(micros) => model.date = today + micros * 1us
      :route(peer) => {
        model.next_hop = peer
        exchange.set_routes(Map.of_pairs([("far", RpId(peer.name))]))
      }
      :toggle(peer) => if model.up.has(peer) {
        model.up.retain(other => other != peer)
        exchange.disconnect(RpId(peer.name))
      } else {
        news = exchange.connect(RpId(peer.name), model.now).map(update => update.line())
        expect news.sorted() == model.connect(peer).map(update => update.line()).sorted()
      }
      :wait(seconds) => model.now += seconds * 1s
      :clear => {
        expect exchange.clear("far", model.now) == [Host(1), 2].count(host => model.is_listed(host))
        model.cleared_before = model.history.size
      }
    }

    for host in [Host(1), 2] {
      expect exchange.is_active("far", source(host), model.now) == model.is_listed(host)
    }
  }
}
