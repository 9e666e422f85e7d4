import ./samples { announcement, at, source, withdrawal }

// The rendezvous point "m", which is connected to a, b and c, and reaches "far" by way of a.
fn connected_exchange() -> Exchange {
  var exchange = Exchange.new("m", 90_000, Map.of_pairs([("far", "a"), ("m", "a")]), Map())
  for peer in ["a", "b", "c"] { _ = exchange.connect(peer, at(0s)) }
  exchange
}

test "an update from the next hop goes to the other peers, once" {
  var exchange = connected_exchange()
  update = each(announcement(1), withdrawal(1))
  expect exchange.receive("a", update, at(0s)) == Forward { update, peers: Set.of(["b", "c"]) }
  expect exchange.receive("a", update, at(0s)) fails Reason
}

test "an update from anywhere else is dropped, and leaves no trace" {
  var exchange = connected_exchange()
  expect exchange.receive("b", each(announcement(9), withdrawal(9)), at(0s)) fails :wrong_peer
  expect exchange.receive("a", announcement(9, originator: "a"), at(0s)) fails :no_route
  expect exchange.receive("a", announcement(9, originator: "m"), at(0s)) fails :own_source
  expect exchange.receive("a", announcement(1), at(0s)) succeeds
}

test "after a change of route, the new next hop can't repeat or undo what the old one said" {
  var exchange = connected_exchange()
  _ = exchange.receive("a", announcement(1, host: 1), at(0s))
  _ = exchange.receive("a", withdrawal(3, host: 2), at(0s))

  exchange.set_routes(Map.of_pairs([("far", "b")]))
  expect exchange.is_active("far", source(1), at(1s))
  expect exchange.receive("a", announcement(4), at(1s)) fails :wrong_peer
  expect exchange.receive("b", announcement(1, host: 1), at(1s)) fails :duplicate
  expect exchange.receive("b", announcement(2, host: 2), at(1s)) fails :withdrawn
  expect exchange.receive("b", announcement(4), at(1s)).peers == Set.of(["a", "c"])
}

test "two originators of one source don't affect each other" {
  var exchange = connected_exchange()
  exchange.set_routes(Map.of_pairs([("far", "a"), ("near", "a")]))
  _ = exchange.receive("a", withdrawal(9, originator: "near"), at(0s))
  _ = exchange.receive("a", announcement(1, originator: "far"), at(0s))
  expect exchange.is_active("far", source(1), at(0s))
  expect not exchange.is_active("near", source(1), at(0s))
}

test "a local source goes to every peer, and is refreshed until it's withdrawn" {
  var exchange = connected_exchange()
  expect exchange.announce(source(1), at(0s))
    == Forward { update: announcement(1, originator: "m"), peers: Set.of(["a", "b", "c"]) }
  _ = exchange.announce(source(2), at(10s))

  expect exchange.refresh(at(29s)).is_empty()
  expect exchange.refresh(at(30s)).map(each => each.update) == [announcement(3, originator: "m")]

  expect exchange.withdraw(source(1), at(31s)).update == withdrawal(4, originator: "m")
  expect exchange.refresh(at(1h)).map(each => each.update)
    == [announcement(5, host: 2, originator: "m")]
}

test "a peer that was down gets what it missed and still stands, and nothing twice" {
  var exchange = connected_exchange()
  _ = exchange.receive("a", announcement(1, host: 1), at(0s))
  _ = exchange.receive("a", announcement(2, host: 2), at(0s))

  exchange.disconnect("b")
  expect exchange.receive("a", withdrawal(3, host: 2), at(0s)).peers == Set.of(["c"])
  _ = exchange.receive("a", announcement(4, host: 3), at(0s))
  _ = exchange.receive("a", announcement(5, host: 3, hold: 10_000), at(0s))
  _ = exchange.receive("a", announcement(6, host: 4, hold: 4_000), at(0s))
  expect exchange.connect("b", at(4s))
    == [withdrawal(3, host: 2), announcement(5, host: 3, hold: 6_000)]

  exchange.disconnect("b")
  expect exchange.connect("b", at(5s)).is_empty()
}
