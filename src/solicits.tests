test "a request has an originator and 1 to 64 hops" {
  hops = each(1, 64)
  expect parse("SOLICIT x {hops}") == Solicit { originator: "x", hops }
}

test "a line with anything wrong is no request" {
  line = each(
    "SOLICIT",
    "SOLICIT x",
    "SOLICIT x 0",
    "SOLICIT x 65",
    "SOLICIT x -1",
    "SOLICIT x +1",
    "SOLICIT x many",
    "SOLICIT x 1 more",
    "SOLICIT x/y 1",
    "solicit x 1",
  )
  expect parse(line) is none
}

test "a request that can't go gets the first reason that applies" {
  routes = Routes.of_pairs([("x", "a")])
  nobody = Set<RpId>()
  expect pass_on(Solicit { originator: "w", hops: 1 }, "a", routes, nobody) fails :no_route
  expect pass_on(Solicit { originator: "x", hops: 1 }, "b", routes, nobody) fails :route_loop
  expect pass_on(Solicit { originator: "x", hops: 9 }, "a", routes, nobody) fails :route_loop
  expect pass_on(Solicit { originator: "x", hops: 9 }, "b", routes, nobody) fails :peer_down
}
