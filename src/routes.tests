const peers: List<RpId> = ["a", "c"]

test "comments, blank lines and extra spaces are ignored" {
  routes = parse("# east\n\na a\r\n  far \t c  # by way of c", peers)
  expect routes == Map.of_pairs([("a", "a"), ("far", "c")])
  expect parse("", peers).is_empty()
}

test "one bad line rejects the file, and is named" {
  (line, reason) = each(
    ("far", "must be ORIGINATOR NEXT-HOP"),
    ("far a c", "must be ORIGINATOR NEXT-HOP"),
    ("f/r a", "the originator isn't a valid id"),
    ("far stranger", "the next hop isn't a configured peer"),
    ("a c", "the originator already has a route"),
  )
  expect parse("a a\n{line}\n", peers) fails e and "{e}" == "--routes: line 2: {reason}"
}
