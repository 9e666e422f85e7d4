test "a flood of one reason pushes out only its own oldest drops" {
  var log = DropLog.new(room: 2)
  for reason in [Reason.wrong_peer, :withdrawn, :wrong_peer, :wrong_peer, :stale, :wrong_peer] {
    log.record(Moment.epoch(), "a", reason, "")
  }

  expect log.after(0).map(drop => (drop.number, drop.reason))
    == [(2, :withdrawn), (4, :wrong_peer), (5, :stale), (6, :wrong_peer)]
  expect log.after(4).map(drop => drop.number) == [5, 6]
  expect log.after(6).is_empty()
}

test "a peer's line can't control an operator's terminal" {
  var log = DropLog.new()
  log.record(Moment.epoch(), "a", :malformed, "a\rb\u{1b}[2J")
  expect log.after(0)[0].line.bytes.all(byte => byte is ' '..='~')
}

test shown {
  "HELLO a secret-of-a-and-m", :malformed              => "HELLO ..."
  "é login the-secret HELLO a b", :malformed           => "é login ..."
  "ANNOUNCE far soon", :malformed                      => "ANNOUNCE far soon"
  "WITHDRAW login-1 1 10.0.0.1 239.1.1.1", :wrong_peer => "WITHDRAW login-1 1 10.0.0.1 239.1.1.1"
}

test "the latest 100,000 drops of a reason are kept" { expect DropLog.new().room == 100_000 }

test "the longest update is shown whole" {
  source = "2001:db8:1111:2222:3333:4444:5555:6666 ff0e:1111:2222:3333:4444:5555:6666:7777"
  line = "ANNOUNCE {"x".repeat(63)} {Int.max_value()} {source} 86400000"
  expect shown(line, :no_route) == line
}
