test "a line reads back as it was written" {
  line = each(
    "ANNOUNCE far 1 10.0.0.1 239.1.1.1 1",
    "ANNOUNCE far 9223372036854775807 2001:db8::1 ff0e::1 86400000",
    "WITHDRAW 192.0.2.1 7 10.0.0.1 224.0.1.1",
  )
  expect parse(line)?.line() == line
}

test "any update with IPv4 addresses reads back" (sequence: Sequence, host: u16, change: Change) {
  source = Source { address: :v4(u32(host)), group: :v4(0xef00_0000 + u32(host)) }
  update = Update { originator: "far", sequence, source, change }
  expect parse(update.line()) == update
}

test "two spellings of an address are one source" {
  expect parse_source("2001:DB8:0::01", "FF0E::0001") == parse_source("2001:db8::1", "ff0e::1")
  expect parse_source("::ffff:10.0.0.1", "::ffff:239.1.1.1") is some(mapped)
    and parse_source("10.0.0.1", "239.1.1.1") == mapped
}

test "a line with anything wrong is no update" {
  line = each(
    "",
    "ANNOUNCE far 1 10.0.0.1 239.1.1.1",
    "ANNOUNCE far 1 10.0.0.1 239.1.1.1 0",
    "ANNOUNCE far 1 10.0.0.1 239.1.1.1 86400001",
    "ANNOUNCE far 1 10.0.0.1 239.1.1.1 1000 more",
    "WITHDRAW far 1 10.0.0.1 239.1.1.1 1000",
    "WITHDRAW far 0 10.0.0.1 239.1.1.1",
    "WITHDRAW far -1 10.0.0.1 239.1.1.1",
    "WITHDRAW far 9223372036854775808 10.0.0.1 239.1.1.1",
    "WITHDRAW f/r 1 10.0.0.1 239.1.1.1",
    "WITHDRAW far 1 10.0.0.1 10.0.0.2",
    "WITHDRAW far 1 239.1.1.2 239.1.1.1",
    "WITHDRAW far 1 10.0.0.1 ff0e::1",
    "WITHDRAW far 1 10.0.0.256 239.1.1.1",
    "withdraw far 1 10.0.0.1 239.1.1.1",
  )
  expect parse(line) is none
}
