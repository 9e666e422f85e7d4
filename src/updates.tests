test "a line reads back as it was written" {
  line = each(
    "ANNOUNCE far 1 10.0.0.1 239.1.1.1 1",
    "ANNOUNCE far 9223372036854775807 2001:db8::1 ff0e::1 86400000",
    "WITHDRAW 192.0.2.1 7 10.0.0.1 224.0.1.1",
  )
  expect parse(line)?.line() == line
}

test "any update with IPv4 addresses reads back, unless its host is 0.0.0.0" (
  sequence: Sequence,
  host: u16,
  change: Change,
) {
  source = Source { address: :v4(u32(host)), group: :v4(0xef00_0000 + u32(host)) }
  update = Update { originator: "far", sequence, source, change }
  expect parse(update.line()) == if host == 0 { none } else { update }
}

test "two spellings of an address are one source" {
  expect parse_source("2001:DB8:0::01", "FF0E::0001") == parse_source("2001:db8::1", "ff0e::1")
  expect parse_source("::ffff:10.0.0.1", "::ffff:239.1.1.1") is some(mapped)
    and parse_source("10.0.0.1", "239.1.1.1") == mapped
}

test "a line with anything wrong is no update" {
  line = each(
    "",
    "ANNOUNCE far 1 10.0.0.1 239.1.1.1",
    "ANNOUNCE far 1 10.0.0.1 239.1.1.1 0",
    "ANNOUNCE far 1 10.0.0.1 239.1.1.1 86400001",
    "ANNOUNCE far 1 10.0.0.1 239.1.1.1 1000 more",
    "WITHDRAW far 1 10.0.0.1 239.1.1.1 1000",
    "WITHDRAW far 0 10.0.0.1 239.1.1.1",
    "WITHDRAW far -1 10.0.0.1 239.1.1.1",
    "WITHDRAW far 9223372036854775808 10.0.0.1 239.1.1.1",
    "WITHDRAW f/r 1 10.0.0.1 239.1.1.1",
    "WITHDRAW far 1 10.0.0.1 10.0.0.2",
    "WITHDRAW far 1 239.1.1.2 239.1.1.1",
    "WITHDRAW far 1 10.0.0.1 ff0e::1",
    "WITHDRAW far 1 10.0.0.256 239.1.1.1",
    "withdraw far 1 10.0.0.1 239.1.1.1",
  )
  expect parse(line) is none
}

// The ways to write an address around 32 bits, most of which IPv6 has for embedding an IPv4 one.
table Form    | before: Str | after: Str {
  v4          | ""          | ""
  mapped      | "::ffff:"   | ""
  compatible  | "::"        | ""
  nat64       | "64:ff9b::" | ""
  six_to_four | "2002:"     | "::1"
  leading     | ""          | "::"
}

fn Form.write(self, bits: u32) -> Text {
  if self is :v4 { return "{Addr.v4(bits)}" }
  "{@before}{(bits >> 16).hex(1)}:{(bits & 0xffff).hex(1)}{@after}"
}

// Checks the address in both places, beside an ordinary one of each version.
fn expect_judged_by_range(form: Form, bits: u32) {
  text = form.write(bits)
  is_v4 = form is :v4 | :mapped
  can_be_group = if is_v4 {
    224 <= (bits >> 24) <= 239
  } else {
    form is :leading and (bits >> 24) == 0xff
  }

  can_be_host = not can_be_group
    and not (bits == 0 and form is not :nat64 and form is not :six_to_four)
    and not (bits == 0xffff_ffff and is_v4)

  expect (parse_source("10.0.0.1", text) is not none) == (can_be_group and is_v4)
  expect (parse_source("2001:db8::1", text) is not none) == (can_be_group and not is_v4)
  expect (parse_source(text, "239.1.1.1") is not none) == (can_be_host and is_v4)
  expect (parse_source(text, "ff3e::1") is not none) == (can_be_host and not is_v4)
}

test "any address is a group, a host or neither by its own range" (form: Form, bits: u32) {
  expect_judged_by_range(form, bits)
}

test "so is one at the edge of a range" {
  edge: u32 = each(0, 1, 0xe000_0000, 0xf000_0000, 0xff00_0000, 0xffff_ffff)
  expect_judged_by_range(each(Form.all), edge -% each(0, 1))
}
