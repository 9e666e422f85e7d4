// Announcements and withdrawals, and the lines that carry them between peers.
//
//     ANNOUNCE originator sequence source group hold-ms
//     WITHDRAW originator sequence source group
import addr { Addr }
import ./rp_id { RpId }

// An originator numbers all its updates from one counter, which only goes up.
pub type Sequence = Int where it >= 1

// How long an announcement stays in a cache unless it's refreshed. The longest is a day.
pub type HoldMs = Int where 1 <= it <= 86_400_000

// A host that sends to a multicast group.
pub data Source { address: Addr, group: Addr }

pub type Change = announce(HoldMs) | withdraw
pub data Update { originator: RpId, sequence: Sequence, source: Source, change: Change }

// Each address has one value however it's spelled, so that a withdrawal can't miss its source.
pub fn parse_source(address_text: Str, group_text: Str) -> Source? {
  address = (try addr.parse(address_text)).unmapped()
  group = (try addr.parse(group_text)).unmapped()
  if not is_host(address) or not is_group(group) { return none }
  if (address is :v4(_)) != (group is :v4(_)) { return none }
  Source { address, group }
}

// Whether it's in 224.0.0.0/4 or ff00::/8. `Addr.scope` won't do, since it judges a 6to4 or NAT64
// address by the IPv4 one inside it.
fn is_group(address: Addr) -> Bool {
  match address {
    :v4(bits) => (bits >> 28) == 0xe
    :v6(high, _) => (high >> 56) == 0xff
  }
}

fn is_host(address: Addr) -> Bool {
  match address {
    :v4(0) | :v4(0xffff_ffff) | :v6(0, 0) => false
    else => not is_group(address)
  }
}

pub fn parse(line: Str) -> Update? {
  words = line.words().list()
  [_, originator, sequence, address, group, ..] = words[..] else return none
  change: Change = match words[..] {
    ["ANNOUNCE", _, _, _, _, hold] => :announce(try HoldMs.of(try hold.parse_digits(10)))
    ["WITHDRAW", _, _, _, _] => :withdraw
    else => return none
  }

  Update {
    originator: try rp_id.parse(originator),
    sequence: try Sequence.of(try sequence.parse_digits(10)),
    source: try parse_source(address, group),
    change,
  }
}

// Returns the update's line, without its ending.
pub fn Update.line(self) -> Text {
  subject = "{@originator} {@sequence} {@source.address} {@source.group}"
  match @change {
    :announce(hold) => "ANNOUNCE {subject} {hold}"
    :withdraw => "WITHDRAW {subject}"
  }
}

pub fn lines(updates: [Update]) -> Text {
  var text = ""
  for update in updates { text.add("{update.line()}\n") }
  text
}
