// The operators' commands that act, and are answered at once with `OK …` or `ERR reason`. Those
// that only look are in listings.stet.
import ./rp_id { RpId }
import ./updates { Source }

pub type Command =
  | announce(Source)
  | withdraw(Source)
  | solicit(originator: RpId)
  | clear(originator: RpId)

pub fn parse(words: [Str]) -> Command? {
  match words {
    ["ANNOUNCE", address, group] => :announce(try updates.parse_source(address, group))
    ["WITHDRAW", address, group] => :withdraw(try updates.parse_source(address, group))
    ["SOLICIT", originator] => :solicit(try rp_id.parse(originator))
    ["CLEAR", originator] => :clear(try rp_id.parse(originator))
    else => none
  }
}
