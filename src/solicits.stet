// Requests that an originator say everything again, and the line that carries one between peers.
//
//     SOLICIT originator hops
import ./rp_id { RpId }

const max_hops = 64

// How many sessions a request may cross, counting the one that it's on.
pub type Hops = Int where 1 <= it <= max_hops

pub data Solicit { originator: RpId, hops: Hops }

pub fn parse(line: Str) -> Solicit? {
  words = line.words().list()
  ["SOLICIT", originator, hops] = words[..] else return none
  Solicit { originator: try rp_id.parse(originator), hops: try Hops.of(try hops.parse_digits(10)) }
}
