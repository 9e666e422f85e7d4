// The routes file, which names the peer that is the next hop toward each originator.
import io
import settings
import ./rp_id { RpId }

// The next hop toward each originator.
pub type Routes = Map<RpId, RpId>

// Each line is an originator and its next hop, and `#` starts a comment. One bad line rejects the
// whole file, since part of a routing table could be worse than the old one.
pub fn parse(text: Str, peers: [RpId]) -> Routes fails settings.Invalid {
  var routes = Routes()
  for index, line in text.lines() {
    words = line.cut('#').0.words().list()
    if words.is_empty() { continue }

    [first, second] = words[..] else fail bad_line(index, "must be ORIGINATOR NEXT-HOP")
    originator = rp_id.parse(first) else fail bad_line(index, "the originator isn't a valid id")
    next_hop = peers.first_where(peer => peer == second)
      else fail bad_line(index, "the next hop isn't a configured peer")
    if routes.has(originator) { fail bad_line(index, "the originator already has a route") }
    routes[originator] = next_hop
  }

  routes
}

fn bad_line(index: Size, reason: LogLine) -> settings.Invalid {
  settings.invalid("--routes", "line {index + 1}: {reason}")
}

pub fn load(file: Path, peers: [RpId]) -> Routes { parse(io.read_text(file), peers) }
