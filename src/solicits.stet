// Requests that an originator say everything again, and the line that carries one between peers.
//
//     SOLICIT originator hops
import ./reason { Reason }
import ./routes { Routes }
import ./rp_id { RpId }

const max_hops = 64

// How many sessions a request may cross, counting the one that it's on.
pub type Hops = Int where 1 <= it <= max_hops

pub data Solicit { originator: RpId, hops: Hops }

// A request, and the one peer to send it to.
pub data Addressed { solicit: Solicit, peer: RpId }

pub fn parse(line: Str) -> Solicit? {
  words = line.words().list()
  ["SOLICIT", originator, hops] = words[..] else return none
  Solicit { originator: try rp_id.parse(originator), hops: try Hops.of(try hops.parse_digits(10)) }
}

// Returns the request's line, without its ending.
pub fn Solicit.line(self) -> Text { "SOLICIT {@originator} {@hops}" }

// Takes a peer's request for another originator one hop further, or fails with the reason to drop
// it.
pub fn pass_on(solicit: Solicit, sender: RpId, routes: Routes, connected: Set<RpId>) -> Addressed
    fails Reason {
  peer = routes.get(solicit.originator) else fail :no_route
  if peer == sender or solicit.hops == 1 { fail :route_loop }
  if not connected.has(peer) { fail :peer_down }
  Addressed { solicit: Solicit { ..solicit, hops: solicit.hops - 1 }, peer }
}

// Starts a request of our own for another originator.
pub fn start(originator: RpId, routes: Routes, connected: Set<RpId>) -> Addressed fails Reason {
  peer = routes.get(originator) else fail :no_route
  if not connected.has(peer) { fail :peer_down }
  Addressed { solicit: Solicit { originator, hops: max_hops }, peer }
}

// Asks each of these routes' originators but ourselves, in the order in which routes are listed.
pub fn start_all(own_id: RpId, routes: Routes) -> List<Addressed> {
  var all = List<Addressed>()
  for originator, peer in routes {
    if originator != own_id {
      all.push(Addressed { solicit: Solicit { originator, hops: max_hops }, peer })
    }
  }

  all.sort_by(each => each.solicit.originator[..])
  all
}

pub fn lines(all: [Addressed]) -> Text { all.map(each => "{each.solicit.line()}\n").join("") }
