// Requests that an originator say everything again, and the line that carries one between peers.
//
//     SOLICIT originator hops
import ./reason { Reason }
import ./routes { Routes }
import ./rp_id { RpId }

const max_hops = 64

// How many sessions a request may cross, counting the one that it's on.
pub type Hops = Int where 1 <= it <= max_hops

pub data Solicit { originator: RpId, hops: Hops }

// A request, and the one peer to send it to.
pub data Addressed { solicit: Solicit, peer: RpId }

pub fn parse(line: Str) -> Solicit? {
  words = line.words().list()
  ["SOLICIT", originator, hops] = words[..] else return none
  Solicit { originator: try rp_id.parse(originator), hops: try Hops.of(try hops.parse_digits(10)) }
}

// Returns the request's line, without its ending.
pub fn Solicit.line(self) -> Text { "SOLICIT {@originator} {@hops}" }

// Takes a peer's request for another originator one hop further, or fails with the reason to drop
// it.
pub fn pass_on(solicit: Solicit, sender: RpId, routes: Routes, connected: Set<RpId>) -> Addressed
    fails Reason {
  spec next_hop = routes.get(solicit.originator)

  claim match next_hop {
    none => fails :no_route
    some(peer) => if peer == sender or solicit.hops == 1 {
      fails :route_loop
    } else if not connected.has(peer) {
      fails :peer_down
    } else {
      succeeds
        and result.peer == peer
        and result.solicit.originator == solicit.originator
        and result.solicit.hops == solicit.hops - 1
    }
  }

  peer = routes.get(solicit.originator) else fail :no_route
  if peer == sender or solicit.hops == 1 { fail :route_loop }
  if not connected.has(peer) { fail :peer_down }
  Addressed { solicit: Solicit { ..solicit, hops: solicit.hops - 1 }, peer }
}

// Starts a request of our own for another originator.
pub fn start(originator: RpId, routes: Routes, connected: Set<RpId>) -> Addressed fails Reason {
  claim match routes.get(originator) {
    none => fails :no_route
    some(peer) => if connected.has(peer) {
      succeeds and result == own_request(originator, peer)
    } else {
      fails :peer_down
    }
  }

  peer = routes.get(originator) else fail :no_route
  if not connected.has(peer) { fail :peer_down }
  Addressed { solicit: Solicit { originator, hops: max_hops }, peer }
}

spec fn own_request(originator: RpId, peer: RpId) -> Addressed {
  Addressed { solicit: Solicit { originator, hops: 64 }, peer }
}

// The requests that follow the updates at the start of a peer's session.
pub fn for_session(own_id: RpId, routes: Routes, peer: RpId) -> List<Addressed> {
  claim every each: Addressed {
    originator = each.solicit.originator
    result.has(each)
      == (each == own_request(originator, peer)
        and originator != own_id
        and routes.get(originator) == peer)
  }

  start_all(own_id, routes.filter((_, next_hop) => next_hop == peer))
}

// The requests that a reload calls for. A next hop that's down is asked when its session begins.
pub fn for_reload(
  own_id: RpId,
  before: Routes,
  after: Routes,
  connected: Set<RpId>,
) -> List<Addressed> {
  claim every each: Addressed {
    originator = each.solicit.originator
    result.has(each)
      == (each.solicit.hops == 64
        and originator != own_id
        and after.get(originator) == each.peer
        and before.get(originator) != each.peer
        and connected.has(each.peer))
  }

  changed = after.filter(
    (originator, next_hop) => before.get(originator) != next_hop and connected.has(next_hop)
  )
  start_all(own_id, changed)
}

// Asks each of these routes' originators but ourselves, in the order in which routes are listed.
fn start_all(own_id: RpId, routes: Routes) -> List<Addressed> {
  claim every each: Addressed {
    originator = each.solicit.originator
    result.has(each)
      == (each.solicit.hops == 64 and originator != own_id and routes.get(originator) == each.peer)
  }

  var all = List<Addressed>()
  for originator, peer in routes {
    invariant every each: Addressed {
      done = each.solicit.originator
      all.has(each)
        == (each.solicit.hops == 64
          and done != own_id
          and routes.get(done) == each.peer
          and not _rest.has(done))
    }

    if originator != own_id {
      all.push(Addressed { solicit: Solicit { originator, hops: max_hops }, peer })
    }
  }

  all.sort_by(each => each.solicit.originator[..])
  all
}

pub fn lines(all: [Addressed]) -> Text { all.map(each => "{each.solicit.line()}\n").join("") }
