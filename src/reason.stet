// Why an update or a SOLICIT was dropped. Operators see these names.
pub type Reason =
  | malformed   // The line isn't an announcement, a withdrawal or a SOLICIT.
  | own_source  // It names this rendezvous point as its originator.
  | no_route    // The routes have no next hop toward its originator.
  | wrong_peer  // The routes name another peer as the next hop.
  | too_high    // Its number is over a day above both our date and its originator's highest.
  | withdrawn   // Its source was withdrawn at this sequence number or a later one.
  | duplicate   // It has been accepted already.
  | stale       // Its originator is known to have got this far already.
  | cache_full  // Its originator has too many sources.
  | route_loop  // It's a SOLICIT that would go back to its sender, or has no hops left.
  | peer_down   // It's a SOLICIT whose next hop has no session.
