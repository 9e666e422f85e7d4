// The rules of the exchange: which updates are accepted, and who is told of them. Nothing here
// waits or reads the clock.
import ./cache { Cache }
import ./reason { Reason }
import ./routes { Routes }
import ./rp_id { RpId }
import ./updates { Source, Update }

// An update, and the peers to send it to.
pub data Forward { update: Update, peers: Set<RpId> }

pub type Exchange {
  pub readonly id: RpId,
  pub readonly routes: Routes,
  pub readonly caches: Map<RpId, Cache> = Map(),  // by originator
  pub readonly connected: Set<RpId> = Set(),
}
  // Nothing lowers the sequence number that an announcement has to exceed. So none is accepted
  // twice, or after a withdrawal that has the same number or a greater one.
  claim every method {
    every originator: RpId {
      every source: Source {
        @latest(originator, source) >= (old self).latest(originator, source)
      }
    }
  }

pub fn Exchange.new(id: RpId, take routes: Routes) -> Exchange { Exchange { id, routes } }

pub spec fn Exchange.latest(self, originator: RpId, source: Source) -> Int {
  if @caches.get(originator) is some(known) { known.latest(source) } else { 0 }
}

pub fn Exchange.is_active(self, originator: RpId, source: Source, now: MonotonicTime) -> Bool {
  @caches.get(originator) is some(known) and known.is_active(source, now)
}

// Sources that came by an old route stay until they expire or are refreshed by the new one.
pub fn Exchange.set_routes(edit self, take routes: Routes) { @routes = routes }

pub fn Exchange.connect(edit self, peer: RpId) { @connected.add(peer) }

pub fn Exchange.disconnect(edit self, peer: RpId) { @connected.swap_remove(peer) }

// Accepts an update from a peer, or fails with the reason to drop it.
pub fn Exchange.receive(edit self, sender: RpId, update: Update, now: MonotonicTime) -> Forward
    fails Reason {
  spec is_from_next_hop =
    update.originator != old @id and (old @routes).get(update.originator) == sender
  spec is_new = update.sequence > (old self).latest(update.originator, update.source)

  // Only the next hop toward an originator can change what's known of its sources.
  claim if not is_from_next_hop { fails and identical(self, old self) }
  claim every other: RpId {
    other == update.originator or identical(@caches.get(other), (old @caches).get(other))
  }

  // An announcement from the next hop is accepted exactly when it's new, and then lasts for just
  // its hold time.
  claim if is_from_next_hop and update.change is :announce(_) { succeeds == is_new }
  claim if succeeds { @latest(update.originator, update.source) == update.sequence }
  claim if succeeds {
    every time: MonotonicTime {
      @is_active(update.originator, update.source, time)
        == (update.change is :announce(hold) and time < now + hold * 1ms)
    }
  }

  // It goes to each connected peer but its sender.
  claim if succeeds { result.update == update }
  claim if succeeds {
    every peer: RpId {
      result.peers.has(peer) == (@connected.has(peer) and peer != sender)
    }
  }

  if update.originator == @id { fail :own_source }
  next_hop = @routes.get(update.originator) else fail :no_route
  if next_hop != sender { fail :wrong_peer }

  @caches.get_or_insert(update.originator, Cache.new()).apply(update, sender, now)
  var peers = copy @connected
  peers.swap_remove(sender)
  Forward { update, peers }
}
