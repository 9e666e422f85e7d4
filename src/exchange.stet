// The rules of the exchange: which updates are accepted, and who is told of them. Nothing here
// waits or reads the clock. The terms that the claims use are defined in exchange/terms.stet.
import ./cache { Arrival, Cache, Entry }
import ./reason { Reason }
import ./routes { Routes }
import ./rp_id { RpId }
import ./updates { Change, HoldMs, Sequence, Source, Update }

part exchange/terms

// A local source is announced three times in each hold time, so it survives a lost refresh.
const refreshes_per_hold = 3

// How often `refresh` is to be called.
pub const tick_interval = 1s

// How far a peer's update may be numbered above both our date and its originator's highest number.
// An originator's numbers start from its date in microseconds, so this is a day.
const max_lead = 86_400_000_000

// An update, and the peers to send it to.
pub data Forward { update: Update, peers: Set<RpId> }

pub type Exchange {
  pub readonly id: RpId,
  pub readonly hold: HoldMs,  // for local sources
  pub readonly routes: Routes,
  pub readonly caches: Map<RpId, Cache>,  // by originator, including this one
  pub readonly connected: Set<RpId> = Set(),
  pub readonly local: Map<Source, MonotonicTime> = Map(),  // when each is due for a refresh

  // The serial of the next update to be accepted, and of the first that each peer missed when it
  // last went down. A peer that has never been up has missed them all.
  next_serial: Int = 0,
  first_missed: Map<RpId, Int> = Map(),
}
  // So a peer that goes down now has missed nothing, and will miss whatever is accepted next.
  claim @next_serial >= 0 and every _, serial in @first_missed { serial <= @next_serial }
  claim every _, known in @caches {
    every _, entry in known.entries { 0 <= entry.arrival.serial < @next_serial }
  }

  // Each originator has the room that NOTES.md gives.
  claim every _, known in @caches { known.room == 200_000 }

  // A local source is never one that stands withdrawn.
  claim every source, _ in @local { @withdrawn_at(source) is none }

  // Our own sources are never cleared.
  claim every source: Source { @entry(@id, source)?.state != :cleared }

  // Nothing lowers the sequence number that an announcement has to exceed. So none is accepted
  // twice, or after a withdrawal that has the same number or a greater one.
  claim every method {
    every originator: RpId {
      every source: Source {
        @latest(originator, source) >= (old self).latest(originator, source)
      }
    }
  }

  claim every method except [connect, disconnect] { identical(@connected, old @connected) }
  claim every method except [
    announce,
    withdraw,
    refresh,
    round,
    announce_again,
    repeat_withdrawals,
  ] { identical(@local, old @local) }

  // Only a reload changes the routes.
  claim every method except [set_routes] { identical(@routes, old @routes) }
  claim every method { @id == old @id and @hold == old @hold }

  // A reload, a connect, a disconnect and our own sources leave other originators' sources alone.
  claim every method except [receive, accept, clear, forget_ended] {
    every originator: RpId {
      originator == @id or identical(@caches.get(originator), (old @caches).get(originator))
    }
  }

  // A new entry is owed to the peers that are down, apart from its sender. It stays owed to each
  // until that one connects, and is never owed to it again.
  claim every method {
    every originator, known in @caches {
      every source, entry in known.entries {
        every peer: RpId {
          is_new = (old self).entry(originator, source)?.arrival != entry.arrival
          @owes(peer, entry)
            == (not @connected.has(peer)
              and entry.arrival.sender != peer
              and (is_new or (old self).owes(peer, entry)))
        }
      }
    }
  }

  // Each method that addresses an announcement to a peer `uses_up` its one chance to go there, and
  // no method gives that back. So however sessions come and go, no peer gets it twice.
  claim every method {
    every peer: RpId {
      every update: Update {
        not @may_tell(peer, update) or (old self).may_tell(peer, update)
      }
    }
  }

// `used` has the sequence number that each originator, including this one, is known to have
// reached.
pub fn Exchange.new(id: RpId, hold: HoldMs, take routes: Routes, used: Map<RpId, Int>) -> Exchange {
  claim result.id == id and result.hold == hold and identical(result.routes, old routes)
  claim result.connected.is_empty() and result.local.is_empty()
  claim every originator: RpId {
    every source: Source {
      result.entry(originator, source) is none
        and result.latest(originator, source) == (used.get(originator) else 0)
    }
  }

  claim every originator: RpId { result.highest(originator) == (used.get(originator) else 0) }

  var caches = Map<RpId, Cache>()
  for originator, sequence in used { caches[originator] = Cache.new(floor: sequence) }
  Exchange { id, hold, routes, caches }
}

// ## Updates from peers

// Accepts an update from a peer, or fails with the reason to drop it.
pub fn Exchange.receive(
  edit self,
  sender: RpId,
  update: Update,
  now: MonotonicTime,
  date: Moment,
) -> Forward fails Reason {
  spec is_from_next_hop =
    update.originator != old @id and (old @routes).get(update.originator) == sender
  spec is_new = update.sequence > (old self).latest(update.originator, update.source)
  spec fits = (old self).has_room(update.originator, update.source)
  spec highest_before = (old self).highest(update.originator)
  spec is_too_high = update.sequence > max(date.micros(), highest_before) + 86_400_000_000

  // Only the next hop toward an originator can change what's known of its sources.
  claim if not is_from_next_hop { fails and identical(self, old self) }
  claim every other: RpId {
    other == update.originator or identical(@caches.get(other), (old @caches).get(other))
  }

  // A number that's too high leaves no trace, and only one that's accepted counts as the highest.
  claim if is_too_high { fails and identical(self, old self) }
  claim @highest(update.originator)
    == if succeeds { max(highest_before, update.sequence) } else { highest_before }

  // An announcement from the next hop is accepted exactly when it's new, fits and isn't too high,
  // and then lasts for just its hold time.
  claim if is_from_next_hop and update.change is :announce(_) {
    succeeds == (is_new and fits and not is_too_high)
  }

  claim if succeeds { @latest(update.originator, update.source) == update.sequence }
  claim if succeeds {
    every time: MonotonicTime {
      @is_active(update.originator, update.source, time)
        == (update.change is :announce(hold) and time < now + hold * 1ms)
    }
  }

  // After a withdrawal from the next hop that isn't too high, the source is gone, unless it has a
  // greater number.
  claim if is_from_next_hop and update.change is :withdraw and not is_too_high {
    @latest(update.originator, update.source) > update.sequence
      or (@latest(update.originator, update.source) == update.sequence
        and not @is_active(update.originator, update.source, now))
  }

  // No source starts, ends or is refreshed by an update that's dropped, or is about another one.
  claim every source: Source {
    every time: MonotonicTime {
      (succeeds and source == update.source)
        or @is_active(update.originator, source, time)
          == (old self).is_active(update.originator, source, time)
    }
  }

  // It goes to each connected peer but its sender.
  claim if succeeds { result.update == update }
  claim if succeeds {
    every peer: RpId {
      result.peers.has(peer) == (@connected.has(peer) and peer != sender)
    }
  }

  claim if succeeds {
    every peer in result.peers { @uses_up(old self, peer, update) }
  }

  // It's kept for the peers that are down, unless it's a withdrawal that finds no room.
  claim if succeeds and fits { @has_new_entry(old self, update, sender) }

  // A drop gets the reason that README.md gives for it.
  spec next_hop_before = (old @routes).get(update.originator)
  spec known = (old self).entry(update.originator, update.source)
  spec is_announcement = update.change is :announce(_)
  spec is_withdrawn = known is some(entry) and entry.state is :withdrawn
  spec is_tie = known is some(entry) and entry.sequence == update.sequence
  claim if update.originator == @id {
    fails :own_source
  } else if next_hop_before is none {
    fails :no_route
  } else if next_hop_before != sender {
    fails :wrong_peer
  } else if is_too_high {
    fails :too_high
  } else if is_new {
    if is_announcement and not fits { fails :cache_full } else { succeeds }
  } else if is_announcement and is_withdrawn {
    fails :withdrawn
  } else if not is_tie {
    fails :stale
  } else if is_announcement or is_withdrawn {
    fails :duplicate
  } else {
    succeeds  // A withdrawal wins a tie.
  }

  if update.originator == @id { fail :own_source }
  next_hop = @routes.get(update.originator) else fail :no_route
  if next_hop != sender { fail :wrong_peer }

  // A saved number may be the greatest Int, so nothing is added to it.
  highest = @caches.get(update.originator)?.highest else 0
  if update.sequence - max_lead > max(date.micros(), highest) { fail :too_high }

  @accept(sender, update, now)
}

// Every update, whether a peer's or our own, enters the cache here.
fn Exchange.accept(edit self, sender: RpId, update: Update, now: MonotonicTime) -> Forward
    fails Reason {
  proved require update.originator != @id
    or update.change is :announce(_)
    or not @local.has(update.source)

  arrival = Arrival { sender, time: now, serial: @next_serial }
  @caches.get_or_insert(update.originator, Cache.new()).apply(update, arrival)
  @next_serial += 1

  var peers = copy @connected
  peers.swap_remove(sender)
  Forward { update, peers }
}

// Sources that came by an old route stay until they expire or are refreshed by the new one.
pub fn Exchange.set_routes(edit self, take routes: Routes) {
  claim identical(self, Exchange { ..old self, routes: old routes })

  @routes = routes
}

// ## Sessions

// Returns what the peer's new session begins with: every cached withdrawal that it didn't send us,
// and the announcements that were accepted while it was down and still stand. It has been sent the
// other announcements already, so it doesn't get them again, even if it has restarted since.
pub fn Exchange.connect(edit self, peer: RpId, now: MonotonicTime) -> List<Update> {
  claim every other: RpId {
    @connected.has(other) == (other == peer or (old @connected).has(other))
  }

  // The peer is told of all that it's owed and that hasn't expired or been cleared.
  claim every originator, known in @caches {
    every source, entry in known.entries {
      if (old self).owes(peer, entry) and entry.late_change(now) is some(change) {
        result.has(Update { originator, sequence: entry.sequence, source, change })
      }
    }
  }

  // Whatever it was sent before, it's told of every cached withdrawal that it didn't send us.
  claim every originator, known in @caches {
    every source, entry in known.entries {
      if entry.state is :withdrawn and entry.arrival.sender != peer {
        result.has(Update { originator, sequence: entry.sequence, source, change: :withdraw })
      }
    }
  }

  // It's told of nothing else, and of nothing twice.
  claim every update in result { (old self).is_catch_up(peer, update, now) }
  claim has_no_source_twice(result)
  claim every update in result { @uses_up(old self, peer, update) }
  claim is_in_order(result)

  was_down = @connected.add(peer)
  first_missed = if was_down { @first_missed.get(peer) else 0 } else { @next_serial }

  var missed = List<Update>()
  for originator, known in @caches {
    invariant has_no_source_twice(missed)
    invariant every update in missed {
      (old self).is_catch_up(peer, update, now) and not _rest.has(update.originator)
    }

    // The invariants about `is_told` make it quick to prove that nothing is left out.
    invariant every done, cache in @caches {
      _rest.has(done) or every source, entry in cache.entries {
        (old self).is_told(peer, missed, done, source, entry, now)
      }
    }

    spec earlier = missed
    for source, entry in known.entries {
      invariant every update in earlier { missed.has(update) }
      invariant every done, seen in known.entries {
        _rest.has(done) or (old self).is_told(peer, missed, originator, done, seen, now)
      }

      invariant has_no_source_twice(missed)
      invariant every update in missed {
        (old self).is_catch_up(peer, update, now)
          and if update.originator == originator {
            not _rest.has(update.source)
          } else {
            earlier.has(update)
          }
      }

      if entry.arrival.sender == peer { continue }
      if entry.state is :active(_) and entry.arrival.serial < first_missed { continue }
      change = entry.late_change(now) else continue
      missed.push(Update { originator, sequence: entry.sequence, source, change })
    }
  }

  missed.sort_by_int(update => update.sequence)
  missed
}

pub fn Exchange.disconnect(edit self, peer: RpId) {
  claim every other: RpId {
    @connected.has(other) == (other != peer and (old @connected).has(other))
  }

  if @connected.swap_remove(peer) { @first_missed[peer] = @next_serial }
}

// ## Our own sources

// Announces a local source, and goes on refreshing it until it's withdrawn.
pub fn Exchange.announce(edit self, source: Source, now: MonotonicTime) -> Forward fails Reason {
  // It's only refused for lack of room.
  claim succeeds
    == ((old @local.size < 100_000 or (old @local).has(source))
      and (old self).has_room(old @id, source))
  claim if succeeds {
    @is_local_forward(result)
      and result.update.source == source
      and result.update.change == :announce(@hold)
  }

  claim if succeeds {
    every time: MonotonicTime { @is_active(@id, source, time) == (time < now + @hold * 1ms) }
  }

  claim if succeeds {
    every peer in result.peers { @uses_up(old self, peer, result.update) }
  }

  claim if succeeds { @has_new_entry(old self, result.update, @id) }

  // It's next due when a third of its hold time has passed.
  claim if succeeds {
    @local.get(source) == now + @hold * 1ms / 3
  } else {
    identical(@local, old @local)
  }

  claim every other: Source {
    other == source
      or (@local.get(other) == (old @local).get(other)
        and @entry(@id, other) == (old self).entry(@id, other))
  }

  if @local.size >= cache.max_sources and not @local.has(source) { fail :cache_full }
  forward = @originate(source, :announce(@hold), now)
  @local[source] = now + @hold * 1ms / refreshes_per_hold
  forward
}

// The source needn't be known here, since peers may still have it from before a restart.
pub fn Exchange.withdraw(edit self, source: Source, now: MonotonicTime) -> Forward {
  claim @is_local_forward(result)
    and result.update.source == source
    and result.update.change is :withdraw
  claim not @local.has(source) and not @is_active(@id, source, now)
  claim if (old self).has_room(@id, source) { @has_new_entry(old self, result.update, @id) }
  claim if (old self).has_room(@id, source) { @withdrawn_at(source) == now }
  claim every other: Source {
    other == source
      or (@local.get(other) == (old @local).get(other)
        and @entry(@id, other) == (old self).entry(@id, other))
  }

  @local.swap_remove(source)
  @originate(source, :withdraw, now) catch _ { panic("a new withdrawal is never refused") }
}

// Announces each local source again that would be overdue by the next tick.
pub fn Exchange.refresh(edit self, now: MonotonicTime) -> List<Forward> {
  // A source that has been withdrawn isn't refreshed.
  claim every forward in result {
    @is_local_forward(forward)
      and forward.update.change == :announce(@hold)
      and (old @local).has(forward.update.source)
  }

  claim every source: Source { @local.has(source) == (old @local).has(source) }

  claim every i in 0..result.size {
    every j in 0..i { result[j].update.sequence < result[i].update.sequence }
  }

  claim every forward in result {
    every peer in forward.peers { @uses_up(old self, peer, forward.update) }
  }

  // A refresh puts off the next one, and leaves the withdrawals alone.
  claim every forward in result { @local.get(forward.update.source) == now + @hold * 1ms / 3 }
  claim every source: Source { @withdrawn_at(source) == (old self).withdrawn_at(source) }

  // Each source that's due within a second is refreshed, unless it has expired and lost its room.
  claim every source, due in old @local {
    if due < now + 1s and (old self).entry(@id, source) is not none {
      any forward in result { forward.update.source == source }
    }
  }

  @announce_again(@local.filter((_, due) => due < now + tick_interval).keys(), now)
}

// Says everything about our own sources again, under new numbers: first the recent withdrawals, and
// then the announcements, which count as refreshes.
pub fn Exchange.round(edit self, now: MonotonicTime) -> List<Forward> {
  // It withdraws just the recently withdrawn sources, and announces just the local ones, apart from
  // any that has expired and lost its room.
  claim every forward in result {
    source = forward.update.source
    @is_local_forward(forward) and match forward.update.change {
      :withdraw => (old self).is_recently_withdrawn(source, now)
      :announce(hold) =>
        hold == @hold and (old @local).has(source) and @local.get(source) == now + @hold * 1ms / 3
    }
  }

  claim every source: Source {
    if (old self).is_recently_withdrawn(source, now) {
      any forward in result { forward.update.source == source }
    }
  }

  claim every source, _ in old @local {
    (old self).entry(@id, source) is none
      or any forward in result { forward.update.source == source }
  }

  claim every i in 0..result.size {
    every j in 0..i {
      result[j].update.change is :withdraw or result[i].update.change is :announce(_)
    }
  }

  claim every forward in result {
    every peer in forward.peers { @uses_up(old self, peer, forward.update) }
  }

  // It tells no peer that a withdrawn source is active, or that an active one is withdrawn.
  claim every forward in result {
    source = forward.update.source
    if forward.update.change is :withdraw {
      not (old @local).has(source) and not (old self).is_active(@id, source, now)
    } else {
      (old self).withdrawn_at(source) is none
    }
  }

  // Here too, each source stays local or withdrawn, and no withdrawal's period is prolonged.
  claim every source: Source { @local.has(source) == (old @local).has(source) }
  claim every source: Source { @withdrawn_at(source) == (old self).withdrawn_at(source) }

  var forwards = @repeat_withdrawals(now)
  forwards.append(@announce_again(@local.keys(), now))
  forwards
}

// Refreshes these local sources, whether or not they're due.
fn Exchange.announce_again(edit self, sources: [Source], now: MonotonicTime) -> List<Forward> {
  proved require every source in sources { @local.has(source) }
  claim every forward in result {
    @is_local_forward(forward)
      and forward.update.change == :announce(@hold)
      and sources.has(forward.update.source)
  }

  claim every i in 0..result.size {
    every j in 0..i { result[j].update.sequence < result[i].update.sequence }
  }

  var forwards = List<Forward>()
  for at, source in sources {
    invariant every i in 0..forwards.size {
      every j in 0..i { forwards[j].update.sequence < forwards[i].update.sequence }
    }

    invariant every other: Source { @latest(@id, other) >= (old self).latest(@id, other) }
    invariant every forward in forwards {
      update = forward.update
      (old self).latest(@id, update.source) < update.sequence <= @latest(@id, update.source)
        and update.sequence <= (@caches.get(@id)?.highest else 0)
        and @is_local_forward(forward)
    }

    invariant every other: Source { @local.has(other) == (old @local).has(other) }
    invariant every other: Source { @withdrawn_at(other) == (old self).withdrawn_at(other) }
    invariant every forward in forwards {
      @local.get(forward.update.source) == now + @hold * 1ms / 3
    }

    invariant every other: Source {
      (old self).entry(@id, other) is none or @entry(@id, other) is not none
    }

    invariant every done in sources[..at] {
      (old self).entry(@id, done) is none
        or any forward in forwards { forward.update.source == done }
    }

    // This only fails if the entry has expired and lost its room, and then the source stays due.
    forwards.push(@announce(source, now) catch _ { continue })
  }

  forwards
}

// A hold time after its withdrawal, a source has expired even at a peer that missed it.
fn Exchange.repeat_withdrawals(edit self, now: MonotonicTime) -> List<Forward> {
  claim every forward in result {
    @is_local_forward(forward)
      and forward.update.change is :withdraw
      and (old self).is_recently_withdrawn(forward.update.source, now)
  }

  claim every source: Source {
    if (old self).is_recently_withdrawn(source, now) {
      any forward in result { forward.update.source == source }
    }
  }

  claim every source: Source { @withdrawn_at(source) == (old self).withdrawn_at(source) }
  claim every source: Source {
    (@entry(@id, source) is none) == ((old self).entry(@id, source) is none)
  }

  claim every source: Source { @local.get(source) == (old @local).get(source) }

  own = @caches.get(@id) else return []
  recent = own.entries.filter(
    (_, entry) => entry.state is :withdrawn and now < entry.arrival.time + @hold * 1ms
  )

  var forwards = List<Forward>()
  for source, entry in recent {
    invariant every other: Source { @withdrawn_at(other) == (old self).withdrawn_at(other) }
    invariant every other: Source {
      (@entry(@id, other) is none) == ((old self).entry(@id, other) is none)
    }

    invariant every other: Source { @local.get(other) == (old @local).get(other) }
    invariant every done, _ in recent {
      _rest.has(done) or any forward in forwards { forward.update.source == done }
    }

    // It keeps its first time, so that rounds don't prolong the period.
    forwards.push(@withdraw(source, entry.arrival.time))
  }

  forwards
}

fn Exchange.originate(edit self, source: Source, change: Change, now: MonotonicTime) -> Forward
    fails Reason {
  proved require change is :announce(_) or not @local.has(source)

  sequence = Sequence((@caches.get(@id)?.highest else 0) + 1)
  @accept(@id, Update { originator: @id, sequence, source, change }, now)
}

// ## What the caches hold

pub fn Exchange.is_active(self, originator: RpId, source: Source, now: MonotonicTime) -> Bool {
  @caches.get(originator) is some(known) and known.is_active(source, now)
}

// How many entries the caches have ever been given. A round of every originator has no more
// updates.
pub fn Exchange.entries_added(self) -> Int { @caches.map((_, known) => known.entries_added).sum() }

// Ends another originator's sources here, without telling anyone, and returns how many were active.
pub fn Exchange.clear(edit self, originator: RpId, now: MonotonicTime) -> Int fails Reason {
  claim if originator == @id { fails :own_source and identical(self, old self) } else { succeeds }
  claim if succeeds {
    result == ((old @caches).get(originator)?.entries.count((_, it) => it.is_active(now)) else 0)
  }

  // None of its sources is listed from now on, or sent to a peer that connects.
  claim if succeeds { @has_no_sources(originator, now) }

  // Other originators are left alone, and so are its withdrawals and the number that's saved.
  claim every other: RpId {
    other == originator or identical(@caches.get(other), (old @caches).get(other))
  }

  claim every source: Source {
    before = (old self).entry(originator, source)
    before?.state != :withdrawn or @entry(originator, source) == before
  }

  claim @highest(originator) == (old self).highest(originator)

  if originator == @id { fail :own_source }
  edit known = @caches.get(originator) else return 0
  known.clear(now)
}

pub fn Exchange.forget_ended(edit self, now: MonotonicTime) {
  claim every originator: RpId { @keeps_hold_times(old self, originator, now) }
  claim every originator: RpId { @highest(originator) == (old self).highest(originator) }

  for _, edit known in @caches { known.forget_ended(now) }
}
