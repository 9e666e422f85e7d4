// The terms that the claims about an Exchange use. None of this is built, and the code calls none
// of it.
part of exchange

// ## Sources and their numbers

pub spec fn Exchange.latest(self, originator: RpId, source: Source) -> Int {
  if @caches.get(originator) is some(known) { known.latest(source) } else { 0 }
}

// What's saved for the originator. None of its announcements has to exceed more than that.
pub spec fn Exchange.highest(self, originator: RpId) -> Int {
  claim every source: Source { @latest(originator, source) <= result }

  @caches.get(originator)?.highest else 0
}

pub spec fn Exchange.entry(self, originator: RpId, source: Source) -> Entry? {
  @caches.get(originator)?.entries.get(source)
}

pub spec fn Exchange.has_room(self, originator: RpId, source: Source) -> Bool {
  @caches.get(originator)?.has_room_for(source) else true
}

// Whether the update has just become its source's entry, as one from this sender.
pub spec fn Exchange.has_new_entry(self, before: Exchange, update: Update, sender: RpId) -> Bool {
  @entry(update.originator, update.source) is some(entry)
    and before.entry(update.originator, update.source) != entry
    and entry.sequence == update.sequence
    and entry.arrival.sender == sender
    and (entry.state is :withdrawn) == (update.change is :withdraw)
}

// From now on, each of the originator's sources is active for just as long as it would have been.
pub spec fn Exchange.keeps_hold_times(
  self,
  before: Exchange,
  originator: RpId,
  now: MonotonicTime,
) -> Bool {
  every source: Source {
    every time: MonotonicTime {
      time < now
        or @is_active(originator, source, time) == before.is_active(originator, source, time)
    }
  }
}

// Whether none of the originator's sources is active, now or later.
pub spec fn Exchange.has_no_sources(self, originator: RpId, now: MonotonicTime) -> Bool {
  every source: Source {
    every time: MonotonicTime { time < now or not @is_active(originator, source, time) }
  }
}

// ## Our own sources

// When the operator last withdrew the source, if that withdrawal is cached.
pub spec fn Exchange.withdrawn_at(self, source: Source) -> MonotonicTime? {
  if @entry(@id, source) is some(entry) and entry.state is :withdrawn {
    entry.arrival.time
  } else {
    none
  }
}

pub spec fn Exchange.is_recently_withdrawn(self, source: Source, now: MonotonicTime) -> Bool {
  @withdrawn_at(source) is some(time) and now < time + @hold * 1ms
}

// Whether it's an update of our own, addressed to every connected peer.
pub spec fn Exchange.is_local_forward(self, forward: Forward) -> Bool {
  forward.update.originator == @id and every peer: RpId {
    forward.peers.has(peer) == (@connected.has(peer) and peer != @id)
  }
}

// ## What a peer is told

// Whether the peer is down, and has yet to be told of this entry.
pub spec fn Exchange.owes(self, peer: RpId, entry: Entry) -> Bool {
  not @connected.has(peer)
    and entry.arrival.sender != peer
    and entry.arrival.serial >= (@first_missed.get(peer) else 0)
}

// Whether the entry belongs at the start of the peer's next session. A withdrawal does even if it
// has been sent before, since it may have been lost and no refresh would make up for that.
pub spec fn Exchange.is_for_new_session(self, peer: RpId, entry: Entry) -> Bool {
  @owes(peer, entry) or (entry.state is :withdrawn and entry.arrival.sender != peer)
}

// Whether the update is such an entry, with what's left of its hold time.
pub spec fn Exchange.is_catch_up(self, peer: RpId, update: Update, now: MonotonicTime) -> Bool {
  @entry(update.originator, update.source) is some(entry)
    and @is_for_new_session(peer, entry)
    and update.sequence == entry.sequence
    and entry.late_change(now) == update.change
}

// Whether the list has this entry's update, if it's for the peer's new session and hasn't expired.
spec fn Exchange.is_told(
  self,
  peer: RpId,
  list: [Update],
  originator: RpId,
  source: Source,
  entry: Entry,
  now: MonotonicTime,
) -> Bool {
  if @is_for_new_session(peer, entry) and entry.late_change(now) is some(change) {
    list.has(Update { originator, sequence: entry.sequence, source, change })
  } else {
    true
  }
}

// Whether an announcement with this one's source and number can still be sent to the peer, either
// because it has yet to be accepted or because the peer was down at the time.
pub spec fn Exchange.may_tell(self, peer: RpId, update: Update) -> Bool {
  update.sequence > @latest(update.originator, update.source)
    or (@entry(update.originator, update.source) is some(entry)
      and entry.sequence == update.sequence
      and entry.state is :active(_)
      and @owes(peer, entry))
}

// Whether an announcement could be sent to the peer before, and no longer can.
pub spec fn Exchange.uses_up(self, before: Exchange, peer: RpId, update: Update) -> Bool {
  update.change is :withdraw or (before.may_tell(peer, update) and not @may_tell(peer, update))
}

pub spec fn has_no_source_twice(list: [Update]) -> Bool {
  every i in 0..list.size {
    every j in 0..i {
      list[i].originator != list[j].originator or list[i].source != list[j].source
    }
  }
}

// Whether each originator's updates come in the order of their numbers. A peer's floor may rise to
// any number that it has been sent, and it would then refuse a lower one that came later.
pub spec fn is_in_order(list: [Update]) -> Bool {
  every i in 0..list.size {
    every j in 0..i {
      list[j].originator != list[i].originator or list[j].sequence <= list[i].sequence
    }
  }
}
