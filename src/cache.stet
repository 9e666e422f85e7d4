// What's known of one originator's sources. An entry stays after its source is withdrawn or
// cleared, or has expired, so that a late announcement can be told from a new one.
import ./reason { Reason }
import ./rp_id { RpId }
import ./updates { Change, HoldMs, Sequence, Source, Update }

// How many active sources an originator can count on having cached. There's as much room again for
// entries that have ended.
pub const max_sources = 100_000

pub type State = active(until: MonotonicTime) | withdrawn | cleared

// Who sent an update, when it came, and how many had been accepted before it, from any originator.
// A withdrawal that a round repeats keeps the time of the operator's command.
pub data Arrival { sender: RpId, time: MonotonicTime, serial: Int }

// The latest accepted update of a source.
pub data Entry { sequence: Sequence, state: State, arrival: Arrival }

pub type Cache {
  pub readonly entries: Map<Source, Entry> = Map(),
  pub readonly room: Size,  // the most entries that it holds

  // What an update has to exceed if its source has no entry. It stands in for forgotten entries,
  // which is how a withdrawal lasts forever in a limited space.
  pub readonly floor: Int,

  // The greatest sequence number that the originator is known to have used.
  pub readonly highest: Int,

  // How many entries have ever been added, up to the room. Those that have been discarded still
  // count, since a peer may still be reading their updates.
  pub readonly entries_added: Size = 0,

  // Every withdrawal that `apply` has ever been given.
  pub readonly withdrawals: ProofOnly<List<Update>> = proof_only([]),
}
  claim @entries.size <= @entries_added <= @room
  claim @floor <= @highest and every _, entry in @entries { entry.sequence <= @highest }

  // So no announcement is refused for lack of the room that a cleared source has.
  claim @entries.size < @room or every _, entry in @entries { entry.state is not :cleared }

  // No withdrawn source is ever back in the cache, unless at a greater sequence number.
  claim every withdrawal in @withdrawals {
    @latest(withdrawal.source) >= withdrawal.sequence
      and if @entries.get(withdrawal.source) is some(entry) and entry.state is :active(_) {
        entry.sequence > withdrawal.sequence
      }
  }

pub fn Cache.new(floor: Int = 0, room: Size = 2 * max_sources) -> Cache {
  Cache { room, floor, highest: floor }
}

// The sequence number that an announcement of this source has to exceed.
pub fn Cache.latest(self, source: Source) -> Int { @entries.get(source)?.sequence else @floor }

// Expiry is decided here, by the time, so it doesn't depend on any timer having run.
pub fn Entry.is_active(self, now: MonotonicTime) -> Bool {
  @state is :active(until) and now < until
}

// Returns what's left of the entry's hold time, rounded up, or none if the source is gone.
pub fn Entry.hold_left(self, now: MonotonicTime) -> HoldMs? {
  claim (result is not none) == @is_active(now)
  claim if result is some(left) {
    @is_active(now + (left - 1) * 1ms) and not @is_active(now + left * 1ms)
  }

  :active(until) = @state else return none
  if now >= until { return none }
  HoldMs((until - now).micros().ceil_div(1000))
}

// What to tell a peer that missed this entry's update, or none if it's expired or cleared. The
// delay comes out of the hold time, so it doesn't make the source last longer.
pub fn Entry.late_change(self, now: MonotonicTime) -> Change? {
  claim (result is some(:announce(_))) == @is_active(now)
  claim if result is some(:announce(left)) { @hold_left(now) == left }
  claim (result is some(:withdraw)) == (@state is :withdrawn)

  if @state is :withdrawn { :withdraw } else { :announce(try @hold_left(now)) }
}

pub fn Cache.is_active(self, source: Source, now: MonotonicTime) -> Bool {
  @entries.get(source) is some(entry) and entry.is_active(now)
}

pub fn Cache.has_room_for(self, source: Source) -> Bool {
  @entries.size < @room or @entries.has(source)
}

fn Cache.refusal(self, update: Update) -> Reason? {
  if update.sequence > @latest(update.source) {
    return if update.change is :withdraw or @has_room_for(update.source) {
      none
    } else {
      :cache_full
    }
  }

  entry = @entries.get(update.source) else return :stale
  is_tie = update.sequence == entry.sequence
  match (update.change, entry.state) {
    (:announce(_), :withdrawn) => :withdrawn
    (:withdraw, :active(_) | :cleared) if is_tie => none
    else => if is_tie { :duplicate } else { :stale }
  }
}

// Records an update that's newer than all the others of its source, and refuses any other.
pub fn Cache.apply(edit self, update: Update, arrival: Arrival) fails Reason {
  claim @withdrawals == old @withdrawals + if update.change is :withdraw { [update] } else { [] }
  claim if fails { identical(@entries, old @entries) }
  claim every source: Source { @latest(source) >= (old self).latest(source) }
  claim @highest == if succeeds { max(old @highest, update.sequence) } else { old @highest }
  claim every other: Source {
    other == update.source
      or @entries.get(other) == (old @entries).get(other)
      or ((old @entries).get(other)?.state == :cleared and not @entries.has(other))
  }

  claim every source, entry in @entries {
    (old @entries).get(source) == entry
      or (source == update.source and entry.arrival == arrival and entry.state is not :cleared)
  }

  // An announcement is accepted exactly when it's new and fits, and then lasts for just its hold
  // time.
  claim if update.change is :announce(hold) {
    succeeds
        == (update.sequence > (old self).latest(update.source)
          and (old self).has_room_for(update.source))
      and if succeeds {
        every time: MonotonicTime {
          @is_active(update.source, time) == (time < arrival.time + hold * 1ms)
        }
      }
  }

  claim if succeeds { @latest(update.source) == update.sequence }
  claim if succeeds and (old self).has_room_for(update.source) {
    @entries.get(update.source) is some(entry)
      and entry.sequence == update.sequence
      and entry.arrival == arrival
      and (entry.state is :withdrawn) == (update.change is :withdraw)
  }

  refusal = @refusal(update)
  if refusal is none {
    state: State = match update.change {
      :announce(hold) => :active(arrival.time + hold * 1ms)
      :withdraw => :withdrawn
    }

    if @has_room_for(update.source) {
      size_before = @entries.size
      @entries[update.source] = Entry { sequence: update.sequence, state, arrival }
      if @entries.size > size_before {
        if @entries_added < @room { @entries_added += 1 }
        if @entries.size == @room { discard_cleared(edit @entries, edit @floor) }
      }
    } else {
      @floor = update.sequence  // Only a withdrawal gets here, and it mustn't be lost.
    }

    @highest = max(@highest, update.sequence)
  }

  if update.change is :withdraw { @withdrawals = proof_only(@withdrawals + [update]) }
  if refusal is some(reason) { fail reason }
}

// Ends the active sources, and returns how many there were. Their entries keep their numbers until
// the room is needed, so that an update is as new or as old as it was.
pub fn Cache.clear(edit self, now: MonotonicTime) -> Int {
  claim result == (old @entries).count((_, entry) => entry.is_active(now))
  claim every source: Source { @latest(source) >= (old self).latest(source) }

  // The sources that were active are cleared, and any other entry that stays is untouched.
  claim every source, entry in @entries {
    (old @entries).get(source) is some(before)
      and entry == if before.is_active(now) { Entry { ..before, state: :cleared } } else { before }
  }

  claim every source, entry in old @entries {
    entry.state is not :withdrawn or @entries.get(source) == entry
  }

  count = @entries.count((_, entry) => entry.is_active(now))
  for _, edit entry in @entries {
    if entry.is_active(now) { entry.state = :cleared }
  }

  if @entries.size == @room { discard_cleared(edit @entries, edit @floor) }
  count
}

// Once over half of the room is used, replaces the entries that have ended by a higher floor. That
// may also refuse a late announcement of a new source, which then waits for its next refresh.
pub fn Cache.forget_ended(edit self, now: MonotonicTime) {
  claim every source: Source { @latest(source) >= (old self).latest(source) }
  claim every source: Source { @is_active(source, now) == (old self).is_active(source, now) }

  // The entries that stay are untouched.
  claim every source, entry in @entries { (old @entries).get(source) == entry }

  if @entries.size <= @room / 2 { return }
  discard(edit @entries, edit @floor, entry => not entry.is_active(now))
}

// A cache does this whenever it's full, so that a cleared source never keeps a new one out.
fn discard_cleared(edit entries: Map<Source, Entry>, edit floor: Int) {
  discard(edit entries, edit floor, entry => entry.state is :cleared)
}

// Removes the entries that aren't wanted, and raises the floor to stand in for them.
fn discard(edit entries: Map<Source, Entry>, edit floor: Int, is_unwanted: fn(Entry) -> Bool) {
  for _, entry in entries {
    invariant floor >= old floor
    invariant floor == old floor or any _, seen in entries { seen.sequence == floor }
    invariant every source, seen in entries {
      _rest.has(source) or not is_unwanted(seen) or seen.sequence <= floor
    }

    if is_unwanted(entry) { floor = max(floor, entry.sequence) }
  }

  entries.retain((_, entry) => not is_unwanted(entry))
}
