// The record of rejected updates and requests, which operators query.
import error
import ./reason { Reason }
import ./rp_id { RpId }

// Each reason has its own room. In a network with loops, every refresh also arrives from the wrong
// peer, and those drops mustn't push out the rare ones.
const max_drops_per_reason = 100_000

// How much of a dropped line is kept. This is more than the longest update has.
const max_shown_bytes = 256

// Drops are numbered from 1, so a gap in a listing shows that some have been forgotten.
pub data Drop { number: Int, time: Moment, sender: RpId, reason: Reason, line: Text }

pub type DropLog {
  pub readonly room: Size,
  pub readonly count: Int = 0,
  by_reason: Map<Reason, Deque<Drop>> = Map(),
}
  claim every _, drops in @by_reason { drops.size <= @room }

pub fn DropLog.new(room: Size = max_drops_per_reason) -> DropLog { DropLog { room } }

// The drops with this reason that haven't been forgotten, oldest first.
pub spec fn DropLog.kept(self, reason: Reason) -> [Drop] {
  if @by_reason.get(reason) is some(drops) { drops.items() } else { [] }
}

pub fn DropLog.record(edit self, time: Moment, sender: RpId, reason: Reason, line: Str) {
  // The drop is kept under the next number. All that it can push out is the oldest of its reason.
  spec drop = Drop { number: old @count + 1, time, sender, reason, line: shown(line, reason) }

  claim @count == old @count + 1 and @room == old @room
  claim @kept(reason) == ((old self).kept(reason) + [drop]).last_items(@room)
  claim every other: Reason { other == reason or @kept(other) == (old self).kept(other) }

  @count += 1
  edit drops = @by_reason.get_or_insert(reason, Deque())
  drops.push_back(Drop { number: @count, time, sender, reason, line: shown(line, reason) })

  if drops.size > @room { _ = drops.pop_front() }
}

// What operators are shown of a line. A peer that signs in again on its open session may send a
// secret that we don't know, so a malformed line is cut off after the word that comes before one.
fn shown(line: Str, reason: Reason) -> Text {
  if reason is :malformed {
    capitals = line.upper_ascii()
    ends = ["HELLO", "LOGIN"].filter_map(word => (try capitals.find_bytes(word)) + word.size)
    if ends.min() is some(end) {
      return error.printable(line[..end], max_shown_bytes) + " ..."
    }
  }

  error.printable(line, max_shown_bytes)
}

// Returns the drops that came after the one with this number, oldest first.
pub fn DropLog.after(self, number: Int) -> List<Drop> {
  claim every reason: Reason {
    every drop in @kept(reason) { drop.number <= number or result.has(drop) }
  }

  claim every drop in result {
    drop.number > number and any reason: Reason { @kept(reason).has(drop) }
  }

  var found = List<Drop>()
  for _, drops in @by_reason {
    invariant every reason, done in @by_reason {
      _rest.has(reason) or every drop in done.items() { drop.number <= number or found.has(drop) }
    }

    invariant every drop in found {
      drop.number > number and any reason: Reason { @kept(reason).has(drop) }
    }

    spec earlier = found
    for at, drop in drops {
      invariant found == earlier + drops.items()[..at].filter(each => each.number > number)

      if drop.number > number { found.push(drop) }
    }
  }

  found.sort_by_int(drop => drop.number)
  found
}
