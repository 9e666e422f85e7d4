// The record of rejected updates, which operators query.
import error
import ./reason { Reason }
import ./rp_id { RpId }

// Each reason has its own room. In a network with loops, every refresh also arrives from the wrong
// peer, and those drops mustn't push out the rare ones.
const max_drops_per_reason = 100_000

// This is more than the longest update has.
const max_line_bytes = 256

// Drops are numbered from 1, so a gap in a listing shows that some have been forgotten.
pub data Drop { number: Int, time: Moment, sender: RpId, reason: Reason, line: Text }

pub type DropLog { room: Size, count: Int = 0, by_reason: Map<Reason, Deque<Drop>> = Map() }

pub fn DropLog.new(room: Size = max_drops_per_reason) -> DropLog { DropLog { room } }

pub fn DropLog.record(edit self, time: Moment, sender: RpId, reason: Reason, line: Str) {
  @count += 1
  edit drops = @by_reason.get_or_insert(reason, Deque())
  drops.push_back(Drop {
    number: @count,
    time,
    sender,
    reason,
    line: error.printable(line, max_line_bytes),
  })

  if drops.size > @room { _ = drops.pop_front() }
}

// Returns the drops that came after the one with this number, oldest first.
pub fn DropLog.after(self, number: Int) -> List<Drop> {
  var found = List<Drop>()
  for _, drops in @by_reason {
    for drop in drops {
      if drop.number > number { found.push(drop) }
    }
  }

  found.sort_by_int(drop => drop.number)
  found
}
