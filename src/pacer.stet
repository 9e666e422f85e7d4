// Decides when rounds begin, so that no flood of requests makes them more frequent.

const min_gap = 5s

// A round that has to wait does so a little longer than it must. A peer only hears of each round
// after its save, and could otherwise find that two were too close.
const waiting_gap = min_gap + 100ms

pub type Pacer {
  pub readonly last: MonotonicTime? = none,  // when the last round began
  pub readonly due: MonotonicTime? = none,   // when the next is to begin, if one is wanted
}
  claim if @due is some(due) { @last is some(last) and last + 5s <= due <= last + 5100ms }

pub fn Pacer.new() -> Pacer { Pacer {} }

// Takes a request, and returns whether a round begins now. If not, one becomes due.
pub fn Pacer.request(edit self, now: MonotonicTime) -> Bool {
  claim result == (old @last is not some(last) or now >= last + 5s)
  claim if result { @last == now and @due is none } else { @last == old @last and @due is not none }

  if @last is some(last) and now < last + min_gap {
    @due = last + waiting_gap
    return false
  }

  self = Pacer { last: now }
  true
}

// Returns whether the round that was waiting begins now.
pub fn Pacer.tick(edit self, now: MonotonicTime) -> Bool {
  claim result == (old @due is some(due) and now >= due)
  claim if result { @last == now and @due is none } else { identical(self, old self) }

  @due is some(due) and now >= due and @request(now)
}
