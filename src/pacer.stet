// Decides when rounds begin, so that no flood of requests makes them more frequent.

const min_gap = 5s

// A round that has to wait does so a little longer than it must. A peer only hears of each round
// after its save, and could otherwise find that two were too close.
const waiting_gap = min_gap + 100ms

pub type Pacer {
  pub readonly last: MonotonicTime? = none,  // when the last round began
  pub readonly due: MonotonicTime? = none,   // when the next is to begin, if one is wanted
}

pub fn Pacer.new() -> Pacer { Pacer {} }

// Takes a request, and returns whether a round begins now. If not, one becomes due.
pub fn Pacer.request(edit self, now: MonotonicTime) -> Bool {
  if @last is some(last) and now < last + min_gap {
    @due = last + waiting_gap
    return false
  }

  self = Pacer { last: now }
  true
}

// Returns whether the round that was waiting begins now.
pub fn Pacer.tick(edit self, now: MonotonicTime) -> Bool {
  @due is some(due) and now >= due and @request(now)
}
