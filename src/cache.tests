import ./samples { announcement, at, source, withdrawal }

fn Cache.give(edit self, update: Update, now: MonotonicTime = at(0s)) fails Reason {
  @apply(update, Arrival { sender: "a", time: now, serial: 0 })
}

test "an entry lasts for exactly its hold time, counted from its last refresh" {
  var cache = Cache.new()
  cache.give(announcement(1, hold: 10_000))
  expect cache.is_active(source(1), at(10s - 1us)) and not cache.is_active(source(1), at(10s))

  cache.give(announcement(2, hold: 3_000), at(5s))
  expect cache.is_active(source(1), at(8s - 1us)) and not cache.is_active(source(1), at(8s))
}

test "a repeat neither refreshes an entry nor brings it back" {
  var cache = Cache.new()
  cache.give(announcement(5, hold: 10_000))
  expect cache.give(announcement(5), at(each(9s, 11s))) fails :duplicate
  expect cache.give(announcement(4), at(9s)) fails :stale
  expect not cache.is_active(source(1), at(11s))
}

test "only a greater sequence number restores a withdrawn source" {
  var cache = Cache.new()
  if each(true, false) { cache.give(announcement(3)) }  // The withdrawal may arrive first.
  cache.give(withdrawal(5))
  expect cache.give(announcement(each(1, 4, 5)), at(each(0s, 10_000h))) fails :withdrawn
  expect not cache.is_active(source(1), at(0s))

  cache.give(announcement(6))
  expect cache.is_active(source(1), at(0s))
}

test "a withdrawal wins a tie, but doesn't undo a later announcement" {
  var cache = Cache.new()
  cache.give(announcement(5))
  expect cache.give(withdrawal(4)) fails :stale
  expect cache.is_active(source(1), at(0s))

  cache.give(withdrawal(5))
  expect not cache.is_active(source(1), at(0s))
  expect cache.give(withdrawal(5)) fails :duplicate
}

test "updates of different sources may arrive in any order" {
  var cache = Cache.new()
  cache.give(withdrawal(9, host: 2))
  cache.give(announcement(8, host: 1))
  expect cache.is_active(source(1), at(0s))
}

test "a full cache refuses new sources, but not refreshes or withdrawals" {
  var cache = Cache.new(room: 2)
  cache.give(announcement(1, host: 1))
  cache.give(announcement(2, host: 2))
  expect cache.give(announcement(3, host: 3)) fails :cache_full
  cache.give(announcement(4, host: 1))
  cache.give(withdrawal(6, host: 4))
  cache.give(withdrawal(5, host: 2))

  cache.forget_ended(at(0s))
  expect cache.give(announcement(6, host: 4)) fails :stale
  cache.give(announcement(7, host: 3))
}

test "an entry that's forgotten still can't be brought back by an old announcement" {
  var cache = Cache.new(room: 4)
  cache.give(announcement(1, host: 1))
  cache.give(withdrawal(5, host: 2))
  cache.forget_ended(at(2s))
  expect cache.entries.size == 2

  cache.give(announcement(6, host: 3, hold: 1000))
  cache.forget_ended(at(2s))
  expect cache.entries.keys() == [source(1)]
  expect cache.give(each(announcement(5, host: 2), announcement(6, host: 3))) fails :stale
  cache.give(announcement(2, host: 1))
  cache.give(announcement(7, host: 2))
}

test "clearing ends and counts the active sources, and leaves the withdrawals" {
  var cache = Cache.new()
  cache.give(announcement(1, host: 1, hold: 1001))
  cache.give(announcement(2, host: 2, hold: 1000))
  cache.give(withdrawal(3, host: 3))
  expect cache.clear(at(1s)) == 1
  expect not cache.is_active(source(1), at(1s)) and cache.clear(at(1s)) == 0
  expect cache.entries[source(3)].state is :withdrawn
}

test "clearing makes no update newer or older than it was" {
  var cache = Cache.new()
  cache.give(announcement(5))
  _ = cache.clear(at(0s))
  cache.forget_ended(at(0s))
  expect cache.give(announcement(5)) fails :duplicate
  expect cache.give(each(announcement(4), withdrawal(4))) fails :stale
  expect cache.give(each(announcement(6), withdrawal(5), announcement(1, host: 2))) succeeds
}

test "cleared sources leave all their room to new ones, and still can't be repeated" {
  var cache = Cache.new(room: 4)
  cache.give(withdrawal(1, host: 1))
  for host in u16(2)..=each(u16(2), 3, 4) { cache.give(announcement(Int(host), host)) }
  _ = cache.clear(at(0s))

  for host in u16(5)..=7 { cache.give(announcement(Int(host), host)) }
  expect cache.give(announcement(8, host: 8)) fails :cache_full
  expect cache.give(announcement(2, host: 2)) fails :stale
  expect cache.entries.keys() == [source(1), source(5), source(6), source(7)]
}

type Host = u16 where 1 <= it <= 6
type Step = announce(Host) | withdraw(Host) | clear | tick

test "each source that was accepted counts as an added entry, and a refresh doesn't" (
  steps: List<Step>,
) {
  var cache = Cache.new(room: 4), accepted = Set<Source>()
  for i, step in steps {
    match step {
      :announce(host) | :withdraw(host) => {
        before = cache.entries_added
        is_cached = cache.entries.has(source(host))
        update = if step is :announce(_) {
          announcement(i + 1, host)
        } else {
          withdrawal(i + 1, host)
        }

        cache.give(update) catch _ { continue }
        accepted.add(update.source)
        expect cache.entries_added <= before + if is_cached { 0 } else { 1 }
      }
      :clear => { _ = cache.clear(at(0s)) }
      :tick => cache.forget_ended(at(0s))
    }

    expect min(accepted.size, 4) <= cache.entries_added <= 4
  }
}
