// All that outlasts a restart: the greatest sequence number accepted from each originator. The next
// run accepts only greater ones, so it can't restore a withdrawn source or repeat an update.
import error
import tasks
import server/mailbox
import server/rules
import server/saved_state
import server/store
import ./exchange { Exchange }
import ./rp_id { RpId }

// Every session waits for a save, so a stalled disk mustn't be waited for long, or often.
const save_timeout = 2s
const retry_delay = 5s

data Reached { sequence: Int }
pub type Saved { originators: store.Table<Text, Reached> = store.Table() }
pub Saved is store.Tables
pub const database = saved_state.Database<Saved>.new()

pub Saved is saved_state.Stored {
  fn rules(_before: Saved, _after: Saved, edit _tx: saved_state.Tx) {}
}

// A write can't be abandoned once it has begun, so it has a task of its own, which replies with
// what went wrong, if anything did.
pub shared port Writer = mailbox.Mailbox<List<(RpId, Int)>, error.Error?>

// Keeps the disk up to date with an Exchange.
pub type Saver { pub readonly on_disk: Map<RpId, Int>, retry_at: MonotonicTime? = none }

pub fn Saver.new(take on_disk: Map<RpId, Int>) -> Saver { Saver { on_disk } }

pub fn Saver.load() -> Saver {
  var on_disk = Map<RpId, Int>()
  for row in database.state().originators.all() { on_disk[RpId(row.key())] = row.value().sequence }
  Saver.new(on_disk)
}

pub spec fn Saver.has_saved(self, exchange: Exchange) -> Bool {
  every originator, known in exchange.caches { known.highest <= (@on_disk.get(originator) else 0) }
}

// If the disk fails, the exchange carries on from memory, since holding back withdrawals would do
// more harm than what a crash could then lose.
pub fn Saver.save(edit self, exchange: Exchange) {
  // Every number is saved, unless a write has just failed, or it's too soon after one that did.
  claim @has_saved(exchange)
    or write_in_time returned some(_)
    or (old @retry_at is some(time) and any Clock.monotonic returned now { now < time })
  claim @retry_at == old @retry_at or write_in_time returned some(_)

  // A number only counts as saved once it has been written, and none is lowered.
  claim every originator, sequence in @on_disk {
    (old @on_disk).get(originator) == sequence
      or any write_in_time(changes) returned none { changes.has((originator, sequence)) }
  }

  claim before write_in_time(changes) {
    every (originator, sequence) in changes { sequence > ((old @on_disk).get(originator) else 0) }
  }

  if @retry_at is some(time) and Clock.monotonic() < time { return }
  changes = exchange.caches.filter_map((originator, known) => {
    if known.highest > (@on_disk.get(originator) else 0) {
      (originator, known.highest)
    } else {
      none
    }
  })

  if changes.is_empty() { return }

  if write_in_time(changes) is some(e) {
    Log.line("the sequence numbers weren't saved, so a restart could accept old updates: {e}")
    @retry_at = Clock.monotonic() + retry_delay
    return
  }

  for at, (originator, sequence) in changes {
    invariant every (changed, highest) in changes {
      exchange.caches.get(changed)?.highest == highest
    }

    invariant every other, known in exchange.caches {
      known.highest <= (@on_disk.get(other) else 0) or changes[at..].has((other, known.highest))
    }

    @on_disk[originator] = sequence
  }
}

// Returns what went wrong, if anything did.
fn write_in_time(changes: List<(RpId, Int)>) -> error.Error? {
  claim if result is none {
    mailbox.call<List<(RpId, Int)>, error.Error?>(request: changes) returned none
  }

  tasks.limit_waits(save_timeout, () => mailbox.call(Writer, changes)) catch e { e }
}

// Serves `Writer` until this task is canceled.
pub fn run_writer() {
  mailbox.serve(Writer, changes => {
    claim if result is none { write(changes) returned _ }

    write(changes) catch e { return e }
    none
  })
}

fn write(changes: [(RpId, Int)]) {
  database.change(rules.no_caller(), (state, _) => {
    for (originator, sequence) in changes {
      state.originators.put(originator, Reached { sequence })
    }
  })
}
