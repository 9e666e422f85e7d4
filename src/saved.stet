// All that outlasts a restart: the greatest sequence number accepted from each originator. The next
// run accepts only greater ones, so it can't restore a withdrawn source or repeat an update.
import error
import tasks
import server/mailbox
import server/rules
import server/saved_state
import server/store
import ./exchange { Exchange }
import ./rp_id { RpId }

// All output waits for a save, so a stalled disk mustn't be waited for long, or often.
const save_timeout = 2s
const retry_delay = 5s

data Reached { sequence: Int }
pub type Saved { originators: store.Table<Text, Reached> = store.Table() }
pub Saved is store.Tables
pub const database = saved_state.Database<Saved>.new()

pub Saved is saved_state.Stored {
  fn rules(_before: Saved, _after: Saved, edit _tx: saved_state.Tx) {}
}

// Some originators, each with its greatest sequence number.
pub type Numbers = List<(RpId, Int)>

// A write can't be abandoned once it has begun, so it has a task of its own, which replies with
// what went wrong, if anything did.
pub shared port Writer = mailbox.Mailbox<Numbers, error.Error?>

// Keeps the disk up to date with an Exchange.
pub type Saver { pub readonly on_disk: Map<RpId, Int>, retry_at: MonotonicTime? = none }

pub fn Saver.new(take on_disk: Map<RpId, Int>) -> Saver { Saver { on_disk } }

pub fn Saver.load() -> Saver {
  var on_disk = Map<RpId, Int>()
  for row in database.state().originators.all() { on_disk[RpId(row.key())] = row.value().sequence }
  Saver.new(on_disk)
}

pub spec fn Saver.has_saved(self, exchange: Exchange) -> Bool {
  every originator, known in exchange.caches { known.highest <= (@on_disk.get(originator) else 0) }
}

// Returns what the next save is to write. If the disk fails, the exchange carries on from memory,
// since holding back withdrawals would do more harm than what a crash could then lose.
pub fn Saver.unsaved(self, exchange: Exchange, now: MonotonicTime) -> Numbers {
  // It has every number that isn't saved, unless it's too soon after a write that failed.
  claim (@retry_at is some(time) and now < time) or every originator, known in exchange.caches {
    known.highest <= (@on_disk.get(originator) else 0) or result.has((originator, known.highest))
  }

  // It lowers none.
  claim every (originator, sequence) in result {
    exchange.caches.get(originator)?.highest == sequence
      and sequence > (@on_disk.get(originator) else 0)
  }

  if @retry_at is some(time) and now < time { return [] }
  exchange.caches.filter_map((originator, known) => {
    if known.highest > (@on_disk.get(originator) else 0) {
      (originator, known.highest)
    } else {
      none
    }
  })
}

// Takes note of an attempt to write these numbers.
pub fn Saver.end_save(edit self, changes: Numbers, failure: error.Error?, now: MonotonicTime) {
  claim @retry_at == if failure is none { old @retry_at } else { now + 5s }

  // A number counts as saved once it has been written, and not before.
  claim every originator, sequence in @on_disk {
    (old @on_disk).get(originator) == sequence
      or (failure is none and changes.has((originator, sequence)))
  }

  claim if failure is none {
    every (originator, _) in changes {
      @on_disk.get(originator) is some(sequence) and changes.has((originator, sequence))
    }
  }

  if failure is some(e) {
    Log.line("the sequence numbers weren't saved, so a restart could accept old updates: {e}")
    @retry_at = now + retry_delay
    return
  }

  for (originator, sequence) in changes { @on_disk[originator] = sequence }
}

// Returns what went wrong, if anything did. A stop doesn't interrupt it.
pub fn write_in_time(changes: Numbers) -> error.Error? {
  claim if result is none {
    mailbox.call<Numbers, error.Error?>(request: changes) returned none
  }

  tasks.uncanceled(save_timeout, () => mailbox.call(Writer, changes)) catch e { e }
}

// Serves `Writer` until this task is canceled.
pub fn run_writer() {
  mailbox.serve(Writer, changes => {
    claim if result is none { write(changes) returned _ }

    write(changes) catch e { return e }
    none
  })
}

fn write(changes: [(RpId, Int)]) {
  database.change(rules.no_caller(), (state, _) => {
    for (originator, sequence) in changes {
      state.originators.put(originator, Reached { sequence })
    }
  })
}
