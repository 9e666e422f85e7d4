// All that outlasts a restart: the greatest sequence number accepted from each originator. The next
// run accepts only greater ones, so it can't restore a withdrawn source or repeat an update.
import error
import tasks
import server/mailbox
import server/rules
import server/saved_state
import server/store
import ./exchange { Exchange }
import ./rp_id { RpId }

// Every session waits for a save, so a stalled disk mustn't be waited for long, or often.
const save_timeout = 2s
const retry_delay = 5s

data Reached { sequence: Int }
pub type Saved { originators: store.Table<Text, Reached> = store.Table() }
pub Saved is store.Tables
pub const database = saved_state.Database<Saved>.new()

pub Saved is saved_state.Stored {
  fn rules(_before: Saved, _after: Saved, edit _tx: saved_state.Tx) {}
}

// A write can't be abandoned once it has begun, so it has a task of its own, which replies with
// what went wrong, if anything did.
pub shared port Writer = mailbox.Mailbox<List<(RpId, Int)>, error.Error?>

// Keeps the disk up to date with an Exchange.
pub type Saver { pub readonly on_disk: Map<RpId, Int>, retry_at: MonotonicTime? = none }

pub fn Saver.new(take on_disk: Map<RpId, Int>) -> Saver { Saver { on_disk } }

pub fn Saver.load() -> Saver {
  var on_disk = Map<RpId, Int>()
  for row in database.state().originators.all() { on_disk[RpId(row.key())] = row.value().sequence }
  Saver.new(on_disk)
}

// If the disk fails, the exchange carries on from memory, since holding back withdrawals would do
// more harm than what a crash could then lose.
pub fn Saver.save(edit self, exchange: Exchange) {
  if @retry_at is some(time) and Clock.monotonic() < time { return }
  changes = exchange.caches.filter_map((originator, known) => {
    if known.highest > (@on_disk.get(originator) else 0) {
      (originator, known.highest)
    } else {
      none
    }
  })

  if changes.is_empty() { return }

  problem = tasks.limit_waits(save_timeout, () => mailbox.call(Writer, changes)) catch e { e }
  if problem is some(e) {
    Log.line("the sequence numbers weren't saved, so a restart could accept old updates: {e}")
    @retry_at = Clock.monotonic() + retry_delay
    return
  }

  for (originator, sequence) in changes { @on_disk[originator] = sequence }
}

// Serves `Writer` until this task is canceled.
pub fn run_writer() {
  mailbox.serve(Writer, changes => {
    write(changes) catch e { return e }
    none
  })
}

fn write(changes: [(RpId, Int)]) {
  database.change(rules.no_caller(), (state, _) => {
    for (originator, sequence) in changes {
      state.originators.put(originator, Reached { sequence })
    }
  })
}
