// Rule 13: output is held back until what it may mention has been saved.
part of sessions

// Saves what has been accepted, and then lets go of the output so far.
fn Sessions.save(edit self, listener: net.ConnId) {
  // The output is set aside before the owner is asked what's unsaved, and is only let go once that
  // has been written, or the write has failed.
  claim before Output.begin_save { owner.begin_save never called }
  claim before Output.end_save {
    any owner.begin_save returned changes {
      changes.is_empty() or saved.write_in_time(changes) returned _
    }
  }

  // The owner is told how that write really went.
  claim before owner.end_save(changes, failure) {
    any saved.write_in_time(written) returned outcome {
      written == changes and (outcome is none) == (failure is none)
    }
  }

  for _, edit session in @sessions { session.output.begin_save() }
  changes = owner.begin_save()
  if not changes.is_empty() {
    owner.end_save(changes, @write_while_serving(changes, listener))
  }

  for _, edit session in @sessions { session.output.end_save() }
  tasks.uncanceled(forever, () => for id in @sessions.keys() { @deliver(id) })
}

// Nothing but output waits for the disk, so the next save covers all that arrives during this one.
fn Sessions.write_while_serving(
  edit self,
  changes: saved.Numbers,
  listener: net.ConnId,
) -> error.Error? {
  var failure: error.Error? = none
  tasks.cancel_when_with(
    edit failure,
    () => while not tasks.is_canceled() { @run_turn(listener, is_saving: true) },
    outcome => { outcome = saved.write_in_time(changes) },
  )
  failure
}
