// What a session has been told, and hasn't been handed to its connection yet. Any of it may mention
// an update, so it all waits for the end of a save that began after it was added.
pub type Output {
  pub readonly ready: Text = "",
  pub readonly saving: Text = "",  // waits for the save that's under way
  pub readonly fresh: Text = "",   // waits for the next save
}

pub fn Output.new() -> Output { Output {} }

pub fn Output.size(self) -> Int { @ready.size + @saving.size + @fresh.size }

pub fn Output.add(edit self, text: Str) {
  claim @ready == old @ready and @saving == old @saving and @fresh == old @fresh + text

  @fresh.add(text)
}

// Like `add`, for a text that may be very large.
pub fn Output.append(edit self, take text: Text) {
  claim @ready == old @ready and @saving == old @saving and @fresh == old @fresh + old text

  move_text(edit text, edit @fresh)
}

pub fn Output.begin_save(edit self) {
  claim @ready == old @ready and @saving == old @saving + old @fresh and @fresh.is_empty()

  move_text(edit @fresh, edit @saving)
}

pub fn Output.end_save(edit self) {
  claim @ready == old @ready + old @saving and @saving.is_empty() and @fresh == old @fresh

  move_text(edit @saving, edit @ready)
}

pub fn Output.remove_ready(edit self) {
  claim @ready.is_empty() and @saving == old @saving and @fresh == old @fresh

  @ready = ""
}

// The text may be many megabytes, so it's only copied if it has to be.
fn move_text(edit from: Text, edit to: Text) {
  text = replace(edit from, "")
  if to.is_empty() { to = text } else { to.add(text) }
}
