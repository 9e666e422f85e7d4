// Operators' commands and listings. Each operator's are answered in order, so its next one waits
// for a listing, or for it to read.
part of sessions

// An operator's commands wait while it's this far behind, so it can't make us hold any number of
// large listings.
const max_unsent_to_operator = 1 << 20

fn Sessions.run_command(edit self, id: SessionId, line: Str) {
  claim @only_closes_since(old self)

  words = line.words().list()
  if commands.parse(words) is some(command) {
    answer = owner.run_command(command)
    @send_to_peers(answer.outgoing)
    @send(id, answer.line)
  } else if listings.parse(words) is some(query) {
    // An operator who has left may have sent many more commands, but can't read any listing.
    if not @sessions[id].has_reader_left { return @order_listing(id, query) }
  } else {
    @send(id, "ERR bad_command\n")
  }

  if @is_backed_up(id) { @pause(id) }
}

fn Sessions.order_listing(edit self, id: SessionId, query: Query) {
  @sessions[id].await_listing()
  @connections.pause(id, true)
  @listings.add(Order { session: id, query })
}

fn Sessions.send_listing(edit self, take answer: lister.Answer, now: MonotonicTime) {
  @listings.end(now, answer.time_taken)
  edit session = @sessions.get(answer.session) else return  // The operator may have left.
  session.output.append(take answer.text)
  session.pause()
}

// Has an operator's connection refuse the answers that are ready if too many earlier ones are
// unsent. Their own size doesn't count, since one listing may be far larger than the limit.
fn Sessions.limit_unsent_answers(edit self, id: SessionId) {
  @connections.set_max_unsent(id, max_unsent_to_operator + @sessions[id].output.ready.size)
}

// Whether so many of an operator's answers are unsent that its next command has to wait.
fn Sessions.is_backed_up(self, id: SessionId) -> Bool {
  // Some output has to be left here, since a connection only says that it has caught up if it has
  // refused some.
  held = @sessions[id].output.size()
  held > 0 and held + @connections.unsent_bytes(id) > max_unsent_to_operator
}

fn Sessions.pause(edit self, id: SessionId) {
  @sessions[id].pause()
  @connections.pause(id, true)
}

fn Sessions.can_resume(self, id: SessionId) -> Bool {
  @sessions[id].phase is :paused and not @is_backed_up(id)
}

fn Sessions.resume(edit self, id: SessionId) {
  @sessions[id].resume()
  @connections.pause(id, false)
  @read_lines(id)
}
