// Handing output to the connections, and how far behind a peer may fall.
part of sessions

// On top of what its session began with, a peer may fall behind by so many bytes, or by so many
// rounds of every originator if that's more.
const min_peer_backlog = 64 << 20
const max_rounds_behind = 2

// This is more than the longest update has, which leaves room for keepalives and requests.
const bytes_per_update = 200

// Sends the output that's ready, and ends a session that's too far behind or has none left to send.
fn Sessions.deliver(edit self, id: SessionId) {
  if not @sessions[id].output.ready.is_empty() {
    if @is_peer_too_far_behind(id) { return @abort(id) }
    if @sessions[id].role is :operator { @limit_unsent_answers(id) }
    @flush(id)
  }

  edit session = @sessions[id]
  if session.phase is :closing and session.output.size() == 0 {
    session.end_closing()
    @connections.close(id)
  }
}

// Hands the output that's ready to the connection, which writes it during the next wait.
fn Sessions.flush(edit self, id: SessionId) {
  claim before Conns<SessionId>.send(_, key, bytes) {
    key == id and (old @sessions).get(id)?.output.ready.bytes == bytes
  }

  edit session = @sessions[id]
  match @connections.send(id, session.output.ready) {
    :queued => {}
    :closed => session.has_reader_left = true
    :full => return  // An operator's answers stay here until its connection is writable again.
  }

  session.output.remove_ready()
}

// Only what the connection has been handed already counts. A slow save lets go of a lot at once,
// which the peer hasn't had a chance to read yet. A round has at most one update for each entry.
fn Sessions.is_peer_too_far_behind(self, id: SessionId) -> Bool {
  :peer(_, catch_up_bytes) = @sessions[id].role else return false
  backlog = @connections.unsent_bytes(id) - catch_up_bytes
  backlog > min_peer_backlog
    and backlog > max_rounds_behind * owner.count_entries_added() * bytes_per_update
}
