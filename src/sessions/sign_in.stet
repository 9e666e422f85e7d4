// How a connection gets its role: by a secret in its first line, or because we dialed it.
part of sessions

// Strangers and operators have their own room, so neither can keep a peer out.
const max_strangers = 256
const max_operators = 64

// A real client speaks at once, so it's the oldest stranger that makes room for a new one.
fn Sessions.accept(edit self, take connection: net.Conn) {
  strangers =
    @sessions.filter_map((id, session) => if session.role is :stranger { id } else { none })
  if strangers.size >= max_strangers and strangers.min() is some(oldest) { @abort(oldest) }
  _ = @add(connection, dialed: none)
}

fn Sessions.greet(edit self, take dialed: dialer.Dialed) {
  // A peer's secret only goes to the new session that was dialed for that peer.
  claim before Config.greeting(_, peer) { identical(peer, old dialed.peer) }
  claim before Sessions.send(_, id, _) { Sessions.add returned some(id) }

  dialer.Dialed { peer, connection } = take dialed
  id = @add(connection, dialed: peer.id) else return
  @send(id, @config.greeting(peer))
}

// Returns none, and closes the connection, if there's no room for it.
fn Sessions.add(edit self, take connection: net.Conn, take dialed: RpId?) -> SessionId? {
  id = @next_id
  @next_id += 1
  if not @connections.add(id, connection) { return none }
  @sessions[id] = Session.new(dialed, Clock.monotonic())
  id
}

fn Sessions.identify(edit self, id: SessionId, line: Str) {
  claim @only_admits_since(old self)

  match line.words().list() {
    ["LOGIN", secret] if @config.admits_operator(secret) => {
      if @sessions.count((_, session) => session.role is :operator) >= max_operators {
        return @refuse(id, "too_many_operators")
      }

      @admit(id, :operator)
      @send(id, "OK\n")
    }
    ["HELLO", name, secret] if @config.admitted_peer(name, secret) is some(peer) => {
      @send(id, "WELCOME {@config.id}\n")
      @establish(id, peer)
    }
    else => @refuse(id, "denied")
  }
}

fn Sessions.expect_welcome(edit self, id: SessionId, peer: RpId, line: Str) {
  if line == "WELCOME {peer}" { return @establish(id, peer) }
  Log.line("peer {peer} didn't welcome us, so check its address, its id and the secret")
  @close(id)
}

// A peer has one session. It only opens another if it has lost the first, so the new one wins.
fn Sessions.establish(edit self, id: SessionId, peer: RpId) {
  claim @only_admits_since(old self)

  // That includes a session that's closing, which may still hold all the cached withdrawals.
  for earlier in @sessions.keys() {
    if earlier != id and @sessions[earlier].is_with(peer) { @abort(earlier) }
  }

  Log.line("peer {peer} is up")
  catch_up = owner.connect(peer)
  @admit(id, :peer(peer, catch_up.size))
  @peers[peer] = id
  @send(id, catch_up)
}

fn Sessions.admit(edit self, id: SessionId, take role: Role) {
  claim every other, session in @sessions {
    before = (old @sessions)[other]
    session.phase == before.phase
      and session.role == if other == id { old role } else { before.role }
  }

  @sessions[id].admit(role)
}

spec fn Sessions.open_role(self, id: SessionId) -> Role? {
  if @sessions.get(id) is some(session) and not session.is_closing() { session.role } else { none }
}

// Whether each session is closing, or else was open before and has kept its role.
spec fn Sessions.only_closes_since(self, before: Sessions) -> Bool {
  every id, session in @sessions { session.is_closing() or before.open_role(id) == session.role }
}

// The same, apart from the roles that `admit` has given.
spec fn Sessions.only_admits_since(self, before: Sessions) -> Bool {
  every id, session in @sessions {
    session.is_closing()
      or before.open_role(id) == session.role
      or Sessions.admit(id: id, role: session.role) called
  }
}
