// The loop that reads and writes every connection. Its parts in sessions/ have signing in, the
// operators' commands, saving and delivery, and sessions/session.stet has one connection's state.
import conns { Conns }
import error
import net
import tasks
import ./commands
import ./config { Config }
import ./dialer
import ./exchange { tick_interval }
import ./lister { Order, Schedule }
import ./listings { Query }
import ./owner { Outgoing }
import ./reloader
import ./rp_id { RpId }
import ./saved
import ./sessions/output { Output }
import ./sessions/session { Role, Session }

part sessions/delivery, sessions/operators, sessions/saving, sessions/sign_in

const keepalive_interval = 10s

// How long a stop waits for the peers to take what they haven't been sent yet.
const max_time_to_finish = 5s

fn limits(config: Config) -> conns.Limits {
  conns.Limits {
    max_unsent_bytes: Size.largest(),  // A peer's limit varies, so `deliver` checks it.
    // The second half is spare, as for peers' old sessions that have just been replaced.
    max_connections: 2 * (max_strangers + max_operators + config.peers.size),
    idle_timeout: 10m,
    write_timeout: 60s,
  }
}

// Identifies a connection, and is never used for another.
type SessionId = Int

type Sessions {
  config: Config,
  connections: Conns<SessionId>,
  sessions: Map<SessionId, Session> = Map(),
  peers: Map<RpId, SessionId> = Map(),  // the peers' sessions that aren't closing
  listings: Schedule = Schedule.new(),
  next_tick: MonotonicTime,
  next_keepalive: MonotonicTime,
  next_id: SessionId = 0,
}

// Serves the listener's connections until this task is canceled, and then sends the peers the rest
// of their updates. The owner has to keep running until this returns.
pub fn run(config: Config, listener: net.ConnId) {
  // Rule 13: all output goes by way of `save` and then `flush`.
  claim never uses Conns.send except [Sessions.flush]
  claim never uses Output.begin_save except [Sessions.save]
  claim never uses Output.end_save except [Sessions.save]
  claim never uses owner.end_save except [Sessions.save]
  claim never uses network.io except [Conns.wait_and_accept, Conns.add, Conns.abort]

  // Rule 6: a session only gets a role for one of its own lines.
  claim never uses Session.admit except [Sessions.admit]
  claim never uses Sessions.admit except [Sessions.handle_line]

  now = Clock.monotonic()
  var all = Sessions {
    config,
    connections: Conns.new(limits(config)),
    next_tick: now,
    next_keepalive: now + keepalive_interval,
  }

  while not tasks.is_canceled() {
    all.save(listener)
    all.run_turn(listener, is_saving: false)
  }

  all.save(listener)
  tasks.uncanceled(forever, () => all.finish())
}

// A cancel only interrupts the wait, so an update that has been accepted is always passed on.
fn Sessions.run_turn(edit self, listener: net.ConnId, is_saving: Bool) {
  _ = tasks.limit_waits(
    if @has_work(is_saving) { 0s } else { @next_tick - Clock.monotonic() },
    () => tasks.race(
      () => @connections.wait_and_accept([listener]),
      dialer.wait_for_dialed,
      reloader.wait_for_routes,
      lister.wait_for_answer,
    ),
  )

  // Silence is judged as of this read, so a slow turn isn't blamed on the peers.
  now = Clock.monotonic()
  tasks.uncanceled(forever, () => {
    for routes in take reloader.take_routes() { @send_to_peers(owner.set_routes(routes)) }
    has_heard_peer = @handle_events()
    for answer in take lister.take_answers() { @send_listing(answer, now) }
    for id in @sessions.keys() {
      if @can_resume(id) { @resume(id) }
    }

    for dialed in take dialer.take_dialed() { @greet(dialed) }
    if now >= @next_tick { @tick(now) }
    if take @listings.begin(now, are_peers_quiet: not has_heard_peer) is some(order) {
      lister.hand_over(order)
    }
  })
}

// Whether there's something to do that no event will announce.
fn Sessions.has_work(self, is_saving: Bool) -> Bool {
  @listings.has_next()
    or @sessions.any(
      (id, session) => @can_resume(id) or (not is_saving and not session.output.fresh.is_empty())
    )
}

fn Sessions.tick(edit self, now: MonotonicTime) {
  @next_tick = now + tick_interval
  for id in @sessions.keys() {
    if now - @sessions[id].last_heard > @sessions[id].max_silence() { @abort(id) }
  }

  if now >= @next_keepalive {
    @next_keepalive = now + keepalive_interval
    for id in @peers.values() { @send(id, "KEEPALIVE\n") }
  }

  @send_to_peers(owner.tick())
}

// Ends every connection after its output, which the next run wouldn't send. A peer closes its side
// once it has read it all, so that's what is waited for.
fn Sessions.finish(edit self) {
  for id in @sessions.keys() { @connections.shutdown(id) }
  tasks.limit_waits(max_time_to_finish, () => {
    while not tasks.is_canceled() and @peers.any((_, id) => @connections.has(id)) {
      @connections.wait_and_accept([])
      while @connections.next() is not none {}
    }
  })

  for peer, id in @peers {
    if @connections.has(id) {
      Log.line("peer {peer} is slow, and may miss the last updates")
    }
  }
}

// ## Reading

// Returns whether any peer had sent something.
fn Sessions.handle_events(edit self) -> Bool {
  var has_heard_peer = false
  while @connections.next() is some(event) {
    match take event {
      :accepted(connection, _) => @accept(connection)
      :data(id, bytes) => if not @sessions[id].is_closing() {
        if @sessions[id].role is :peer(_, _) { has_heard_peer = true }
        @sessions[id].input.add(bytes)
        @read_lines(id)
      }
      :read_closed(id) => {
        @sessions[id].input.end()
        @read_lines(id)
      }
      :writable(id) => @deliver(id)
      :closed(id, _) => {
        @close(id)
        _ = @sessions.swap_remove(id)
      }
    }
  }

  has_heard_peer
}

fn Sessions.read_lines(edit self, id: SessionId) {
  loop {
    edit session = @sessions[id]
    if session.phase is not :reading { return }
    match take session.input.next_line() {
      :line(line) => {
        session.last_heard = Clock.monotonic()
        @handle_line(id, line)
      }
      :too_long => return @refuse_long_line(id)
      :not_yet => return
      :ended => return @close(id)
    }
  }
}

fn Sessions.handle_line(edit self, id: SessionId, line: Str) {
  proved require @open_role(id) is not none

  spec role = (old self).open_role(id)

  // A line only gives a role to its own session, for the right secret or because we dialed it.
  claim before Sessions.admit(_, admitted, new_role) {
    admitted == id and match new_role {
      :operator => Config.admits_operator returned true
      :peer(peer, _) => role == :dialed(peer) or Config.admitted_peer returned some(peer)
      else => false
    }
  }

  claim @only_admits_since(old self)

  // Only an operator's line is run as a command, and a peer's only counts as that peer's.
  claim before owner.ask(request) {
    match request {
      :command(_) | :list(_) => role == :operator
      :receive(peer, _) => role is some(:peer(signed_in, _)) and signed_in == peer
      :set_routes(_) | :drop_long_line(_) | :end_save(_, _) => false
      else => true
    }
  }

  claim before Schedule.add { role == :operator }

  match @sessions[id].role {
    :stranger => @identify(id, line)
    :dialed(peer) => @expect_welcome(id, peer, line)
    :operator => @run_command(id, line)
    :peer(peer, _) => if line != "KEEPALIVE" { @send_to_peers(owner.receive(peer, line)) }
  }
}

// A peer's line may have been an update, so it's recorded as a drop, for operators to find.
fn Sessions.refuse_long_line(edit self, id: SessionId) {
  if @sessions[id].role is :peer(peer, _) { owner.drop_long_line(peer) }
  @refuse(id, "line_too_long")
}

// ## Sending

fn Sessions.send(edit self, id: SessionId, text: Str) {
  claim @only_closes_since(old self)

  @sessions[id].output.add(text)
}

fn Sessions.send_to_peers(edit self, outgoing: Outgoing) {
  claim @only_closes_since(old self)

  for forward in outgoing.forwards {
    line = "{forward.update.line()}\n"
    for peer in forward.peers { @send(@peers[peer], line) }
  }

  for each in outgoing.solicits { @send(@peers[each.peer], "{each.solicit.line()}\n") }
  if outgoing.tick_by is some(time) { @next_tick = min(@next_tick, time) }
}

// ## Ending a session

// Stops reading from a session, which is closed once its output has been handed over. Every way of
// ending one goes through here.
fn Sessions.close(edit self, id: SessionId) {
  claim @only_closes_since(old self)

  if @sessions[id].is_closing() { return }
  @sessions[id].begin_closing()
  :peer(peer, _) = @sessions[id].role else return
  Log.line("peer {peer} is down")
  @peers.swap_remove(peer)
  owner.disconnect(peer)
}

fn Sessions.abort(edit self, id: SessionId) {
  claim @only_closes_since(old self)

  @close(id)
  @sessions[id].end_closing()
  @connections.abort(id)
}

fn Sessions.refuse(edit self, id: SessionId, reason: Str) {
  claim @only_closes_since(old self)

  @send(id, "ERR {reason}\n")
  @close(id)
}
