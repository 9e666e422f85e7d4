// One connection's state, and the ways in which it can change.
import ./input { Input }
import ./output { Output }
import ../rp_id { RpId }

// Who is at the other end. A session takes up that role's room until its connection is gone.
pub type Role =
  | stranger                          // It connected to us, and hasn't said who it is yet.
  | dialed(RpId)                      // We connected to this peer, and are waiting for its welcome.
  | peer(RpId, catch_up_bytes: Size)  // The bytes are those that told it what it had missed.
  | operator

pub type Phase =
  | reading           // Its lines are handled as they come.
  | awaiting_listing  // An operator's commands wait for its listing to be made.
  | paused            // An operator's commands wait until few enough of its answers are unsent.
  | closing           // Nothing more is read. It's closed once its output has been handed over.
  | closed            // It has been closed or aborted, and only waits to be forgotten.

pub type Session {
  pub readonly role: Role,
  pub readonly phase: Phase = :reading,
  pub last_heard: MonotonicTime,
  pub input: Input = Input.new(),
  pub output: Output = Output.new(),

  // Whether the connection has stopped taking output. That can happen in any phase, and the lines
  // that came before it are still handled.
  pub has_reader_left: Bool = false,
}
  // Only an operator is ever made to wait. Any role can be in the other phases.
  claim @role is :operator or @phase is :reading | :closing | :closed

  // Only signing in changes a role, and nothing reopens a session.
  claim every method except [admit] { @role == old @role }
  claim every method {
    @phase is :closing | :closed or old @phase is not :closing | :closed
  }

// A session that we dialed begins as that peer's, and any other as a stranger's.
pub fn Session.new(take dialed: RpId?, now: MonotonicTime) -> Session {
  role: Role = if take dialed is some(peer) { :dialed(peer) } else { :stranger }
  Session { role, last_heard: now }
}

pub fn Session.is_closing(self) -> Bool { @phase is :closing | :closed }

// Whether it's this peer's session, or is to be once the peer has welcomed us.
pub fn Session.is_with(self, peer: RpId) -> Bool {
  @role is :dialed(id) | :peer(id, _) and id == peer
}

// How long it may go without sending a whole line. The connections' idle timeout covers the rest.
pub fn Session.max_silence(self) -> Duration {
  if @is_closing() { return forever }
  match @role {
    :stranger | :dialed(_) => 5s
    :peer(_, _) => 30s
    :operator => forever
  }
}

pub fn Session.admit(edit self, take role: Role) {
  require @phase is :reading

  @role = role
}

pub fn Session.await_listing(edit self) {
  require @role is :operator and @phase is :reading

  @phase = :awaiting_listing
}

pub fn Session.pause(edit self) {
  require @role is :operator and @phase is :reading | :awaiting_listing

  @phase = :paused
}

pub fn Session.resume(edit self) {
  require @phase is :paused

  @phase = :reading
}

pub fn Session.begin_closing(edit self) {
  require not @is_closing()

  @phase = :closing
}

pub fn Session.end_closing(edit self) {
  require @is_closing()

  @phase = :closed
}
