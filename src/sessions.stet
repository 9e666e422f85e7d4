// The loop that reads and writes every connection. A connection's first line says who it is.
import conns { Conns }
import net
import streams { LineReader }
import tasks
import ./commands
import ./config { Config }
import ./owner

const max_line_bytes = 512

const limits = conns.Limits {
  max_unsent_bytes: 1 << 20,
  max_connections: 512,
  idle_timeout: 10m,
  write_timeout: 60s,
}

// Identifies a connection, and is never used for another.
type SessionId = Int

// A :stranger hasn't said who it is yet, and nothing more is read from one that's :closing.
type Role = stranger | operator | closing

type Session {
  role: Role,
  input: List<u8> = [],
  lines: LineReader = LineReader.new_fail_fast(max_line_bytes),
}

type Sessions {
  config: Config,
  connections: Conns<SessionId>,
  sessions: Map<SessionId, Session> = Map(),
  next_id: SessionId = 0,
}

// Serves the listener's connections until this task is canceled.
pub fn run(config: Config, listener: net.ConnId) {
  var all = Sessions { config, connections: Conns.new(limits) }
  while not tasks.is_canceled() {
    all.connections.wait_and_accept([listener])
    all.handle_events() catch e {
      if not tasks.is_canceled() { fail e }
    }
  }
}

fn Sessions.handle_events(edit self) {
  while @connections.next() is some(event) {
    match take event {
      :accepted(connection, _) => @add(connection, :stranger)
      :data(id, bytes) => {
        @sessions[id].input.append(bytes)
        @read_lines(id)
      }
      :read_closed(id) => @close(id)
      :writable(_) => {}
      :closed(id, _) => _ = @sessions.swap_remove(id)
    }
  }
}

fn Sessions.add(edit self, take connection: net.Conn, take role: Role) {
  id = @next_id
  @next_id += 1
  if @connections.add(id, connection) { @sessions[id] = Session { role } }
}

// Closes a connection once its output has been sent.
fn Sessions.close(edit self, id: SessionId) {
  @sessions[id].role = :closing
  @connections.close(id)
}

fn Sessions.refuse(edit self, id: SessionId, reason: Str) {
  @send(id, "ERR {reason}\n")
  @close(id)
}

fn Sessions.send(edit self, id: SessionId, text: Str) {
  if @connections.send(id, text) is :full {
    @sessions[id].role = :closing
    @connections.abort(id)
  }
}

fn Sessions.read_lines(edit self, id: SessionId) {
  loop {
    edit session = @sessions[id]
    if session.role is :closing { return }
    has_line = session.lines.next_from_buffer(edit session.input, ended: false) catch _ {
      return @refuse(id, "line_too_long")
    }

    if not has_line { return }
    line = session.lines.line().utf8_lossy()
    match session.role {
      :stranger => @identify(id, line)
      :operator => @run_command(id, line)
      :closing => {}
    }
  }
}

fn Sessions.identify(edit self, id: SessionId, line: Str) {
  match line.words().list() {
    ["LOGIN", secret] if @config.admits_operator(secret) => {
      @sessions[id].role = :operator
      @send(id, "OK\n")
    }
    else => @refuse(id, "denied")
  }
}

fn Sessions.run_command(edit self, id: SessionId, line: Str) {
  command = commands.parse(line) else return @send(id, "ERR bad_command\n")
  @send(id, owner.ask(:command(command)).answer)
}
