// The one task that owns the source cache and the routes. Other tasks reach them only through its
// mailbox.
import server/mailbox
import ./commands { Command }
import ./drops { DropLog }
import ./exchange { Exchange, Forward }
import ./reason { Reason }
import ./routes { Routes }
import ./rp_id { RpId }
import ./updates

pub type Request =
  | command(Command)
  | set_routes(Routes)
  | connect(peer: RpId)
  | disconnect(peer: RpId)
  | receive(peer: RpId, line: Text)

// `answer` is for the operator who sent a command.
pub data Reply { answer: Text = "", forwards: List<Forward> = [] }

pub shared port Owner = mailbox.Mailbox<Request, Reply>

pub data State { exchange: Exchange, drops: DropLog = DropLog.new() }

pub fn ask(take request: Request) -> Reply { mailbox.call(Owner, request) }

// Serves the mailbox until this task is canceled.
pub fn run(take state: State) { mailbox.serve(Owner, request => state.handle(request)) }

pub fn State.handle(edit self, take request: Request) -> Reply {
  now = Clock.monotonic()
  var reply = Reply {}
  match take request {
    :command(command) => reply.answer = @run_command(command, now)
    :set_routes(routes) => @exchange.set_routes(routes)
    :connect(peer) => @exchange.connect(peer)
    :disconnect(peer) => @exchange.disconnect(peer)
    :receive(peer, line) => if @receive(peer, line, now) is some(forward) {
      reply.forwards.push(forward)
    }
  }

  reply
}

fn State.receive(edit self, peer: RpId, line: Str, now: MonotonicTime) -> Forward? {
  {
    update = updates.parse(line) else fail Reason.malformed
    return @exchange.receive(peer, update, now)
  } catch reason {
    @drops.record(Clock.now(), peer, reason, line)
  }

  none
}

fn State.run_command(self, command: Command, now: MonotonicTime) -> Text {
  match command {
    :routes => commands.list_routes(@exchange.routes)
    :sources => commands.list_sources(@exchange, now)
    :drops(after) => commands.list_drops(@drops.after(after))
  }
}
