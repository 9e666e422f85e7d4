// The one task that owns the source cache and the routes. Other tasks reach them only through its
// mailbox, by the functions here. owner/state.stet handles their requests.
import error
import tasks
import server/mailbox
import ./commands { Command }
import ./config { Config }
import ./drops { DropLog }
import ./exchange { Exchange, Forward }
import ./listings { Listing, Query }
import ./pacer { Pacer }
import ./reason { Reason }
import ./routes { Routes }
import ./rp_id { RpId }
import ./saved { Numbers, Saver }
import ./solicits { Addressed, Solicit }
import ./updates { Source, Update }

part owner/rules, owner/state

pub type Request =
  | command(Command)
  | list(Query)
  | set_routes(Routes)
  | connect(peer: RpId)
  | disconnect(peer: RpId)
  | receive(peer: RpId, line: Text)
  | drop_long_line(peer: RpId)
  | tick
  | count_entries_added
  | begin_save
  | end_save(changes: Numbers, failure: error.Error?)

// A mailbox has one type of reply. `Handling.has_its_kind_of_reply` says which case each request
// gets, and the functions below return just what's in it.
pub type Reply =
  | answer(Answer)
  | listing(Frozen<Listing>)
  | catch_up(lines: Text)
  | outgoing(Outgoing)
  | entries_added(Int)
  | unsaved(Numbers)
  | done

// What's to be sent to the peers.
pub data Outgoing {
  forwards: List<Forward> = [],
  solicits: List<Addressed> = [],
  tick_by: MonotonicTime? = none,  // when a round that has to wait needs a tick
}

// The line for the operator who sent a command, and what the command sends to the peers.
pub data Answer { line: Text, outgoing: Outgoing = Outgoing {} }

pub shared port Owner = mailbox.Mailbox<Request, Reply>

// Serves the mailbox until this task is canceled.
pub fn run(take state: State) { mailbox.serve(Owner, request => state.handle(request)) }

// ## Asking the owner

fn ask(take request: Request) -> Reply { mailbox.call(Owner, request) }

const wrong_reply = "each request gets its own kind of reply"

pub fn run_command(take command: Command) -> Answer {
  :answer(answer) = take ask(:command(command)) else panic(wrong_reply)
  answer
}

pub fn copy_listing(query: Query) -> Frozen<Listing> {
  :listing(listing) = take ask(:list(query)) else panic(wrong_reply)
  listing
}

// Returns the lines that the peer's new session begins with.
pub fn connect(peer: RpId) -> Text {
  :catch_up(lines) = take ask(:connect(peer)) else panic(wrong_reply)
  lines
}

pub fn disconnect(peer: RpId) { _ = ask(:disconnect(peer)) }

pub fn set_routes(take routes: Routes) -> Outgoing { ask_for_outgoing(:set_routes(routes)) }

pub fn receive(peer: RpId, line: Str) -> Outgoing { ask_for_outgoing(:receive(peer, line)) }

// Records that the peer sent a line that was too long to read.
pub fn drop_long_line(peer: RpId) { _ = ask(:drop_long_line(peer)) }

pub fn tick() -> Outgoing { ask_for_outgoing(:tick) }

fn ask_for_outgoing(take request: Request) -> Outgoing {
  :outgoing(outgoing) = take ask(request) else panic(wrong_reply)
  outgoing
}

pub fn count_entries_added() -> Int {
  :entries_added(count) = ask(:count_entries_added) else panic(wrong_reply)
  count
}

// Returns the numbers that have to be written. A cancel interrupts neither this nor `end_save`.
pub fn begin_save() -> Numbers {
  claim if succeeds {
    any ask(request) returned reply {
      request is :begin_save and reply is :unsaved(numbers) and result == numbers
    }
  }

  :unsaved(numbers) = take tasks.uncanceled(forever, () => ask(:begin_save)) else panic(wrong_reply)
  numbers
}

pub fn end_save(changes: Numbers, failure: error.Error?) {
  claim before ask(request) { identical(request, :end_save(changes, failure)) }

  _ = tasks.uncanceled(forever, () => ask(:end_save(changes, failure)))
}
