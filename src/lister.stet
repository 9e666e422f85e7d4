// Makes the operators' listings. A large one takes seconds, so it's written on another thread from
// a copy of what it shows, and they take turns, with each other and with the peers' updates.
import cores
import queue { Queue }
import ./listings { Query }
import ./owner

// While the peers keep the daemon busy, each listing is followed by a rest this many times as long.
const rest_factor = 9

// A listing that an operator's session has asked for.
pub data Order { session: Int, query: Query }

pub data Answer { session: Int, text: Text, time_taken: Duration }

// Decides when each order is begun.
pub type Schedule {
  waiting: Deque<Order> = Deque(),
  is_busy: Bool = false,
  rest_until: MonotonicTime = MonotonicTime.distant_past(),
}

pub fn Schedule.new() -> Schedule { Schedule {} }

pub fn Schedule.add(edit self, take order: Order) { @waiting.push_back(order) }

// Whether an order would begin if the peers were quiet.
pub fn Schedule.has_next(self) -> Bool { not @is_busy and not @waiting.is_empty() }

// Returns the order to begin now, if any. No other begins until `end` is called.
pub fn Schedule.begin(edit self, now: MonotonicTime, are_peers_quiet: Bool) -> Order? {
  // Orders begin one at a time, oldest first, and only a rest lets the peers hold one up.
  claim (result is not none)
    == ((old self).has_next() and (are_peers_quiet or now >= old @rest_until))
  claim if result is some(order) {
    @is_busy and (old @waiting).items() == [order] + @waiting.items()
  } else {
    identical(self, old self)
  }

  if not @has_next() or (now < @rest_until and not are_peers_quiet) { return none }
  @is_busy = true
  @waiting.pop_front()
}

pub fn Schedule.end(edit self, now: MonotonicTime, time_taken: Duration) {
  @is_busy = false
  @rest_until = now + time_taken * rest_factor
}

pub shared port Orders = Queue<Order> { handle }
pub shared port Answers = Queue<Answer> { handle }

pub fn new_orders() -> Queue<Order> { Queue.new(1) }

pub fn new_answers() -> Queue<Answer> { Queue.new(1) }

fn orders(take request: queue.Request<Order>) -> queue.Response<Order> { Orders.handle(request) }

fn answers(take request: queue.Request<Answer>) -> queue.Response<Answer> {
  Answers.handle(request)
}

// This is only lost if the daemon is stopping.
pub fn hand_over(take order: Order) { _ = queue.put(orders, order) }

pub fn wait_for_answer() { _ = queue.wait_for_item(answers) }

pub fn take_answers() -> List<Answer> { queue.drain(answers) }

// Answers each order that's handed over, until this task is canceled.
pub fn run() {
  claim before owner.ask(request) { request is :list(_) }

  while queue.pop(orders) is :ok(order) {
    began = Clock.monotonic()
    listing = owner.copy_listing(order.query) catch _ { return }  // The daemon is stopping.
    text = write(listing) else return
    _ = queue.put(answers, Answer {
      session: order.session,
      text,
      time_taken: Clock.monotonic() - began,
    })
  }
}

// Returns none if this task is canceled.
fn write(take listing: Frozen<listings.Listing>) -> Text? {
  (try cores.compute(() => Frozen.of(listing.text()))).into_owned()
}
