// Opens the connections to peers. That can take seconds, so it's kept out of the sessions' loop.
import backoff { Backoff }
import net
import queue { Queue }
import tasks
import ./config { Config, Peer }

// A new connection, on which nothing has been said yet.
pub data Dialed { peer: Peer, connection: net.Conn }

pub shared port Handover = Queue<Dialed> { handle }

pub fn new_handover() -> Queue<Dialed> { Queue.new(16) }

fn handover(take request: queue.Request<Dialed>) -> queue.Response<Dialed> {
  Handover.handle(request)
}

pub fn wait_for_dialed() { _ = queue.wait_for_item(handover) }

pub fn take_dialed() -> List<Dialed> { queue.drain(handover) }

// Keeps a connection open to each peer that this side dials, until this task is canceled.
pub fn run(config: Config) {
  _ = tasks.map(config.peers.filter(peer => config.dials(peer.id)), keep_connected)
}

fn keep_connected(peer: Peer) {
  var retries = Backoff.new(max_attempts: Int.max_value(), first_delay: 1s, max_delay: 10s)
  loop {
    connect_until_closed(peer, edit retries) catch e {
      if not tasks.is_canceled() { Log.line("can't reach peer {peer.id}: {e}") }
    }

    if not retries.wait() { return }
  }
}

fn connect_until_closed(peer: Peer, edit retries: Backoff) {
  connection = net.connect(peer.host, peer.port)
  id = connection.id()
  Net.keep_open(connection)
  if not queue.put(handover, Dialed { peer, connection }) { return }

  // Only a connection that lasts resets the delay, so a peer that refuses us isn't hammered.
  while tasks.sleep(1s) is :woke and Net.is_open(id) { retries.reset() }
}
