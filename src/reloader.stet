// Reads the routes file again on SIGHUP. New routes may call for requests to peers, so they reach
// the owner by way of the sessions' loop.
import queue { Queue }
import settings
import ./routes { Routes }
import ./rp_id { RpId }

pub shared port Reloads = Queue<Routes> { handle }

pub fn new_reloads() -> Queue<Routes> { Queue.new(16) }

fn reloads(take request: queue.Request<Routes>) -> queue.Response<Routes> {
  Reloads.handle(request)
}

// This is only lost if the daemon is stopping.
pub fn hand_over(take loaded: Routes) { _ = queue.put(reloads, loaded) }

pub fn wait_for_routes() { _ = queue.wait_for_item(reloads) }

pub fn take_routes() -> List<Routes> { queue.drain(reloads) }

// Runs until this task is canceled. If the file can't be used, that's logged, and the old routes
// stay.
pub fn run(file: Path, peers: [RpId]) {
  settings.on_reload([file], forever, _ => routes.load(file, peers), loaded => hand_over(loaded))
}
