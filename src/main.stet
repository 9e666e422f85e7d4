// rpx --listen HOST:PORT --config FILE --routes FILE
//
// Shares active multicast sources among rendezvous points. README.md describes the protocol.
import cli
import net
import settings
import sockets
import tasks
import server/mailbox
import ./config { Options }
import ./dialer { Handover }
import ./owner { Owner }
import ./routes
import ./rp_id { RpId }
import ./sessions

// The exit code is 2 for a bad setting, and 1 for any other failure.
fn main() {
  options = cli.read<Options>("rpx")
  configured = config.load()
  routes_file = options.routes.path()
  first_routes = routes.load(routes_file, configured.peer_ids())
  listener = net.listen(options.listen.host, options.listen.port)

  with Owner = mailbox.new(), Handover = dialer.new_handover() {
    _ = sockets.until_signal([:term, :int], 5s, () => {
      Console.line("listening on {options.listen}")
      tasks.all(
        () => owner.run(owner.State.new(configured, copy first_routes)),
        () => sessions.run(configured, listener.id()),
        () => dialer.run(configured),
        () => reload_on_sighup(routes_file, configured.peer_ids()),
      )
    })
  }
}

// If the file can't be used, that's logged, and the old routes stay.
fn reload_on_sighup(file: Path, peers: [RpId]) {
  settings.on_reload(
    [file],
    forever,
    _ => routes.load(file, peers),
    loaded => {
      _ = owner.ask(:set_routes(loaded)) catch e { Log.line("the routes weren't replaced: {e}") }
    },
  )
}
