// rpx --listen HOST:PORT --config FILE --routes FILE
//
// Shares active multicast sources among rendezvous points. README.md describes the protocol.
import cli
import net
import sockets
import tasks
import server/mailbox
import ./config { Options }
import ./owner { Owner }
import ./routes
import ./sessions

// The exit code is 2 for a bad setting, and 1 for any other failure.
fn main() {
  options = cli.read<Options>("rpx")
  configured = config.load()
  first_routes = routes.load(options.routes.path(), configured.peer_ids())
  listener = net.listen(options.listen.host, options.listen.port)

  with Owner = mailbox.new() {
    _ = sockets.until_signal([:term, :int], 5s, () => {
      Console.line("listening on {options.listen}")
      tasks.all(() => sessions.run(configured, listener.id()), () => owner.run(first_routes))
    })
  }
}
