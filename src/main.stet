// rpx --listen HOST:PORT --config FILE --routes FILE --data FOLDER
//
// Shares active multicast sources among rendezvous points. README.md describes the protocol.
import cli
import net
import sockets
import tasks
import server/mailbox
import server/saved_state
import ./config { Config, Options }
import ./dialer { Handover }
import ./lister { Answers, Orders }
import ./owner { Owner }
import ./reloader { Reloads }
import ./routes { Routes }
import ./saved { Saver, Writer, database }
import ./sessions

// Only the sessions' loop writes to a socket.
claim never uses Net.write except [sessions.run]

// A secret only leaves src/config.stet to greet a peer that we've dialed.
claim never uses Config.greeting except [sessions.Sessions.greet]

// README.md gives the exit codes, which come from the library's failures.
fn main() {
  options = cli.read<Options>("rpx")
  configured = config.load()
  routes_file = options.routes.path()
  first_routes = routes.load(routes_file, configured.peer_ids())

  with saved_state.Store = database.open_in(options.data.path()) {
    listener = net.listen(options.listen.host, options.listen.port)
    database.upkeep()
      .run(() => serve(configured, options.listen, listener.id(), routes_file, first_routes))
  }
}

// Runs the daemon's tasks until a signal stops the sessions, which need the others to the last.
fn serve(
  configured: Config,
  address: net.Address,
  listener: net.ConnId,
  routes_file: Path,
  first_routes: Routes,
) {
  with Owner = mailbox.new(),
      Writer = mailbox.new(),
      Handover = dialer.new_handover(),
      Orders = lister.new_orders(),
      Answers = lister.new_answers(),
      Reloads = reloader.new_reloads() {
    _ = tasks.cancel_when(
      () => sockets.until_signal([:term, :int], 10s, () => {
        Console.line("listening on {address}")
        sessions.run(configured, listener)
      }),
      () => {
        _ = tasks.all(
          () => owner.run(owner.State.new(configured, copy first_routes, Saver.load())),
          () => dialer.run(configured),
          saved.run_writer,
          lister.run,
          () => reloader.run(routes_file, configured.peer_ids()),
        )
      },
    )
  }
}
