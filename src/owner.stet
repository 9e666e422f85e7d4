// The one task that owns the routes. Other tasks reach them only through its mailbox.
import server/mailbox
import ./commands { Command }
import ./routes { Routes }

pub type Request = command(Command) | set_routes(Routes)

// `answer` is for the operator who sent a command.
pub data Reply { answer: Text = "" }

pub shared port Owner = mailbox.Mailbox<Request, Reply>

pub fn ask(take request: Request) -> Reply { mailbox.call(Owner, request) }

// Serves the mailbox until this task is canceled.
pub fn run(take routes: Routes) {
  mailbox.serve(Owner, request => match take request {
    :command(command) => Reply { answer: commands.run(routes, command) }
    :set_routes(new_routes) => {
      routes = new_routes
      Reply {}
    }
  })
}
