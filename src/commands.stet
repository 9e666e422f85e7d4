// The operators' commands. The answer to each is `OK …` or `ERR reason`, and a listing is `OK n`
// followed by n lines.
import ./routes { Routes }

pub type Command = routes

pub fn parse(line: Str) -> Command? {
  match line.words().list() {
    ["ROUTES"] => :routes
    else => none
  }
}

pub fn run(routes: Routes, command: Command) -> Text {
  match command {
    :routes => listing(routes.map((originator, next_hop) => "{originator} {next_hop}").sorted())
  }
}

fn listing(lines: [Text]) -> Text {
  var text = "OK {lines.size}\n"
  for line in lines { text.add("{line}\n") }
  text
}
