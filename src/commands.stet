// The operators' commands. The answer to each is `OK …` or `ERR reason`, and a listing is `OK n`
// followed by n lines.
import ./drops { Drop }
import ./exchange { Exchange }
import ./routes { Routes }
import ./rp_id { RpId }
import ./updates { Source }

pub type Command =
  | announce(Source)
  | withdraw(Source)
  | peers
  | routes
  | sources
  | drops(after: Int)

pub fn parse(line: Str) -> Command? {
  match line.words().list() {
    ["ANNOUNCE", address, group] => :announce(try updates.parse_source(address, group))
    ["WITHDRAW", address, group] => :withdraw(try updates.parse_source(address, group))
    ["PEERS"] => :peers
    ["ROUTES"] => :routes
    ["SOURCES"] => :sources
    ["DROPS"] => :drops(0)
    ["DROPS", after] => :drops(try after.parse_digits(10))
    else => none
  }
}

pub fn list_peers(peers: [RpId], connected: Set<RpId>) -> Text {
  listing(peers.map(peer => "{peer} {if connected.has(peer) { "up" } else { "down" }}"))
}

pub fn list_routes(routes: Routes) -> Text {
  listing(routes.map((originator, next_hop) => "{originator} {next_hop}").sorted())
}

pub fn list_sources(exchange: Exchange, now: MonotonicTime) -> Text {
  var lines = List<Text>()
  for originator, known in exchange.caches {
    for source, entry in known.entries {
      left = entry.hold_left(now) else continue
      sender = entry.arrival.sender
      lines.push("{originator} {source.address} {source.group} {entry.sequence} {sender} {left}")
    }
  }

  lines.sort()
  listing(lines)
}

pub fn list_drops(drops: [Drop]) -> Text {
  listing(
    drops.map(drop => "{drop.number} {drop.time} {drop.sender} {drop.reason.name} {drop.line}")
  )
}

fn listing(lines: [Text]) -> Text {
  var text = "OK {lines.size}\n"
  for line in lines { text.add("{line}\n") }
  text
}
