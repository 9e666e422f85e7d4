// The operators' commands. The answer to each is `OK …` or `ERR reason`, and a listing is `OK n`
// followed by n lines.
import ./cache { Entry }
import ./drops { Drop }
import ./exchange { Exchange }
import ./routes { Routes }
import ./rp_id { RpId }
import ./updates { HoldMs, Source }

pub type Command =
  | announce(Source)
  | withdraw(Source)
  | peers
  | routes
  | sources
  | drops(after: Int)

pub fn parse(line: Str) -> Command? {
  match line.words().list() {
    ["ANNOUNCE", address, group] => :announce(try updates.parse_source(address, group))
    ["WITHDRAW", address, group] => :withdraw(try updates.parse_source(address, group))
    ["PEERS"] => :peers
    ["ROUTES"] => :routes
    ["SOURCES"] => :sources
    ["DROPS"] => :drops(0)
    ["DROPS", after] => :drops(try after.parse_digits(10))
    else => none
  }
}

pub fn list_peers(peers: [RpId], connected: Set<RpId>) -> Text {
  listing(peers.map(peer => "{peer} {if connected.has(peer) { "up" } else { "down" }}"))
}

pub fn list_routes(routes: Routes) -> Text {
  listing(routes.map((originator, next_hop) => "{originator} {next_hop}").sorted())
}

pub fn list_sources(exchange: Exchange, now: MonotonicTime) -> Text {
  listing(source_lines(exchange, now))
}

fn source_lines(exchange: Exchange, now: MonotonicTime) -> List<Text> {
  // Each active source is listed, and nothing else is.
  claim every originator, known in exchange.caches {
    every source, entry in known.entries {
      if entry.hold_left(now) is some(left) {
        result.has(source_line(originator, source, entry, left))
      }
    }
  }

  claim every line in result {
    any originator, known in exchange.caches {
      any source, entry in known.entries {
        entry.hold_left(now) is some(left) and line == source_line(originator, source, entry, left)
      }
    }
  }

  var lines = List<Text>()
  for originator, known in exchange.caches {
    for source, entry in known.entries {
      left = entry.hold_left(now) else continue
      lines.push(source_line(originator, source, entry, left))
    }
  }

  lines.sort()
  lines
}

fn source_line(originator: RpId, source: Source, entry: Entry, left: HoldMs) -> Text {
  "{originator} {source.address} {source.group} {entry.sequence} {entry.arrival.sender} {left}"
}

pub fn list_drops(drops: [Drop]) -> Text {
  listing(
    drops.map(drop => "{drop.number} {drop.time} {drop.sender} {drop.reason.name} {drop.line}")
  )
}

fn listing(lines: [Text]) -> Text {
  var text = "OK {lines.size}\n"
  for line in lines { text.add("{line}\n") }
  text
}
