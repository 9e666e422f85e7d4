// The listings that operators ask for, each of which is `OK n` followed by n lines.
import ./cache { Cache, Entry }
import ./drops { Drop }
import ./routes { Routes }
import ./rp_id { RpId }
import ./updates { HoldMs, Source }

pub type Query = peers | routes | sources | drops(after: Int)

// A copy of what a listing shows, which is much quicker to make than its text.
pub type Listing =
  | peers(all: List<RpId>, connected: Set<RpId>)
  | routes(Routes)
  | sources(caches: Map<RpId, Cache>, now: MonotonicTime)
  | drops(List<Drop>)

pub fn parse(words: [Str]) -> Query? {
  match words {
    ["PEERS"] => :peers
    ["ROUTES"] => :routes
    ["SOURCES"] => :sources
    ["DROPS"] => :drops(0)
    ["DROPS", after] => :drops(try after.parse_digits(10))
    else => none
  }
}

pub fn Listing.text(self) -> Text {
  claim if self is :sources(caches, now) { result == listing(source_lines(caches, now)) }
  claim if self is :drops(drops) { result == list_drops(drops) }

  match self {
    :peers(all, connected) => list_peers(all, connected)
    :routes(routes) => list_routes(routes)
    :sources(caches, now) => listing(source_lines(caches, now))
    :drops(drops) => list_drops(drops)
  }
}

fn list_peers(peers: [RpId], connected: Set<RpId>) -> Text {
  listing(peers.map(peer => "{peer} {if connected.has(peer) { "up" } else { "down" }}"))
}

fn list_routes(routes: Routes) -> Text {
  listing(routes.map((originator, next_hop) => "{originator} {next_hop}").sorted())
}

fn source_lines(caches: Map<RpId, Cache>, now: MonotonicTime) -> List<Text> {
  // Each active source is listed, and nothing else is.
  claim every originator, known in caches {
    every source, entry in known.entries { is_listed(result, originator, source, entry, now) }
  }

  claim every line in result {
    any originator, known in caches {
      any source, entry in known.entries {
        entry.hold_left(now) is some(left) and line == source_line(originator, source, entry, left)
      }
    }
  }

  var lines = List<Text>()
  for originator, known in caches {
    invariant every done, cache in caches {
      _rest.has(done)
        or every source, entry in cache.entries { is_listed(lines, done, source, entry, now) }
    }

    spec earlier = lines
    for source, entry in known.entries {
      invariant every line in earlier { lines.has(line) }
      invariant every done, seen in known.entries {
        _rest.has(done) or is_listed(lines, originator, done, seen, now)
      }

      left = entry.hold_left(now) else continue
      lines.push(source_line(originator, source, entry, left))
    }
  }

  lines.sort()
  lines
}

// Whether the lines have this entry, if it's active.
spec fn is_listed(
  lines: [Text],
  originator: RpId,
  source: Source,
  entry: Entry,
  now: MonotonicTime,
) -> Bool {
  if entry.hold_left(now) is some(left) {
    lines.has(source_line(originator, source, entry, left))
  } else {
    true
  }
}

fn source_line(originator: RpId, source: Source, entry: Entry, left: HoldMs) -> Text {
  "{originator} {source.address} {source.group} {entry.sequence} {entry.arrival.sender} {left}"
}

fn list_drops(drops: [Drop]) -> Text {
  listing(
    drops.map(drop => "{drop.number} {drop.time} {drop.sender} {drop.reason.name} {drop.line}")
  )
}

fn listing(lines: [Text]) -> Text {
  var text = "OK {lines.size}\n"
  for line in lines { text.add("{line}\n") }
  text
}
