// The command line and the config file, which are read once, at startup.
import cli
import json { Json }
import net
import settings
import sha256
import ./rp_id { RpId }

pub data Options is cli.Cli {
  listen: net.Address,  // where peers and operators connect
  config: cli.File,     // this rendezvous point's id, its peers and their secrets, in JSON
  routes: cli.File,     // the next hop toward each originator
  data: cli.File,       // the folder where sequence numbers are saved
}

const min_secret_size = 16

// A secret is sent as one word, and has to be too long to guess.
pub type Secret = Text
  where min_secret_size <= it.size <= 128 and it.bytes.all(byte => byte is '!'..='~'),
    "must be 16 to 128 ASCII characters, with no spaces"

// Refreshes go out on a tick of one second, and a hold time has to have room for three.
pub type HoldSeconds = Int where 3 <= it <= 86_400

pub data PeerInFile is Json { id: RpId, host: net.Host, port: net.Port, secret: Secret }

pub data ConfigFile is Json {
  id: RpId,
  operator_secret: Secret,
  peers: List<PeerInFile>,
  hold_seconds: HoldSeconds = 90,  // how long peers keep a local source that isn't refreshed
}

// These two have no format and keep their secrets private, so no other module can read, print or
// encode one. All that it can do is check a guess, hide them in a line, or ask for a greeting.
pub type Peer {
  pub readonly id: RpId,
  pub readonly host: net.Host,
  pub readonly port: net.Port,
  secret: Secret,
}

pub type Config {
  pub readonly id: RpId,
  pub readonly peers: List<Peer>,
  pub readonly hold_seconds: HoldSeconds,
  operator_secret: Secret,
  all_secrets: SecretIndex,
}

pub fn Config.new(file: ConfigFile) -> Config {
  peers = file.peers.map(peer => Peer {
    id: peer.id,
    host: peer.host,
    port: peer.port,
    secret: peer.secret,
  })

  Config {
    id: file.id,
    peers,
    hold_seconds: file.hold_seconds,
    operator_secret: file.operator_secret,
    all_secrets: SecretIndex.new(file.peers.map(peer => peer.secret) + [file.operator_secret]),
  }
}

pub fn load() -> Config {
  file = settings.load(() => settings.read_json<ConfigFile>(cli.given<Options>().config.path()))
  config = Config.new(file)
  ids = config.peer_ids() + [config.id]
  if Set.of(ids).size != ids.size { fail settings.invalid("--config", "an id is used twice") }
  config
}

pub fn Config.peer_ids(self) -> List<RpId> { @peers.map(peer => peer.id) }

// Of two peers, the one with the lower id dials, so they never race to open two sessions.
pub fn Config.dials(self, peer: RpId) -> Bool { @id < peer }

// The first line to send to a peer that we've dialed, which has its secret.
pub fn Config.greeting(self, peer: Peer) -> Text { "HELLO {@id} {peer.secret}\n" }

pub fn Config.admits_operator(self, secret: Str) -> Bool {
  claim result == (sha256.sha256(secret) == sha256.sha256(@operator_secret))

  is_same(secret, @operator_secret)
}

// Returns the peer with this id, if that is its secret and it's the one to dial.
pub fn Config.admitted_peer(self, id: Str, secret: Str) -> RpId? {
  claim if result is some(admitted) {
    admitted == id and any each in @peers {
      each.id == id and sha256.sha256(secret) == sha256.sha256(each.secret)
    }
  }

  peer = try @peers.first_where(each => each.id == id)
  if is_same(secret, peer.secret) and not @dials(peer.id) { peer.id } else { none }
}

// Compares hashes, so that the time taken gives away neither a secret's bytes nor its length.
fn is_same(given: Str, secret: Secret) -> Bool {
  sha256.constant_time_eq(sha256.sha256(given), sha256.sha256(secret))
}

// Returns the line with a stand-in for each word that has one of the secrets in it.
pub fn Config.without_secrets(self, line: Str) -> Text {
  line.split(' ')
    .map(word => if @all_secrets.is_any_in(word) { "(secret)" } else { word })
    .join(" ")
}

// Finds secrets in a word, in a time that doesn't depend on how many there are. It only looks up
// whole secrets and their first 16 bytes, by hash, so a peer can't time its way to one byte by
// byte.
type SecretIndex { secrets: Set<List<u8>>, sizes_by_start: Map<List<u8>, Set<Size>> }
  claim every secret in @secrets {
    secret.size >= min_secret_size
      and @sizes_by_start.get(secret[..min_secret_size]) is some(sizes)
      and sizes.has(secret.size)
  }

fn SecretIndex.new(secrets: [Secret]) -> SecretIndex {
  claim every secret in secrets { result.secrets.has(secret.bytes) }

  var index = SecretIndex { secrets: Set(), sizes_by_start: Map() }
  for secret in secrets { index.add(secret) }
  index
}

fn SecretIndex.add(edit self, secret: Secret) {
  @sizes_by_start.get_or_insert(secret.bytes[..min_secret_size], Set()).add(secret.size)
  @secrets.add(secret.bytes)
}

fn SecretIndex.is_any_in(self, word: [u8]) -> Bool {
  claim result == any start in 0..word.size {
    any secret in @secrets { word[start..].starts_with(secret) }
  }

  for start in 0..=word.size - min_secret_size {
    if @is_any_at_start(word[start..]) { return true }
  }

  false
}

fn SecretIndex.is_any_at_start(self, rest: [u8]) -> Bool {
  require rest.size >= min_secret_size
  claim result == any secret in @secrets { rest.starts_with(secret) }

  sizes = @sizes_by_start.get(rest[..min_secret_size]) else return false
  sizes.any(size => size <= rest.size and @secrets.has(rest[..size]))
}
