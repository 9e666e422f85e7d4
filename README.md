# rpx

A daemon that lets anycast rendezvous points tell each other which multicast sources are active. It keeps a TCP session to each peer, accepts an update only from the next hop toward its originator, caches it, and forwards it to the other peers.

## Running it
`stet build` writes the program to tmp/main. This runs two rendezvous points on one machine, announces a source at one, and finds it at the other:

```sh
mkdir -p run && cd run
cat > east.json <<END
{"id": "east", "operator_secret": "change-this-secret", "hold_seconds": 90,
 "peers": [{"id": "west", "host": "127.0.0.1", "port": 7002, "secret": "shared-by-east-and-west"}]}
END
cat > west.json <<END
{"id": "west", "operator_secret": "change-this-secret",
 "peers": [{"id": "east", "host": "127.0.0.1", "port": 7001, "secret": "shared-by-east-and-west"}]}
END
echo 'west west' > east.routes
echo 'east east' > west.routes
../tmp/main --listen 127.0.0.1:7002 --config west.json --routes west.routes --data west & west=$!
../tmp/main --listen 127.0.0.1:7001 --config east.json --routes east.routes --data east & east=$!
sleep 3

# In bash, this sends a command to a port, and prints that many lines.
ask() { (exec 3<>/dev/tcp/127.0.0.1/$1; printf 'LOGIN change-this-secret\n%s\n' "$2" >&3; head -n $3 <&3); }
ask 7001 'ANNOUNCE 10.0.0.1 239.1.1.1' 2
ask 7002 SOURCES 3
kill $east $west
```

- **The config** is read at startup. Give each peer's own address, and not the anycast one. Two peers share a secret of 16 to 128 characters. `hold_seconds` (3 to 86,400, and 90 by default) is how long others keep this one's sources, which it refreshes three times in that period.
- **The routes file** has `ORIGINATOR NEXT-HOP` on each line, and `#` starts a comment. A peer's own sources need a line too. SIGHUP reloads it. If any line is bad, that's logged and the old routes stay.
- **The data folder** holds the highest sequence number accepted from each originator. The cache itself is in memory.

Nothing is encrypted, including the secrets, so peer over a trusted network or a tunnel, and sign in over loopback.

## Operators' commands
Peers and operators use the same port, and send lines of words. An operator starts with `LOGIN secret`. Each answer is `OK …` or `ERR reason`, and a listing is `OK n` followed by n lines.

| Command | Answer |
|-|-|
| `ANNOUNCE source group` | `OK sequence`. The source is refreshed until it's withdrawn, or the daemon stops |
| `WITHDRAW source group` | `OK sequence` |
| `SOURCES` | Lines of `originator source group sequence sender ms-left` |
| `DROPS [after-number]` | Lines of `number time sender reason the-line-that-was-sent` |
| `ROUTES` | Lines of `originator next-hop` |
| `PEERS` | Lines of `peer up` or `peer down` |

| Reason for a drop | Meaning |
|-|-|
| `wrong_peer` | The routes name another next hop. That's routine if the peers form a loop |
| `no_route` | The routes have no line for the originator |
| `own_source` | This rendezvous point is the originator |
| `withdrawn` | The source was withdrawn at this sequence number or a greater one |
| `duplicate` | It has been accepted already |
| `stale` | A later update of the source was accepted, or the number is under the originator's floor (NOTES.md) |
| `cache_full` | The originator has too many sources |
| `malformed` | The line isn't an update |

## Between peers
The peer whose id sorts first dials, and sends `HELLO its-id secret`. The other answers `WELCOME its-id`. Then either may send:

    ANNOUNCE originator sequence source group hold-ms
    WITHDRAW originator sequence source group
    KEEPALIVE

An originator numbers all its updates from one rising counter, and each refresh has a new number. A keepalive goes out every 10 seconds, and 30 seconds of silence end a session.

## What's proved, and what's tested
These are proved of the rules in src/exchange.stet and src/cache.stet, within one run of the daemon:
- An update from a peer that isn't the next hop is refused, and changes nothing. An announcement from the next hop is accepted exactly when its number is new and there's room for it.
- A withdrawal from the next hop removes its source, unless that has a greater number. No announcement whose number is no greater restores it, even after its entry has been cleared to make room.
- An accepted announcement makes its source active for exactly its hold time. An update that's dropped, or is about another source, doesn't extend that.
- An announcement from a peer is accepted at most once, and is then addressed to just the connected peers other than its sender.
- An originator's cache never grows past its limit.

The rest is only tested. That includes the secrets, parsing and reloading, writing each update to the right sockets, what a peer is told when it connects late, local sources, the listings and the reasons for drops, timeouts, and that a withdrawal outlasts a restart. The tests compare the rules with a plain model, script peers on a faulty network while checking at every step that withdrawn sources stay withdrawn, run three daemons on simulated machines, and pass 100,000 sources between two real ones.
