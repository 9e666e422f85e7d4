# rpx

In a multicast network, a host sends to a group address, and any number of others receive what it sends. A *rendezvous point* is the router where they find each other. Several rendezvous points can share one *anycast* address, so that each host reaches the nearest. But then each only sees the senders near it, and has to learn of the others. rpx is a daemon that runs at each rendezvous point, and tells the others which senders are active.

This page uses these words:
- A *source* is a host that sends to a group. It's written as the two addresses, such as `10.0.0.1 239.1.1.1`.
- A source's *originator* is the rendezvous point that learned of it first hand. There it's a *local* source, and an *operator*, who may be a person or a program, tells the daemon when it starts and stops.
- An *update* is an originator's announcement that a source is active, or its withdrawal of one. Each has a sequence number, so that a late announcement can't bring back a withdrawn source.
- An announcement lasts for its *hold time*. The originator *refreshes* its sources by announcing them again, and a source that isn't refreshed expires.
- A daemon's *peers* are the other daemons that its config names. It keeps a TCP connection to each, which is called a *session*.
- The *next hop* toward an originator is the peer that lies on the way to it, which may be the originator itself. A routes file names the next hop toward each originator.

A daemon accepts an update only from the next hop toward its originator, which keeps updates from going around in circles. It keeps the update in its cache, and forwards it to its other peers. It drops any other, and records why.

## Running it
This example builds the daemon, and runs two rendezvous points, east and west, on one machine. It announces a source at east, finds it at west, and withdraws it. Run it in bash, from the top of the project.

```sh
stet build
mkdir -p run && cd run
cat > east.json <<END
{"id": "east", "operator_secret": "change-this-secret", "hold_seconds": 90,
 "peers": [{"id": "west", "host": "127.0.0.1", "port": 7002, "secret": "shared-by-east-and-west"}]}
END
cat > west.json <<END
{"id": "west", "operator_secret": "change-this-secret",
 "peers": [{"id": "east", "host": "127.0.0.1", "port": 7001, "secret": "shared-by-east-and-west"}]}
END
echo 'west west' > east.routes
echo 'east east' > west.routes
../tmp/main --listen 127.0.0.1:7002 --config west.json --routes west.routes --data west & west=$!
sleep 1
../tmp/main --listen 127.0.0.1:7001 --config east.json --routes east.routes --data east & east=$!
sleep 3

# This signs in at a port, sends a command, and prints so many lines of the answers.
ask() { (exec 3<>/dev/tcp/127.0.0.1/$1; printf 'LOGIN change-this-secret\n%s\n' "$2" >&3; head -n $3 <&3); }
ask 7001 'ANNOUNCE 10.0.0.1 239.1.1.1' 2
sleep 1
ask 7002 SOURCES 3
ask 7001 'WITHDRAW 10.0.0.1 239.1.1.1' 2
sleep 1
ask 7002 SOURCES 2
kill $east $west
```

After the build's messages, it prints the lines below. Each lone `OK` answers a `LOGIN`. Your sequence numbers will differ, since they start from the date, and so will the last number in the source's line, which is how many milliseconds it has left.

```text
listening on 127.0.0.1:7002
listening on 127.0.0.1:7001
OK
OK 1799360501128163
OK
OK 1
east 10.0.0.1 239.1.1.1 1799360501128163 east 88996
OK
OK 1799360501128164
OK
OK 0
```

The daemons also log to standard error, and none of these lines means that the example went wrong:
- `WARNING: the data folder has no store` and `journal: state wasn't in …` come on the first run, which creates the data folder.
- `backup: the server doesn't know of any backup` comes at each start. Set `BACKUP_SENT=none` to silence it.
- `peer … is up` and `peer … is down` follow the sessions. `can't reach peer` means that the other daemon isn't listening, and it will be dialed again.

### The config
The config is read once, at startup. Give each peer's own address, and not the anycast one. `hold_seconds` is how long the others keep this daemon's sources, which it refreshes at least three times in that period. It may be 3 to 86,400, and is 90 by default.

Two peers share a secret of 16 to 128 characters. Make each secret random, since a peer that times its drops could tell when it has guessed all of one's first 16 characters. Nothing is encrypted, including the secrets. A peer that's dialed doesn't prove who it is, so whoever answers at its address is sent the secret, and is believed. So peer over a trusted network or a tunnel, and sign in over loopback.

### The routes file
Each line of the routes file is `ORIGINATOR NEXT-HOP`, and `#` starts a comment. A peer's own sources need a line too. Lines end in LF or CR LF. A bare CR doesn't end one, so a file with those endings that begins with a comment is all comment, and removes every route.

SIGHUP reloads the file once the daemon has printed `listening on`. Before that it kills the daemon, and a slow disk makes that wait longer. If any line is bad, or the file has become empty, that's logged and the old routes stay. To remove every route, leave a blank line or a comment in it.

### The data folder
The data folder holds the highest sequence number accepted from each originator. The cache itself is in memory. If the folder is lost, the daemon warns and starts afresh, and could then accept old updates. To have it refuse to start instead, set `DATA_THERE=1` after the first run.

A restart also loses any numbers that couldn't be saved, and the latest ones in a data file that's cut short, so an old announcement could then restore a withdrawn source. `DATA_THERE=1` doesn't catch a cut. The daemon logs one, unless it falls exactly between two records.

### Exit codes
| Code | When the daemon exits with it |
|-|-|
| 0 | SIGTERM or SIGINT has stopped it. |
| 1 | It can't listen on its address, can't read its routes file, or has failed in some other way. |
| 2 | An option is wrong, the config is missing or bad, a route is bad, or `DATA_THERE=1` is set and there's no data. |
| 3 | Another daemon is using the data folder. |
| 4 | The data folder is damaged. |
| 101 or 102 | It has met a bug (101), or has run out of memory (102). |
| 143 | A stop interrupted a write to the data folder. |

## Operators' commands
Peers and operators use the same port, and send lines of words. An operator starts with `LOGIN secret`. Each answer is `OK …` or `ERR reason`, and a listing is `OK n` followed by n lines.

| Command | What it does |
|-|-|
| `ANNOUNCE source group` | It announces a local source, and answers `OK sequence`. The source is refreshed until it's withdrawn, or the daemon stops. |
| `WITHDRAW source group` | It withdraws a local source, and answers `OK sequence`. |
| `SOLICIT originator` | It asks that originator, which may be this one, to say everything again (see Catching up). It answers `OK`, `ERR no_route` or `ERR peer_down`. `OK` doesn't mean that the request got there. |
| `CLEAR originator` | It forgets that originator's n listed sources here, tells no peer, and answers `OK n`. Any that the originator still has come back when it next announces them (see Catching up). For this daemon's own id, it answers `ERR own_source`. |
| `SOURCES` | It lists the active sources, as `originator source group sequence sender ms-left`. |
| `DROPS [after-number]` | It lists the dropped lines, as `number time sender reason the-line-that-was-sent`. |
| `ROUTES` | It lists the routes, as `originator next-hop`. |
| `PEERS` | It lists the peers, as `peer up` or `peer down`. |

A group is an address in 224.0.0.0/4 or ff00::/8. A source is any other address of the same IP version, apart from `0.0.0.0`, `255.255.255.255` and `::`. An IPv4-mapped address counts as its IPv4 one. Anything else is `ERR bad_command` from an operator, and `malformed` from a peer.

**Ask for listings as often as you like.** They're made one at a time, in the order they were asked for, and each shows how things stood when its turn came. An operator's later commands wait for it, and other operators' don't, unless they're listings too. The peers come first: while their updates leave the daemon no pause, listings get a tenth of the time, so a daemon with less than that to spare can fall behind. Updates only stop while a listing's data is copied, which takes about 20 ms for a million sources.

| Reason for a drop | Meaning |
|-|-|
| `wrong_peer` | The routes name another next hop. That's routine if the peers form a loop. |
| `no_route` | The routes have no line for the originator. |
| `own_source` | This rendezvous point is the originator. |
| `too_high` | Its number is over a day above both our date and the highest number accepted from its originator (see Clocks and sequence numbers). It changed nothing, and wasn't saved or forwarded. |
| `withdrawn` | The source was withdrawn at this sequence number or a greater one. |
| `duplicate` | It has been accepted already. |
| `stale` | A later update of the source was accepted, or the number doesn't exceed the originator's floor (see NOTES.md). |
| `cache_full` | The originator has too many sources. |
| `route_loop` | It's a `SOLICIT` whose next hop is the peer that sent it, or whose hops are 1. |
| `peer_down` | It's a `SOLICIT` whose next hop has no session. That's routine while sessions come up. |
| `malformed` | The line isn't an update or a `SOLICIT`, or is too long. |

## Between peers
The peer whose id sorts first dials, and sends `HELLO its-id secret`. The other answers `WELCOME its-id`. Then either may send:

    ANNOUNCE originator sequence source group hold-ms
    WITHDRAW originator sequence source group
    SOLICIT originator hops
    KEEPALIVE

An originator numbers all its updates from one rising counter, and each refresh has a new number. A keepalive goes out every 10 seconds, and 30 seconds of silence end a session.

Each session, including one that replaces an open one, begins with the announcements that the peer missed while it was down, and with every withdrawal in the cache that didn't come from that peer, whether or not it was sent before. Each originator's updates come in the order of their numbers, and any `SOLICIT` lines come after them all. The receiver treats the updates like any others, so a burst of `duplicate`, `stale` or `wrong_peer` drops at the start of a session is routine.

Only a withdrawal that's still in the cache can be sent. It isn't there if an announcement has replaced it, if it found no room, if it was discarded when its originator passed 100,000 entries, or if the daemon has restarted since. In the last three cases, a peer that missed it keeps the source until its hold time ends. To remove it sooner, run `WITHDRAW` again at its originator.

## Catching up
A daemon that has restarted, or has lost some updates, needn't wait for the next refresh. It sends `SOLICIT x 64` to its next hop toward another originator x whenever a session with that peer begins, when a reload gives x its first or a different next hop, and when an operator runs `SOLICIT x`. Each daemon on the way passes it to its own next hop with one hop less, or lists it in `DROPS` as `no_route`, `route_loop` or `peer_down`. None keeps it for later.

The originator answers with a *round*, which goes to all its peers as ordinary updates with new numbers. It withdraws again each source that its operator withdrew less than a hold time ago, and then announces each local source, which counts as its refresh. A round begins at once, unless the last began less than 5 seconds ago. Then one round follows for all who asked, just over 5 seconds after the last.

**How soon a rendezvous point is right again.** After a restart, count from when its session with the next hop is back, which takes up to about 10 seconds if the peer is the one that dials. After a change of route, count from the last reload that the path needed. It's usually right at once, and otherwise within 6 seconds, plus the time that the request and the round take to travel. If a daemon on the way had no session or a wrong route, that one asks for itself once it's mended, and those behind it hear the round too. A slow disk adds to the time, since each daemon's output waits for the save that's under way and then for its own, which may take 2 seconds each. So do very many peers: a round of 100,000 sources fits in the 6 seconds with up to about 50 peers, or somewhat fewer with IPv6. With 100 peers it takes 7 to 8 seconds and 1.4 GB of memory, and with 150 up to 9 seconds and 2.2 GB.

**A round can't repair these:**
- A withdrawal that its originator no longer has, because it restarted, had no room, or passed 100,000 entries and discarded those of its withdrawn and expired sources, which it then does within a second. The source stays listed until it expires, `WITHDRAW` is run again, or it's cleared as below. A withdrawal that's a hold time old isn't repeated either, as its source should have expired by then.
- Local sources that a restart of their originator forgot. Announce them again if they're still active, and otherwise clear them as below.
- Routes that are still wrong, an originator that's down, or one that's over 64 hops away.
- Numbers that are dropped as `too_high`, or that have gone back (see Clocks and sequence numbers).
- A peer that's too slow for its originators. A round of 100,000 sources is 6 to 18 MB, and so is each refresh of them. A peer whose link can't carry those falls ever further behind, until it loses its session, and its next one asks for them all again. That repeats, so it may never catch up.

**How far a peer may fall behind.** On top of what its session began with, the limit is 400 bytes for each source, or 64 MB if that's more. That covers two rounds of every originator, and is 200 MB for 500,000 sources. It counts each source that has entered the cache since the daemon started, even if it has ended, up to 200,000 for each originator. Output that's waiting for a save, which is at most about 4 seconds' worth, doesn't count against a peer. A peer also loses its session if it reads nothing for a minute.

**To be rid of sources that a restart of x forgot,** run these, in this order:

    CLEAR x
    SOLICIT x

The first forgets all of x's sources, and the round that the second asks for brings back those that x still has. `CLEAR` is local, so this has to be run at each rendezvous point that lists them. If x has been taken out of service, `CLEAR x` is enough, and it needs no route or session. It keeps x's cached withdrawals and sequence numbers, so it's no cure for numbers that have gone back (see Clocks and sequence numbers). If x has over 100,000 entries, a withdrawal that arrives after `CLEAR` is dropped as `stale`, and isn't forwarded, unless its number is above those of all the cleared sources.

**A daemon that's too old to know `SOLICIT`** lists it as `malformed`, keeps the session, and neither answers it nor passes it on. It never asks, either. It and those behind it wait for the next refresh, which is up to a third of the hold time, and keep a source whose withdrawal they missed until it expires or a new session repeats the withdrawal. It does forward rounds, so running `SOLICIT x` at x, or on x's side of the old daemon, puts them right, unless x itself is too old.

## Clocks and sequence numbers
At startup, an originator's counter begins above both its date, in microseconds since 1970, and the number in its data folder. After that it rises by one for each update, whatever the date does. A receiver drops an update as `too_high` if its number is more than 86,400,000,000 (a day) above the greater of its own date and the highest number that it has accepted from that originator, including before a restart. That limit is on each update, so a next hop that sends a few thousand, each a day above the last, can silence an originator for years. The cures are below.

**So keep all the clocks within a day of each other,** and don't start a daemon until its date has been set. Hold times and timeouts don't depend on the date.

**If `DROPS` shows `too_high`,** read the line's number as a date, and compare it with the drop's time, which is the receiver's date.
- If the receiver's clock is behind, set it. It needs no restart, and the sources come back at their next refresh.
- If the originator was started with its clock ahead, setting the clock and restarting isn't enough, since it has saved that number. It's heard again once the receivers' date is within a day of the number. To be heard sooner, stop it, set its clock, remove its data folder, start it without `DATA_THERE=1`, and announce its sources again. It then forgets the other originators' numbers too.
- If the originator never used that number, the fault is in the sender or in a hop before it. The drop did no harm, so there's nothing to undo here.

A withdrawal that was dropped leaves its source listed until it expires or the sender's next session repeats it. Once the cause is mended, `WITHDRAW` at the originator removes it at once.

**If the peers hold a higher number than the originator's own,** they drop its new updates as `stale` or `withdrawn`. That can follow a bad number that was within the limit, or the loss of the originator's data folder after its clock was ahead.
- Wait until the originator's date has passed that number, restart it, and announce its sources again. Waiting alone doesn't help, since the counter only takes the date at startup. After a single bad number, a day is long enough.
- A number can be too far off to wait for, if it was raised a day at a time or saved before there was a limit. Then give the originator a new id, in every config and routes file that names it. Or stop all the daemons that hold the number, remove their data folders and start them again, which makes them forget every originator's withdrawals.

## What's proved, and what's tested
The proofs cover what the daemon decides: which updates it accepts, what it lists, and what it addresses to each peer. They assume that Stet's libraries work as they say, and don't rule out a panic. These gaps apply to every rule:

- **Input and output are only tested.** That includes reading and parsing lines, noticing that a session has started or ended, passing a listing between tasks, and writing updates and listings to the right sockets, even during a stop. So are timeouts, and the limits on lines, connections and unsent output.
- **Nothing is proved about speed.** A hold time, or the wait for a round, counts from when the daemon handles a line, however long that line has waited. That its timer ticks every second is only tested.
- **How long a withdrawal stays cached is only tested.** The proofs say what's done with a withdrawal while it's in the cache. They don't say that withdrawn, expired and cleared entries are kept until their originator has over 100,000 entries, or that they're then discarded to make room.

Under each heading below, the list is what's proved. The numbers are those of the rules in NOTES.md.

### The next hop (rule 1)
- An update from any peer but the next hop is refused, and changes no source.
- The next hop's announcement is accepted exactly when its number is new and not too high, and there's room.
- No originator's cache exceeds 200,000 entries.
- Only a reload changes the routes.

Reading the routes file is only tested, both at startup and on SIGHUP.

### Withdrawals (rule 2)
- The next hop's withdrawal removes its source, unless the source has a greater number or the withdrawal's is too high.
- No announcement whose number is no greater restores it, even after `CLEAR` or once the withdrawal has left the cache.
- A withdrawn local source isn't refreshed.

### Hold times (rule 3)
- A peer's accepted announcement makes its source active for exactly its hold time. Only another accepted update of that source, or a `CLEAR` of its originator, changes that.
- `SOURCES` lists the active sources, and no others.
- Each tick refreshes the local sources that are due within a second, if they haven't already expired here.

It's only tested that this gives each local source three refreshes in a hold time, and that a listing has the right columns.

### Forwarding (rules 4 and 7)
- An accepted update is addressed to just the connected peers other than its sender, and a local one to all of them.
- No announcement is addressed to a peer twice, in any number of sessions.
- A new session begins with every cached withdrawal, and with the announcements that the peer missed while it was down and that still stand. It leaves out any that came from that peer, and has no other updates.
- Those announcements carry what's left of their hold times, and each originator's updates are in the order of their numbers.

### Drops (rule 5)
- A peer's update or `SOLICIT` is either acted on, or recorded once with the reason that the table of drops gives.
- A line that's neither, and isn't a keepalive, is recorded as `malformed`.
- Only newer drops of the same reason push one out.
- `DROPS` lists just those that are kept and come after the given number.

It's only tested that 100,000 of each reason are kept, and that they're listed in order. So are what's shown of the line, and what becomes of a line that's too long.

### Secrets (rule 6)
- A line only signs its session in with the right secret (compared by SHA-256), or as a peer that we dialed, which needs none.
- Only an operator's line is run as a command, and a peer's line only counts as that peer's.
- Only src/config.stet can read a loaded secret, and the `HELLO` that carries one only goes to a connection that we dialed for that peer.

It's only tested that the right secret does get in, that a session starts signed out and keeps its role between lines, and that no reply, listing, log line or saved file quotes a secret.

### Numbers that are too high (rule 8)
- The next hop's update is dropped as `too_high` exactly when it's over a day above both the date and its originator's highest number, which carries on from the saved one.
- Such an update changes nothing but the list of drops.

That limit is on each update, so a series of them can still raise a number by years.

### When rounds begin (rule 9)
- A request that names this daemon begins a round at once, if none began in the last 5 seconds.
- Otherwise one falls due at most 5.1 seconds after the last, and has begun by the first tick from then.
- No round begins unasked, or less than 5 seconds after another of the same run.

It's only tested that the round is written out within the 6 seconds.

### What a round says (rule 10)
- It withdraws again just those of our own sources whose withdrawal is cached and under a hold time old, without prolonging that time.
- Then it refreshes the local sources, leaving out none that hasn't already expired here.
- All of it is addressed to every connected peer.
- It never announces a withdrawn source, or withdraws an active one.

It's only tested that its numbers rise by one, and that the largest round costs no session.

### Requests (rule 11)
- A peer's line causes at most one `SOLICIT`, which goes to the next hop, for the same originator and with one hop less. If it can't go, it's dropped for the first reason that applies.
- Only a new session, a reload or an operator starts a request, and the first two ask for just the originators that Catching up names.

It's only tested that each is asked for once and in the order of `ROUTES`, and that an operator's `SOLICIT` gets the right answer.

### CLEAR (rule 12)
- `CLEAR x` answers with the number of x's active sources, and none of them is active again until an announcement of it is accepted.
- It keeps x's withdrawals and highest number, leaves the other originators alone, tells no peer, and adds no drop.
- For our own id it changes nothing.
- No cleared source takes up room in a full cache.

The words `ERR own_source` are only tested. So is that a late update is judged as it would have been without `CLEAR`, which only holds while x has at most 100,000 entries.

### Saving (rule 13)
- Whatever is addressed to a peer or an operator is held back until a save that began afterwards has ended, and each save is handed every originator's highest number that isn't saved yet. The exception is when a save fails or times out, and for a while afterwards.
- A run that starts from those numbers refuses every announcement that the last run would have refused as old.

It's only tested that the numbers reach the disk and are read back, and that saving resumes after a failure.

### Listings (rule 14)
- A listing changes nothing.
- Listings begin one at a time, oldest first. Each is followed by a rest, and the next is only held back during that rest, and while the peers are busy.

It's only tested that the peers' updates keep up, that a rest leaves listings a tenth of the time, and that each listing is answered, whole and in the order of its operator's commands.

### The tests
To check it all, run `stet prove --thorough`, and then `stet test --thorough --scripts`.

The tests compare the rules with plain models, and run the whole program, alone and as three daemons, on simulated machines. They script peers on a faulty network, and on a disk that loses power. There they check at every step that nothing is restored and, with the disk, that nothing is heard before it's saved. Those commands try only a sample of the faults, and `stet test --for 5m` tries more.

These scripts run real daemons:
- test/most_sources.stet passes 100,000 sources between two of them.
- test/broken_link.stet loses a withdrawal on a link that breaks.
- test/backlog.stet lets a peer fall 64 MB behind, two rounds behind, and ever further.
- test/rounds.stet has three catch up after a restart and after a routing loop, and pass on a round of 100,000 sources.
- test/clear.stet clears a full cache of 200,000 sources, and a source that a restart forgot.
- test/drops.stet times 100,000 drops, with 2 peers and with 300.
- test/listings.stet times bursts of updates while operators ask for each kind of listing.
- test/slow_disk.stet refreshes 100,000 sources at a daemon whose saves are slow, if strace is there to slow them.
- slow/polling.stet has up to 64 operators poll sources that are held for 3 seconds. It takes over a minute, so `--scripts` leaves it out. Build it, and run it in an empty folder, with the daemon's path in `PROGRAM` and a free port in `PORT`.

A daemon that's too old for `SOLICIT` has only been tried by hand.
