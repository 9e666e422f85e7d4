# Notes

## Rules that must always hold
1. An announcement or a withdrawal is accepted only from the peer that the current routes name as the next hop toward its originator.
2. A source withdrawn at some sequence number is never restored by an announcement whose number is no greater.
3. A source that isn't refreshed within its hold time is gone.
4. An accepted announcement is forwarded to every peer except the one that sent it, and to no peer twice, in any number of sessions.
5. An operator can find out why an announcement was dropped.
6. Nobody can speak as a peer or an operator without that one's secret, apart from whoever answers at the configured address of a peer that we dial. No reply, listing or log line gives a secret away.
7. However a peer's last session ended, its new one is sent every withdrawal that's still cached and didn't come from that peer.
8. An update that's dropped as `too_high` changes nothing about what's accepted afterwards, even across a restart. So such a withdrawal withdraws nothing, and rule 2 doesn't apply to it. Only a peer's update can be too high, and only if it isn't dropped first as `own_source`, `no_route` or `wrong_peer`, or as `malformed` for a number over 9,223,372,036,854,775,807.
9. Every `SOLICIT` that reaches its originator is followed by a whole round within 6 seconds, unless the daemon stops, and rounds never begin less than 5 seconds apart in one run. The 6 seconds don't count the time spent waiting for saves. A large round to very many peers begins in time, but takes longer to send, as README.md says.
10. A round never brings back a withdrawn source, and never withdraws an active one.
11. No `SOLICIT` travels forever or multiplies, whatever the routes say.
12. Once `CLEAR x` has answered `OK` with a count, no source of x is listed until an announcement of it with a new number is accepted. No other originator's sources change. The cleared sources end as if they had just expired, so a peer that missed their announcements isn't sent them. Their entries never cause `cache_full`, since they're discarded as soon as the room is full.
13. Nobody hears of an update before its sequence number is saved, and across a restart, rules 2 and 4 cover what was saved. The daemon goes on taking updates and commands during a save, so output waits for two saves at most. The one exception is a save that fails or takes over 2 seconds. The daemon then logs that, and carries on from memory until it tries again after 5 seconds, since accepting nothing would soon lose every source.
14. A daemon that keeps up with its peers, and has a tenth of its time to spare, still keeps up however often its operators ask for listings. Listings get that tenth even if the peers leave no pause, so that each is answered.

## Other rules

### Sources and the cache
- Two originators of one host and group have separate entries.
- A withdrawal wins over an announcement with the same number. It's recorded and forwarded even if its source isn't known.
- A repeat of an announcement doesn't refresh its entry.
- A reload, or the loss of a session, removes no sources. They stay until they expire.
- An announcement that a peer missed while it was down carries only what's left of its hold time. Any other is forwarded with all of it, so time spent waiting for a save or a slow peer makes its source last that much longer there.
- A rendezvous point may have 100,000 local sources, and then `ANNOUNCE` answers `ERR cache_full`. Each originator has room for 200,000 entries, counting those that have expired or been withdrawn.
- Each originator has a floor, which an update has to exceed if its source has no entry. Past 100,000 entries, those that have expired, been withdrawn or been cleared are discarded within a second. The floor rises to the number of any entry that's discarded, and of a withdrawal that finds no room. At a restart it becomes the highest number ever accepted from that originator.

### Requests and rounds
- For a reload's requests, a route that was removed and comes back counts as a first one. A line for the daemon's own id in its routes asks for nothing.
- A peer's `SOLICIT` that can't be passed on is dropped as the first of `no_route`, `route_loop` and `peer_down` that applies.
- A round repeats a withdrawal for a hold time from the latest `WITHDRAW` command for that source.
- A round of 100,000 local sources doesn't cost a healthy peer its session.

### Drops
- The latest 100,000 drops of each reason are kept, in memory. A gap in their numbers shows that some were forgotten. The numbers start again from 1 at a restart.
- In a drop's line, a word that has one of the config's secrets in it is shown as `(secret)`. A `malformed` line is also cut off after `HELLO` or `LOGIN`, in any case, since some other secret may follow. Anywhere else, a misspelled secret is shown.

### Lines and connections
- An id is 1 to 63 letters, digits, dots, colons or dashes, and is case-sensitive.
- A line may have 512 bytes, counting its LF or CR LF. A longer one closes its connection, and so does a first line without the right secret. Any other bad line doesn't. An unfinished last line is ignored.
- A connection has 5 seconds to say who it is, and if 256 haven't yet, the oldest makes room. Any connection that reads nothing of its output for a minute is closed.
- A peer's new session replaces its old one, even if that's closing and has output left. A peer that can't be reached is dialed at least every 10 seconds or so.
- At most 64 operators are signed in at once. That counts those whose connections are still closing, and one that has left while its listing waits for its turn. One that's idle for 10 minutes is disconnected.
- An operator's commands wait while over 1 MB of its answers are unsent, even if those are only waiting for a save.
- At SIGTERM or SIGINT, the daemon takes no more updates, and gives its peers 5 seconds to read those that it has accepted. It logs each peer that hasn't closed its session by then. It doesn't answer the listings that are waiting, or withdraw its local sources, which expire at its peers unless they're announced again.
