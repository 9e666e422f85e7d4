# Notes

## Rules that must always hold
1. An announcement or a withdrawal is accepted only from the peer that the current routes name as the next hop toward its originator.
2. A source withdrawn at some sequence number is never restored by an announcement whose number is no greater. Across a restart, this covers what was saved.
3. A source that isn't refreshed within its hold time is gone.
4. An accepted announcement is forwarded to every peer except the one that sent it, and to no peer twice, in any number of sessions. That's about announcements only. Across a restart, it covers what was saved.
5. An operator can find out why an announcement was dropped.
6. Nobody can speak as a peer or an operator without that one's secret, apart from whoever answers at the configured address of a peer that we dial. No reply, listing or log line gives a secret away.
7. However a peer's last session ended, its new one is sent every withdrawal that's still cached and didn't come from that peer.
8. An update that's dropped as `too_high` changes nothing about what's accepted afterwards, even across a restart.
9. Every `SOLICIT` that reaches its originator is followed by a whole round within 6 seconds, unless the daemon stops, and rounds never begin less than 5 seconds apart. Saving comes first, so the 6 seconds don't count the time spent waiting for saves. A large round to very many peers begins in time, but takes longer to send, as README.md says.
10. A round never brings back a withdrawn source, and never withdraws an active one.
11. No `SOLICIT` travels forever or multiplies, whatever the routes say.
12. Once `CLEAR x` has answered `OK` with a count, no source of x is listed until an announcement of it is accepted afterwards.
13. `CLEAR x` changes nothing about any other originator's sources.
14. A daemon that keeps up with its peers, and has a tenth of its time to spare, still keeps up however often its operators ask for listings. Listings get that tenth even if the peers leave no pause, so that each is answered.
15. Nobody hears of an update before it's saved, except when a save fails or times out, and until the next try.

## Other rules
- A source is a host, a multicast group of the same IP version, and an originator. Two originators of one host and group have separate entries.
- A withdrawal wins over an announcement with the same number. It's recorded and forwarded even if its source isn't known.
- A repeat of an announcement doesn't refresh its entry. An originator refreshes a source by announcing it with a new number.
- A reload, or the loss of a session, removes no sources. They stay until they expire.
- A peer that has restarted, or whose broken session lost an announcement, learns of the source from the round that its new session asks for, or else at the next refresh.
- A daemon sends `SOLICIT x 64` to its next hop toward another originator x when a session with that peer begins, when a reload gives x its first or a different next hop, and when an operator asks. A route that was removed and comes back counts as a first one. A line for the daemon's own id in its routes asks for nothing.
- A peer's `SOLICIT` for another originator goes to the next hop alone, with one hop less, or is dropped as `no_route`, `route_loop` or `peer_down`, in that order. None is kept for later.
- A round withdraws again each own source whose withdrawal is cached and whose latest `WITHDRAW` command was less than a hold time ago, and then refreshes every local source. Requests within 5 seconds of the last round share one more. A restart forgets both that and when the last was.
- A round of 100,000 local sources doesn't cost a healthy peer its session. It counts toward how far a peer may fall behind, like any other updates.
- `CLEAR x` ends x's active sources here as if they had just expired, so a peer that missed their announcements isn't sent them. It keeps x's withdrawals and sequence numbers, since rules 2, 4 and 7 need them. So only an announcement with a new number brings a source back, and a late withdrawal of one is still forwarded while x has at most 100,000 entries. Above that, the cleared ones are discarded within a second, and a withdrawal that doesn't exceed the floor is then `stale`.
- An announcement that a peer missed while it was down carries only what's left of its hold time. Any other is forwarded as it came, so time spent waiting for a save or a slow peer makes its source last that much longer there.
- A rendezvous point may have 100,000 local sources, and then `ANNOUNCE` answers `ERR cache_full`. Each originator has room for 200,000 entries, counting those that have expired or been withdrawn. Those that `CLEAR` ended never cause `cache_full`.
- Each originator has a floor, which an update has to exceed if its source has no entry. Past 100,000 entries, the ended ones are discarded and the floor rises to their highest number. The same happens to those that `CLEAR` ended as soon as the room is full. A withdrawal that finds no room raises it too. At a restart it becomes the highest number ever accepted from that originator.
- A peer's update is `too_high` if its number is more than 86,400,000,000 above both our date in microseconds and the highest number accepted from its originator, in this run or a saved one. Exactly that much is allowed. `own_source`, `no_route` and `wrong_peer` come first, and a number over 9,223,372,036,854,775,807 is `malformed`. Such a withdrawal withdraws nothing, so rule 2 doesn't apply to it.
- That limit is on each step, so a next hop can still raise a number by a day with each update. It doesn't apply to our own updates, and lowers no number that's saved already.
- Our own sequence numbers start above both the saved one and the date in microseconds. They then rise by one for each update, whatever the date does. An originator whose numbers go back is ignored until they pass those that its peers hold.
- Sequence numbers are saved before anyone hears of an update. The daemon goes on taking updates and commands during a save, and the next save covers them all, so any output waits for two saves at most, however much there is. If a save fails or takes over 2 seconds, the daemon logs that, carries on from memory and tries again after 5 seconds, since accepting nothing would soon lose every source. A restart before a save succeeds loses the unsaved numbers.
- A data file that's cut short loses its latest numbers, even with `DATA_THERE=1`, so rules 2 and 4 don't cover those. That's logged, unless the cut falls exactly between two records.
- At SIGTERM or SIGINT, the daemon takes no more updates, and gives its peers 5 seconds to read those that it has accepted. It logs each peer that hasn't closed its session by then.
- Stopping the daemon doesn't withdraw its local sources, and it doesn't remember them. They expire at its peers unless they're announced again.
- An operator's commands wait while over 1 MB of its answers are unsent, even if those are only waiting for a save. One whose listing is waiting keeps its place among the 64 until its turn, even if it has left. A stop doesn't answer the listings that are waiting.
- The latest 100,000 drops of each reason are kept, in memory. A gap in their numbers shows that some were forgotten. The numbers start again from 1 at a restart.
- A peer that we dial needn't prove who it is. Whoever answers at its address is believed, and is sent the secret, so sessions belong on a trusted network or in a tunnel.
- In a drop's line, a word that has one of the config's secrets in it is shown as `(secret)`. A `malformed` line is also cut off after `HELLO` or `LOGIN`, in any case, since some other secret may follow. Anywhere else, a misspelled secret is shown.
- An id is 1 to 63 letters, digits, dots, colons or dashes, and is case-sensitive.
- A line may have 512 bytes, counting its LF or CR LF. A longer one closes its connection, and if a peer sent it, it's listed as a `malformed` drop. A first line without the right secret closes its connection too. Any other bad line doesn't. An unfinished last line is ignored.
- A connection has 5 seconds to say who it is, and if 256 haven't yet, the oldest makes room. At most 64 operators are signed in at once, counting those whose connections are still closing, and one that's idle for 10 minutes is disconnected.
- A peer's new session replaces its old one, even if that's closing and has output left. Any connection that reads nothing of its output for a minute is closed. A peer that can't be reached is dialed at least every 10 seconds or so.
