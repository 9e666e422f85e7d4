# Reviews

## 2027-01-07, at ab06802
Tried on the built program, with real daemons and scripted peers:
- Odd lines, addresses, configs and routes files, and a routes file that's replaced, removed or reached through a link.
- A data file that's cut short, a data folder that's removed while in use, failing writes, and slow or stalled saves.
- 100,000 sources through three daemons with a hold time of 3 seconds, a million sources of 20,000 originators, 400,000 drops, 300 dialed peers and 700 silent strangers.
- 48 random bursts of announcements, withdrawals, reloads, `CLEAR`s, restarts and kills on four daemons. They agreed on the sources after each one.

Below, S is `10.0.0.1 239.1.1.1`, and m is a daemon with peers a and b and the route `x a`.

### Bugs
**1. A daemon with a slow disk falls minutes behind, and loses live sources.**

Input: east and west peer directly, and east's operator announces 100,000 IPv4 sources. West's saves are slow, but under the limit of 2 seconds. For saves of 1.5 seconds, start west once to make its data folder, and then again under:

    strace -D -f --seccomp-bpf -o /dev/null -e trace=fsync,fdatasync -e inject=fsync,fdatasync:delay_enter=1500000

Right answer: west goes on listing every source, since east refreshes them on time, and hears of a withdrawal within seconds. README.md says that a slow disk makes each daemon wait "up to 2 seconds", and NOTES.md has even a failed disk carry on so as not to lose sources. Rule 9 excuses a late round, but not this.

What it did:

| West's saves | East's hold time | Sources that west came to list | A `WITHDRAW` at east |
|-|-|-|-|
| Not slowed | 90 s | All | Took effect by the next listing, 1.6 s later |
| 0.5 s | 90 s | All | Run at 4 minutes, took 163 s |
| 1.5 s | 90 s | About 66,500, from 3 minutes until the run ended at 7 | Run at 2 minutes. The source expired, was listed again after 108 s, and went after 197 s |
| 2.5 s, so they time out | 90 s | All | Took effect by the next listing |
| 0.1 s | 9 s | 44,000 to 74,000. The session was lost 4 times in 2 minutes | Took 15 s |
| 0.02 s | 3 s | Sometimes only 60,000. The session was lost 4 times in 90 s | Took 8 s |

In the 0.5 s and 1.5 s runs, west's `DROPS` stayed empty, and its only warning was of one save that timed out. For a shorter case, have a send m 100,000 announcements at once. b had them all after 0.7 s normally, 6.5 s with saves of 0.05 s, 68 s with saves of 1 s, and 0.3 s with saves of 2.5 s.

**2. Some unicast IPv6 addresses are taken as multicast groups.** This one is minor.

Input: an operator's `ANNOUNCE 2001:db8::1 2002:e000:1::1` or `ANNOUNCE 2001:db8::1 64:ff9b::ef01:101`, or a's `ANNOUNCE x 1 2001:db8::1 2002:e000:1::1 90000`.

Right answer: `ERR bad_command`, as for the group `2001:db8::2`, and a `malformed` drop. NOTES.md says that a source has a multicast group, and neither address is in ff00::/8.

What it did: accepted all three, listed them in `SOURCES`, and sent them to b.

### Known gaps, for the owner to decide
README.md or NOTES.md names each of these. Each was seen, and could hurt a user.
1. **A peer that falls 64 MB behind on rounds may never recover.** Five originators, with 63-character ids and hold times of an hour, each had 100,000 IPv6 sources. West reached them through mid, over a link of 20 Mbit/s, and was restarted. It then lost its session about every 5 seconds, and each new one asked for five more rounds. After 3 minutes it listed 120,517 of the 500,000 sources, and was hardly gaining. README.md doesn't say that this repeats.
2. **A few lines from a next hop can silence an originator for years.** a sent 3,650 withdrawals of x's S, each numbered a day above the last. All were accepted and forwarded. After m's restart, x's announcement with today's number was `stale`.
3. **An originator at its limit forgets a withdrawal within a second.** East had 100,000 sources and a hold time of an hour. While west had no route to it, east withdrew one and announced another. After the route came back, and its round, west still listed the withdrawn source, with 3,589 seconds left.
4. **Whoever answers at a dialed peer's address is sent its secret, and is believed.** A listener that only said `WELCOME` had its announcement listed.
5. **A data file that's cut short can restore a withdrawn source, even with `DATA_THERE=1`.** When the cut fell exactly between two records, there wasn't even the line in the log that NOTES.md promises.
6. **`CLEAR` of over 100,000 sources can stop a late withdrawal.** a announced 100,001 sources of x at odd numbers, and b heard them. Two seconds after `CLEAR x`, a's withdrawal of the first, at number 2, was `stale` and didn't reach b. Without `CLEAR`, or with 10 sources, it did.

## 2027-01-07, second review, at 38a5169
The code is the same as in the review above, so its bugs and gaps stand. This one looked elsewhere, on the built program, with a healthy disk unless it says otherwise. These gave no wrong answer:
- A reload after the routes file's link or folder is swapped, a file with a byte order mark, and peers on IPv6 or by name.
- 20 broken configs, with a secret in odd places. No complaint quoted it.
- A sync or a write that fails once, followed by a withdrawal and a kill. Saving resumed, and the source stayed withdrawn.
- An operator who sends several commands and closes its sending side, and peers and operators that read only 8 to 32 KB a second.
- 150 seconds of churn, with 2.7 million short-lived sources. Memory stayed under 40 MB, and the data folder at about 5 MB or less.
- A restart in a full mesh of eight daemons with 100,000 sources each, and a signal just after `listening on` or during a stop.

The times below depend on the machine, so each bug has a run to compare with.

### Bugs
**1. An operator who keeps running `SOURCES` makes the daemon lose live sources, and its session.**

Input: west hears some originators through mid, and each has 100,000 IPv4 sources. All are real daemons. Once west lists every source, operators at west send `SOURCES`, read the whole answer, and send it again, as a monitor would.

Right answer: every listing has every source, since they're all refreshed on time, and the session stays up. A query shouldn't change what's in the cache. Neither README.md nor NOTES.md limits how often one may ask, and 64 operators may be signed in.

What it did:

| Originators | Hold time | Who asks | Fewest sources listed | Sessions lost |
|-|-|-|-|-|
| 20 | 90 s | One operator, every 20 s | All 2,000,000 | None |
| 20 | 90 s | One, without a pause. A listing takes about 2 s | 684,713. It began to fall after 63 s | 6 in 3 minutes |
| 10 | 90 s | Two, without a pause | All 1,000,000 | None |
| 10 | 90 s | Four, without a pause | 723,980 | 4 in 200 s |
| 5 | 9 s | One, every 5 s | All 500,000 | None |
| 5 | 9 s | One, without a pause | 357,220 | 5 in 40 s |
| 1 | 3 s | One, every second | All 100,000 | None |
| 1 | 3 s | Four, without a pause | 34,799 | 2 in 40 s |

West's `DROPS` stayed empty, and its log only said that mid was down and up again. With hold times of 3 and 9 seconds, I then asked less often, and the sources came back. For a shorter case, give m a million sources, and have a send it 100,000 more announcements. b had them all after 0.4 s with nobody asking, 1.8 s with one operator asking, and 7.3 s with four.

**2. A daemon in a large mesh falls minutes behind on IPv6 sources.**

Input: m is in a full mesh with 50 scripted peers, and has a direct route to each. Each peer originates 2,000 sources such as `2001:db8:1234:5678:9abc:def0:0:1 ff3e:30:2001:db8:1234:5678:8000:1`, held for 90 seconds, which makes 100,000 in all. Every 30 seconds, each peer sends its own refreshes and forwards those of the other 49. After 89 seconds, one withdraws a source.

Right answer: the withdrawal is forwarded within seconds, as it is with the same number of IPv4 sources. README.md calls the `wrong_peer` drops of a loop routine, and sets no limit on peers.

What it did: forwarded the withdrawal after 132 s, against 0.01 s with IPv4. One set of refreshes took it 86 s, against 18 s with IPv4, so it can never catch up. With 30 peers and 100,000 sources in all, one set took 36 s, which is still more than the 30 s between them.

For a shorter case, have b send m 100,000 of those announcements for x, which are all dropped as `wrong_peer`. That took 0.5 s with 2 peers in m's config, 3.1 s with 100 and 8.3 s with 300, although the others never connected. With 300, it took 0.5 s to accept the same lines from a, and 0.7 s to drop IPv4 ones.

**3. With many peers, a round takes more than its 6 seconds.** This one is minor.

Input: m has 100,000 local sources, a hold time of an hour, and many peers that read as fast as they can. One sends `SOLICIT m 64`, and another sends the same 20 ms later.

Right answer: the second request is followed by a whole round within 6 seconds, by rule 9.

What it did: with IPv4 sources, the last peer had that round after 5.4 s with 20 peers, 5.8 s with 50, 6.1 s with 60, 6.9 to 7.9 s with 100, and 7.3 to 8.7 s with 150. With IPv6 sources, 50 peers took 6.5 s. The daemon's memory peaked at 1.4 GB with 100 peers and 2.2 GB with 150, against 71 MB with two.

### For the owner to decide
1. **A SIGHUP before the daemon prints `listening on` kills it.** That's normally the first 10 ms or so, but a slow disk makes it longer. With syncs of 0.5 s, a reload a quarter of a second after the start killed it.
2. **A routes file with bare CR line endings that begins with a comment removes every route.** It's all read as one comment, and the log says `reload: done`. CR LF is fine.
