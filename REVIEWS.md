# Reviews

## 2027-01-07, at ab06802
Tried on the built program, with real daemons and scripted peers:
- Odd lines, addresses, configs and routes files, and a routes file that's replaced, removed or reached through a link.
- A data file that's cut short, a data folder that's removed while in use, failing writes, and slow or stalled saves.
- 100,000 sources through three daemons with a hold time of 3 seconds, a million sources of 20,000 originators, 400,000 drops, 300 dialed peers and 700 silent strangers.
- 48 random bursts of announcements, withdrawals, reloads, `CLEAR`s, restarts and kills on four daemons. They agreed on the sources after each one.

Below, S is `10.0.0.1 239.1.1.1`, and m is a daemon with peers a and b and the route `x a`.

### Bugs
**1. A daemon with a slow disk falls minutes behind, and loses live sources.**

Input: east and west peer directly, and east's operator announces 100,000 IPv4 sources. West's saves are slow, but under the limit of 2 seconds. For saves of 1.5 seconds, start west once to make its data folder, and then again under:

    strace -D -f --seccomp-bpf -o /dev/null -e trace=fsync,fdatasync -e inject=fsync,fdatasync:delay_enter=1500000

Right answer: west goes on listing every source, since east refreshes them on time, and hears of a withdrawal within seconds. README.md says that a slow disk makes each daemon wait "up to 2 seconds", and NOTES.md has even a failed disk carry on so as not to lose sources. Rule 9 excuses a late round, but not this.

What it did:

| West's saves | East's hold time | Sources that west came to list | A `WITHDRAW` at east |
|-|-|-|-|
| Not slowed | 90 s | All | Took effect by the next listing, 1.6 s later |
| 0.5 s | 90 s | All | Run at 4 minutes, took 163 s |
| 1.5 s | 90 s | About 66,500, from 3 minutes until the run ended at 7 | Run at 2 minutes. The source expired, was listed again after 108 s, and went after 197 s |
| 2.5 s, so they time out | 90 s | All | Took effect by the next listing |
| 0.1 s | 9 s | 44,000 to 74,000. The session was lost 4 times in 2 minutes | Took 15 s |
| 0.02 s | 3 s | Sometimes only 60,000. The session was lost 4 times in 90 s | Took 8 s |

In the 0.5 s and 1.5 s runs, west's `DROPS` stayed empty, and its only warning was of one save that timed out. For a shorter case, have a send m 100,000 announcements at once. b had them all after 0.7 s normally, 6.5 s with saves of 0.05 s, 68 s with saves of 1 s, and 0.3 s with saves of 2.5 s.

**2. Some unicast IPv6 addresses are taken as multicast groups.** This one is minor.

Input: an operator's `ANNOUNCE 2001:db8::1 2002:e000:1::1` or `ANNOUNCE 2001:db8::1 64:ff9b::ef01:101`, or a's `ANNOUNCE x 1 2001:db8::1 2002:e000:1::1 90000`.

Right answer: `ERR bad_command`, as for the group `2001:db8::2`, and a `malformed` drop. NOTES.md says that a source has a multicast group, and neither address is in ff00::/8.

What it did: accepted all three, listed them in `SOURCES`, and sent them to b.

### Known gaps, for the owner to decide
README.md or NOTES.md names each of these. Each was seen, and could hurt a user.
1. **A peer that falls 64 MB behind on rounds may never recover.** Five originators, with 63-character ids and hold times of an hour, each had 100,000 IPv6 sources. West reached them through mid, over a link of 20 Mbit/s, and was restarted. It then lost its session about every 5 seconds, and each new one asked for five more rounds. After 3 minutes it listed 120,517 of the 500,000 sources, and was hardly gaining. README.md doesn't say that this repeats.
2. **A few lines from a next hop can silence an originator for years.** a sent 3,650 withdrawals of x's S, each numbered a day above the last. All were accepted and forwarded. After m's restart, x's announcement with today's number was `stale`.
3. **An originator at its limit forgets a withdrawal within a second.** East had 100,000 sources and a hold time of an hour. While west had no route to it, east withdrew one and announced another. After the route came back, and its round, west still listed the withdrawn source, with 3,589 seconds left.
4. **Whoever answers at a dialed peer's address is sent its secret, and is believed.** A listener that only said `WELCOME` had its announcement listed.
5. **A data file that's cut short can restore a withdrawn source, even with `DATA_THERE=1`.** When the cut fell exactly between two records, there wasn't even the line in the log that NOTES.md promises.
6. **`CLEAR` of over 100,000 sources can stop a late withdrawal.** a announced 100,001 sources of x at odd numbers, and b heard them. Two seconds after `CLEAR x`, a's withdrawal of the first, at number 2, was `stale` and didn't reach b. Without `CLEAR`, or with 10 sources, it did.
