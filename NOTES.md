# Notes

## Open questions
- **Is a withdrawal also accepted only from the next hop?** SPEC.md says so only of announcements. Here it is, or any peer could remove any source.
- **Does a repeat of an announcement refresh its entry?** Here it doesn't, since it would then have to be forwarded twice. An originator refreshes a source by announcing it with a new sequence number.

## Rules that must always hold
1. An announcement is accepted only from the peer that the current routes name as the next hop toward its originator.
2. A source withdrawn at some sequence number is never restored by an announcement whose number is no greater.
3. A source that isn't refreshed within its hold time is gone.
4. An accepted announcement is forwarded to every peer except the one that sent it, and to no peer twice.
5. An operator can find out why an announcement was dropped.
6. Nobody can speak as a peer or an operator without that one's secret.
