# rpx

A daemon that shares active multicast sources among anycast rendezvous points. SPEC.md describes it.
