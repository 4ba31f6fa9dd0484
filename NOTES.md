# Notes

## Open questions about the spec
- **Does "fires once" hold in the outside world, or in the tasks' own history?** We took the second. If a timer fires and the power fails again before the next snapshot, the tasks go back to before it fired, and it fires again. What a device did in between can't be taken back.
- **What if the last completed snapshot has been damaged on the storage?** Booting fails and says so. It doesn't go back to an older one, since the spec promises the last.
- **How exact must "work lost" be?** Nothing can be written once the power has gone, so it's the work up to the last heartbeat, and may be short by one heartbeat's worth.

## Rules that must always hold
1. After an outage, every task, queue and timer is exactly as it was at the last completed snapshot.
2. A message is never both sent and unsent: it isn't lost, and it doesn't arrive twice or out of order.
3. An unfinished snapshot is never used, and never harms the last completed one.
4. A task that was waiting on a device wakes with a reset error, and a handle from before the outage never reaches a device.
5. A one-shot timer that's overdue fires once, and no timer fires early.
6. Tasks keep running while a snapshot is saved, and capturing one doesn't take longer as they grow in number.
