# Notes

## Rules that must always hold
1. After an outage, every task, queue and timer is exactly as it was at the last completed snapshot. An unfinished snapshot is never used, and never harms that one.
2. A snapshot that was reported as safe is found by every later boot, until a newer one replaces it. That holds even if the storage had failed before it, and however the file has grown, failed to grow or been opened again. If it's damaged, the boot stops, and never goes back to an older one unasked.
3. A message is never both sent and unsent: it isn't lost, and it doesn't arrive twice or out of order.
4. A task that was waiting on a device wakes with a reset error, and a handle from before the outage never reaches a device.
5. However the power or the storage fails, the host is never given a once-only call twice: once it has been given one, no outage takes that task back to before the call.
6. A task is only told "not made" if the host never gets that call, and an answer never wakes any call but its own.
7. A one-shot timer that's overdue fires once, and no timer fires early. "Once" holds in the tasks' own history, and a wall clock that reads 2020 or later is trusted through an outage.
8. An outage is counted at most once, however often the clock is set or the power fails, and never from a time before 2020. So once its length is known, setting the clock moves no timer.
9. Tasks keep running while a snapshot is saved, and a held call delays no other task or call. A capture takes no longer with more tasks or held calls, and how soon a snapshot completes doesn't depend on objects that earlier snapshots have recorded as gone.
10. A file never grows beyond the sectors that it was given, and the time that tasks wait for one call of `save` doesn't grow with that room. No boot or call of `save` writes more than 2 MiB to it, apart from the snapshot's own bytes.

## Other rules that a user would notice

### Tasks and timers
- Ready tasks, waiting senders and waiting receivers are each served first come, first served. After a boot, the tasks that were ready run first, then those whose calls were reset, and then those woken by overdue timers.
- A timer belongs to the task that started it. It waits while that task is ready, sending or calling a device, and goes ahead of a waiting message.
- Timers and call limits that expire in one `run` wake their tasks by deadline, and then in the order they were started. One whose delay is zero or less expires in the next `run`.
- An overdue repeating timer fires once, says how many periods went by, and stays in step with its first deadline.

### Device calls
- A reply that reached a task before the snapshot is kept, even if the task hadn't run yet.
- A call's limit counts from its step, and expires in a `run`. Until that run the host can still take the call and answer it.
- A task that the snapshot has in a timed or once-only call wakes with the reset error, even if the call was held or its limit has passed. The call isn't made again, and its limit is gone.
- A released call joins the back of those that the host can take, and calls that are released together keep their order.
- Once-only calls that are made or end together share a snapshot. One with a stale handle starts none, and none cuts short the wait after a failed save.
- Every boot lists a once-only call that was reset as in doubt, until a completed snapshot has its task past that error.
- The idle time never goes past a limit, and is zero from a release until the next `run`.

### Outages and the clock
- An outage is taken to start at the last heartbeat. Overdue timers that didn't expire after that are listed separately.
- A heartbeat is due at once after an outage, and after `clock_was_set`. If a boot fails, or the power does before its heartbeat is saved, the next boot reports the two outages as one. So a report may be repeated, but a failed boot never uses it up.
- If the power fails between a setting of the clock and that heartbeat, a jump forward is taken for part of the outage.
- When a setting counts an outage, the length is the time that's given, less the wall time of the last heartbeat before the outage, less the time that `run` has counted since the boot. If that's negative, nothing is counted, and the next setting tries again.
- Timers that the count makes overdue fire in the next `run`, and are listed as having expired in the outage, as of that setting. One that was overdue already isn't listed, even if it repeats, and the rest of the report stays as it was. Timers and call limits that were started since the boot keep their deadlines.
- The count starts a snapshot. Once that's safe no outage undoes the count, but one before then may undo it for good.
- If a boot with an unknown outage saves a heartbeat, and the power fails again before the count, setting the clock counts neither outage, nor any others before that setting. The clock is trusted again from that setting, or from a boot that finds it no earlier than it was at any of those outages.
- A clock that restarts in 2020 or later is only noticed if it has gone back, which a first boot can't see. If the power fails before it has been set, the time since its date can be taken for the outage.

### Saving and booting
- A snapshot is started right after each boot. If the power fails before the very first is complete, the tasks are set up afresh and there's no report.
- A snapshot counts as complete once a root that names it has reached the storage, even if the power or the storage then failed and it was never reported.
- When saving fails, the tasks keep running and the last snapshot is kept. If the storage failed, the kernel tries again after one heartbeat or one snapshot period, whichever is shorter. If there was no room, it tries at the next period.
- If a file comes back empty after a failure, it has no snapshot until the next report. A boot before then sets the tasks up afresh, or stops with `:damaged` or `:not_recognized`.
- If a file is replaced at any other time, snapshots may be reported that can't be booted, until a full one has been.
- Tasks and heartbeats go on while a file grows, but `save_now` waits for it. A boot, or opening the file again, starts that growth over, after as many calls of `save` to cut off what had been added.
- A snapshot never ends with a sector of zeros, so once in a while it takes one more.
- If the storage is resized so that the log in use crosses its middle, the next full snapshot has to fit on one side of that log, which may be less than half.
- Storage that's damaged, holds something else, has shrunk below its snapshots or was saved with other types stops the boot, and isn't written to.
- With no good root, the tasks are only set up afresh if sectors 0 and 2 are both blank, as they are until a first boot has got going. Otherwise the boot fails, with `:storage_failed` if a root couldn't be read. So a disk that garbles sectors that weren't being written can stop a new file's boots.
- A file that still ends with the mark that `FileStorage` puts after a new one's first three sectors reads as blank, and is made again.
- Boot numbers go on through `erase`, so a handle or a request from before it is still refused. They only start again if neither root can be read, and then the host has to drop any that it holds.
- A type is known by the names of its fields and cases and the kinds of value in them, and not by its own name. So an Int that has become a `distinct Int` isn't noticed. Records' versions are saved whether or not a type says `is_saved`, and the first snapshot after a change of kinds or versions is full.
