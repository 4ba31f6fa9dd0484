# Notes

## Open questions about the spec
- Should a record that an earlier release of the kernel saved without its version be upgraded, if just its own line says `is_saved`? Its bytes are the same whether or not it was already the new version, and upgrading it twice would break rule 1. So it's read as that release read it, and README.md says how to get it upgraded.

## Rules that must always hold
1. After an outage, every task, queue and timer is exactly as it was at the last completed snapshot.
2. A message is never both sent and unsent: it isn't lost, and it doesn't arrive twice or out of order.
3. An unfinished snapshot is never used, and never harms the last completed one.
4. A task that was waiting on a device wakes with a reset error, and a handle from before the outage never reaches a device.
5. A one-shot timer that's overdue fires once, and no timer fires early. "Once" holds in the tasks' own history, and a wall clock that reads 2020 or later is trusted through an outage.
6. Tasks keep running while a snapshot is saved, and capturing one doesn't take longer as they grow in number.
7. A damaged last snapshot stops the boot. It never goes back to an older one unasked.
8. The time that tasks wait for one call of `save` doesn't grow with the room that the file is allowed. No boot or call of `save` writes more than 2 MiB to it, apart from the snapshot's own bytes.
9. A snapshot that was reported as safe is found by every later boot, until a newer one replaces it, however the file has grown, failed to grow or been opened again.
10. The file never grows beyond the sectors that it was given.
11. However the power or the storage fails, the host is never given a once-only call twice: once it has been given one, no outage takes that task back to before the call.
12. A task is only told "not made" if the host never gets that call, and an answer never wakes any call but its own.
13. A held call delays no other task or call, and a capture takes no longer when many are held.
14. An outage is never counted twice, however often the clock is set or the power fails.
15. Setting the clock after an outage whose length was known moves no timer.
16. No outage is measured from a time before 2020.
17. How soon a snapshot completes doesn't depend on objects that earlier snapshots have recorded as gone.
18. A snapshot that's reported after the storage has failed can be booted.

## Other rules that a user would notice
- Ready tasks, waiting senders and waiting receivers are each served first come, first served, and keep their places through an outage.
- After a boot, the tasks that were ready run first, then those whose calls were reset, and then those woken by overdue timers.
- A reply that reached a task before the snapshot is kept, even if the task hadn't run yet.
- A once-only call is held until a snapshot captured after its step has been reported. It then joins the back of the calls that the host can take, and calls that are released together keep their order.
- Making a once-only call starts a snapshot, at once or after the one that's under way, and so does its ending by an answer or by its limit. One with a stale handle starts none. Neither cuts short the wait after a failed save, which is until the next period if there was no room.
- A call's limit counts from its step, includes time spent held, and expires as a timer does, in a `run`. Until that run the host can still take the call and answer it. Limits and timers that expire in one run wake their tasks by deadline, and then in the order they were started.
- At its limit, a call that the host hasn't taken is withdrawn, and is "not made". One that it has taken has "timed out", and a late answer is refused.
- The idle time never goes past a limit, and is zero from a release until the next `run`.
- After an outage, a task that the snapshot has in a timed or once-only call wakes with the reset error, even if the call was held or its limit has passed. The call isn't made again, and its limit is gone. Every boot lists a once-only one as in doubt, until a completed snapshot has its task past that error.
- An outage can take a task back to before a timed call, as with a plain one. What it then makes is another call, so "not made" says nothing about the one in the work that was lost.
- A timer belongs to the task that started it. It waits while that task is ready, sending or calling a device, and goes ahead of a waiting message.
- Timers with the same deadline fire in the order they were started. One whose delay is zero or less fires in the next `run`.
- An overdue repeating timer fires once, says how many periods went by, and stays in step with its first deadline.
- Time without power counts toward timers. If the wall clock has gone back, or the last heartbeat was before 2020, the boot counts no time, and reports the outage's length as unknown. If it jumps forward and the host doesn't call `clock_was_set`, that's taken for time that has passed.
- `clock_was_set` counts an outage whose length is unknown, unless its last heartbeat was before 2020. The length is the time that's given, less the wall time of the last heartbeat before the outage, less the time on the kernel's clock from the boot to the last `run`. If that's negative, nothing is counted, and the next setting tries again.
- The count brings forward the timers from before the outage, and those that are then overdue fire in the next `run`. Timers and call limits that were started since the boot keep their deadlines.
- The count gives the report its length, and lists the timers that it made overdue as having expired in the outage, as of that setting. One that was overdue already isn't listed, even if it repeats. The rest of the report stays as it was.
- The count starts a snapshot, as `request_snapshot` does. Once that's safe no outage undoes it, but an outage before then may leave it uncounted for good.
- If a boot with an unknown outage saves a heartbeat, and the power fails again before the count, setting the clock counts neither outage, nor any others before that setting. The clock is trusted again from that setting, or from a boot that finds it no earlier than it was at any of those outages.
- An id from lost work may be given out again, to a task or a queue that's added after the outage.
- The storage has to level its own wear, since the roots never move.
- `request_snapshot` never returns the number of a snapshot that's already being saved.
- `clock_was_set` makes a heartbeat due at once. If the power fails before that's saved, a jump forward is taken for part of the outage.
- An outage is taken to start at the last heartbeat, and work lost is counted up to then. Overdue timers that didn't expire after that are listed separately.
- A heartbeat is due at once after an outage. If the boot fails, or the power does before that's saved, the next boot reports the two outages as one. So a report may be repeated, but a failed boot never uses it up.
- A snapshot is started right after each boot. If the power fails before the very first is complete, the tasks are set up afresh and there's no report.
- A snapshot whose root reached the storage just as the power failed counts as complete, though it was never reported.
- When saving fails, the tasks keep running and the last snapshot is kept. If the storage failed, the kernel tries again after one heartbeat or one snapshot period, whichever is shorter. If there was no room, it tries at the next period.
- After a failure of the storage, the next snapshot that's reported is a full one, captured after that failure. One that the failure cut short is never reported, but counts as complete if a root that names it reached the storage.
- If the storage is resized so that the log in use crosses its middle, the next full snapshot has to fit on one side of that log, which may be less than half.
- Storage that's damaged, holds something else, has shrunk below its snapshots or was saved with other types stops the boot, and isn't written to. `erase` starts afresh.
- Boot numbers go on through `erase`, so a handle or a request from before it is still refused. They only start again if neither root can be read, and then the host has to drop any that it holds.
- With no good root, the tasks are only set up afresh if sectors 0 and 2 are both blank, as they are until a first boot has got going. Otherwise the boot fails, with `:storage_failed` if a root couldn't be read. So used storage that an earlier release erased, and never booted, has to be erased again.
- A file that still ends with the mark that `FileStorage` puts after a new one's first three sectors reads as blank, and is made again.
- "Other types" are those that would read a saved value as another kind, or not at all. A type is known by the names of its fields and cases and the kinds of value in them, and not by its own name. So an Int that has become a Duration stops the boot, but one that has become a `distinct Int`, or now counts other units, isn't noticed.
- A change of types that leaves each saved value as it was does boot: a new field with a default, a new case, a wider number (but not an i128, or the items of a list of u8), or a value that's now optional (but not a list's numbers or records). So does a record with a new `version` and an `upgrade`, wherever it is.
- A file that an earlier release made may have holes, where a failed sync can still lose a later snapshot. A copy with its holes filled in is safe.
- A snapshot never ends with a sector of zeros, so once in a while it takes one more. If one from an earlier release does, a power cut that garbles the file's growth can still damage it, until a new snapshot has been saved.
- An earlier release can't boot from a log that has a once-only call, or a task that has yet to hear "not made" or "timed out". Nor can it read a record whose version is above 1, unless the memory's or message's own line says `is_saved`.
- Snapshots from before the kernel recorded kinds of value boot without that check. The first snapshot after such a boot, or after a change of kinds or versions, is full.
