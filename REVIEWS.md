# Reviews

## 2027-01-09, of b2cd343
No task state, message or reported snapshot was lost in anything that I tried. There are three smaller bugs.

**What I tried**
- Flat clocks: boots in a row, a power cut after each of the first 13 calls of `save` that follow a count, and timers of 1 µs and of forever.
- 1,500 random runs of eight boots each, with flat clocks, failing storage and once-only calls, checked against true time. No timer fired early. They left out the first two cases under "For the owner".
- 1,000,000 timers with one deadline, and as many messages and queues, through a late count and two boots. They kept their order, and took 2.5 s.
- README.md's first example, as another project, on a real file: killed, started twice, and with its file cut short, linked, replaced or holding something else.
- About 30 odd values and changes of type, such as NaN, an optional memory and 20 MB of zeros.

### Bugs
Times are as in TICKET.md's cases.

**1. A second flat boot can report an outage of 800 s as 0 s.**
- Input: case 7, but the power is cut again after the saves at 4,200 s, and not at 4,220 s. So a flat boot runs for less than a second, as when the power flickers. There's another flat boot at 5,000 s, and the clock is set at 5,030 s.
- Right answer: the length is unknown, as in case 7. README.md says that a boot with a flat clock "reports the outage's length as unknown".
- What it did: `recovery.outage` is `0s`, at the boot and after the setting. So a host that checks the fridge after a long or unknown outage is told that there was none. The test "however many flat boots come in a row…" accepts either answer.

**2. An upgrade that's written as README.md says can be skipped without a word.**
- Input: the memory is `type Job = fridge(Fridge) | pager`, with `Job is Bytes`. One build saves `Fridge { wait: 5 }`, in minutes. The next follows "Changing your types": Fridge gets `version = 2`, an `upgrade` that multiplies by 60, and `is_saved = true` "in its `Bytes` line".
- Right answer: `wait` is 300, or else the boot is refused.
- What it did: it boots with `wait: 5`. If the new field is a Duration, as in README.md's own example, the boot fails with `:unreadable`. Both work if Job's line has `is_saved = true`, as NOTES.md says. But adding it there a build later upgrades a saved 300 again, to 18,000.
- This needs a program that hasn't run `stet accept`, which README.md doesn't mention. In one that has, `stet check` refuses the second build.

**3. A list whose items become optional doesn't boot.**
- Input: a field that was saved as a `List<Int>` of `[4, 5]`, and is now a `List<Int?>`. It's the same for a list of F64 or of records, but not of Text.
- Right answer: it boots with `[4, 5]`. NOTES.md says that "a value that's now optional" does, and gives no exception.
- What it did: the boot fails with `:unreadable`. Here too, `stet check` refuses the change if the old types were accepted.

### For the owner
README.md or NOTES.md gives each of these, but they could hurt. I saw each one, and the worst are first.
1. **A right clock after a flat boot counts 57 years.** In case 7 with a timer of 20 hours, and the clock right at 5,000 s, the outage is 1,800,004,980 s and the timer fires at once. So would a dose. NOTES.md has this as an open question.
2. **So does setting the clock, if the first boot was flat.** A first boot in 1970 starts a timer of 8 hours, and loses power at 20 s. After another flat boot the clock is set at 100 s, the outage is 1,800,000,080 s, and the timer fires. The last ticket brought this in, and its controller always boots flat.
3. **A count that comes out negative can cost the next outage too.** The clock is 60 s fast before an outage of 10 s, so no right setting in that boot counts it. Over an hour later the power fails for 3,600 s. That isn't counted either, though the clock had twice been set right, and a timer fires 3,610 s late. This follows from the ticket.
4. **A power cut just after the count loses it for good.** In case 2, with a cut within 7 calls of `save` after the setting, the timer fires at 10,800 s or later, and not at 7,200 s. After 3 to 7 calls, the next report has a length of 770 s, and no sign of the hour that was lost.
5. **No dose is given while a large file grows.** With 262,144 sectors and a `save` every 100 ms, no snapshot completed from 11 s to 84 s. A once-only call at 25 s, with a limit of 30 s, ended as `:not_made`.
6. **A late count leaves out a repeating timer that was overdue already.** One of 1 s, with the power off from 605 s to 4,200 s, is listed as expiring 3,600 times in the outage if the clock is right. If it's flat and set at once, the timer is only listed as expiring 5 times before the outage.
7. **A file that holds something else is written over if it starts with zeros.** I tried 32 KiB of them, which is how a CD image starts.

## 2027-01-09, of 620ff07
A second review of the same code, which looks where the one above didn't. There are three more bugs. No once-only call was given twice, and no message was lost.

**What I tried**
- A day of doses after a backlog of up to 1,000,000 messages has come and gone, with hosts that save at different rates.
- A power cut at each of the first 16 changes to a new file, with and without garbled writes.
- 5,000 random runs of 12 boots with once-only calls: sectors of 512, 513, 777 and 4,096 bytes, storage that fails or is enlarged, and options from 1 µs to forever. Another 300 ran on a simulated file, with kills, failed syncs, a full disk and a dropped cache. None went back past a call that the host had been given.
- 300 planned shutdowns by SIGTERM on a real file, most of them in the middle of a `save`. Each `save_now` worked, and the next boot had the last step.
- A clock that's set often, a file that's gone when it's opened again, and three releases in a row.
- 15 more values and changes of type, such as renamed fields, a SortedMap, a Deque and 100,000 empty records.

### Bugs
The options are the defaults.

**1. After a backlog has come and gone, tiny snapshots take most of a minute, and doses are missed from then on.**
- Input: the host sends 100,000 messages to a queue, and a task receives them all, so the queue is empty. Another task makes a `:call_once` every 65 s, with README.md's limit of 30 s. The host calls `run` and `save` every 100 ms, and answers each call at once. The storage is simulated, roomy and without latency.
- Right answer: every dose is given, as all 1,329 in a day are without the backlog. A full snapshot now has 6 objects in 512 bytes, and README.md says that a small one takes about 8 calls of `save`.
- What it did: 886 of the 1,328 calls in the next 24 hours ended as `:not_made`, and no `save` failed. Those 512 bytes took about 49 s to save, over and over, so an outage could lose about a minute of work. After 1,000,000 messages, 498 s went by between snapshots.
- A host that saves once a second missed 39 of 55 doses after just 3,000 messages, and none without them. One that waits for `idle_time` missed none.
- A boot cured it if every queue was empty. With one later message waiting in another queue, it was just as bad after the boot.

**2. A power cut in the very first boot on a file can stop every later boot.**
- Input: a FakeDisk with `garbles_torn_writes = true`, as in file_storage.tests, and `power_loss_after = 5`. Open a new file as a `FileStorage` of 64 sectors, and boot, which fails as the file first grows. Then call `Disk.restart(2)`, open the file again and boot. It's the same for 9 of the first 30 seeds.
- Right answer: the tasks are set up afresh. NOTES.md says so "if the power fails before the very first [snapshot] is complete", and storage.stet allows a write that wasn't flushed to be garbled.
- What it did: that boot and the next fail with `:not_recognized`, "the storage holds something else", though only the kernel has written to the file. It boots again after `erase`. Without garbling, no cut did this.

**3. A completed snapshot can leave out a new field, so a later release changes the tasks' state.**
- Input: three releases, with `type Mode = day | night`. The first saves 40 tasks of `{ n: Int }`. The second adds `mode: Mode = :day`, boots and calls `save_now`, so every task has `:day` at that snapshot. The third changes the default to `:night`, for new tasks, and boots.
- Right answer: the tasks still have `:day`, by rule 1. If the field is a Bool, they do keep their value.
- What it did: they have `:night`, with no warning. If the third release drops the default instead, the boot fails with `:unreadable`.
- `stet doc SCHEMAS` says that `stet check` refuses both changes in a program that has run `stet accept`. Mine hadn't.

### For the owner
These may be deliberate, but they could hurt. I saw each one, and the worst are first.
1. **Each setting of the clock makes every timer late by the time since the last `run`.** README.md only says that `clock_was_set` doesn't move the kernel's clock. My host waits for `idle_time`, and when a setting is due, it gives the right time and then calls `run`. With a setting each minute, a timer of 8 hours fired 488 s late. With one each hour, and both options at 10 minutes to spare the flash, it was 90 minutes late. With one each second, as from a GPS receiver, it hadn't fired after 24 hours, and there had been just one snapshot.
2. **If the file is gone when it's opened again, a snapshot is reported as safe but can't be booted.** README.md says that when the disk fails, you "open the file again and keep the same kernel". I saved a task of 20,000 bytes, failed a heartbeat's sync, and removed the file, as if the card had been swapped. `save_now` then succeeded on the new file, and the next boot failed with `:damaged`.
3. **Enlarging full storage may not get it saving again.** A log of 31 sectors is in the second half of 64, and the tasks grow to need 35. With 80 or 96 sectors, each try still fails with "the snapshot doesn't fit in half of the storage", though it would. With 100 it works. NOTES.md gives this, but README.md only says that it has to fit in half.
4. **Whether a release may drop an unused case depends on the log.** The one task that had that case has exited, and two snapshots have completed since. With one other task, the release boots. With 100, it fails with `:unreadable`.
