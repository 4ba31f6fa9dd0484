# Reviews

## 2027-01-09, of b2cd343
No task state, message or reported snapshot was lost in anything that I tried. There are three smaller bugs.

**What I tried**
- Flat clocks: boots in a row, a power cut after each of the first 13 calls of `save` that follow a count, and timers of 1 µs and of forever.
- 1,500 random runs of eight boots each, with flat clocks, failing storage and once-only calls, checked against true time. No timer fired early. They left out the first two cases under "For the owner".
- 1,000,000 timers with one deadline, and as many messages and queues, through a late count and two boots. They kept their order, and took 2.5 s.
- README.md's first example, as another project, on a real file: killed, started twice, and with its file cut short, linked, replaced or holding something else.
- About 30 odd values and changes of type, such as NaN, an optional memory and 20 MB of zeros.

### Bugs
Times are as in TICKET.md's cases.

**1. A second flat boot can report an outage of 800 s as 0 s.**
- Input: case 7, but the power is cut again after the saves at 4,200 s, and not at 4,220 s. So a flat boot runs for less than a second, as when the power flickers. There's another flat boot at 5,000 s, and the clock is set at 5,030 s.
- Right answer: the length is unknown, as in case 7. README.md says that a boot with a flat clock "reports the outage's length as unknown".
- What it did: `recovery.outage` is `0s`, at the boot and after the setting. So a host that checks the fridge after a long or unknown outage is told that there was none. The test "however many flat boots come in a row…" accepts either answer.

**2. An upgrade that's written as README.md says can be skipped without a word.**
- Input: the memory is `type Job = fridge(Fridge) | pager`, with `Job is Bytes`. One build saves `Fridge { wait: 5 }`, in minutes. The next follows "Changing your types": Fridge gets `version = 2`, an `upgrade` that multiplies by 60, and `is_saved = true` "in its `Bytes` line".
- Right answer: `wait` is 300, or else the boot is refused.
- What it did: it boots with `wait: 5`. If the new field is a Duration, as in README.md's own example, the boot fails with `:unreadable`. Both work if Job's line has `is_saved = true`, as NOTES.md says. But adding it there a build later upgrades a saved 300 again, to 18,000.
- This needs a program that hasn't run `stet accept`, which README.md doesn't mention. In one that has, `stet check` refuses the second build.

**3. A list whose items become optional doesn't boot.**
- Input: a field that was saved as a `List<Int>` of `[4, 5]`, and is now a `List<Int?>`. It's the same for a list of F64 or of records, but not of Text.
- Right answer: it boots with `[4, 5]`. NOTES.md says that "a value that's now optional" does, and gives no exception.
- What it did: the boot fails with `:unreadable`. Here too, `stet check` refuses the change if the old types were accepted.

### For the owner
README.md or NOTES.md gives each of these, but they could hurt. I saw each one, and the worst are first.
1. **A right clock after a flat boot counts 57 years.** In case 7 with a timer of 20 hours, and the clock right at 5,000 s, the outage is 1,800,004,980 s and the timer fires at once. So would a dose. NOTES.md has this as an open question.
2. **So does setting the clock, if the first boot was flat.** A first boot in 1970 starts a timer of 8 hours, and loses power at 20 s. After another flat boot the clock is set at 100 s, the outage is 1,800,000,080 s, and the timer fires. The last ticket brought this in, and its controller always boots flat.
3. **A count that comes out negative can cost the next outage too.** The clock is 60 s fast before an outage of 10 s, so no right setting in that boot counts it. Over an hour later the power fails for 3,600 s. That isn't counted either, though the clock had twice been set right, and a timer fires 3,610 s late. This follows from the ticket.
4. **A power cut just after the count loses it for good.** In case 2, with a cut within 7 calls of `save` after the setting, the timer fires at 10,800 s or later, and not at 7,200 s. After 3 to 7 calls, the next report has a length of 770 s, and no sign of the hour that was lost.
5. **No dose is given while a large file grows.** With 262,144 sectors and a `save` every 100 ms, no snapshot completed from 11 s to 84 s. A once-only call at 25 s, with a limit of 30 s, ended as `:not_made`.
6. **A late count leaves out a repeating timer that was overdue already.** One of 1 s, with the power off from 605 s to 4,200 s, is listed as expiring 3,600 times in the outage if the clock is right. If it's flat and set at once, the timer is only listed as expiring 5 times before the outage.
7. **A file that holds something else is written over if it starts with zeros.** I tried 32 KiB of them, which is how a CD image starts.
