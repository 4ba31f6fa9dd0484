// What a snapshot holds, and how a kernel is rebuilt from a log of them.
//
// A snapshot is a run of batches, and the last has a summary.

import bytes { Anywhere, Bytes }
import ../system_calls { System }
import ./batch { Batch, Summary, decode_at }
import ./scheduler { Letter, Queue, Scheduler, Task }
import ./table { Copying, Entry, Table }
import ./timers { Timer }
import ./totals { Totals }

// Everything that a snapshot captures.
pub data World<Memory: Owned + Copy, Message: Owned + Copy> {
  memories: Table<Memory>,
  system: System<Message>,
}

pub fn World.new(boot: Int, now: Moment) -> World<Memory, Message> {
  World { memories: Table.new(), system: System { scheduler: Scheduler.new(boot, now) } }
}

pub fn World.totals(self) -> Totals { @system.scheduler.totals }

// No task runs between these calls, so they all see the same instant.
pub fn World.freeze(edit self, is_full: Bool) {
  @memories.freeze(is_full)
  @system.scheduler.tasks.freeze(is_full)
  @system.scheduler.queues.freeze(is_full)
  @system.scheduler.letters.freeze(is_full)
  @system.scheduler.timers.table.freeze(is_full)
}

pub fn World.thaw(edit self) {
  @memories.thaw()
  @system.scheduler.tasks.thaw()
  @system.scheduler.queues.thaw()
  @system.scheduler.letters.thaw()
  @system.scheduler.timers.table.thaw()
}

pub fn World.copying(self) -> Copying {
  scheduler = @system.scheduler
  parts = [
    @memories.copying,
    scheduler.tasks.copying,
    scheduler.queues.copying,
    scheduler.letters.copying,
    scheduler.timers.table.copying,
  ]

  Copying {
    count: parts.sum(part => part.count),
    longest: parts.map(part => part.longest).max() else 0s,
  }
}

// Reads out up to `limit` frozen objects. The batch that has the last of them gets the summary.
pub fn World.next_batch(edit self, limit: Size, summary: Summary) -> Batch<Memory, Message> {
  var budget = limit
  memories = read_some(edit @memories, edit budget)
  tasks = read_some(edit @system.scheduler.tasks, edit budget)
  queues = read_some(edit @system.scheduler.queues, edit budget)
  letters = read_some(edit @system.scheduler.letters, edit budget)
  timers = read_some(edit @system.scheduler.timers.table, edit budget)

  // Some of the budget is left only if every table ran out.
  Batch {
    memories,
    tasks,
    queues,
    letters,
    timers,
    summary: if budget > 0 { summary } else { none },
  }
}

fn read_some<T: Owned + Copy>(edit table: Table<T>, edit budget: Size) -> List<Entry<T>> {
  var entries = List<Entry<T>>()
  while budget > 0 and table.is_frozen() {
    budget -= 1
    if table.read_out() is some(entry) { entries.push(entry) }
  }

  entries
}

// Returns the world as it was at the last snapshot in a log, with that snapshot's summary. Returns
// none if the log can't be read as these types.
pub fn restore<Memory: Owned + Copy + Bytes<Anywhere>, Message: Owned + Copy + Bytes<Anywhere>>(
  log: [u8],
  sector_size: Int,
  boot: Int,
) -> (World<Memory, Message>, Summary)? {
  var memories = List<Memory?>(), tasks = List<Task<Message>?>(), queues = List<Queue?>()
  var letters = List<Letter<Message>?>(), timers = List<Timer<Message>?>()
  var at = 0, last: Summary? = none
  while at < log.size {
    batch = try decode_at<Memory, Message>(log, edit at, sector_size)
    apply(edit memories, take batch.memories)
    apply(edit tasks, take batch.tasks)
    apply(edit queues, take batch.queues)
    apply(edit letters, take batch.letters)
    apply(edit timers, take batch.timers)
    last = batch.summary
  }

  summary = try last
  scheduler = Scheduler.restore(boot, summary.totals, tasks, queues, letters, timers)
  (World { memories: Table.restore(memories), system: System { scheduler } }, summary)
}

fn apply<T: Owned + Copy>(edit values: List<T?>, take entries: List<Entry<T>>) {
  for Entry { slot, value } in take entries {
    if slot >= values.size { values.grow_to(Int(slot) + 1, none) }
    values[slot] = value
  }
}
