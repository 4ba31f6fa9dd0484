// A file grows to its second half, a little in each call of `save`.

import outlive { Event, Kernel, Next, System, TaskId }
import system { FakeDisk }
import ../core/layout { root_copies }
import ../storage { Sectors, Storage }
import ./files { file_size, named_logs, open }
import ./meter { Meter }
import ./scripts { at }

with Fs, Disk, FileInfo, FileControl = FakeDisk.new()

// A host whose one task counts its steps.
type Counter {
  kernel: Kernel<Int, Int>,
  task: TaskId,
  time: Duration = 0s,
  // The count that each snapshot captured, by its number.
  captured: Map<Int, Int> = Map(),
}

fn count_steps(edit steps: Int, _event: Event<Int>, edit _system: System<Int>) -> Next<Int> {
  steps += 1
  :again
}

fn boot_counter() -> Kernel<Int, Int> {
  meter = Meter.start()
  kernel = Kernel<Int, Int>.boot(at(0s), (edit _) => {})
  meter.expect_little_work()
  kernel
}

fn Counter.start() -> Counter {
  var kernel = boot_counter()
  task = kernel.spawn(0)
  Counter { kernel, task }
}

fn Counter.count(self) -> Int { @kernel.memory(@task) else panic("the task was lost") }

// Runs one step and calls `save`, 100 ms after the last time.
fn Counter.tick(edit self) {
  @time += 100ms
  @kernel.run(at(@time), count_steps, max_steps: 1)
  (meter, started) = (Meter.start(), Storage.write.calls.size + Storage.flush.calls.size)
  report = @kernel.save()
  meter.expect_little_work()

  // A snapshot of one slice keeps the storage at work from its capture until its report.
  if report is none and Storage.write.calls.size + Storage.flush.calls.size == started {
    @captured[@kernel.last_snapshot() + 1] = @count()
  }
}

fn Counter.tick_until(edit self, snapshot: Int) {
  while @kernel.last_snapshot() < snapshot { @tick() }
}

// Boots, and expects to carry on from that snapshot.
fn Counter.reboot(edit self, snapshot: Int) {
  @kernel = boot_counter()
  @time = 0s
  expect @kernel.last_snapshot() == snapshot and @count() == @captured.get(snapshot)
}

test "the file never grows beyond the sectors that it was given" {
  with Storage = open(sectors: 8) {
    var counter = Counter.start()
    while counter.kernel.last_snapshot() < 6 {
      counter.tick()
      expect file_size() <= 32_768
    }
  }
}

test "no boot or call of save writes more than 2 MiB as the file grows" {
  sectors: Sectors = each(4096, 16_384)
  var counter = with Storage = open(sectors) {
    var started = Counter.start()
    started.tick_until(snapshot: 6)
    started
  }

  with Storage = open(sectors) { counter.reboot(snapshot: 6) }
}

test "wherever the power is cut as the file grows, the next boot carries on within the limit" {
  most_calls = 120
  calls = each(1..=most_calls)
  var counter = with Storage = open(sectors: 4096) {
    var started = Counter.start()
    started.tick_until(snapshot: 2)
    for _ in 0..calls {
      if started.kernel.last_snapshot() == 2 { started.tick() }
    }

    started
  }

  if calls == most_calls { expect counter.kernel.last_snapshot() == 3 }
  Disk.restart(calls % 3)

  // The third snapshot is the first to go in the second half of the file.
  snapshot = if named_logs().any(log => log.start > root_copies) { 3 } else { 2 }
  expect snapshot >= counter.kernel.last_snapshot()
  with Storage = open(sectors: 4096) {
    counter.reboot(snapshot)
    counter.tick_until(snapshot + 3)
    counter.reboot(snapshot + 3)
  }
}

test "heartbeats go on while the file grows, so the work that was lost is still known" {
  with Storage = open(sectors: 32_768) {
    var counter = Counter.start()
    counter.tick_until(snapshot: 2)
    while counter.time < 25s { counter.tick() }
    steps = counter.count()
    counter.reboot(snapshot: 2)
    expect counter.count() + (counter.kernel.recovery?.lost.steps else 0) >= steps - 10
  }
}

test "a small file can be opened again for every call of save" {
  sectors: Sectors = 504  // Its second half starts within one growth, of 256 sectors.
  var counter = with Storage = open(sectors) { Counter.start() }
  for _ in 0..550 {
    with Storage = open(sectors) { counter.tick() }
  }

  with Storage = open(sectors) { counter.reboot(snapshot: 6) }
}
