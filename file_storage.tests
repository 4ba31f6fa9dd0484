import sim
import system { FakeDisk }
import ./core/layout { root_copies }
import ./core/root { Root }
import ./outlive { Event, Kernel, Next, System, TaskId }
import ./tests/scripts { Actor, at, boot, notes, step }

with Fs, Disk, FileInfo, FileControl = FakeDisk.new()

fn open() -> FileStorage { FileStorage.new(io.open_to_write("tasks"), sectors: 8) }

test "a snapshot that was reported survives a failing disk and a loss of power" {
  var kernel = with Storage = open() { boot(0s) }
  task = kernel.spawn(Actor { script: [:again, :sleep] })
  with Storage = open() { kernel.save_now() }
  kernel.run(at(0s), step)

  is_saved = simulate(() => {
    with Storage = (open() catch _ { return false }) {
      kernel.save_now() catch _ { return false }
    }

    true
  })

  Disk.restart(Sim.below(9))
  found = with Storage = open() { notes(boot(1h), task) }
  expect found == "started, resumed" or (found == "" and not is_saved)
}

test "a file that holds something else is left alone" {
  io.save("tasks", "Call the dentist")
  with Storage = open() { expect boot(0s) fails :not_recognized }
  expect io.read_text("tasks") == "Call the dentist"
}

test "a snapshot is safe even if the disk failed when the file first grew to hold one" {
  var kernel = with Storage = open() { boot(0s) }
  _ = kernel.spawn(Actor { script: [] })
  with Storage = open() {
    Disk.failing_syncs = 1
    expect kernel.save_now() fails :storage_failed
  }

  kernel = with Storage = open() { boot(0s) }
  task = kernel.spawn(Actor { script: [] })
  with Storage = open() { kernel.save_now() }
  Disk.restart(0)
  with Storage = open() { expect boot(1h).memory(task) is not none }
}

test "however the disk failed before, what's reported once the file is opened again is safe" {
  simulate(() => {
    for _ in 0..2 {
      {
        with Storage = open() {
          var kernel = boot(0s)
          for _ in 0..3 { kernel.save_now() }
        }
      } catch _ {}
    }
  })

  // These snapshots take more sectors than those did, so they reach any that were skipped.
  var kernel = with Storage = open() { boot(0s) }
  task = kernel.spawn(Actor { script: [:again, :again, :again], notes: ["x".repeat(2 * 4096)] })
  for _ in 0..each(1, 2) {
    kernel.run(at(0s), step, max_steps: 1)
    with Storage = open() { kernel.save_now() }
  }

  Disk.restart(Sim.below(9))
  with Storage = open() { expect notes(boot(1h), task) == notes(kernel, task) }
}

test "however the disk failed, the same kernel can carry on once the file is opened again" {
  var kernel = with Storage = open() { boot(0s) }
  task = kernel.spawn(Actor { script: [:again, :sleep] })
  simulate(() => {
    with Storage = (open() catch _ { return }) {
      { _ = kernel.save_now() } catch _ {}
    }
  })

  kernel.run(at(0s), step)
  with Storage = open() { kernel.save_now() }
  Disk.restart(Sim.below(9))
  with Storage = open() { expect notes(boot(1h), task) == "started, resumed" }
}

fn open_large() -> FileStorage {
  FileStorage.new(io.open_to_write("tasks"), sectors: 4 * growth)
}

test "a sync can fail as the file grows to its second half, and the zeros in a snapshot are kept" {
  memory = List.filled(3 * sector_size, u8(0))
  var kernel = with Storage = open_large() {
    Kernel<List<u8>, Int>.boot(at(0s), (edit _) => {})
  }

  with Storage = open_large() {
    for _ in 0..2 { kernel.save_now() }
    Disk.failing_syncs = 1
    expect kernel.save_now() fails :storage_failed
  }

  task = kernel.spawn(memory)
  with Storage = open_large() { kernel.save_now() }
  for _ in 0..2 {
    Disk.restart(0)
    kernel = with Storage = open_large() {
      Kernel<List<u8>, Int>.boot(at(0s), (edit _) => {})
    }

    expect kernel.memory(task) == memory
  }
}

// A kernel whose tasks only hold bytes.
type Holder = Kernel<List<u8>, Int>

fn open_with(sectors: Sectors) -> FileStorage {
  FileStorage.new(io.open_to_write("tasks"), sectors)
}

fn boot_holder() -> Holder {
  Holder.boot(at(0s), (edit _) => {})
}

// Saves `memory` so many times in a new file, and expects two boots in a row to find it.
fn expect_to_outlive_two_boots(sectors: Sectors, memory: List<u8>, snapshots: Int) {
  task = with Storage = open_with(sectors) {
    var kernel = boot_holder()
    spawned = kernel.spawn(memory)
    for _ in 0..snapshots { kernel.save_now() }
    spawned
  }

  for _ in 0..2 {
    kernel = with Storage = open_with(sectors) { boot_holder() }
    expect kernel.last_snapshot() == snapshots and kernel.memory(task) == memory
  }
}

test "opening the file again keeps a snapshot whose last sector starts with zeros" {
  expect_to_outlive_two_boots(sectors: 64, List.filled(6000, u8(0)) + [7], snapshots: 1)
}

test "a snapshot that's larger than one growth of the file is kept as the file grows" {
  expect_to_outlive_two_boots(sectors: 4096, List.filled(2_097_152, u8(7)), snapshots: 2)
}

// Measures what a boot or a call of `save` does to the file.
type Meter { writes: Size, storage_writes: Size }

fn Meter.start() -> Meter {
  Meter { writes: Disk.write_at.calls.size, storage_writes: Storage.write.calls.size }
}

// How many bytes have been written, besides a snapshot's own.
fn Meter.written(self) -> Int {
  own = Storage.write.calls[@storage_writes..].sum(write => {
    is_snapshot = write.args.sector >= root_copies and write.result is not some(:not_ready)
    if is_snapshot { write.args.bytes.size } else { 0 }
  })

  Disk.write_at.calls[@writes..].sum(write => write.args.data.size) - own
}

const limit = 2 << 20

// A host whose one task counts its steps.
type Counter {
  kernel: Kernel<Int, Int>,
  task: TaskId,
  time: Duration = 0s,
  // The count that each snapshot captured, by its number.
  captured: Map<Int, Int> = Map(),
}

fn count_steps(edit steps: Int, _event: Event<Int>, edit _system: System<Int>) -> Next<Int> {
  steps += 1
  :again
}

fn boot_counter() -> Kernel<Int, Int> {
  meter = Meter.start()
  kernel = Kernel<Int, Int>.boot(at(0s), (edit _) => {})
  expect meter.written() <= limit
  kernel
}

fn Counter.start() -> Counter {
  var kernel = boot_counter()
  task = kernel.spawn(0)
  Counter { kernel, task }
}

fn Counter.count(self) -> Int { @kernel.memory(@task) else panic("the task was lost") }

// Runs one step and calls `save`, 100 ms after the last time.
fn Counter.tick(edit self) {
  @time += 100ms
  @kernel.run(at(@time), count_steps, max_steps: 1)
  (meter, started) = (Meter.start(), Storage.write.calls.size + Storage.flush.calls.size)
  report = @kernel.save()
  expect meter.written() <= limit

  // A snapshot of one slice keeps the storage at work from its capture until its report.
  if report is none and Storage.write.calls.size + Storage.flush.calls.size == started {
    @captured[@kernel.last_snapshot() + 1] = @count()
  }
}

fn Counter.tick_until(edit self, snapshot: Int) {
  while @kernel.last_snapshot() < snapshot { @tick() }
}

// Boots, and expects to carry on from that snapshot.
fn Counter.reboot(edit self, snapshot: Int) {
  @kernel = boot_counter()
  @time = 0s
  expect @kernel.last_snapshot() == snapshot and @count() == @captured.get(snapshot)
}

test "the file never grows beyond the sectors that it was given" {
  with Storage = open_with(sectors: 8) {
    var counter = Counter.start()
    while counter.kernel.last_snapshot() < 6 {
      counter.tick()
      expect io.open("tasks").size() <= 32_768
    }
  }
}

test "no boot or call of save writes more than 2 MiB as the file grows" {
  sectors: Sectors = each(4096, 16_384)
  var counter = with Storage = open_with(sectors) {
    var started = Counter.start()
    started.tick_until(snapshot: 6)
    started
  }

  with Storage = open_with(sectors) { counter.reboot(snapshot: 6) }
}

// The third snapshot is the first to go in the second half of the file.
fn has_root_for_second_half() -> Bool {
  [0, 1].any(index => {
    sector = io.open("tasks").read_exact(index * sector_size, sector_size) else panic("no root")
    Root.decode(sector)?.log is some(log) and log.extent.start > root_copies
  })
}

test "wherever the power is cut as the file grows, the next boot carries on within the limit" {
  most_calls = 120
  calls = each(1..=most_calls)
  var counter = with Storage = open_with(sectors: 4096) {
    var started = Counter.start()
    started.tick_until(snapshot: 2)
    for _ in 0..calls {
      if started.kernel.last_snapshot() == 2 { started.tick() }
    }

    started
  }

  if calls == most_calls { expect counter.kernel.last_snapshot() == 3 }
  Disk.restart(calls % 3)
  snapshot = if has_root_for_second_half() { 3 } else { 2 }
  expect snapshot >= counter.kernel.last_snapshot()
  with Storage = open_with(sectors: 4096) {
    counter.reboot(snapshot)
    counter.tick_until(snapshot + 3)
    counter.reboot(snapshot + 3)
  }
}
