import random
import sim
import system { FakeDisk }
import ./core/layout { Extent }
import ./core/root { Root }
import ./outlive { BootError, Event, Kernel, Next, System, TaskId }
import ./tests/scripts { Actor, at, boot, notes, step }

with Fs, Disk, FileInfo, FileControl = FakeDisk.new()

fn open() -> FileStorage { FileStorage.new(io.open_to_write("tasks"), sectors: 8) }

test "a snapshot that was reported survives a failing disk and a loss of power" {
  var kernel = with Storage = open() { boot(0s) }
  task = kernel.spawn(Actor { script: [:again, :sleep] })
  with Storage = open() { kernel.save_now() }
  kernel.run(at(0s), step)

  is_saved = simulate(() => {
    with Storage = (open() catch _ { return false }) {
      kernel.save_now() catch _ { return false }
    }

    true
  })

  Disk.restart(Sim.below(9))
  found = with Storage = open() { notes(boot(1h), task) }
  expect found == "started, resumed" or (found == "" and not is_saved)
}

test "a file that holds something else is left alone" {
  io.save("tasks", "Call the dentist")
  with Storage = open() { expect boot(0s) fails :not_recognized }
  expect io.read_text("tasks") == "Call the dentist"
}

test "a file that holds something else can be used once it has been erased" {
  io.save("tasks", "Call the dentist")
  task = with Storage = open_with(sectors: 64) {
    expect Kernel<Int, Int>.boot(at(0s), (edit _) => {}) fails :not_recognized
    outlive.erase()
    var kernel = Kernel<Int, Int>.boot(at(0s), (edit _) => {})
    expect kernel.recovery is none
    spawned = kernel.spawn(7)
    kernel.save_now()
    spawned
  }

  kernel = with Storage = open_with(sectors: 64) {
    Kernel<Int, Int>.boot(at(0s), (edit _) => {})
  }

  expect kernel.recovery?.snapshot == 1 and kernel.memory(task) == 7
}

test "a file that holds something else is written over if it starts with three sectors of zeros" {
  contents = concat([[u8(0); 3 * sector_size], "Call the dentist"])
  io.save("tasks", contents)
  with Storage = open_with(sectors: 64) { expect boot(0s).recovery is none }
  expect io.read("tasks") != contents
}

test "wherever the power is cut in the very first boot, the next one sets the tasks up afresh" {
  Disk.garbles_torn_writes = true
  Disk.power_loss_after = each(0..=16)
  {
    with Storage = open_with(sectors: 64) { _ = boot(0s) }
  } catch _ {}

  Disk.restart(each(0..30))
  var set_ups = 0
  kernel = with Storage = open_with(sectors: 64) {
    Holder.boot(at(0s), (edit _) => { set_ups += 1 })
  }

  expect set_ups == 1 and kernel.recovery is none
}

test "so it does if a sync failed in the first boot, and the power is cut in the second" {
  Disk.garbles_torn_writes = true
  with Storage = open() {
    Disk.syncs_before_failure = each(0..=6)
    expect boot(0s) fails :storage_failed
    Disk.syncs_before_failure = none
  }

  with Storage = open() {
    Disk.power_loss_after = each(0..8)
    { _ = boot(0s) } catch _ {}
  }

  Disk.restart(each(0..30))
  with Storage = open() { expect boot(0s).recovery is none }
}

test "a snapshot is safe even if the disk failed when the file first grew to hold one" {
  var kernel = with Storage = open() { boot(0s) }
  _ = kernel.spawn(Actor { script: [] })
  with Storage = open() {
    Disk.failing_syncs = 1
    expect kernel.save_now() fails :storage_failed
  }

  kernel = with Storage = open() { boot(0s) }
  task = kernel.spawn(Actor { script: [] })
  with Storage = open() { kernel.save_now() }
  Disk.restart(0)
  with Storage = open() { expect boot(1h).memory(task) is not none }
}

test "however the disk failed before, what's reported once the file is opened again is safe" {
  simulate(() => {
    for _ in 0..2 {
      {
        with Storage = open() {
          var kernel = boot(0s)
          for _ in 0..3 { kernel.save_now() }
        }
      } catch _ {}
    }
  })

  // These snapshots take more sectors than those did, so they reach any that were skipped.
  var kernel = with Storage = open() { boot(0s) }
  task = kernel.spawn(Actor { script: [:again, :again, :again], notes: ["x".repeat(2 * 4096)] })
  for _ in 0..each(1, 2) {
    kernel.run(at(0s), step, max_steps: 1)
    with Storage = open() { kernel.save_now() }
  }

  Disk.restart(Sim.below(9))
  with Storage = open() { expect notes(boot(1h), task) == notes(kernel, task) }
}

test "however the disk failed, the same kernel can carry on once the file is opened again" {
  var kernel = with Storage = open() { boot(0s) }
  task = kernel.spawn(Actor { script: [:again, :sleep] })
  simulate(() => {
    with Storage = (open() catch _ { return }) {
      { _ = kernel.save_now() } catch _ {}
    }
  })

  kernel.run(at(0s), step)
  with Storage = open() { kernel.save_now() }
  Disk.restart(Sim.below(9))
  with Storage = open() { expect notes(boot(1h), task) == "started, resumed" }
}

fn open_large() -> FileStorage {
  FileStorage.new(io.open_to_write("tasks"), sectors: 4 * growth)
}

test "a sync can fail as the file grows to its second half, and the zeros in a snapshot are kept" {
  memory = List.filled(3 * sector_size, u8(0))
  var kernel = with Storage = open_large() {
    Kernel<List<u8>, Int>.boot(at(0s), (edit _) => {})
  }

  with Storage = open_large() {
    for _ in 0..2 { kernel.save_now() }
    Disk.failing_syncs = 1
    expect kernel.save_now() fails :storage_failed
  }

  task = kernel.spawn(memory)
  with Storage = open_large() { kernel.save_now() }
  for _ in 0..2 {
    Disk.restart(0)
    kernel = with Storage = open_large() {
      Kernel<List<u8>, Int>.boot(at(0s), (edit _) => {})
    }

    expect kernel.memory(task) == memory
  }
}

// A kernel whose tasks only hold bytes.
type Holder = Kernel<List<u8>, Int>

fn open_with(sectors: Sectors) -> FileStorage {
  FileStorage.new(io.open_to_write("tasks"), sectors)
}

fn boot_holder() -> Holder {
  Holder.boot(at(0s), (edit _) => {})
}

// Saves `memory` so many times in a new file, and expects two boots in a row to find it. The file
// is only cut or grown for a snapshot, so it then saves another, and boots once more.
fn expect_to_outlive_two_boots(sectors: Sectors, memory: List<u8>, snapshots: Int) {
  task = with Storage = open_with(sectors) {
    var kernel = boot_holder()
    spawned = kernel.spawn(memory)
    for _ in 0..snapshots { kernel.save_now() }
    spawned
  }

  for _ in 0..2 {
    kernel = with Storage = open_with(sectors) { boot_holder() }
    expect kernel.last_snapshot() == snapshots and kernel.memory(task) == memory
  }

  with Storage = open_with(sectors) {
    var kernel = boot_holder()
    kernel.save_now()
    expect boot_holder().memory(task) == memory
  }
}

test "opening the file again keeps a snapshot whose last sector starts with zeros" {
  expect_to_outlive_two_boots(sectors: 64, List.filled(6000, u8(0)) + [7], snapshots: 1)
}

test "a snapshot that's larger than one growth of the file is kept as the file grows" {
  expect_to_outlive_two_boots(sectors: 4096, List.filled(2_097_152, u8(7)), snapshots: 2)
}

test "a write that's garbled as the file grows doesn't harm a snapshot that ends with zeros" {
  Disk.garbles_torn_writes = true
  memory = List.filled(3 * sector_size, u8(0))
  var kernel = with Storage = open_with(sectors: 64) { boot_holder() }
  task = kernel.spawn(memory)
  with Storage = open_with(sectors: 64) { kernel.save_now() }
  with Storage = open_with(sectors: 64) {
    Disk.power_loss_after = each(1..=3)
    expect kernel.save_now() fails :storage_failed
  }

  Disk.restart(each(0..9))
  with Storage = open_with(sectors: 64) { expect boot_holder().memory(task) == memory }
}

test "after a heartbeat's sync fails, a snapshot is safe even if the file comes back empty" {
  memory = List.filled(20_000, u8(7))
  var kernel = with Storage = open_with(sectors: 64) { boot_holder() }
  task = kernel.spawn(memory)
  with Storage = open_with(sectors: 64) {
    kernel.save_now()
    kernel.run(at(1s), (edit _, _, edit _) => :sleep, max_steps: 0)
    expect kernel.save() is none
    Disk.failing_syncs = 1
    expect kernel.save() fails :storage_failed
  }

  io.remove("tasks")
  with Storage = open_with(sectors: 64) { kernel.save_now() }
  Disk.restart(0)
  with Storage = open_with(sectors: 64) { expect boot_holder().memory(task) == memory }
}

test "whichever sync of a snapshot fails, the first that's reported in an empty file is safe" {
  memory = List.filled(20_000, u8(7))
  var storage = open_with(sectors: 64)
  var kernel = with Storage = edit storage { boot_holder() }
  task = kernel.spawn(memory)
  with Storage = edit storage {
    kernel.save_now()

    // A snapshot syncs its draft, and then each root.
    Disk.syncs_before_failure = each(0..3)
    expect kernel.save_now() fails :storage_failed
    Disk.syncs_before_failure = none
  }

  io.remove("tasks")
  with Storage = open_with(sectors: 64) {
    kernel.request_snapshot()
    while kernel.save() is none {}
  }

  Disk.restart(0)
  with Storage = open_with(sectors: 64) { expect boot_holder().memory(task) == memory }
}

// An earlier release saved a task of 8,192 zeros in 16 sectors, and cut them off at its next boot.
const ends_with_zeros: [u8] = embed "tests/golden/ends_with_zeros.bin"

test "a file from an earlier release boots and grows, with or without the zeros at its end" {
  io.save("tasks", ends_with_zeros)
  if each(false, true) { io.open_to_write("tasks").resize(16 * sector_size) }
  for snapshot in 1..=4 {
    with Storage = open_with(sectors: 16) {
      var kernel = boot_holder(), found = List<List<u8>>()
      kernel.run(at(0s), (edit memory, _, edit _) => {
        found.push(memory)
        :again
      }, max_steps: 1)

      expect kernel.last_snapshot() == snapshot and found == [List.filled(8192, u8(0))]
      kernel.save_now()
    }

    Disk.restart(0)
  }
}

// Where the file's roots say that the completed snapshots are. It's empty while the power is off.
fn named_logs() -> List<Extent> {
  [0, 1].filter_map(index => {
    sector = io.open("tasks").read_exact(index * sector_size, sector_size) catch _ { none }
    Root.decode(try sector)?.log?.extent
  })
}

// Measures what a boot or a call of `save` does to the file.
type Meter {
  writes: Size,
  storage_writes: Size,
  reads: Size,
  storage_reads: Size,
  resizes: Size,
  size: Size,
}

// Looking in the fake copies the whole file, so that's left for when the power is off.
fn file_size() -> Size {
  io.open("tasks").size() catch _ { Fs.files["tasks"].size }
}

fn Meter.start() -> Meter {
  Meter {
    writes: Disk.write_at.calls.size,
    storage_writes: Storage.write.calls.size,
    reads: Disk.read_at_yielding.calls.size,
    storage_reads: Storage.read.calls.size,
    resizes: Disk.resize.calls.size,
    size: file_size(),
  }
}

// How many bytes have been written, besides a snapshot's own. Slicing a list of calls would copy
// all of it, which is too slow.
fn Meter.written(self) -> Int {
  var total = 0
  for index in @writes..Disk.write_at.calls.size {
    total += Disk.write_at.calls[index].args.data.size
  }

  for index in @storage_writes..Storage.write.calls.size {
    write = Storage.write.calls[index]
    if write.args.sector >= root_copies and write.result is not some(:not_ready) {
      total -= write.args.bytes.size
    }
  }

  total
}

// How many bytes have been read, besides those that the kernel asked for. The others are read a
// sector at a time, and there are too many to look at each.
fn Meter.read(self) -> Int {
  asked_for = Storage.read.calls.size - @storage_reads
  (Disk.read_at_yielding.calls.size - @reads - asked_for) * sector_size
}

// Reading the file and cutting it take time too, so they have the same limit as writing.
fn Meter.expect_little_work(self) {
  expect @written() <= limit and @read() <= limit and @size - file_size() <= limit
}

const limit = 2 << 20

// A write can be garbled, so even zeros that would read the same mustn't be written again.
fn Meter.expect_untouched(self, log: Extent) {
  (start, end) = (log.start * sector_size, log.end * sector_size)
  for index in @resizes..Disk.resize.calls.size { expect Disk.resize.calls[index].args.size >= end }
  for index in @writes..Disk.write_at.calls.size {
    write = Disk.write_at.calls[index].args
    expect write.at + write.data.size <= start or end <= write.at
  }
}

// A host whose one task counts its steps.
type Counter {
  kernel: Kernel<Int, Int>,
  task: TaskId,
  time: Duration = 0s,
  // The count that each snapshot captured, by its number.
  captured: Map<Int, Int> = Map(),
}

fn count_steps(edit steps: Int, _event: Event<Int>, edit _system: System<Int>) -> Next<Int> {
  steps += 1
  :again
}

fn boot_counter() -> Kernel<Int, Int> {
  meter = Meter.start()
  kernel = Kernel<Int, Int>.boot(at(0s), (edit _) => {})
  meter.expect_little_work()
  kernel
}

fn Counter.start() -> Counter {
  var kernel = boot_counter()
  task = kernel.spawn(0)
  Counter { kernel, task }
}

fn Counter.count(self) -> Int { @kernel.memory(@task) else panic("the task was lost") }

// Runs one step and calls `save`, 100 ms after the last time.
fn Counter.tick(edit self) {
  @time += 100ms
  @kernel.run(at(@time), count_steps, max_steps: 1)
  (meter, started) = (Meter.start(), Storage.write.calls.size + Storage.flush.calls.size)
  report = @kernel.save()
  meter.expect_little_work()

  // A snapshot of one slice keeps the storage at work from its capture until its report.
  if report is none and Storage.write.calls.size + Storage.flush.calls.size == started {
    @captured[@kernel.last_snapshot() + 1] = @count()
  }
}

fn Counter.tick_until(edit self, snapshot: Int) {
  while @kernel.last_snapshot() < snapshot { @tick() }
}

// Boots, and expects to carry on from that snapshot.
fn Counter.reboot(edit self, snapshot: Int) {
  @kernel = boot_counter()
  @time = 0s
  expect @kernel.last_snapshot() == snapshot and @count() == @captured.get(snapshot)
}

test "the file never grows beyond the sectors that it was given" {
  with Storage = open_with(sectors: 8) {
    var counter = Counter.start()
    while counter.kernel.last_snapshot() < 6 {
      counter.tick()
      expect file_size() <= 32_768
    }
  }
}

test "no boot or call of save writes more than 2 MiB as the file grows" {
  sectors: Sectors = each(4096, 16_384)
  var counter = with Storage = open_with(sectors) {
    var started = Counter.start()
    started.tick_until(snapshot: 6)
    started
  }

  with Storage = open_with(sectors) { counter.reboot(snapshot: 6) }
}

test "wherever the power is cut as the file grows, the next boot carries on within the limit" {
  most_calls = 120
  calls = each(1..=most_calls)
  var counter = with Storage = open_with(sectors: 4096) {
    var started = Counter.start()
    started.tick_until(snapshot: 2)
    for _ in 0..calls {
      if started.kernel.last_snapshot() == 2 { started.tick() }
    }

    started
  }

  if calls == most_calls { expect counter.kernel.last_snapshot() == 3 }
  Disk.restart(calls % 3)

  // The third snapshot is the first to go in the second half of the file.
  snapshot = if named_logs().any(log => log.start > root_copies) { 3 } else { 2 }
  expect snapshot >= counter.kernel.last_snapshot()
  with Storage = open_with(sectors: 4096) {
    counter.reboot(snapshot)
    counter.tick_until(snapshot + 3)
    counter.reboot(snapshot + 3)
  }
}

test "heartbeats go on while the file grows, so the work that was lost is still known" {
  with Storage = open_with(sectors: 32_768) {
    var counter = Counter.start()
    counter.tick_until(snapshot: 2)
    while counter.time < 25s { counter.tick() }
    steps = counter.count()
    counter.reboot(snapshot: 2)
    expect counter.count() + (counter.kernel.recovery?.lost.steps else 0) >= steps - 10
  }
}

test "a small file can be opened again for every call of save" {
  var counter = with Storage = open_with(sectors: 2 * growth - 8) { Counter.start() }
  for _ in 0..550 {
    with Storage = open_with(sectors: 2 * growth - 8) { counter.tick() }
  }

  with Storage = open_with(sectors: 2 * growth - 8) { counter.reboot(snapshot: 6) }
}

test "a write beyond the sectors that the file was given fails" {
  with Storage = open() { expect Storage.write(7, [u8(7); 2 * sector_size]) is :failed }
  expect file_size() == 0
}

test "a sector that can't be read can still be written" {
  with Storage = open() { _ = boot(0s) }
  Disk.read_at_yielding.answer_next(:failed(:other))
  with Storage = open() { expect Storage.write(0, [u8(7); sector_size]) is :started }
}

// A host whose one task is given new memory now and then, on a disk that keeps failing.
type Trial {
  rng: random.Rng,
  sectors: Sectors,
  storage: FileStorage,
  kernel: Holder,
  task: TaskId,
  time: Duration = 0s,
  // Each memory that the task has had, with the first snapshot that can hold it.
  memories: List<(Int, List<u8>)> = [(1, [])],
}

fn Trial.new(seed: Int) -> Trial {
  var rng = random.new(seed)
  Disk.garbles_torn_writes = true
  sectors: Sectors = [16, 64, 700, 1500][rng.below(4)]
  var storage = open_with(sectors)
  var kernel = with Storage = edit storage { boot_holder() }
  task = kernel.spawn([])
  with Storage = edit storage { kernel.save_now() }
  Trial { rng, sectors, storage, kernel, task }
}

// The memory may be larger than the limit, and its last sectors may be zeros or start with them.
fn Trial.change_memory(edit self, size: Size) {
  var memory = List.filled(size, u8(7 * @rng.below(2)))
  memory[@rng.below(size)] = 9
  @kernel.run(at(@time), (edit held, _, edit _) => {
    held = copy memory
    :again
  }, max_steps: 1)

  @memories.push((@kernel.request_snapshot(), memory))
}

// Calls `save` so many times, and returns false as soon as the storage fails.
fn Trial.save(edit self, calls: Int) -> Bool {
  for _ in 0..calls {
    @time += 100ms
    @kernel.run(at(@time), (edit _, _, edit _) => :again, max_steps: 0)
    (logs, meter) = (named_logs(), Meter.start())
    has_failed = with Storage = edit @storage {
      {
        _ = @kernel.save()
        false
      } catch error {
        error is :storage_failed
      }
    }

    meter.expect_little_work()
    for log in logs { meter.expect_untouched(log) }
    expect file_size() <= @sectors * sector_size
    if has_failed { return false }
  }

  true
}

fn end_faults() {
  Disk.failing_syncs = 0
  Disk.failing_changes = []
}

fn Trial.reopen(edit self) {
  end_faults()
  if @rng.below(4) == 0 { Disk.drop_cache() }
  @storage = open_with(@sectors)
}

fn Trial.reboot(edit self) {
  reported = @kernel.last_snapshot()
  @reopen()
  meter = Meter.start()
  @kernel = with Storage = edit @storage { boot_holder() }
  @time = 0s
  meter.expect_little_work()

  found = @kernel.last_snapshot()
  @memories.retain(((first, _)) => first <= found)
  expect found >= reported and @kernel.memory(@task) == @memories.last()?.1
}

// An earlier release added all of the zeros that it needed at once, and their sync could fail.
fn Trial.fail_to_grow_at_once(edit self) {
  @reopen()
  file = io.open_to_write("tasks")
  file.write_at(file_size(), List.filled(@sectors * sector_size - file_size(), u8(0)))
  Disk.failing_syncs = 1
  expect file.sync() fails
}

// The card is changed as soon as it has failed, and the host saves again before it does any more.
fn Trial.lose_file(edit self) {
  @change_memory(size: 1 + @rng.below(20_000))
  Disk.syncs_before_failure = @rng.below(5)
  has_failed = not @save(calls: 20)
  Disk.syncs_before_failure = none
  if not has_failed { return }
  end_faults()
  io.remove("tasks")
  @reopen()
  with Storage = edit @storage { @kernel.save_now() }
}

fn Trial.act(edit self) {
  match @rng.below(17) {
    0..=2 =>
      @change_memory(size: if @rng.below(24) == 0 { 2_200_000 } else { 1 + @rng.below(20_000) })
    3 => Disk.failing_syncs = 1
    4 => Disk.failing_changes = [@rng.below(4)]
    5 => @reopen()
    6 => @reboot()
    7 => {
      @fail_to_grow_at_once()
      @reboot()
    }
    8 | 9 => {
      Disk.power_loss_after = @rng.below(6)
      _ = @save(calls: 10)
      Disk.restart(@rng.below(9))
      @reboot()
    }
    10 => @lose_file()
    else => if not @save(calls: 1 + @rng.below(16)) { @reopen() }
  }
}

test "whatever befalls the file, no call does much to it, and what's reported is safe" (seed: u32) {
  var trial = Trial.new(seed)
  for _ in 0..50 { trial.act() }

  // Saving can always go on afterward.
  trial.reopen()
  with Storage = edit trial.storage {
    { _ = trial.kernel.save_now() } catch error { expect error is :no_room }
  }

  Disk.restart(0)
  trial.reboot()
}

// Tries to boot from the file, or to erase it, as the disk fails or the power does.
fn suffer_mishap(edit rng: random.Rng, sectors: Sectors) {
  (mishap, changes) = (rng.below(4), rng.below(16))
  match mishap {
    0 => Disk.syncs_before_failure = changes / 2
    1 => Disk.failing_changes = [changes]
    else => Disk.power_loss_after = changes
  }

  {
    with Storage = open_with(sectors) {
      if rng.below(8) == 0 { outlive.erase() } else { _ = boot_holder() }
    }
  } catch error {
    expect error is not BootError(:not_recognized)
  }

  end_faults()
  Disk.syncs_before_failure = none
  if mishap >= 2 or rng.below(3) == 0 { Disk.restart(rng.below(100)) }
  if rng.below(3) == 0 { Disk.drop_cache() }
}

fn expect_new_file_to_recover(edit rng: random.Rng) {
  sectors: Sectors = [4, 8, 64, 300][rng.below(4)]
  for _ in 0..1 + rng.below(5) { suffer_mishap(edit rng, sectors) }

  task = with Storage = open_with(sectors) {
    var kernel = boot_holder()
    expect kernel.recovery is none
    spawned = kernel.spawn([7])
    for _ in 0..1 + rng.below(3) { kernel.save_now() }
    spawned
  }

  Disk.restart(0)
  expect named_logs().size == root_copies and file_size() <= sectors * sector_size
  with Storage = open_with(sectors) { expect boot_holder().memory(task) == [u8(7)].list() }
}

test "whatever befalls a new file, the tasks are set up afresh, and are then safe in it" (
  seed: u32,
) {
  var rng = random.new(seed)
  Disk.garbles_torn_writes = true
  for _ in 0..10 {
    expect_new_file_to_recover(edit rng)
    io.remove("tasks")
  }
}

// These are mostly zeros, as a garbled growth is.
test "a file with anything else in sector 0 or 2 is left alone, whatever its size" (seed: u32) {
  var rng = random.new(seed)
  size = sector_size * [0, 2, 3, 63][rng.below(4)] + [1 + rng.below(64), 512, 4096][rng.below(3)]
  var contents = List.filled(size, u8(0))
  start = if size > 2 * sector_size and rng.below(2) == 0 { 2 * sector_size } else { 0 }
  contents[start + rng.below(min(size - start, sector_size))] = 7
  io.save("tasks", contents)
  with Storage = open_with(sectors: 64) { expect boot_holder() fails :not_recognized }
  expect io.read("tasks") == contents
}
