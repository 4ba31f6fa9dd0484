// Random runs of failures, outages and reopenings, on a file that has snapshots.

import io
import outlive { TaskId }
import random
import system { FakeDisk }
import ../file_storage { FileStorage }
import ../storage { Sectors, Storage }
import ./files { Holder, boot_holder, end_faults, file_size, named_logs, open, sector_size }
import ./meter { Meter }
import ./scripts { at }

with Fs, Disk, FileInfo, FileControl = FakeDisk.new()

// A host whose one task is given new memory now and then, on a disk that keeps failing.
type Trial {
  rng: random.Rng,
  sectors: Sectors,
  storage: FileStorage,
  kernel: Holder,
  task: TaskId,
  time: Duration = 0s,
  // Each memory that the task has had, with the first snapshot that can hold it.
  memories: List<(Int, List<u8>)> = [(1, [])],
}

fn Trial.new(seed: Int) -> Trial {
  var rng = random.new(seed)
  Disk.garbles_torn_writes = true
  sectors: Sectors = [16, 64, 700, 1500][rng.below(4)]
  var storage = open(sectors)
  var kernel = with Storage = edit storage { boot_holder() }
  task = kernel.spawn([])
  with Storage = edit storage { kernel.save_now() }
  Trial { rng, sectors, storage, kernel, task }
}

// The memory may be larger than the limit, and its last sectors may be zeros or start with them.
fn Trial.change_memory(edit self, size: Size) {
  var memory = List.filled(size, u8(7 * @rng.below(2)))
  memory[@rng.below(size)] = 9
  @kernel.run(at(@time), (edit held, _, edit _) => {
    held = copy memory
    :again
  }, max_steps: 1)

  @memories.push((@kernel.request_snapshot(), memory))
}

// Calls `save` so many times, and returns false as soon as the storage fails.
fn Trial.save(edit self, calls: Int) -> Bool {
  for _ in 0..calls {
    @time += 100ms
    @kernel.run(at(@time), (edit _, _, edit _) => :again, max_steps: 0)
    (logs, meter) = (named_logs(), Meter.start())
    has_failed = with Storage = edit @storage {
      {
        _ = @kernel.save()
        false
      } catch error {
        error is :storage_failed
      }
    }

    meter.expect_little_work()
    for log in logs { meter.expect_untouched(log) }
    expect file_size() <= @sectors * sector_size
    if has_failed { return false }
  }

  true
}

fn Trial.reopen(edit self) {
  end_faults()
  if @rng.below(4) == 0 { Disk.drop_cache() }
  @storage = open(@sectors)
}

fn Trial.reboot(edit self) {
  reported = @kernel.last_snapshot()
  @reopen()
  meter = Meter.start()
  @kernel = with Storage = edit @storage { boot_holder() }
  @time = 0s
  meter.expect_little_work()

  found = @kernel.last_snapshot()
  @memories.retain(((first, _)) => first <= found)
  expect found >= reported and @kernel.memory(@task) == @memories.last()?.1
}

// An earlier release added all of the zeros that it needed at once, and their sync could fail.
fn Trial.fail_to_grow_at_once(edit self) {
  @reopen()
  file = io.open_to_write("tasks")
  file.write_at(file_size(), List.filled(@sectors * sector_size - file_size(), u8(0)))
  Disk.failing_syncs = 1
  expect file.sync() fails
}

// The card is changed as soon as it has failed, and the host saves again before it does any more.
fn Trial.lose_file(edit self) {
  @change_memory(size: 1 + @rng.below(20_000))
  Disk.syncs_before_failure = @rng.below(5)
  has_failed = not @save(calls: 20)
  Disk.syncs_before_failure = none
  if not has_failed { return }
  end_faults()
  io.remove("tasks")
  @reopen()
  with Storage = edit @storage { @kernel.save_now() }
}

fn Trial.act(edit self) {
  match @rng.below(17) {
    0..=2 =>
      @change_memory(size: if @rng.below(24) == 0 { 2_200_000 } else { 1 + @rng.below(20_000) })
    3 => Disk.failing_syncs = 1
    4 => Disk.failing_changes = [@rng.below(4)]
    5 => @reopen()
    6 => @reboot()
    7 => {
      @fail_to_grow_at_once()
      @reboot()
    }
    8 | 9 => {
      Disk.power_loss_after = @rng.below(6)
      _ = @save(calls: 10)
      Disk.restart(@rng.below(9))
      @reboot()
    }
    10 => @lose_file()
    else => if not @save(calls: 1 + @rng.below(16)) { @reopen() }
  }
}

test "whatever befalls the file, no call does much to it, and what's reported is safe" (seed: u32) {
  var trial = Trial.new(seed)
  for _ in 0..50 { trial.act() }

  // Saving can always go on afterward.
  trial.reopen()
  with Storage = edit trial.storage {
    { _ = trial.kernel.save_now() } catch error { expect error is :no_room }
  }

  Disk.restart(0)
  trial.reboot()
}
