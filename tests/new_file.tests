// A file's first boots, whether it's new or holds something else.

import io
import outlive { BootError, Kernel }
import random
import system { FakeDisk }
import ../core/layout { root_copies }
import ../storage { Sectors, Storage }
import ./files { Holder, boot_holder, end_faults, file_size, named_logs, open, sector_size }
import ./scripts { at, boot }

with Fs, Disk, FileInfo, FileControl = FakeDisk.new()

test "wherever the power is cut in the very first boot, the next one sets the tasks up afresh" {
  Disk.garbles_torn_writes = true
  Disk.power_loss_after = each(0..=16)
  {
    with Storage = open(sectors: 64) { _ = boot(0s) }
  } catch _ {}

  Disk.restart(each(0..30))
  var set_ups = 0
  kernel = with Storage = open(sectors: 64) {
    Holder.boot(at(0s), (edit _) => { set_ups += 1 })
  }

  expect set_ups == 1 and kernel.recovery is none
}

test "after a failed sync in the first boot and a power cut in the second, the third starts afresh" {
  Disk.garbles_torn_writes = true
  with Storage = open(sectors: 8) {
    Disk.syncs_before_failure = each(0..=6)
    expect boot(0s) fails :storage_failed
    Disk.syncs_before_failure = none
  }

  with Storage = open(sectors: 8) {
    Disk.power_loss_after = each(0..8)
    { _ = boot(0s) } catch _ {}
  }

  Disk.restart(each(0..30))
  with Storage = open(sectors: 8) { expect boot(0s).recovery is none }
}

type Mishap = failed_sync | failed_change | power_cut

// Tries to boot from the file, or to erase it, as the disk fails or the power does.
fn suffer_mishap(edit rng: random.Rng, sectors: Sectors) {
  mishap = [Mishap.failed_sync, :failed_change, :power_cut, :power_cut][rng.below(4)]
  changes = rng.below(16)
  match mishap {
    :failed_sync => Disk.syncs_before_failure = changes / 2
    :failed_change => Disk.failing_changes = [changes]
    :power_cut => Disk.power_loss_after = changes
  }

  {
    with Storage = open(sectors) {
      if rng.below(8) == 0 { outlive.erase() } else { _ = boot_holder() }
    }
  } catch error {
    expect error is not BootError(:not_recognized)
  }

  end_faults()
  Disk.syncs_before_failure = none
  if mishap is :power_cut or rng.below(3) == 0 { Disk.restart(rng.below(100)) }
  if rng.below(3) == 0 { Disk.drop_cache() }
}

fn expect_new_file_to_recover(edit rng: random.Rng) {
  sectors: Sectors = [4, 8, 64, 300][rng.below(4)]
  for _ in 0..1 + rng.below(5) { suffer_mishap(edit rng, sectors) }

  task = with Storage = open(sectors) {
    var kernel = boot_holder()
    expect kernel.recovery is none
    spawned = kernel.spawn([7])
    for _ in 0..1 + rng.below(3) { kernel.save_now() }
    spawned
  }

  Disk.restart(0)
  expect named_logs().size == root_copies and file_size() <= sectors * sector_size
  with Storage = open(sectors) { expect boot_holder().memory(task) == [u8(7)].list() }
}

test "whatever befalls a new file, the tasks are set up afresh, and are then safe in it" (
  seed: u32,
) {
  var rng = random.new(seed)
  Disk.garbles_torn_writes = true
  for _ in 0..10 {
    expect_new_file_to_recover(edit rng)
    io.remove("tasks")
  }
}

test "a file that holds something else is left alone" {
  io.save("tasks", "Call the dentist")
  with Storage = open(sectors: 8) { expect boot(0s) fails :not_recognized }
  expect io.read_text("tasks") == "Call the dentist"
}

test "a file that holds something else can be used once it has been erased" {
  io.save("tasks", "Call the dentist")
  task = with Storage = open(sectors: 64) {
    expect Kernel<Int, Int>.boot(at(0s), (edit _) => {}) fails :not_recognized
    outlive.erase()
    var kernel = Kernel<Int, Int>.boot(at(0s), (edit _) => {})
    expect kernel.recovery is none
    spawned = kernel.spawn(7)
    kernel.save_now()
    spawned
  }

  kernel = with Storage = open(sectors: 64) {
    Kernel<Int, Int>.boot(at(0s), (edit _) => {})
  }

  expect kernel.recovery?.snapshot == 1 and kernel.memory(task) == 7
}

test "a file that holds something else is written over if it starts with three sectors of zeros" {
  contents = concat([[u8(0); 3 * sector_size], "Call the dentist"])
  io.save("tasks", contents)
  with Storage = open(sectors: 64) { expect boot(0s).recovery is none }
  expect io.read("tasks") != contents
}

// These are mostly zeros, as a garbled growth is.
test "a file with anything else in sector 0 or 2 is left alone, whatever its size" (seed: u32) {
  var rng = random.new(seed)
  size = sector_size * [0, 2, 3, 63][rng.below(4)] + [1 + rng.below(64), 512, 4096][rng.below(3)]
  var contents = List.filled(size, u8(0))
  start = if size > 2 * sector_size and rng.below(2) == 0 { 2 * sector_size } else { 0 }
  contents[start + rng.below(min(size - start, sector_size))] = 7
  io.save("tasks", contents)
  with Storage = open(sectors: 64) { expect boot_holder() fails :not_recognized }
  expect io.read("tasks") == contents
}
