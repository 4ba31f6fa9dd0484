// Examples of keeping snapshots in a file. tests/ has more in new_file.tests, file_growth.tests and
// file_trials.tests.

import sim
import system { FakeDisk }
import ./tests/files { boot_holder, file_size, open }
import ./tests/scripts { Actor, at, boot, notes, step }

with Fs, Disk, FileInfo, FileControl = FakeDisk.new()

test "a snapshot that was reported survives a failing disk and a loss of power" {
  var kernel = with Storage = open(sectors: 8) { boot(0s) }
  task = kernel.spawn(Actor { script: [:again, :sleep] })
  with Storage = open(sectors: 8) { kernel.save_now() }
  kernel.run(at(0s), step)

  is_saved = simulate(() => {
    with Storage = (open(sectors: 8) catch _ { return false }) {
      kernel.save_now() catch _ { return false }
    }

    true
  })

  Disk.restart(Sim.below(9))
  found = with Storage = open(sectors: 8) { notes(boot(1h), task) }
  expect found == "started, resumed" or (found == "" and not is_saved)
}

test "a snapshot is safe even if the disk failed when the file first grew to hold one" {
  var kernel = with Storage = open(sectors: 8) { boot(0s) }
  _ = kernel.spawn(Actor { script: [] })
  with Storage = open(sectors: 8) {
    Disk.failing_syncs = 1
    expect kernel.save_now() fails :storage_failed
  }

  kernel = with Storage = open(sectors: 8) { boot(0s) }
  task = kernel.spawn(Actor { script: [] })
  with Storage = open(sectors: 8) { kernel.save_now() }
  Disk.restart(0)
  with Storage = open(sectors: 8) { expect boot(1h).memory(task) is not none }
}

test "however the disk failed before, what's reported once the file is opened again is safe" {
  simulate(() => {
    for _ in 0..2 {
      {
        with Storage = open(sectors: 8) {
          var kernel = boot(0s)
          for _ in 0..3 { kernel.save_now() }
        }
      } catch _ {}
    }
  })

  // These snapshots take more sectors than those did, so they reach any that were skipped.
  var kernel = with Storage = open(sectors: 8) { boot(0s) }
  task = kernel.spawn(Actor { script: [:again, :again, :again], notes: ["x".repeat(2 * 4096)] })
  for _ in 0..each(1, 2) {
    kernel.run(at(0s), step, max_steps: 1)
    with Storage = open(sectors: 8) { kernel.save_now() }
  }

  Disk.restart(Sim.below(9))
  with Storage = open(sectors: 8) { expect notes(boot(1h), task) == notes(kernel, task) }
}

test "however the disk failed, the same kernel can carry on once the file is opened again" {
  var kernel = with Storage = open(sectors: 8) { boot(0s) }
  task = kernel.spawn(Actor { script: [:again, :sleep] })
  simulate(() => {
    with Storage = (open(sectors: 8) catch _ { return }) {
      { _ = kernel.save_now() } catch _ {}
    }
  })

  kernel.run(at(0s), step)
  with Storage = open(sectors: 8) { kernel.save_now() }
  Disk.restart(Sim.below(9))
  with Storage = open(sectors: 8) { expect notes(boot(1h), task) == "started, resumed" }
}

test "a sync can fail as the file grows to its second half, and the zeros in a snapshot are kept" {
  memory = List.filled(3 * sector_size, u8(0))
  var kernel = with Storage = open(sectors: 4 * growth) { boot_holder() }

  with Storage = open(sectors: 4 * growth) {
    for _ in 0..2 { kernel.save_now() }
    Disk.failing_syncs = 1
    expect kernel.save_now() fails :storage_failed
  }

  task = kernel.spawn(memory)
  with Storage = open(sectors: 4 * growth) { kernel.save_now() }
  for _ in 0..2 {
    Disk.restart(0)
    kernel = with Storage = open(sectors: 4 * growth) { boot_holder() }

    expect kernel.memory(task) == memory
  }
}

// Saves `memory` so many times in a new file, and expects two boots in a row to find it. The file
// is only cut or grown for a snapshot, so it then saves another, and boots once more.
fn expect_to_outlive_two_boots(sectors: Sectors, memory: List<u8>, snapshots: Int) {
  task = with Storage = open(sectors) {
    var kernel = boot_holder()
    spawned = kernel.spawn(memory)
    for _ in 0..snapshots { kernel.save_now() }
    spawned
  }

  for _ in 0..2 {
    kernel = with Storage = open(sectors) { boot_holder() }
    expect kernel.last_snapshot() == snapshots and kernel.memory(task) == memory
  }

  with Storage = open(sectors) {
    var kernel = boot_holder()
    kernel.save_now()
    expect boot_holder().memory(task) == memory
  }
}

test "opening the file again keeps a snapshot whose last sector starts with zeros" {
  expect_to_outlive_two_boots(sectors: 64, List.filled(6000, u8(0)) + [7], snapshots: 1)
}

test "a snapshot that's larger than one growth of the file is kept as the file grows" {
  expect_to_outlive_two_boots(sectors: 4096, List.filled(2_097_152, u8(7)), snapshots: 2)
}

test "a write that's garbled as the file grows doesn't harm a snapshot that ends with zeros" {
  Disk.garbles_torn_writes = true
  memory = List.filled(3 * sector_size, u8(0))
  var kernel = with Storage = open(sectors: 64) { boot_holder() }
  task = kernel.spawn(memory)
  with Storage = open(sectors: 64) { kernel.save_now() }
  with Storage = open(sectors: 64) {
    Disk.power_loss_after = each(1..=3)
    expect kernel.save_now() fails :storage_failed
  }

  Disk.restart(each(0..9))
  with Storage = open(sectors: 64) { expect boot_holder().memory(task) == memory }
}

test "after a heartbeat's sync fails, a snapshot is safe even if the file comes back empty" {
  memory = List.filled(20_000, u8(7))
  var kernel = with Storage = open(sectors: 64) { boot_holder() }
  task = kernel.spawn(memory)
  with Storage = open(sectors: 64) {
    kernel.save_now()
    kernel.run(at(1s), (edit _, _, edit _) => :sleep, max_steps: 0)
    expect kernel.save() is none
    Disk.failing_syncs = 1
    expect kernel.save() fails :storage_failed
  }

  io.remove("tasks")
  with Storage = open(sectors: 64) { kernel.save_now() }
  Disk.restart(0)
  with Storage = open(sectors: 64) { expect boot_holder().memory(task) == memory }
}

test "whichever sync of a snapshot fails, the first that's reported in an empty file is safe" {
  memory = List.filled(20_000, u8(7))
  var storage = open(sectors: 64)
  var kernel = with Storage = edit storage { boot_holder() }
  task = kernel.spawn(memory)
  with Storage = edit storage {
    kernel.save_now()

    // A snapshot syncs its draft, and then each root.
    Disk.syncs_before_failure = each(0..3)
    expect kernel.save_now() fails :storage_failed
    Disk.syncs_before_failure = none
  }

  io.remove("tasks")
  with Storage = open(sectors: 64) {
    kernel.request_snapshot()
    while kernel.save() is none {}
  }

  Disk.restart(0)
  with Storage = open(sectors: 64) { expect boot_holder().memory(task) == memory }
}

// An earlier release saved a task of 8,192 zeros in 16 sectors, and cut them off at its next boot.
const ends_with_zeros: [u8] = embed "tests/golden/ends_with_zeros.bin"

test "a file from an earlier release boots and grows, with or without the zeros at its end" {
  io.save("tasks", ends_with_zeros)
  if each(false, true) { io.open_to_write("tasks").resize(16 * sector_size) }
  for snapshot in 1..=4 {
    with Storage = open(sectors: 16) {
      var kernel = boot_holder(), found = List<List<u8>>()
      kernel.run(at(0s), (edit memory, _, edit _) => {
        found.push(memory)
        :again
      }, max_steps: 1)

      expect kernel.last_snapshot() == snapshot and found == [List.filled(8192, u8(0))]
      kernel.save_now()
    }

    Disk.restart(0)
  }
}

test "a write beyond the sectors that the file was given fails" {
  with Storage = open(sectors: 8) { expect Storage.write(7, [u8(7); 2 * sector_size]) is :failed }
  expect file_size() == 0
}

test "a sector that can't be read can still be written" {
  with Storage = open(sectors: 8) { _ = boot(0s) }
  Disk.read_at_yielding.answer_next(:failed(:other))
  with Storage = open(sectors: 8) { expect Storage.write(0, [u8(7); sector_size]) is :started }
}
