import sim
import system { FakeDisk }
import ./outlive { Event, Kernel, Next, System }
import ./tests/scripts { Actor, at, boot, notes, step }

with Fs, Disk, FileInfo, FileControl = FakeDisk.new()

fn open() -> FileStorage { FileStorage.new(io.open_to_write("tasks"), sectors: 8) }

test "a snapshot that was reported survives a failing disk and a loss of power" {
  var kernel = with Storage = open() { boot(0s) }
  task = kernel.spawn(Actor { script: [:again, :sleep] })
  with Storage = open() { kernel.save_now() }
  kernel.run(at(0s), step)

  is_saved = simulate(() => {
    with Storage = (open() catch _ { return false }) {
      kernel.save_now() catch _ { return false }
    }

    true
  })

  Disk.restart(Sim.below(9))
  found = with Storage = open() { notes(boot(1h), task) }
  expect found == "started, resumed" or (found == "" and not is_saved)
}

test "a file that holds something else is left alone" {
  io.save("tasks", "Call the dentist")
  with Storage = open() { expect boot(0s) fails :not_recognized }
  expect io.read_text("tasks") == "Call the dentist"
}

test "a snapshot is safe even if the disk failed when the file first grew to hold one" {
  var kernel = with Storage = open() { boot(0s) }
  _ = kernel.spawn(Actor { script: [] })
  with Storage = open() {
    Disk.failing_syncs = 1
    expect kernel.save_now() fails :storage_failed
  }

  kernel = with Storage = open() { boot(0s) }
  task = kernel.spawn(Actor { script: [] })
  with Storage = open() { kernel.save_now() }
  Disk.restart(0)
  with Storage = open() { expect boot(1h).memory(task) is not none }
}

test "however the disk failed before, what's reported once the file is opened again is safe" {
  simulate(() => {
    for _ in 0..2 {
      {
        with Storage = open() {
          var kernel = boot(0s)
          for _ in 0..3 { kernel.save_now() }
        }
      } catch _ {}
    }
  })

  // These snapshots take more sectors than those did, so they reach any that were skipped.
  var kernel = with Storage = open() { boot(0s) }
  task = kernel.spawn(Actor { script: [:again, :again, :again], notes: ["x".repeat(2 * 4096)] })
  for _ in 0..each(1, 2) {
    kernel.run(at(0s), step, max_steps: 1)
    with Storage = open() { kernel.save_now() }
  }

  Disk.restart(Sim.below(9))
  with Storage = open() { expect notes(boot(1h), task) == notes(kernel, task) }
}

test "however the disk failed, the same kernel can carry on once the file is opened again" {
  var kernel = with Storage = open() { boot(0s) }
  task = kernel.spawn(Actor { script: [:again, :sleep] })
  simulate(() => {
    with Storage = (open() catch _ { return }) {
      { _ = kernel.save_now() } catch _ {}
    }
  })

  kernel.run(at(0s), step)
  with Storage = open() { kernel.save_now() }
  Disk.restart(Sim.below(9))
  with Storage = open() { expect notes(boot(1h), task) == "started, resumed" }
}

fn open_large() -> FileStorage {
  FileStorage.new(io.open_to_write("tasks"), sectors: 4 * growth)
}

test "a sync can fail as the file grows to its second half, and the zeros in a snapshot are kept" {
  memory = List.filled(3 * sector_size, u8(0))
  var kernel = with Storage = open_large() {
    Kernel<List<u8>, Int>.boot(at(0s), (edit _) => {})
  }

  with Storage = open_large() {
    for _ in 0..2 { kernel.save_now() }
    Disk.failing_syncs = 1
    expect kernel.save_now() fails :storage_failed
  }

  task = kernel.spawn(memory)
  with Storage = open_large() { kernel.save_now() }
  for _ in 0..2 {
    Disk.restart(0)
    kernel = with Storage = open_large() {
      Kernel<List<u8>, Int>.boot(at(0s), (edit _) => {})
    }

    expect kernel.memory(task) == memory
  }
}

// A kernel whose tasks only hold bytes.
type Holder = Kernel<List<u8>, Int>

fn open_with(sectors: Sectors) -> FileStorage {
  FileStorage.new(io.open_to_write("tasks"), sectors)
}

fn boot_holder() -> Holder {
  Holder.boot(at(0s), (edit _) => {})
}

// Saves `memory` so many times in a new file, and expects two boots in a row to find it.
fn expect_to_outlive_two_boots(sectors: Sectors, memory: List<u8>, snapshots: Int) {
  task = with Storage = open_with(sectors) {
    var kernel = boot_holder()
    spawned = kernel.spawn(memory)
    for _ in 0..snapshots { kernel.save_now() }
    spawned
  }

  for _ in 0..2 {
    kernel = with Storage = open_with(sectors) { boot_holder() }
    expect kernel.last_snapshot() == snapshots and kernel.memory(task) == memory
  }
}

test "opening the file again keeps a snapshot whose last sector starts with zeros" {
  expect_to_outlive_two_boots(sectors: 64, List.filled(6000, u8(0)) + [7], snapshots: 1)
}

test "a snapshot that's larger than one growth of the file is kept as the file grows" {
  expect_to_outlive_two_boots(sectors: 4096, List.filled(2_097_152, u8(7)), snapshots: 2)
}

test "the file never grows beyond the sectors that it was given" {
  with Storage = open_with(sectors: 8) {
    var kernel = Kernel<Int, Int>.boot(at(0s), (edit _) => {}), time = 0s
    _ = kernel.spawn(0)
    while kernel.last_snapshot() < 6 {
      time += 100ms
      kernel.run(at(time), count_steps, max_steps: 1)
      _ = kernel.save()
      expect io.open("tasks").size() <= 32_768
    }
  }
}

fn count_steps(edit steps: Int, _event: Event<Int>, edit _system: System<Int>) -> Next<Int> {
  steps += 1
  :again
}
