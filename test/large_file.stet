// Runs a counting task while a real file grows to its second half, and then boots from it. It
// checks that no call of `save` adds more than 2 MiB to the file, and prints how long the longest
// took. Its argument is the number of sectors.

import io
import outlive { Event, Kernel, Next, System }
import ../file_storage { FileStorage }
import ../storage { Sectors, Storage }

type Counter = Kernel<Int, Int>

fn count_steps(edit steps: Int, _event: Event<Int>, edit _system: System<Int>) -> Next<Int> {
  steps += 1
  :again
}

// Returns the number of the last one. In a small file, some numbers are skipped.
fn save_snapshots(path: Path, sectors: Sectors) -> Int {
  file = io.open_to_write(path)
  with Storage = FileStorage.new(io.open_to_write(path), sectors) {
    var now = Moment.epoch(), calls = 0
    var kernel = Counter.boot(now, (edit fresh) => { _ = fresh.spawn(0) })
    while kernel.last_snapshot() < 6 {
      now += 100ms
      kernel.run(now, count_steps, max_steps: 1)
      size = file.size()
      _ = kernel.save()
      calls += 1
      if file.size() - size > 2 << 20 { panic("one call added more than 2 MiB") }
    }

    Console.print("{sectors} sectors: {file.size()} bytes after {calls} calls of save")
    Console.print("longest slice: {kernel.longest_pauses().slice}")
    kernel.last_snapshot()
  }
}

fn boot_again(path: Path, sectors: Sectors, snapshot: Int) {
  start = Clock.monotonic()
  kernel = with Storage = FileStorage.new(io.open_to_write(path), sectors) {
    Counter.boot(Moment.epoch() + 1h, (edit _) => panic("the snapshots were lost"))
  }

  if kernel.last_snapshot() != snapshot { panic("the last snapshot was lost") }
  Console.print("boot: {Clock.monotonic() - start}")
}

fn main() -> u8 {
  sectors: Sectors = match Env.args() {
    [] => 32_768
    [text] if text.to_int() is some(n) and 4 <= n <= 1 << 24 => n
    else => {
      Log.line("usage: large_file [SECTORS], with from 4 to 16,777,216 sectors")
      return 2
    }
  }

  io.with_temp_folder(folder => {
    snapshot = save_snapshots("{folder}/tasks", sectors)
    boot_again("{folder}/tasks", sectors, snapshot)
  })

  0
}
