// Passes a backlog of messages through a queue, and boots. It checks that the snapshots which come
// after that are as prompt as any small one, and prints how long everything took. Its argument is
// the number of messages.

import outlive { Kernel, QueueId }
import ../simulated_storage { SimulatedStorage }
import ../storage { Geometry, Storage }

// Its one task's memory is the queue that it receives from.
type Office = Kernel<QueueId, Int>

const now = Moment.from_seconds(1_800_000_000)

// One more message stays, in the slot above all of the others.
fn pass_backlog(edit kernel: Office, count: Size) {
  backlog = kernel.add_queue("backlog", count)
  _ = kernel.spawn(backlog)
  start = Clock.monotonic()
  for n in 0..count { _ = kernel.try_send(backlog, n) }
  _ = kernel.try_send(kernel.add_queue("later", 1), 0)
  kernel.run(now, (edit queue, _, edit _) => :receive(queue), max_steps: count + 1)
  Console.print("sending and receiving {count} messages: {Clock.monotonic() - start}")
}

// Two snapshots are enough to settle in, and half of those that follow are full.
fn check_snapshots(edit kernel: Office) {
  for _ in 0..2 { kernel.save_now() }
  for _ in 0..4 {
    kernel.request_snapshot()
    var calls = 1
    while kernel.save() is none { calls += 1 }
    if calls > 8 { panic("a small snapshot took {calls} calls of save") }
  }

  pauses = kernel.longest_pauses()
  Console.print("pauses: capture {pauses.capture}, slice {pauses.slice}")
}

fn main() -> u8 {
  count: Size = match Env.args() {
    [] => 1_000_000
    [text] if text.to_int() is some(n) and 1 <= n <= 100_000_000 => n
    else => {
      Log.line("usage: backlog [MESSAGES], with from 1 to 100,000,000 messages")
      return 2
    }
  }

  with Storage = SimulatedStorage.new(Geometry { sector_size: 512, sectors: 64 }) {
    var kernel = Office.boot(now, (edit fresh) => pass_backlog(edit fresh, count))
    check_snapshots(edit kernel)
    kernel = Office.boot(now, (edit _) => panic("the snapshots were lost"))
    check_snapshots(edit kernel)
  }

  0
}
