// Runs a ring of tasks that pass coins to each other while snapshots are saved, and cuts the power.
// It checks that no coin is lost or doubled and that capturing stays quick, and prints how long
// everything took. Its argument is the number of tasks.

import bytes { Bytes }
import outlive { Event, Kernel, Next, QueueId, SnapshotReport, System, TaskId }
import ../simulated_storage { SimulatedStorage }
import ../storage { Geometry, Storage }

const coins_each = 3
const start_time = Moment.from_seconds(1_800_000_000)

// A coin leaves `coins` as it's sent, so one that's on its way is only in the kernel.
data Trader { inbox: QueueId, neighbor: QueueId, coins: Int = coins_each }
type Message = coin | tick

Trader is Bytes
Message is Bytes

type Ring = Kernel<Trader, Message>

fn trade(
  edit trader: Trader,
  event: Event<Message>,
  edit system: System<Message>,
) -> Next<Message> {
  if event is :started { system.repeat(1m, :tick) }
  if event is :message(_) { trader.coins += 1 }
  if event is :sent or trader.coins == 0 { return :receive(trader.inbox) }
  trader.coins -= 1
  :send(trader.neighbor, :coin)
}

// Stops the trading, so that every coin ends up with a task.
fn collect(
  edit trader: Trader,
  event: Event<Message>,
  edit _system: System<Message>,
) -> Next<Message> {
  if event is :message(_) { trader.coins += 1 }
  :receive(trader.inbox)
}

fn add_traders(edit kernel: Ring, count: Int) -> List<TaskId> {
  queues = List.filled_by(count, i => kernel.add_queue("inbox {i}", capacity: 1))
  List.filled_by(count, i => kernel.spawn(Trader {
    inbox: queues[i],
    neighbor: queues[(i + 1) % count],
  }))
}

fn trade_until_saved(edit kernel: Ring, now: Moment) -> SnapshotReport {
  kernel.request_snapshot()
  loop {
    kernel.run(now, trade, max_steps: 50)
    if kernel.save() is some(report) { return report }
  }
}

fn print_report(report: SnapshotReport, time: Duration) {
  kind = if report.is_full { "full" } else { "partial" }
  pauses = report.pauses
  Console.print("{kind} snapshot: {report.objects} objects, {report.bytes} bytes, in {time}")
  Console.print("  {report.copied} copied on first change")
  Console.print(
    "  pauses: capture {pauses.capture}, copy {pauses.first_change}, slice {pauses.slice}"
  )
}

// Copying every object takes milliseconds at this size. The shorter pause is the one that's judged,
// since the machine may have been busy during the other.
fn check_captures(pauses: [Duration]) {
  if pauses.all(pause => pause > 100us) { panic("a capture took time for each task") }
}

// Returns the tasks, at a point when a snapshot is half written.
fn run_until_outage(count: Int, now: Moment) -> List<TaskId> {
  var traders = List<TaskId>()
  var kernel = Ring.boot(now, (edit fresh) => { traders = add_traders(edit fresh, count) })

  kernel.run(now, trade, max_steps: 2 * count)
  var start = Clock.monotonic()
  kernel.run(now, trade, max_steps: 20 * count)
  Console.print("{count} tasks: {20 * count} steps in {Clock.monotonic() - start}")

  var captures = List<Duration>()
  for _ in 0..2 {
    start = Clock.monotonic()
    report = trade_until_saved(edit kernel, now)
    print_report(report, Clock.monotonic() - start)
    captures.push(report.pauses.capture)
  }

  check_captures(captures)
  kernel.request_snapshot()
  for _ in 0..count / 256 {
    kernel.run(now, trade, max_steps: 50)
    _ = kernel.save()
  }

  traders
}

// It saves nothing, so the next boot has the same outage to report.
fn count_outage_late(count: Int, now: Moment) {
  var kernel = Ring.boot(now - 9h, (edit _) => panic("the snapshots were lost"))
  start = Clock.monotonic()
  kernel.clock_was_set(now)
  Console.print("counting the outage once the clock is set: {Clock.monotonic() - start}")
  expired = kernel.recovery?.expired_in_outage.size else 0
  if expired != count { panic("the count made only {expired} timers overdue") }
}

fn count_coins_after_outage(traders: [TaskId], now: Moment) -> Int {
  var start = Clock.monotonic()
  var kernel = Ring.boot(now, (edit _) => panic("the snapshots were lost"))
  expired = kernel.recovery?.expired_in_outage.size else 0
  Console.print("boot from snapshot {kernel.last_snapshot()}: {Clock.monotonic() - start}")
  if expired != traders.size { panic("only {expired} timers expired") }

  start = Clock.monotonic()
  kernel.run(now, collect, max_steps: 1 << 56)
  Console.print("firing {expired} timers and collecting the coins: {Clock.monotonic() - start}")
  traders.sum(id => kernel.memory(id)?.coins else panic("a task was lost"))
}

fn main() -> u8 {
  count = match Env.args() {
    [] => 100_000
    [text] if text.to_int() is some(n) and 1 <= n <= 10_000_000 => n
    else => {
      Log.line("usage: large [TASKS], with from 1 to 10,000,000 tasks")
      return 2
    }
  }

  var flash = SimulatedStorage.new(Geometry { sector_size: 4096, sectors: 16 + count / 5 })
  traders = with Storage = edit flash { run_until_outage(count, start_time) }
  flash.cut_power()
  with Storage = edit flash { count_outage_late(count, start_time + 1h) }
  coins = with Storage = edit flash { count_coins_after_outage(traders, start_time + 1h) }
  Console.print("{coins} coins, of {count * coins_each}")
  if coins == count * coins_each { 0 } else { 1 }
}
