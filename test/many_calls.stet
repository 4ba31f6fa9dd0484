// Has many tasks hold a once-only call at the same time. It checks that they slow neither a capture
// nor another call, that they're released in order and that an outage leaves them all in doubt, and
// prints how long everything took. Its argument is the number of tasks.

import outlive { Event, Kernel, Next, System }
import ../simulated_storage { SimulatedStorage }
import ../storage { Geometry, Storage }

// A task's memory is its number, which is also its message.
type Pumps = Kernel<Int, Int>

const start_time = Moment.epoch()
const limit = 30s
const no_limit_on_steps = 1 << 56
const thermometer_task = -1

fn dose(edit number: Int, event: Event<Int>, edit system: System<Int>) -> Next<Int> {
  if event is not :started { return :exit }
  if number == thermometer_task { return :timed_call(system.open(2), number, limit) }
  :call_once(system.open(1), number, limit)
}

fn timed(what: Str, work: fn()) {
  start = Clock.monotonic()
  work()
  Console.print("{what}: {Clock.monotonic() - start}")
}

fn hold_calls(edit kernel: Pumps, count: Int) {
  for number in 0..count { _ = kernel.spawn(number) }
  timed("making {count} once-only calls", () => kernel.run(start_time, dose, no_limit_on_steps))

  _ = kernel.spawn(thermometer_task)
  kernel.run(start_time, dose)
  if kernel.next_request()?.message != thermometer_task { panic("a held call went first") }
  if kernel.next_request() is not none { panic("a call wasn't held") }
}

// Returns how long the capture took.
fn save(edit kernel: Pumps) -> Duration {
  loop {
    start = Clock.monotonic()
    report = kernel.save() else continue
    releasing = Clock.monotonic() - start
    Console.print("capture: {report.pauses.capture}, release: {releasing}")
    return report.pauses.capture
  }
}

// Half of the calls are taken, and then all of them expire. Returns how long the capture took.
fn run_until_outage(count: Int) -> Duration {
  var kernel = Pumps.boot(start_time, (edit _) => {})
  hold_calls(edit kernel, count)
  capture = save(edit kernel)
  timed(
    "taking half",
    () => for number in 0..count / 2 {
      if kernel.next_request()?.message != number { panic("call {number} was out of order") }
    },
  )

  var not_made = 0
  timed(
    "expiring them all",
    () => kernel.run(start_time + limit, (edit _, event, edit _) => {
      if event is :device_error(:not_made) { not_made += 1 }
      :exit
    }, no_limit_on_steps),
  )

  if not_made != count - count / 2 { panic("{not_made} calls were withdrawn") }
  if kernel.next_request() is not none { panic("a call outlived its limit") }
  capture
}

fn check_calls_in_doubt(count: Int) {
  start = Clock.monotonic()
  var kernel = Pumps.boot(start_time + 1h, (edit _) => panic("the snapshots were lost"))
  Console.print("boot: {Clock.monotonic() - start}")
  messages = kernel.recovery.map(report => report.calls_in_doubt.map(call => call.message))
  if messages != List.filled_by(count, number => number) { panic("the wrong calls were in doubt") }
}

fn main() -> u8 {
  count = match Env.args() {
    [] => 200_000
    [text] if text.to_int() is some(n) and 1 <= n <= 10_000_000 => n
    else => {
      Log.line("usage: many_calls [TASKS], with from 1 to 10,000,000 tasks")
      return 2
    }
  }

  // The shorter of two captures is judged, since the machine may have been busy during the other.
  var captures = List<Duration>()
  for _ in 0..2 {
    var flash = SimulatedStorage.new(Geometry { sector_size: 4096, sectors: 16 + count / 20 })
    captures.push(with Storage = edit flash { run_until_outage(count) })
    flash.cut_power()
    with Storage = edit flash { check_calls_in_doubt(count) }
  }

  if captures.all(pause => pause > 100us) { panic("a capture took time for each held call") }
  0
}
