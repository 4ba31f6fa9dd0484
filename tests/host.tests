// A host for the tests. In each turn it runs the tasks, takes every call, answers it at once with
// the next number, and then saves once.

import bytes { Anywhere, Bytes }
import outlive { Event, Kernel, Next, SaveError, SnapshotReport, System }
import ./scripts { Actor, at }

// The memory of a task that a Host can run.
pub trait Task: Owned + Copy + Bytes<Anywhere> {
  step(edit self, event: Event<Int>, edit system: System<Int>) -> Next<Int>
}

pub Actor is Task {
  fn step(edit self, event: Event<Int>, edit system: System<Int>) -> Next<Int> {
    scripts.step(edit self, event, edit system)
  }
}

pub data Host<Memory: Task> {
  kernel: Kernel<Memory, Int>,
  time: Duration = 0s,
  // The time from one turn to the next.
  tick: Duration = 100ms,
  // Without this, a test fails as soon as `save` does.
  allows_failures: Bool = false,
  // When it was given each call, and that call's message.
  calls: List<(Duration, Int)> = [],
  reports: List<(Duration, SnapshotReport)> = [],
  failures: List<(Duration, SaveError)> = [],
}

pub fn boot_host(time: Duration) -> Host<Actor> { Host { kernel: scripts.boot(time), time } }

// This task gives one dose, at 65 s.
pub fn dose() -> Actor {
  Actor { script: [:after(65s, 0), :sleep, :open(1), :call_once(7, 30s), :sleep] }
}

pub fn Host.take_turn(edit self) {
  @kernel.run(at(@time), (edit memory, event, edit system) => memory.step(event, edit system))
  while @kernel.next_request() is some(request) {
    @calls.push((@time, request.message))
    expect @kernel.reply(request.id, request.message + 1)
  }

  saved = @kernel.save() catch error {
    expect @allows_failures
    return @failures.push((@time, error))
  }

  if saved is some(report) { @reports.push((@time, report)) }
}

// Takes a turn in each tick, and stops just before the one at `end`.
pub fn Host.go_on_until(edit self, end: Duration) {
  while @time < end {
    @take_turn()
    @time += @tick
  }
}

pub fn Host.go_on_until_reported(edit self) {
  count = @reports.size
  while @reports.size == count { @go_on_until(@time + @tick) }
}

pub fn Host.messages(self) -> List<Int> { @calls.map(call => call.1) }

pub fn Host.report_times(self) -> List<Duration> { @reports.map(report => report.0) }
