// A host for the tests. In each turn it runs the tasks, takes every call, answers it at once with
// the next number, and then saves once.

import outlive { SaveError }
import ./scripts { Actor, Stage, at, boot, step }

pub data Host {
  kernel: Stage,
  time: Duration,
  // When it was given each call, and that call's message.
  calls: List<(Duration, Int)> = [],
  reports: List<Duration> = [],
  failures: List<(Duration, SaveError)> = [],
}

pub fn Host.boot(time: Duration) -> Host { Host { kernel: boot(time), time } }

// This task gives one dose, at 65 s.
pub fn dose() -> Actor {
  Actor { script: [:after(65s, 0), :sleep, :open(1), :call_once(7, 30s), :sleep] }
}

pub fn Host.take_turn(edit self) {
  @kernel.run(at(@time), step)
  while @kernel.next_request() is some(request) {
    @calls.push((@time, request.message))
    expect @kernel.reply(request.id, request.message + 1)
  }

  report = @kernel.save() catch error { return @failures.push((@time, error)) }
  if report is not none { @reports.push(@time) }
}

// Takes a turn every 100 ms, and stops just before the one at `end`.
pub fn Host.go_on_until(edit self, end: Duration) {
  while @time < end {
    @take_turn()
    @time += 100ms
  }
}

pub fn Host.go_on_until_reported(edit self) {
  count = @reports.size
  while @reports.size == count { @go_on_until(@time + 100ms) }
}

pub fn Host.messages(self) -> List<Int> { @calls.map(call => call.1) }
