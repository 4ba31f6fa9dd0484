// Ways for the tests to get at a kernel's reports.

import outlive { Kernel, OverdueTimer, Recovery, SnapshotReport }
import ./scripts { Stage }

pub fn recovery<Memory: Owned + Copy>(kernel: Kernel<Memory, Int>) -> Recovery<Int> {
  kernel.recovery else panic("there was no snapshot to carry on from")
}

// Each timer's message, how late it is, and how many times it has expired.
pub fn summarize(timers: [OverdueTimer<Int>]) -> List<(Int, Duration, Int)> {
  timers.map(timer => (timer.message, timer.late_by, timer.times))
}

// Returns the next snapshot's report, and how many calls of `save` it took.
pub fn finish_snapshot(edit kernel: Stage) -> (SnapshotReport, Int) {
  var calls = 1
  loop {
    if kernel.save() is some(report) { return (report, calls) }
    calls += 1
  }
}
