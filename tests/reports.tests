import clock { FakeClock }
import outlive { LostWork, Options, Pauses }
import ../storage { Storage }
import ./reporting { finish_snapshot, recovery, summarize }
import ./scripts { Actor, Line, Stage, at, boot, new_flash, notes, sleeper, step, with_timers }

with Storage = new_flash()

fn run_and_save(edit kernel: Stage, time: Duration) {
  kernel.run(at(time), step)
  while kernel.idle_time() == 0s { _ = kernel.save() }
}

test "the report has the outage, the work up to the last heartbeat, and the calls that were cut" {
  var kernel = boot(0s)
  expect kernel.recovery is none
  queue = kernel.add_queue("ticks", 99)
  ticks = List.filled(9, [Line.sleep, :send(queue, 0)]).flat_map(lines => lines.list())
  _ = kernel.spawn(Actor { script: [Line.repeat(1s, 0)].list() + ticks })
  in_call = kernel.spawn(Actor { script: [:open(1), :call(0)] })
  for time in [0s, 1s, 2s, 3s, 3.5s] { run_and_save(edit kernel, time) }

  Storage.cut_power()
  kernel = boot(1h)
  report = recovery(kernel)
  expect report.snapshot == 1 and report.outage == 1h - 3s and report.reset_tasks == [in_call]
  expect report.lost == LostWork { time: 3s, steps: 6, messages: 3 }

  // Once a heartbeat has been written and flushed, a second outage doesn't count the same work
  // again, or the first outage as work.
  for _ in 0..3 { _ = kernel.save() }
  Storage.cut_power()
  expect recovery(boot(3h)).lost == LostWork { time: 0s, steps: 0, messages: 0 }
}

test "timers that expired in the outage are told apart from those that expired before it" {
  var kernel = boot(0s)
  timers: List<Line> = [
    :after(1h, 1),
    :after(2s, 2),
    :after(1m, 3),
    :after(1h + 1us, 4),
    :repeat(2s, 5),
  ]
  task = kernel.spawn(with_timers(timers))
  for time in [0s, 2s] { run_and_save(edit kernel, time) }

  Storage.cut_power()
  report = recovery(boot(1h))
  expect summarize(report.expired_in_outage) == [(5, 1h - 2s, 1800), (3, 59m, 1), (1, 0s, 1)]
  expect summarize(report.expired_before_outage) == [(2, 1h - 2s, 1)]
  expect report.expired_in_outage.all(timer => timer.task == task)
}

test "if the wall clock was reset, the outage is unknown and timers keep the time they had left" {
  var kernel = boot(0s)
  task = kernel.spawn(Actor { script: [:after(1m, 1), :sleep, :sleep] })
  for time in [0s, 20s] { run_and_save(edit kernel, time) }

  Storage.cut_power()
  kernel = boot(-9000h)
  expect recovery(kernel).outage is none and recovery(kernel).expired_in_outage.is_empty()
  kernel.run(at(-9000h + 39s), step)
  expect notes(kernel, task) == "started"
  kernel.run(at(-9000h + 40s), step)
  expect notes(kernel, task) == "started, timer 1"
}

test "a change of the wall clock between the snapshot and the last heartbeat isn't counted as time" {
  var kernel = boot(0s)
  task = kernel.spawn(Actor { script: [:after(1m, 1), :sleep, :sleep] })
  run_and_save(edit kernel, 0s)
  (shift, is_told) = each((5h, true), (-5h, true), (-5h, false))
  if is_told { kernel.clock_was_set(at(shift)) }
  for time in [shift, shift + 5s] { run_and_save(edit kernel, time) }

  Storage.cut_power()
  kernel = boot(shift + 20s)
  expect recovery(kernel).snapshot == 1 and recovery(kernel).outage == 15s
  kernel.run(at(shift + 1m - 1us), step)
  expect notes(kernel, task) == "started"
  kernel.run(at(shift + 1m), step)
  expect notes(kernel, task) == "started, timer 1"
}

test "a correction of the wall clock is saved at once, so an outage doesn't take it for time" {
  var kernel = boot(0s)
  task = kernel.spawn(Actor { script: [:after(1m, 1), :sleep, :sleep] })
  run_and_save(edit kernel, 0s)
  kernel.clock_was_set(at(5h))
  run_and_save(edit kernel, 5h)

  Storage.cut_power()
  kernel = boot(5h + 20s)
  kernel.run(at(5h + 20s), step)
  expect recovery(kernel).outage == 20s and notes(kernel, task) == "started"
}

// This clock moves on by a millisecond each time that it's read.
test "each kind of pause is measured, and is still known after an outage"
    with Clock = FakeClock { step: 1, frozen: true } {
  var kernel = boot(0s, Options { objects_per_slice: 1 })
  _ = kernel.spawn(sleeper())
  expect kernel.save() is none
  kernel.run(at(0s), step)
  (report, _) = finish_snapshot(edit kernel)

  expect report.objects == 2 and report.copied == 2 and report.bytes == 512 and report.is_full
  expect report.pauses == Pauses { capture: 1ms, first_change: 1ms, slice: 3ms }
  expect kernel.longest_pauses() == report.pauses
  Storage.cut_power()
  expect recovery(boot(1h)).pauses == report.pauses
}

test "a boot that fails partway doesn't use up the report of the outage" {
  var kernel = boot(0s)
  _ = kernel.spawn(Actor { script: [:after(1m, 1), :sleep, :sleep] })
  for time in [0s, 3s] { run_and_save(edit kernel, time) }

  // A boot flushes, and then writes and flushes each root.
  Storage.cut_power()
  Storage.failing.add(Storage.operations + each(1..=5))
  expect boot(1h) fails :storage_failed
  report = recovery(boot(2h))
  expect report.lost.time == 3s and report.outage == 2h - 3s
  expect summarize(report.expired_in_outage) == [(1, 2h - 1m, 1)]
}
