// What else may be going on when an outage is counted late.

import outlive { Options }
import ../storage { Storage }
import ./reporting { recovery, summarize }
import ./scripts { Actor, at, boot, caller, new_flash, notes, step, with_timers }

with Storage = new_flash()

// What a flat clock reads at a boot.
const flat = Moment.epoch() - at(0s)

test "a timer or a limit that was started since the boot keeps its deadline" {
  boot(0s).save_now()
  Storage.cut_power()
  var kernel = boot(flat)
  waiter = kernel.spawn(with_timers([:after(1m, 1)]))
  in_call = kernel.spawn(caller(:timed_call(7, 1m)))
  for time in [0s, 30s] { kernel.run(at(flat + time), step) }

  kernel.clock_was_set(at(1h + 30s))
  expect kernel.recovery?.outage == 1h and recovery(kernel).expired_in_outage.is_empty()
  kernel.run(at(1h + 1m - 1us), step)
  expect notes(kernel, waiter) == "started" and notes(kernel, in_call) == "started"
  kernel.run(at(1h + 1m), step)
  expect notes(kernel, waiter) == "started, timer 1"
    and notes(kernel, in_call) == "started, not_made"
}

test "timers that were overdue already aren't listed, and all fire by their true deadlines" {
  var kernel = boot(0s)
  queue = kernel.add_queue("calls", 0)
  task = kernel.spawn(with_timers([
    :after(1h + 30s, 1),
    :after(1m, 2),
    :repeat(25m, 3),
    :after(1m, 4),
    :after(10s, 5),
    :repeat(20s, 6),
    :after(1h + 30s + 1us, 7),
    :send(queue, 0),
  ]))

  kernel.run(at(0s), step)
  kernel.save_now()
  Storage.cut_power()
  kernel = boot(flat)
  kernel.run(at(flat + 30s), step)
  kernel.clock_was_set(at(1h + 30s))
  expect summarize(recovery(kernel).expired_in_outage)
    == [(2, 59m + 30s, 1), (4, 59m + 30s, 1), (3, 35m + 30s, 2), (1, 0s, 1)]

  _ = kernel.spawn(Actor { script: [:receive(queue)] })
  kernel.run(at(1h + 30s), step)
  expect notes(kernel, task)
    == "started, sent, timer 5, timer 6 x181, timer 2, timer 4, timer 3 x2, timer 1"
}

test "wherever the power is cut, no timer is early, and a safe count is never undone" {
  options = Options { snapshot_every: 1h, objects_per_slice: 1 }
  var kernel = boot(0s, options)
  older = kernel.spawn(with_timers([:after(3h, 1)]))
  kernel.run(at(0s), step)
  kernel.save_now()

  // A snapshot from before the count may still be under way.
  Storage.cut_power()
  kernel = boot(flat, options)
  newer = kernel.spawn(with_timers([:after(2h, 2)]))
  kernel.run(at(flat + 30s), step)
  kernel.save_now()
  kernel.request_snapshot()
  for _ in 0..each(0, 1, 3) { _ = kernel.save() }
  kernel.clock_was_set(at(1h + 30s))
  with_count = kernel.request_snapshot()
  saves = each(0..=40)
  for _ in 0..saves { _ = kernel.save() }
  is_safe = kernel.last_snapshot() >= with_count
  expect is_safe or saves < 40

  Storage.cut_power()
  kernel = boot(flat, options)
  kernel.clock_was_set(at(2h))
  kernel.run(at(3h - 1us), step)
  expect notes(kernel, older) == "started"
  kernel.run(at(3h), step)
  if is_safe { expect notes(kernel, older) == "started, timer 1" }
  kernel.run(at(3h + 30s - 1us), step)
  expect notes(kernel, newer) == "started"
  kernel.run(at(3h + 30s), step)
  if is_safe { expect notes(kernel, newer) == "started, timer 2" }
}

test "a setting of the clock only starts a snapshot if it counts the outage" {
  boot(0s).save_now()
  Storage.cut_power()
  var kernel = boot(flat)
  kernel.save_now()
  for (time, snapshots) in [(-1s, 0), (1h, 1), (2h, 0)] {
    last = kernel.last_snapshot()
    kernel.clock_was_set(at(time))
    for _ in 0..99 { _ = kernel.save() }
    expect kernel.last_snapshot() == last + snapshots
  }
}

test "a boot that saved no heartbeat leaves both outages to be counted as one" {
  var kernel = boot(0s)
  _ = kernel.spawn(with_timers([:after(1m, 1)]))
  kernel.run(at(0s), step)
  kernel.save_now()

  Storage.cut_power()
  kernel = boot(flat)
  if each(true, false) { kernel.clock_was_set(at(1h)) }
  Storage.cut_power()
  kernel = boot(flat)
  kernel.clock_was_set(at(2h))
  expect kernel.recovery?.outage == 2h
    and summarize(recovery(kernel).expired_in_outage) == [(1, 2h - 1m, 1)]
}
