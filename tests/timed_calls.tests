import ../storage { Storage }
import ./scripts { Actor, Line, at, boot, caller, new_flash, next_request, notes, step }

with Storage = new_flash()

test "a call times out, its late answer is refused, and the task's own timer waits" {
  var kernel = boot(0s)
  task = kernel.spawn(Actor {
    script: [:after(2s, 9), :open(1), :timed_call(7, 5s), :timed_call(7, 5s), :sleep, :sleep],
  })

  kernel.run(at(0s), step)
  first = next_request(edit kernel)
  for tenths in 1..50 { kernel.run(at(100ms * tenths), step) }
  expect notes(kernel, task) == "started"
  kernel.run(at(5s), step)
  expect notes(kernel, task) == "started, timed_out"

  second = next_request(edit kernel)
  expect not kernel.reply(first.id, 1) and kernel.reply(second.id, 2)
  for tenths in 51..=110 { kernel.run(at(100ms * tenths), step) }
  expect notes(kernel, task) == "started, timed_out, reply 2, timer 9"
}

test "a call that the host hasn't taken is withdrawn, and the others keep their order" {
  var kernel = boot(0s)
  _ = kernel.spawn(caller(:timed_call(1, 9s)))
  withdrawn = kernel.spawn(caller(:timed_call(2, 1s)))
  _ = kernel.spawn(Actor { script: [:open(1), :call(3)] })
  _ = kernel.spawn(caller(:timed_call(4, 2s)))
  for time in [0s, 1s] { kernel.run(at(time), step) }
  expect notes(kernel, withdrawn) == "started, not_made"
  for message in [1, 3, 4] { expect next_request(edit kernel).message == message }
  expect kernel.next_request() is none
}

test "a limit of zero or less expires in the next run, and an answer before that counts" {
  var kernel = boot(0s)
  limit = each(0s, -1us, -999h)
  tasks = List.filled_by(3, n => kernel.spawn(caller(:timed_call(n, limit))))
  kernel.run(at(5s), step)
  expect kernel.reply(next_request(edit kernel).id, 8) and kernel.next_request() is not none
  kernel.run(at(5s), step)
  expect tasks.map(task => notes(kernel, task))
    == ["started, reply 8", "started, timed_out", "started, not_made"]
}

test "limits and timers that expire in one run go by deadline, and then by when they started" {
  var kernel = boot(0s), woken = List<Int>()
  waits: List<Line> = [
    :timed_call(0, 2s),
    :after(2s, 0),
    :timed_call(0, 2s),
    :after(1s, 0),
    :timed_call(0, 500ms),
  ]
  for number, wait in waits {
    _ = kernel.spawn(Actor { script: [:open(1), wait, :sleep], notes: List.filled(number, "") })
  }

  kernel.run(at(0s), step)
  kernel.run(at(3s), (edit actor, _, edit _) => {
    woken.push(actor.notes.size - 1)
    :exit
  })

  expect woken == [4, 3, 0, 1, 2]
}

test "the idle time ends at a limit, until the call is answered, and no snapshot is started" {
  var kernel = boot(0s)
  kernel.save_now()
  _ = kernel.spawn(caller(:timed_call(7, 300ms)))
  kernel.run(at(0s), step)
  expect kernel.idle_time() == 300ms
  kernel.reply(next_request(edit kernel).id, 8)
  kernel.run(at(0s), step)
  expect kernel.idle_time() == 1s
}

test "a limit is on the kernel's clock, and the longest one doesn't wrap round" {
  var kernel = boot(0s)
  task = kernel.spawn(caller(:timed_call(7, 10s)))
  patient = kernel.spawn(caller(:timed_call(7, Duration.from_ms(Int.max_value()))))
  for time in [1h, -99h, -99h + 4s] { kernel.run(at(time), step) }
  kernel.clock_was_set(at(5h))
  kernel.run(at(5h + 6s - 1us), step)
  expect notes(kernel, task) == "started"
  kernel.run(at(5h + 6s), step)
  expect notes(kernel, task) == "started, not_made" and notes(kernel, patient) == "started"
}

test "an outage resets a timed call, even if its limit has passed, and the limit is gone" {
  var kernel = boot(0s)
  task = kernel.spawn(Actor { script: [:open(1), :timed_call(7, 5s), :timed_call(7, 5s), :sleep] })
  kernel.run(at(0s), step)
  kernel.save_now()

  Storage.cut_power()
  back = each(1s, 1h)
  kernel = boot(back)
  expect kernel.recovery is some(report)
    and report.reset_tasks == [task]
    and report.expired_in_outage.is_empty()
    and report.expired_before_outage.is_empty()
  for time in [back, 2h] { kernel.run(at(time), step) }
  expect notes(kernel, task) == "started, reset, stale_handle" and kernel.next_request() is none
}
