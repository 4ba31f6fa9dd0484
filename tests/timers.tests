import outlive { Kernel }
import ../storage { Storage }
import ./host { boot_host }
import ./scripts { Actor, at, boot, new_card, new_flash, notes, step }

with Storage = new_flash()

test "a one-shot timer fires at its deadline, and not again" {
  var kernel = boot(0s)
  task = kernel.spawn(Actor { script: [:after(5s, 1), :sleep, :cancel, :sleep] })
  kernel.run(at(0s), step)
  kernel.run(at(5s - 1us), step)
  kernel.save_now()
  expect notes(kernel, task) == "started" and kernel.idle_time() == 1us
  for time in [5s, 1h] {
    kernel.run(at(time), step)
    expect notes(kernel, task) == "started, timer 1"
  }
}

test "a repeating timer counts the periods that it missed, and stays in step" {
  var kernel = boot(0s)
  task = kernel.spawn(Actor { script: [:repeat(10s, 1), :sleep, :sleep, :sleep] })
  for time in [0s, 35s, 39s, 40s] { kernel.run(at(time), step) }
  expect notes(kernel, task) == "started, timer 1 x3, timer 1"
}

test "a timer ends a receive, and the next message stays in the queue" {
  var kernel = boot(0s)
  queue = kernel.add_queue("calls", 1)
  task = kernel.spawn(Actor { script: [:after(1s, 1), :receive(queue), :sleep] })
  for time in [0s, 1s] { kernel.run(at(time), step) }
  expect kernel.try_send(queue, 7) and kernel.queue_size(queue) == 1
  expect notes(kernel, task) == "started, timer 1"
}

test "a timer waits for a task that's sending, and can be canceled meanwhile" {
  var kernel = boot(0s)
  queue = kernel.add_queue("calls", 0)
  task = kernel.spawn(Actor {
    script: [:after(1s, 1), :after(1s, 2), :send(queue, 7), :cancel, :sleep, :sleep],
  })

  for time in [0s, 2s] { kernel.run(at(time), step) }
  expect notes(kernel, task) == "started"
  _ = kernel.spawn(Actor { script: [:receive(queue)] })
  kernel.run(at(3s), step)
  expect notes(kernel, task) == "started, sent, canceled, timer 1"
}

test "a task's timers end with it" {
  var kernel = boot(0s)
  _ = kernel.spawn(Actor { script: [:repeat(1s, 1), :exit] })
  kernel.run(at(0s), step)
  heir = kernel.spawn(Actor { script: [:sleep] })
  for time in [0s, 2s] { kernel.run(at(time), step) }
  expect notes(kernel, heir) == "started"
}

test "a wall clock that goes back or is set neither delays a timer nor hurries it" {
  var kernel = boot(0s)
  task = kernel.spawn(Actor { script: [:after(10s, 1), :sleep, :sleep] })
  for time in [0s, -99h, -99h + 4s] { kernel.run(at(time), step) }
  kernel.clock_was_set(at(1h))
  kernel.run(at(1h + 5s), step)
  expect notes(kernel, task) == "started"
  kernel.run(at(1h + 6s), step)
  expect notes(kernel, task) == "started, timer 1"
}

test "a timer whose delay is zero or less fires in the next run, in the order it was started" {
  var kernel = boot(0s)
  task = kernel.spawn(Actor {
    script: [
      :after(0s, 1),
      :after(each(-1us, -1h), 2),
      :after(0s, 3),
      :sleep,
      :sleep,
      :sleep,
      :sleep,
    ],
  })

  kernel.run(at(5s), step)
  expect notes(kernel, task) == "started"
  kernel.run(at(5s), step)
  expect notes(kernel, task) == "started, timer 1, timer 2, timer 3"
}

test "each setting of the clock makes a timer late by the time since the last run"
    with Storage = new_card() {
  (set_every, is_run_first, firing) = each<(Int, Bool, Duration?)>(
    (60, false, 29_288s),
    (60, true, 28_800s),
    (1, true, 28_800s),
    (1, false, none),
  )

  var host = boot_host(0s), fired_at: Duration? = none
  task = host.kernel.spawn(Actor { script: [:after(8h, 1), :sleep, :sleep] })
  while fired_at is none and host.time < 9h {
    if host.time > 0s and host.time.seconds() % set_every == 0 {
      if is_run_first { host.kernel.run(at(host.time), step) }
      host.kernel.clock_was_set(at(host.time))
    }

    host.take_turn()
    if notes(host.kernel, task) == "started, timer 1" { fired_at = host.time }
    host.time += 1s
  }

  expect fired_at == firing
}

fn note_time_at(edit kernel: Kernel<List<Moment>, Int>, time: Duration) {
  kernel.run(at(time), (edit noted, _, edit system) => {
    noted.push(system.now())
    :again
  }, max_steps: 1)
}

test "a task sees the wall clock as it is, even if that has gone back or been set"
    with Storage = new_card() {
  var kernel = Kernel<List<Moment>, Int>.boot(at(0s), (edit _) => {})
  task = kernel.spawn([])
  for time in [10s, 4s] { note_time_at(edit kernel, time) }
  kernel.clock_was_set(at(5h))
  note_time_at(edit kernel, 5h + 1s)
  expect kernel.memory(task) == [at(10s), at(4s), at(5h + 1s)].list()
}
