// A crowd of objects comes and goes, and later snapshots are none the slower for it.

import bytes { Bytes }
import outlive { Event, Kernel, Next, QueueId, System }
import ../storage { Storage }
import ./scripts { at, new_flash }

with Storage = new_flash(sectors: 20_000)

type Job = receive_from(QueueId) | exit | give_doses
Job is Bytes

type Station = Kernel<Job, Int>

fn step(edit job: Job, event: Event<Int>, edit system: System<Int>) -> Next<Int> {
  match job {
    :receive_from(queue) => :receive(queue)
    :exit => :exit
    :give_doses => {
      if event is :started { system.repeat(65s, 0) }
      if event is :timer(_, _) { :call_once(system.open(1), 7, 30s) } else { :sleep }
    }
  }
}

// What stays was added last, so it's in the slots above the backlog's.
fn after_backlog(messages: Size = 0, tasks: Size = 0) -> Station {
  var kernel = Station.boot(at(0s), (edit _) => {})
  backlog = kernel.add_queue("backlog", messages)
  for n in 0..messages { expect kernel.try_send(backlog, n) }
  expect kernel.try_send(kernel.add_queue("later", 1), 0)
  for _ in 0..tasks { _ = kernel.spawn(:exit) }
  _ = kernel.spawn(:receive_from(backlog))
  _ = kernel.spawn(:give_doses)
  kernel.run(at(0s), step, max_steps: 1 << 56)
  for _ in 0..2 { kernel.save_now() }
  kernel
}

// Runs and saves once in each `tick` for an hour. Returns how many doses were given, and the
// longest wait for a snapshot.
fn give_doses(edit kernel: Station, tick: Duration) -> (Int, Duration) {
  var time = 0s, doses = 0, last_report = 0s, longest_wait = 0s
  while time < 1h {
    time += tick
    kernel.run(at(time), step)
    while kernel.next_request() is some(request) {
      expect kernel.reply(request.id, 0)
      doses += 1
    }

    longest_wait = max(longest_wait, time - last_report)
    if kernel.save() is not none { last_report = time }
  }

  (doses, longest_wait)
}

test "no dose is missed once a backlog of messages or tasks has gone, with or without a boot" {
  (messages, tasks) = each((100_000, 0), (1_000_000, 0), (0, 100_000))
  var kernel = after_backlog(messages, tasks)
  if each(false, true) {
    Storage.cut_power()
    kernel = Station.boot(at(0s), (edit _) => panic("the snapshots were lost"))
  }

  (doses, longest_wait) = give_doses(edit kernel, 100ms)
  expect doses == 55 and longest_wait <= 12s
}

test "nor is one missed by a host that only saves once a second" {
  var kernel = after_backlog(messages: 3000)
  expect give_doses(edit kernel, 1s).0 == 55
}
