// A crowd of objects comes and goes, and later snapshots are none the slower for it.

import bytes { Bytes }
import outlive { Event, Kernel, Next, QueueId, System }
import ../storage { Storage }
import ./host { Host, Task }
import ./scripts { at, new_flash }

with Storage = new_flash(sectors: 20_000)

type Job = receive_from(QueueId) | exit | give_doses
Job is Bytes

type Station = Kernel<Job, Int>

Job is Task {
  fn step(edit self, event: Event<Int>, edit system: System<Int>) -> Next<Int> {
    match self {
      :receive_from(queue) => :receive(queue)
      :exit => :exit
      :give_doses => {
        if event is :started { system.repeat(65s, 0) }
        if event is :timer(_, _) { :call_once(system.open(1), 7, 30s) } else { :sleep }
      }
    }
  }
}

// What stays was added last, so it's in the slots above the backlog's.
fn after_backlog(messages: Size = 0, tasks: Size = 0) -> Station {
  var kernel = Station.boot(at(0s), (edit _) => {})
  backlog = kernel.add_queue("backlog", messages)
  for n in 0..messages { expect kernel.try_send(backlog, n) }
  expect kernel.try_send(kernel.add_queue("later", 1), 0)
  for _ in 0..tasks { _ = kernel.spawn(:exit) }
  _ = kernel.spawn(:receive_from(backlog))
  _ = kernel.spawn(:give_doses)
  kernel.run(
    at(0s),
    (edit job, event, edit system) => job.step(event, edit system),
    max_steps: 1 << 56,
  )
  for _ in 0..2 { kernel.save_now() }
  kernel
}

// Its first turn is one tick after 0 s, and its last is at 1 h.
fn host_after_an_hour(take kernel: Station, tick: Duration) -> Host<Job> {
  var host = Host { kernel, time: tick, tick }
  host.go_on_until(1h + tick)
  host
}

test "no dose is missed once a backlog of messages or tasks has gone, with or without a boot" {
  (messages, tasks) = each((100_000, 0), (1_000_000, 0), (0, 100_000))
  var kernel = after_backlog(messages, tasks)
  if each(false, true) {
    Storage.cut_power()
    kernel = Station.boot(at(0s), (edit _) => panic("the snapshots were lost"))
  }

  host = host_after_an_hour(kernel, tick: 100ms)
  expect host.calls.size == 55

  // Nor does it ever wait long for a snapshot.
  times = [0s].list() + host.report_times() + [1h]
  expect every i in 1..times.size { times[i] - times[i - 1] <= 12s }
}

test "no dose is missed after a backlog, even if the host only saves once a second" {
  expect host_after_an_hour(after_backlog(messages: 3000), tick: 1s).calls.size == 55
}
