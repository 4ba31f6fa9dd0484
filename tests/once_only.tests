import ../storage { Storage }
import ./host { boot_host, dose }
import ./scripts { Actor, Line, at, boot, caller, new_flash, next_request, notes, step }

with Storage = new_flash(sectors: 1024)

test "a dose goes out after the snapshot that it starts, and its reply is soon safe too" {
  var host = boot_host(0s)
  task = host.kernel.spawn(dose())
  host.go_on_until(80s)

  [(given, 7)] = host.calls else panic("the dose wasn't given once")
  [first, second, third] =
    host.report_times().filter(time => time >= 65s) else panic("not 3 snapshots")
  expect first < given < 67s and given < second <= 69s and third > 75s
  expect notes(host.kernel, task) == "started, timer 0, reply 8"
}

test "a host that waits for the idle time gives the dose on time" {
  var host = boot_host(0s)
  _ = host.kernel.spawn(dose())
  while host.time < 70s {
    host.take_turn()
    host.time += host.kernel.idle_time()
  }

  expect host.calls == [(65s, 7)] and host.report_times().count(time => time == 65s) == 2
}

test "held calls delay no others, and aren't released by a snapshot from before them" {
  var host = boot_host(0s)
  host.go_on_until(100ms)  // The first save captures a snapshot.
  calls: List<Line> = [:call_once(1, 30s), :call(2), :call_once(3, 30s), :timed_call(4, 30s)]
  for call in calls { _ = host.kernel.spawn(caller(call)) }

  host.go_on_until_reported()
  expect host.calls == [(100ms, 2), (100ms, 4)] and host.kernel.next_request() is none
  host.go_on_until_reported()
  expect host.messages() == [2, 4] and host.time < 3s
  host.take_turn()
  expect host.messages() == [2, 4, 1, 3]
}

test "a released call goes behind those that the host could take, and ahead of later ones" {
  var kernel = boot(0s)
  calls: List<Line> = [:call_once(3, 30s), :call(1), :timed_call(2, 30s)]
  for call in calls { _ = kernel.spawn(caller(call)) }
  kernel.run(at(0s), step)
  kernel.save_now()
  expect kernel.idle_time() == 0s

  for call in [Line.timed_call(4, 30s), :call(5)] { _ = kernel.spawn(caller(call)) }
  kernel.run(at(0s), step)
  expect kernel.idle_time() == 1s
  for message in 1..=5 { expect next_request(edit kernel).message == message }
}

test "a dose that can't be saved in time is not made, even once the storage works again" {
  var host = boot_host(0s)
  task = host.kernel.spawn(dose())
  host.go_on_until(64s)
  host.allows_failures = true
  for later in 1..=999 { Storage.failing.add(Storage.operations + later) }
  host.go_on_until(95s)
  expect notes(host.kernel, task) == "started, timer 0"
  host.go_on_until(95.1s)
  expect notes(host.kernel, task) == "started, timer 0, not_made"

  host.go_on_until(100s)
  Storage.failing.clear()
  host.go_on_until(110s)
  expect host.report_times().any(time => time > 100s) and host.calls.is_empty()
  expect every i in 1..host.failures.size { host.failures[i].0 - host.failures[i - 1].0 > 1s }
}

test "a call that's made again after `not_made` waits for a snapshot of its own" {
  var kernel = boot(0s)
  _ = kernel.spawn(Actor { script: [:open(1), :call_once(1, 0s), :call_once(2, 30s)] })
  kernel.run(at(0s), step)
  expect kernel.save() is none
  kernel.run(at(0s), step)
  while kernel.save() is none {}
  expect kernel.next_request() is none
  while kernel.save() is none {}
  expect next_request(edit kernel).message == 2 and kernel.next_request() is none
}

type Ending = reply | failed | timed_out | not_made

test "however a once-only call ends, that starts one snapshot, which keeps the outcome" {
  var kernel = boot(0s)
  task = kernel.spawn(caller(:call_once(7, 500ms)))
  kernel.run(at(0s), step)
  kernel.save_now()

  ending = each(Ending.all)
  match ending {
    :reply => kernel.reply(next_request(edit kernel).id, 8)
    :failed => kernel.fail_request(next_request(edit kernel).id)
    :timed_out => _ = next_request(edit kernel)
    :not_made => {}
  }

  kernel.run(at(500ms), step, max_steps: 0)
  for _ in 0..99 { _ = kernel.save() }
  expect kernel.last_snapshot() == 2 and kernel.next_request() is none

  Storage.cut_power()
  kernel = boot(1h)
  kernel.run(at(1h), step)
  expect notes(kernel, task).starts_with("started, {ending.name}")
}

test "once-only calls don't cut short the wait after a snapshot that didn't fit" {
  var host = boot_host(0s)
  host.allows_failures = true
  huge = Actor { script: [:after(15s, 0), :sleep], notes: ["x".repeat(512 * 512)] }
  _ = host.kernel.spawn(huge)
  calls = List.filled(8, Line.call_once(1, 2s)) + [:call_once(2, 30s), :sleep]
  _ = host.kernel.spawn(Actor { script: [Line.open(1)].list() + calls })

  host.go_on_until(20s)
  expect host.failures.map(failure => (failure.0.seconds(), failure.1))
    == [(0, :no_room), (10, :no_room)]
  expect host.reports.is_empty()

  // Once one has fitted, they start snapshots again.
  host.go_on_until(25s)
  expect host.messages() == [2] and host.reports.size == 2
}

test "one snapshot releases a thousand calls, in the order they were made" {
  var host = boot_host(0s)
  host.go_on_until(5s)
  for message in 0..1000 { _ = host.kernel.spawn(caller(:call_once(message, 30s))) }
  host.go_on_until_reported()
  expect host.calls.is_empty()
  host.take_turn()
  expect host.messages() == List.filled_by(1000, message => message)
}
