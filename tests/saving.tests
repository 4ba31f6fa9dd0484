import outlive { Kernel, Options, QueueId, TaskId }
import random
import tasks
import ../storage { Storage }
import ./host { Host }
import ./reporting { finish_snapshot }
import ./scripts {
  Actor, Line, Stage, at, boot, new_card, new_flash, notes, sleeper, step, with_timers,
}

with Storage = new_flash()

test "a snapshot is taken in each period, and most have only what has changed" {
  var kernel = boot(0s)
  for _ in 0..100 { _ = kernel.spawn(sleeper()) }
  _ = kernel.spawn(with_timers([:repeat(5s, 0)]))
  var host = Host { kernel }
  host.go_on_until(35s)
  expect host.reports.map(((_, report)) => (report.is_full, report.objects))
    == [(true, 203), (false, 3), (false, 3), (false, 3)]
}

test "tasks run while the storage is busy" {
  var kernel = boot(0s)
  task = kernel.spawn(Actor { script: [:after(2s, 1), :sleep, :sleep] })
  Storage.latency = 1000
  var host = Host { kernel }
  host.go_on_until(3s)
  expect host.reports.is_empty() and notes(host.kernel, task) == "started, timer 1"
}

test "heartbeats don't crowd out snapshots on slow storage" {
  var host = Host { kernel: boot(0s, Options { heartbeat_every: 1ms }), tick: 1s }
  Storage.latency = 3
  host.go_on_until(100s)
  expect not host.reports.is_empty()
}

test "a snapshot waits for storage that isn't ready, and its slices don't pile up" {
  var kernel = boot(0s, Options { objects_per_slice: 4 })
  sleepers = List.filled_by(20, i => kernel.spawn(Actor { script: [], notes: ["{i}".repeat(200)] }))
  for _ in 0..each(1..=16) { _ = kernel.save() }
  Storage.refusals = 50
  kernel.save_now()
  expect Storage.refusals == 0
  expect every Storage.write(_, bytes) returned _ { bytes.size <= 4 * 512 }

  Storage.cut_power()
  restored = boot(1h)
  for task in sleepers { expect notes(restored, task) == notes(kernel, task) }
}

test "a boot waits for storage that isn't ready, and a heartbeat stays due" {
  Storage.refusals = 3
  var kernel = boot(0s)
  kernel.save_now()
  kernel.run(at(1s), step)
  Storage.refusals = 3
  for _ in 0..6 { _ = kernel.save() }

  Storage.cut_power()
  expect boot(1h).recovery?.lost.time == 1s
}

test "a failure at any point is reported, and the kernel recovers by itself" {
  var kernel = boot(0s)
  task = kernel.spawn(sleeper())
  Storage.failing.add(Storage.operations + each(1..=6))
  expect kernel.save_now() fails :storage_failed
  kernel.run(at(0s), step)
  expect kernel.last_snapshot() == 0 and kernel.idle_time() == 1s

  var host = Host { kernel, time: 1s }
  host.go_on_until(3s)
  expect not host.reports.is_empty()
  Storage.cut_power()
  expect notes(boot(1h), task) == "started"
}

// The sleepers make the log so large that most snapshots are added to it.
test "whatever fails, and whatever is then left on the storage, each reported snapshot boots" (
  failing: Set<u8>,
  seed: u32,
) {
  var rng = random.new(seed), flash = new_flash(seed)
  var kernel = with Storage = edit flash { boot(0s, Options { objects_per_slice: 16 }) }
  sleepers = List.filled_by(40, _ => kernel.spawn(sleeper()))
  for later in failing { flash.failing.add(flash.operations + later) }
  flash.latency = rng.below(2)

  var earlier = copy flash.medium, time = 0s, reports_since_failure = 0
  while reports_since_failure < 2 or flash.failing.any(number => number > flash.operations) {
    time += 300ms
    kernel.run(at(time), step, max_steps: rng.below(2))
    if rng.below(8) == 0 { kernel.request_snapshot() }
    report = with Storage = edit flash { kernel.save() } catch error {
      expect error is :storage_failed
      reports_since_failure = 0
      match rng.below(4) {
        0 => flash.medium.fill(0)
        1 => swap(edit flash.medium, edit earlier)
        2 => flash.medium = rng.bytes(flash.medium.size)
        else => {}
      }

      none
    }

    number = report?.number else continue
    reports_since_failure += 1
    var card = new_flash()
    card.medium = flash.medium
    restored = with Storage = edit card { boot(time) }
    expect restored.last_snapshot() == number
    expect sleepers.all(task => restored.memory(task) is not none)
  }
}

test "however many zeros a snapshot ends with, its last sector has something else, and it boots" {
  memory = List.filled(each(1024..1536), u8(0))
  var kernel = Kernel<List<u8>, Int>.boot(at(0s), (edit _) => {})
  task = kernel.spawn(memory)
  end = 2 * 512 + kernel.save_now().bytes
  expect Storage.medium[end - 512..end].any(byte => byte != 0)
  expect Kernel<List<u8>, Int>.boot(at(0s), (edit _) => {}).memory(task) == memory
}

test "a write that can't even be started is a failure too" {
  var kernel = boot(0s)
  Storage.write.answer_next(each(:failed, :timed_out, :canceled, :malformed))
  expect kernel.save_now() fails :storage_failed
  expect kernel.save_now() succeeds
}

test "a snapshot that doesn't fit is refused, and the last one is kept" {
  var kernel = boot(0s)
  first = kernel.spawn(sleeper())
  kernel.save_now()
  huge = kernel.spawn(Actor { script: [], notes: ["x".repeat(31 * 512)] })
  expect kernel.save_now() fails :no_room

  Storage.cut_power()
  kernel = boot(1h)
  expect kernel.memory(first) is not none and kernel.memory(huge) is none
}

test "in enlarged storage, a snapshot has to fit on one side of a log that crosses the middle" {
  (large, small) = (List.filled(123_000, u8(7)), List.filled(16_384, u8(7)))
  var original = new_card()
  first = with Storage = edit original {
    var kernel = Kernel<List<u8>, Int>.boot(at(0s), (edit _) => {})
    task = kernel.spawn(large)
    for _ in 0..2 { kernel.save_now() }
    task
  }

  (sectors, fits) = each<(u16, Bool)>((98, false), (99, true))
  var enlarged = new_card(sectors)
  enlarged.medium[..original.medium.size].copy_from(original.medium)
  with Storage = edit enlarged {
    var kernel = Kernel<List<u8>, Int>.boot(at(0s), (edit _) => {})
    second = kernel.spawn(small)
    if fits {
      expect kernel.save_now().bytes == 35 * 4096
    } else {
      expect kernel.save_now() fails :no_room
    }

    kernel = Kernel<List<u8>, Int>.boot(at(0s), (edit _) => {})
    expect kernel.memory(first) == large
    expect kernel.memory(second) == if fits { some(small) } else { none }
  }
}

test "when the changes don't fit after the log, a new log is started" {
  var kernel = boot(0s)
  task = kernel.spawn(Actor { script: [:sleep], notes: ["x".repeat(20 * 512)] })
  kernel.save_now()
  kernel.run(at(0s), step)
  expect kernel.save_now().is_full

  Storage.cut_power()
  expect notes(boot(1h), task).ends_with("started")
}

test "a root that can't be read is made up for by the other, but isn't taken for blank" {
  Storage.read.answer_next(:failed)
  expect boot(0s) fails :storage_failed

  var kernel = boot(0s)
  kernel.save_now()
  Storage.read.answer_next(:failed)
  expect boot(0s).last_snapshot() == 1
}

test "a snapshot that can't be read just now stops the boot, and isn't taken for none" {
  var kernel = boot(0s)
  kernel.save_now()
  Storage.unreadable.add(2)
  expect boot(0s) fails :storage_failed
  Storage.unreadable.clear()
  expect boot(0s).last_snapshot() == 1
}

test "a damaged snapshot stops the boot until the storage is erased" {
  var kernel = boot(0s)
  kernel.save_now()
  Storage.medium[2 * 512] ^= 1
  expect boot(0s) fails :damaged
  outlive.erase()
  expect boot(0s).recovery is none
}

test "work is safe once the snapshot that was asked for is complete, even if another was being saved" {
  var kernel = boot(0s, Options { objects_per_slice: 1 })
  _ = kernel.spawn(sleeper())

  // This stops at each point of the first snapshot, from before its capture until after its report.
  for _ in 0..each(0..14) { _ = kernel.save() }
  late = kernel.spawn(sleeper())
  number = kernel.request_snapshot()
  for _ in 0..99 {
    if kernel.last_snapshot() < number { _ = kernel.save() }
  }

  expect kernel.last_snapshot() == number
  Storage.cut_power()
  expect boot(1h).memory(late) is not none
}

test "a flood of messages that has been dealt with doesn't stop snapshots" {
  var kernel = boot(0s)
  queue = kernel.add_queue("alarms", 5000)
  for n in 0..5000 { expect kernel.try_send(queue, n) }
  _ = kernel.spawn(Actor { script: List.filled(4999, Line.receive(queue)) })
  kernel.run(at(0s), step, max_steps: 5000)
  kernel.save_now()

  Storage.cut_power()
  expect boot(1h).queue_size(queue) == 1
}

// Adds `count` tasks, each with a timer and a message, and ends all but the last.
fn come_and_go(edit kernel: Stage, queue: QueueId, count: Int) -> TaskId {
  for _ in 1..count {
    _ = kernel.spawn(Actor { script: [:after(1h, 0), :send(queue, 0), :receive(queue)] })
  }

  last = kernel.spawn(Actor { script: [:after(1h, 0), :send(queue, 0), :sleep] })
  kernel.run(at(0s), step, max_steps: 3 * count)
  last
}

type Crowd = Int where 1 <= it <= 600
type Few = Int where 0 <= it <= 20

// Each round leaves a task, a timer and a message behind, in the highest slots that it used.
test "the room that a snapshot needs depends on what's there, and not on what has come and gone" (
  rounds: [(Crowd, Few); 3],
  slice: Few,
) {
  var kernel = boot(0s, Options { objects_per_slice: 1 + slice * slice })
  queue = kernel.add_queue("alarms", 9999)
  var survivors = List<TaskId>()
  for (count, saves) in rounds {
    survivors.push(come_and_go(edit kernel, queue, count))
    for _ in 0..saves { _ = kernel.save() }
  }

  for _ in 0..2 {
    report = kernel.save_now()
    if report.is_full {
      expect report.objects == 1 + 4 * 3 and report.bytes <= 5 * 512
    }
  }

  Storage.cut_power()
  kernel = boot(2h)
  expect kernel.queue_size(queue) == 3 and kernel.recovery?.expired_in_outage.size == 3
  expect survivors.all(task => notes(kernel, task) == "started, sent")
}

test "once a crowd's going has been saved, a snapshot takes 8 calls and one for each whole slice" (
  rounds: [(Crowd, Few); 3],
  slice: Few,
  is_rebooted: Bool,
) with Storage = new_flash(sectors: 4000) {
  options = Options { objects_per_slice: 1 + slice * slice }
  var kernel = boot(0s, options)
  queue = kernel.add_queue("alarms", 9999)
  for (count, saves) in rounds {
    _ = come_and_go(edit kernel, queue, count)
    for _ in 0..saves { _ = kernel.save() }
  }

  kernel.save_now()
  if is_rebooted {
    kernel = boot(0s, options)
    kernel.save_now()
  }

  var full_snapshots = 0
  while full_snapshots < 2 {
    kernel.request_snapshot()
    (report, calls) = finish_snapshot(edit kernel)
    expect report.objects == if report.is_full { 1 + 4 * 3 } else { 0 }
    expect calls == 8 + report.objects / options.objects_per_slice
    if report.is_full { full_snapshots += 1 }
  }
}

test "`save_now` saves what's there now, even if the snapshot under way is too large" {
  var kernel = boot(0s, Options { objects_per_slice: 1 })
  _ = kernel.spawn(Actor { script: [:exit], notes: ["x".repeat(31 * 512)] })
  expect kernel.save() is none
  task = kernel.spawn(sleeper())
  kernel.run(at(0s), step)
  kernel.save_now()

  Storage.cut_power()
  expect notes(boot(1h), task) == "started"
}

test "a host that has been told to stop can still save" {
  var kernel = boot(0s)
  task = kernel.spawn(sleeper())
  _ = tasks.within(1s, () => {
    expect tasks.sleep(1h) is not :woke
    expect kernel.save_now() succeeds
  })

  Storage.cut_power()
  expect boot(1h).memory(task) is not none
}

test "with rare heartbeats, one failed write doesn't put snapshots off for long" {
  var kernel = boot(0s, Options { snapshot_every: 10s, heartbeat_every: 24h })
  Storage.failing.add(Storage.operations + 1)
  expect kernel.save_now() fails :storage_failed
  var host = Host { kernel, time: 10s, tick: 10ms }
  host.go_on_until(11s)
  expect not host.reports.is_empty()
}

type Interval = Duration where 1ms <= it <= 999h

// The storage takes no time here, and the host sleeps for as long as it's told that it can.
test "whatever the options and the failures, no period goes by without a try at a snapshot" (
  snapshot_every: Interval,
  heartbeat_every: Interval,
  failing: Set<u8>,
) {
  var kernel = boot(0s, Options { snapshot_every, heartbeat_every }), time = 0s, last_try = 0s
  for later in failing { Storage.failing.add(Storage.operations + later) }
  for _ in 0..400 {
    kernel.run(at(time), step)
    has_tried = (kernel.save() is not none) catch _ { true }
    if has_tried { last_try = time }
    time += kernel.idle_time()
    expect time - last_try <= snapshot_every
  }

  expect failing.size > 20 or kernel.last_snapshot() > 0
}
