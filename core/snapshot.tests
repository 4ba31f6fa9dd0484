import ../calls { Event, Next }
import ./log_format { current_versioning }

type Sample = World<Text, Int>

// Spawns a task and has it take its first step, so the run queue has to be empty.
fn start(edit world: Sample, name: Str, take next: Next<Int>) {
  _ = world.system.scheduler.spawn(world.memories.add(name))
  turn = world.system.scheduler.begin_turn() else panic("nothing is ready")
  world.system.scheduler.end_turn(turn.slot, next)
}

fn write_out(edit world: Sample, edit log: List<u8>, number: Int) {
  loop {
    batch = world.next_batch(2, Summary { number, totals: world.totals() })
    batch.encode_to(edit log, 512)
    if batch.summary is not none { return }
  }
}

// Restores a log that `world` wrote, as the second boot would.
fn restore_as<Memory: Owned + Copy + Bytes<Anywhere>>(
  log: [u8],
  world: Sample,
) -> (World<Memory, Int>, Summary)? {
  format = LogFormat { sector_size: 512, versioning: current_versioning }
  restore<Memory, Int>(log, format, 2, world.totals().tickets, world.totals().time)
}

fn ready_tasks(edit world: Sample) -> List<(Text, Event<Int>)> {
  var ready = List<(Text, Event<Int>)>()
  while world.system.scheduler.begin_turn() is some(turn) {
    ready.push((world.memories.at(turn.memory), turn.event))
  }

  ready
}

test "run queues and wait queues come back in their order, and not in their slots' order" {
  var world = Sample.new(1, Moment.epoch()), log = List<u8>()
  queue = world.system.scheduler.add_queue("calls", 0)
  start(edit world, "ann", :receive(queue))
  start(edit world, "bo", :receive(queue))
  world.freeze(is_full: true)
  write_out(edit world, edit log, 1)

  // Ann gets a message, and goes to the back of the line.
  expect world.system.scheduler.try_send(queue, 1)
  turn = world.system.scheduler.begin_turn() else panic("nothing is ready")
  world.system.scheduler.end_turn(turn.slot, :receive(queue))
  start(edit world, "caller", :call(world.system.scheduler.open(0), 5))
  start(edit world, "busy", :again)
  world.freeze(is_full: false)
  expect world.system.scheduler.try_send(queue, 2)  // This is too late for the snapshot.
  write_out(edit world, edit log, 2)

  (found, summary) = restore_as<Text>(log, world) else panic("the log wasn't read")
  var restored = found
  expect summary.number == 2 and restored.system.scheduler.find_queue("calls") == queue
  for message in [3, 4] { expect restored.system.scheduler.try_send(queue, message) }
  expect ready_tasks(edit restored) == [
    ("busy", :resumed),
    ("caller", :device_error(:reset)),
    ("bo", :message(3)),
    ("ann", :message(4)),
  ]
}

test "a log of other types isn't read" {
  var world = Sample.new(1, Moment.epoch()), log = List<u8>()
  start(edit world, "ann", :sleep)
  world.freeze(is_full: true)
  write_out(edit world, edit log, 1)
  expect restore_as<Int>(log, world) is none
}

test "a log whose objects don't fit together isn't read" {
  var world = Sample.new(1, Moment.epoch()), log = List<u8>()
  start(edit world, "ann", :receive(world.system.scheduler.add_queue("calls", 1)))
  start(edit world, "bo", :sleep)
  _ = world.system.scheduler.start_timer(1, 1s, none, 7)
  expect world.system.scheduler.try_send(world.system.scheduler.add_queue("mail", 1), 7)
  world.freeze(is_full: true)

  // A full batch lists each table from its last slot to its first.
  var saved = world.next_batch(99, Summary { number: 1, totals: world.totals() })
  flaw = each(0..=8)
  match flaw {
    0 => {}
    1 => saved.queues.clear()
    2 => _ = saved.queues.remove(0)
    3 => _ = saved.queues.remove(1)
    4 => _ = saved.memories.remove(0)
    5 => _ = saved.tasks.remove(0)
    6 => saved.tasks[0].value = saved.tasks[1].value
    7 => saved.summary = Summary { number: 1, totals: Totals { ..world.totals(), tickets: 1 } }
    else => saved.timers[0].slot = 0xffff_ffff
  }

  saved.encode_to(edit log, 512)
  expect (restore_as<Text>(log, world) is none) == (flaw > 0)
}
