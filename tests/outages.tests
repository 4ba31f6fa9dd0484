import outlive { Event, Kernel, Options }
import ../storage { Storage }
import ./scripts {
  Actor, Stage, at, boot, new_card, new_flash, next_request, notes, step, with_timers,
}

with Storage = new_flash()

test "tasks are set up until there's a snapshot of them, and never after" {
  var set_ups = 0
  for is_saved in [false, true, false] {
    var kernel = Stage.boot(at(0s), (edit _) => { set_ups += 1 })
    if is_saved { kernel.save_now() }
    Storage.cut_power()
  }

  expect set_ups == 2
}

test "a message that's sent while a snapshot is saved is unsent, and then sent once" {
  var kernel = boot(0s, Options { objects_per_slice: 1 })
  queue = kernel.add_queue("calls", 1)
  sender = kernel.spawn(Actor { script: [:after(1s, 0), :sleep, :send(queue, 7), :sleep] })
  receiver = kernel.spawn(Actor { script: [:receive(queue), :receive(queue)] })
  kernel.run(at(0s), step)

  // The send comes after the capture, and after any number of slices.
  for _ in 0..each(1..8) { expect kernel.save() is none }
  kernel.run(at(1s), step)
  expect notes(kernel, receiver) == "started, message 7"
  while kernel.save() is none {}

  Storage.cut_power()
  kernel = boot(1h)
  expect notes(kernel, sender) == "started" and notes(kernel, receiver) == "started"
  expect kernel.queue_size(queue) == 0
  kernel.run(at(1h), step)
  expect notes(kernel, sender) == "started, timer 0, sent"
  expect notes(kernel, receiver) == "started, message 7"
}

test "a task that was calling a device wakes with a reset, and has to open it again" {
  var kernel = boot(0s)
  task = kernel.spawn(Actor { script: [:open(3), :call(1), :call(2), :open(3), :call(3), :sleep] })
  kernel.run(at(0s), step)
  before = next_request(edit kernel)
  kernel.save_now()

  Storage.cut_power()
  kernel = boot(1h)
  expect not kernel.reply(before.id, 9)
  kernel.run(at(1h), step)
  expect notes(kernel, task) == "started, reset, stale_handle"
  expect next_request(edit kernel).message == 3 and kernel.next_request() is none
}

test "after a boot, a task that has its reply goes first, then a reset call, and then a timer"
    with Storage = new_card() {
  var kernel = Kernel<Int, Int>.boot(at(0s), (edit _) => {})
  tasks = [1, 2, 3].map(number => kernel.spawn(number))
  kernel.run(at(0s), (edit number, _, edit system) => {
    if number > 1 { return :call(system.open(1), number) }
    system.after(1m, 0)
    :sleep
  })

  expect kernel.next_request()?.message == 2
  third = kernel.next_request() else panic("the third task made no call")
  expect kernel.reply(third.id, 8)
  kernel.save_now()

  Storage.cut_power()
  kernel = Kernel<Int, Int>.boot(at(1h), (edit _) => {})
  expect kernel.recovery?.reset_tasks == [tasks[1]].list()
  var events = List<(Int, Event<Int>)>()
  kernel.run(at(1h), (edit number, event, edit _) => {
    events.push((number, event))
    :sleep
  })

  expect events == [(3, :reply(8)), (2, :device_error(:reset)), (1, :timer(0, 1))]
}

test "a task's id and a snapshot's number from lost work are given out again"
    with Storage = new_card() {
  var kernel = Kernel<Int, Int>.boot(at(0s), (edit _) => {})
  kernel.save_now()
  lost = kernel.spawn(1)
  expect kernel.request_snapshot() == 2

  Storage.cut_power()
  kernel = Kernel<Int, Int>.boot(at(1h), (edit _) => {})
  expect kernel.memory(lost) is none
  expect kernel.spawn(2) == lost and kernel.memory(lost) == 2
  expect kernel.save_now().number == 2
}

test "an answer to a call that an outage undid isn't taken for its repeat" {
  var kernel = boot(0s)
  _ = kernel.spawn(Actor { script: [:open(3), :call(1), :sleep] })
  kernel.save_now()

  Storage.cut_power()
  kernel = boot(1h)
  kernel.run(at(1h), step)
  undone = next_request(edit kernel)
  Storage.cut_power()
  kernel = boot(2h)
  kernel.run(at(2h), step)
  expect not kernel.reply(undone.id, 9) and kernel.reply(next_request(edit kernel).id, 9)
}

test "an overdue one-shot timer fires once, and one that isn't keeps its deadline" {
  var kernel = boot(0s)
  task = kernel.spawn(with_timers([:after(1m, 1), :after(3h, 2), :repeat(50m, 3)]))
  kernel.run(at(0s), step)
  kernel.save_now()

  Storage.cut_power()
  kernel = boot(2h)
  kernel.run(at(2h), step)
  expect notes(kernel, task) == "started, timer 1, timer 3 x2"
  kernel.save_now()

  Storage.cut_power()
  kernel = boot(3h - 1us)
  kernel.run(at(3h - 1us), step)
  expect notes(kernel, task) == "started, timer 1, timer 3 x2, timer 3"
  kernel.run(at(3h), step)
  expect notes(kernel, task) == "started, timer 1, timer 3 x2, timer 3, timer 2"
}

test "a snapshot of other types is refused, and left as it was" {
  var kernel = boot(0s)
  task = kernel.spawn(Actor { script: [] })
  kernel.save_now()
  expect outlive.Kernel<Int, Int>.boot(at(0s), (edit _) => {}) fails :unreadable
  expect boot(0s).memory(task) is not none
}

// On flash, a write that's cut short can leave its sector blank.
test "one blank root and one failed read aren't taken for a first boot" {
  var kernel = boot(0s)
  task = kernel.spawn(Actor { script: [] })
  kernel.save_now()

  Storage.medium[..512].fill(0xff)
  Storage.unreadable.add(1)
  expect boot(1h) fails :storage_failed
  Storage.unreadable.clear()
  expect boot(1h).memory(task) is not none
}

type Harm = intact | zeroed | wiped | garbled | unreadable

test "whatever becomes of the roots, a boot carries on or else says why not and writes nothing" {
  var kernel = boot(0s)
  task = kernel.spawn(Actor { script: [] })
  for _ in 0..each(1..=3) { kernel.save_now() }

  harms = [each(Harm.all), each(Harm.all)]
  for sector, harm in harms {
    match harm {
      :intact => {}
      :zeroed => Storage.medium[sector * 512..(sector + 1) * 512].fill(0)
      :wiped => Storage.medium[sector * 512..(sector + 1) * 512].fill(0xff)
      :garbled => Storage.medium[sector * 512 + 20] ^= 1
      :unreadable => Storage.unreadable.add(sector)
    }
  }

  if harms.has(:intact) {
    expect boot(1h).memory(task) is not none
    return
  }

  // A host may erase what isn't recognized, so that's never said of a root that wasn't read.
  writes = Storage.write.calls.size
  if harms.has(:unreadable) {
    expect boot(1h) fails :storage_failed
  } else {
    expect boot(1h) fails :not_recognized
  }

  expect Storage.write.calls.size == writes
}
