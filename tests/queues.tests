import ../storage { Storage }
import ./scripts { Actor, Line, at, boot, new_flash, notes, step }

with Storage = new_flash()

test "ready tasks take turns" {
  var kernel = boot(0s)
  first = kernel.spawn(Actor { script: [:again, :again, :exit] })
  second = kernel.spawn(Actor { script: [:again, :again, :exit] })
  kernel.run(at(0s), step, max_steps: 3)
  expect notes(kernel, first) == "started, resumed" and notes(kernel, second) == "started"
}

test "the id of a task that has exited doesn't find the next one" {
  var kernel = boot(0s)
  first = kernel.spawn(Actor { script: [:exit] })
  kernel.run(at(0s), step)
  second = kernel.spawn(Actor { script: [] })
  expect kernel.memory(first) is none and kernel.memory(second) is not none
}

test "senders wait for room, and are served in order" {
  var kernel = boot(0s)
  capacity = each(0, 1, 2)
  queue = kernel.add_queue("readings", capacity)
  never_used = kernel.add_queue("never used", 1)
  senders = [1, 2, 3].map(n => {
    kernel.spawn(Actor { script: [:send(queue, n), :receive(never_used)] })
  })

  kernel.run(at(0s), step)
  expect kernel.queue_size(queue) == capacity and not kernel.try_send(queue, 9)
  expect senders.count(sender => notes(kernel, sender) == "started, sent") == capacity

  receiver = kernel.spawn(Actor { script: List.filled(4, Line.receive(queue)) })
  kernel.run(at(0s), step)
  expect notes(kernel, receiver) == "started, message 1, message 2, message 3"
  expect senders.all(sender => notes(kernel, sender) == "started, sent")
}

test "the receiver that has waited longest gets the message" {
  var kernel = boot(0s)
  queue = kernel.add_queue("calls", 0)
  first = kernel.spawn(Actor { script: [:receive(queue), :receive(queue)] })
  second = kernel.spawn(Actor { script: [:receive(queue), :receive(queue)] })
  sender = kernel.spawn(Actor {
    script: [:try_send(queue, 1), :try_send(queue, 2), :try_send(queue, 3), :receive(queue)],
  })

  kernel.run(at(0s), step)
  expect notes(kernel, first) == "started, message 1"
  expect notes(kernel, second) == "started, message 2"
  expect notes(kernel, sender) == "started, full"
  expect kernel.find_queue("calls") == queue and kernel.find_queue("other") is none
}
