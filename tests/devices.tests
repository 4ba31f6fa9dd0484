import outlive
import ../storage { Storage }
import ./scripts { Actor, at, boot, new_flash, next_request, notes, step }

with Storage = new_flash()

test "calls reach the host in order, and can be answered in any order" {
  var kernel = boot(0s)
  first = kernel.spawn(Actor { script: [:open(4), :call(10), :sleep] })
  second = kernel.spawn(Actor { script: [:open(5), :call(20), :sleep] })
  kernel.run(at(0s), step)

  early = next_request(edit kernel)
  late = next_request(edit kernel)
  expect early.device == 4 and early.message == 10
  expect late.device == 5 and late.message == 20
  expect kernel.next_request() is none
  expect kernel.reply(late.id, 21) and kernel.fail_request(early.id)
  kernel.run(at(0s), step)
  expect notes(kernel, first) == "started, failed" and notes(kernel, second) == "started, reply 21"
}

test "a second answer isn't taken for the answer to the next call" {
  var kernel = boot(0s)
  task = kernel.spawn(Actor { script: [:open(4), :call(1), :call(2), :sleep] })
  kernel.run(at(0s), step)
  request = next_request(edit kernel)
  expect kernel.reply(request.id, 10) and not kernel.reply(request.id, 11)
  kernel.run(at(0s), step)
  expect not kernel.reply(request.id, 12) and notes(kernel, task) == "started, reply 10"
}

test "an answer only ever wakes a task that's calling, even if it's from before an erase" {
  var kernel = boot(0s)
  _ = kernel.spawn(Actor { script: [:open(4), :call(1)] })
  kernel.run(at(0s), step)
  request = next_request(edit kernel)

  outlive.erase()
  kernel = boot(0s)
  task = kernel.spawn(Actor { script: [:sleep, :sleep] })
  kernel.run(at(0s), step)
  expect not kernel.reply(request.id, 10)
  kernel.run(at(0s), step)
  expect notes(kernel, task) == "started"
}

test "an answer to a call from before an erase isn't taken for the answer to a new one" {
  var kernel = boot(0s)
  _ = kernel.spawn(Actor { script: [:open(4), :call(1)] })
  kernel.run(at(0s), step)
  request = next_request(edit kernel)

  outlive.erase()
  kernel = boot(0s)
  _ = kernel.spawn(Actor { script: [:open(5), :call(2)] })
  kernel.run(at(0s), step)
  expect not kernel.reply(request.id, 10)
}
