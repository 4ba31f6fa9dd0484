import outlive { Handle, RequestId }
import ../storage { Storage }
import ./scripts { Actor, at, boot, new_flash, next_request, notes, step }

with Storage = new_flash()

test "calls reach the host in order, and can be answered in any order" {
  var kernel = boot(0s)
  first = kernel.spawn(Actor { script: [:open(4), :call(10), :sleep] })
  second = kernel.spawn(Actor { script: [:open(5), :call(20), :sleep] })
  kernel.run(at(0s), step)

  early = next_request(edit kernel)
  late = next_request(edit kernel)
  expect early.device == 4 and early.message == 10
  expect late.device == 5 and late.message == 20
  expect kernel.next_request() is none
  expect kernel.reply(late.id, 21) and kernel.fail_request(early.id)
  kernel.run(at(0s), step)
  expect notes(kernel, first) == "started, failed" and notes(kernel, second) == "started, reply 21"
}

test "a second answer isn't taken for the answer to the next call" {
  var kernel = boot(0s)
  task = kernel.spawn(Actor { script: [:open(4), :call(1), :call(2), :sleep] })
  kernel.run(at(0s), step)
  request = next_request(edit kernel)
  expect kernel.reply(request.id, 10) and not kernel.reply(request.id, 11)
  kernel.run(at(0s), step)
  expect not kernel.reply(request.id, 12) and notes(kernel, task) == "started, reply 10"
}

test "an answer only ever wakes a task that's calling, even if the boots' numbers start again" {
  var kernel = boot(0s)
  _ = kernel.spawn(Actor { script: [:open(4), :call(1)] })
  kernel.run(at(0s), step)
  request = next_request(edit kernel)

  Storage.medium.fill(0xff)
  kernel = boot(0s)
  task = kernel.spawn(Actor { script: [:sleep, :sleep] })
  kernel.run(at(0s), step)
  expect not kernel.reply(request.id, 10)
  kernel.run(at(0s), step)
  expect notes(kernel, task) == "started"
}

test "an answer to a call from before an erase isn't taken for the answer to a new one" {
  var kernel = boot(0s)
  _ = kernel.spawn(Actor { script: [:open(4), :call(1)] })
  kernel.run(at(0s), step)
  request = next_request(edit kernel)

  outlive.erase()
  kernel = boot(0s)
  _ = kernel.spawn(Actor { script: [:open(5), :call(2)] })
  kernel.run(at(0s), step)
  expect not kernel.reply(request.id, 10)
}

// A cut is the number of the write or flush during which the power fails.
type Cut = Int where 1 <= it <= 6
type Restart = plain | after_erase | after_cut_erase(Cut) | after_cut_boot(Cut)

// Nothing is saved, so each boot's task and call are the same in all but the boot.
test "however a storage is restarted and erased, no boot takes another's handle or answer" (
  restarts: List<Restart>,
) {
  var handles = List<Handle?>(), requests = List<RequestId>()
  for restart in restarts {
    if restart is :after_cut_erase(cut) | :after_cut_boot(cut) {
      Storage.failing.add(Storage.operations + cut)
    }

    match restart {
      :plain => {}
      :after_erase => outlive.erase()
      :after_cut_erase(_) => outlive.erase() catch _ {}
      :after_cut_boot(_) => { _ = boot(0s) } catch _ {}
    }

    Storage.failing.clear()
    var kernel = boot(0s)
    task = kernel.spawn(Actor { script: [:open(4), :call(1)] })
    for handle in handles { _ = kernel.spawn(Actor { script: [:call(2)], handle }) }
    kernel.run(at(0s), step)

    expect not requests.any(id => kernel.reply(id, 0))
    requests.push(next_request(edit kernel).id)
    expect kernel.next_request() is none
    handles.push(kernel.memory(task)?.handle)
  }
}
