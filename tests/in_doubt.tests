import outlive { CallInDoubt, TaskId }
import ../storage { Storage }
import ./host { boot_host, dose }
import ./reporting { recovery }
import ./scripts { Actor, at, boot, new_flash, next_request, notes, step }

with Storage = new_flash()

fn dose_by(task: TaskId, time: Duration) -> CallInDoubt<Int> {
  CallInDoubt { task, device: 1, message: 7, made_at: at(time) }
}

test "wherever the power is cut, a dose is given once or else is in doubt, and never twice" {
  cut = 100ms * each(651..=750)
  var before = boot_host(0s)
  task = before.kernel.spawn(dose())
  before.go_on_until(cut)

  Storage.cut_power()
  var after = boot_host(600s)
  after.go_on_until(620s)
  given = before.messages() + after.messages()
  if recovery(after.kernel).calls_in_doubt.is_empty() {
    expect given == [7] and notes(after.kernel, task) == "started, timer 0, reply 8"
  } else {
    expect recovery(after.kernel).calls_in_doubt == [dose_by(task, 65s)] and 65.1s < cut < 69s
    expect notes(after.kernel, task) == "started, timer 0, reset"
    expect given.size <= 1 and after.calls.is_empty()
  }
}

test "a call is in doubt at every boot, until a snapshot has its task past the reset" {
  var kernel = boot(0s)
  task = kernel.spawn(Actor { script: [:open(1), :call_once(7, 5s), :call_once(7, 5s), :sleep] })
  for tenths in 0..30 {
    kernel.run(at(100ms * tenths), step)
    _ = kernel.save()
  }

  expect next_request(edit kernel).message == 7
  for time in [1h, 2h] {
    Storage.cut_power()
    kernel = boot(time)
    expect recovery(kernel).calls_in_doubt == [dose_by(task, 0s)]
    expect kernel.recovery is some(report)
      and report.reset_tasks == [task]
      and report.expired_in_outage.is_empty()
      and report.expired_before_outage.is_empty()
    kernel.save_now()
  }

  // The call with the old handle starts no snapshot.
  last = kernel.last_snapshot()
  kernel.run(at(2h), step)
  expect notes(kernel, task) == "started, reset, stale_handle"
  for _ in 0..99 { _ = kernel.save() }
  expect kernel.last_snapshot() == last and kernel.next_request() is none

  kernel.save_now()
  Storage.cut_power()
  expect recovery(boot(3h)).calls_in_doubt.is_empty()
}

test "calls in doubt are listed as their tasks will run, and each goes once its task has" {
  var kernel = boot(0s)
  late = kernel.spawn(Actor { script: [:after(2s, 0), :sleep, :open(1), :call_once(7, 1m)] })
  early = kernel.spawn(Actor { script: [:open(1), :call_once(7, 1m)] })
  timed = kernel.spawn(Actor { script: [:open(1), :timed_call(7, 1m)] })
  for time in [1s, 3s] { kernel.run(at(time), step) }
  kernel.save_now()

  Storage.cut_power()
  kernel = boot(1h)
  expect kernel.recovery?.reset_tasks == [early, timed, late]
  expect recovery(kernel).calls_in_doubt == [dose_by(early, 1s), dose_by(late, 3s)]
  kernel.run(at(1h), step, max_steps: 1)
  kernel.save_now()

  Storage.cut_power()
  expect recovery(boot(2h)).calls_in_doubt == [dose_by(late, 3s)]
}
