// Runs random tasks on the kernel and on a plain model, through outages and storage failures.

import random
import ./tests/model { Model, ModelQueue }
import ./tests/scripts { Actor, Line, Stage, at, boot, new_flash, notes, step }

type Trial {
  rng: random.Rng,
  options: Options,
  kernel: Stage,
  model: Model,
  tasks: List<TaskId> = [],
  // The calls that are with a device, in the same order as the model's.
  requests: List<RequestId> = [],
  old_requests: List<RequestId> = [],
  // The model as it was at each snapshot's capture.
  captures: Map<Int, Model> = Map(),
}

fn Trial.new(seed: Int) -> Trial {
  var rng = random.new(seed), model = Model {}
  options = Options {
    snapshot_every: 1s * (1 + rng.below(4)),
    objects_per_slice: 1 + rng.below(12),
  }

  var kernel = boot(0s, options)
  for capacity in [0, 1, 4] {
    model.queues.push(ModelQueue { id: kernel.add_queue("queue {capacity}", capacity), capacity })
  }

  kernel.save_now()
  Trial { rng, options, kernel, model, captures: Map.of_pairs([(1, model)]) }
}

fn Trial.any_queue(edit self) -> QueueId { @model.queues[@rng.below(3)].id }

fn Trial.any_line(edit self) -> Line {
  n = @rng.below(1000)
  match @rng.below(16) {
    0 => :again
    1..=3 => :send(@any_queue(), n)
    4 => :try_send(@any_queue(), n)
    5..=7 => :receive(@any_queue())
    8 | 9 => :after(1s * (1 + @rng.below(8)), n)
    10 => :repeat(1s * (2 + @rng.below(20)), n)
    11 => :cancel
    12 => :sleep
    13 => :open(@rng.below(3))
    else => :call(n)
  }
}

fn Trial.spawn(edit self) {
  var script: List<Line> = [:open(0)]
  for _ in 0..@rng.below(20) { script.push(@any_line()) }
  @tasks.push(@kernel.spawn(Actor { script }))
  @model.spawn(script)
}

fn Trial.run(edit self) {
  now = @model.now + 500ms * @rng.below(3)
  max_steps = @rng.below(6)
  @kernel.run(at(now), step, max_steps)
  @model.run(now, max_steps)
  while @kernel.next_request() is some(request) {
    call = @model.calls[@requests.size]
    expect request.device == call.device and request.message == call.message
    @requests.push(request.id)
  }

  expect @requests.size == @model.calls.size
}

fn Trial.answer_call(edit self) {
  if @rng.choice(@old_requests) is some(id) { expect not @kernel.reply(id, 0) }
  if @requests.is_empty() { return }
  position = @rng.below(@requests.size)
  id = @requests.remove(position)
  expect @kernel.reply(id, position)
  @model.end_call(position, "reply {position}")
  @old_requests.push(id)
}

fn Trial.save(edit self) {
  _ = @kernel.save() catch error { expect error is :storage_failed }
  number = @kernel.saver.last_captured
  if not @captures.has(number) { @captures[number] = @model }
}

fn Trial.restart(edit self) {
  now = @model.now + 1s * @rng.below(10)
  last_reported = @kernel.last_snapshot()
  being_saved = @kernel.saver.last_captured
  @kernel = boot(now, @options)

  // A snapshot's root can reach the storage before the kernel hears that it has.
  report = @kernel.recovery else panic("every snapshot was lost")
  expect report.snapshot == last_reported or report.snapshot == being_saved
  @captures.retain((number, _) => number == report.snapshot)
  @model = @captures.get(report.snapshot) else panic("that snapshot was never captured")
  @model.restart(now)
  @tasks.truncate(@model.tasks.size)
  @old_requests.append(replace(edit @requests, []))

  overdue = (report.expired_in_outage + report.expired_before_outage).map(timer => timer.message)
  expect overdue.sorted() == @model.overdue_messages().sorted()
  reset = @model.ready.filter(ready => ready.1 == "reset").map(ready => @tasks[ready.0])
  expect report.reset_tasks == reset
}

fn Trial.compare(self) {
  for queue in @model.queues { expect @kernel.queue_size(queue.id) == queue.messages.size }
  for number, task in @model.tasks {
    actor = @kernel.memory(@tasks[number])
    expect (actor is none) == task.has_exited
    if actor is some(found) {
      expect found.notes == task.notes and found.script == task.script
    }
  }
}

test "through outages and failing storage, the kernel agrees with a plain model" (seed: u32) {
  var flash = new_flash(seed, sectors: 160)
  var trial = with Storage = edit flash { Trial.new(seed) }
  flash.latency = trial.rng.below(2)
  for _ in 0..600 {
    choice = trial.rng.below(100)
    if choice == 0 { flash.failing.add(flash.operations + 1) }
    if 1 <= choice <= 2 {
      flash.failing.clear()
      flash.cut_power()
    }

    with Storage = edit flash {
      match choice {
        1 | 2 => trial.restart()
        3..=7 => trial.spawn()
        8..=10 => {
          queue = trial.any_queue()
          expect trial.kernel.try_send(queue, choice) == trial.model.try_send(queue, choice)
        }
        11..=17 => trial.answer_call()
        18..=37 => trial.run()
        else => trial.save()
      }
    }

    trial.compare()
  }
}
