// Runs random tasks on the kernel and on a plain model, through outages and storage failures.

import random
import ./core/root { Root }
import ./simulated_storage { SimulatedStorage }
import ./tests/model { Model, ModelQueue, ModelTimer, Progress, new_year_2020 }
import ./tests/reporting
import ./tests/scripts { Actor, Line, Stage, at, boot, new_flash, notes, step }

type Trial {
  rng: random.Rng,
  options: Options,
  // If so, most boots find that the wall clock has gone back, and every task has timers.
  has_bad_clock: Bool = false,
  kernel: Stage,
  model: Model,
  tasks: List<TaskId> = [],
  // The calls that the host has taken and not answered, each with its number in the model.
  requests: List<(RequestId, Int)> = [],
  old_requests: List<RequestId> = [],
  // The model as it was at each snapshot's capture.
  captures: Map<Int, Model> = Map(),
  // How far the model had got when each root was written, by the root's sequence.
  heartbeats: Map<Int, Progress> = Map(),
  // The snapshots since the last report whose roots were being written when the storage failed.
  unreported: Set<Int> = Set(),
  saves_without_room: Int = 0,
  has_released: Bool = false,
  // How many timers were made overdue by outages that were counted late.
  made_overdue: Int = 0,
  // The once-only calls that the host has been given, by task and by how far its script had got.
  doses: Set<(Int, Int)> = Set(),
}

fn Trial.new(seed: Int, wall: Duration) -> Trial {
  var rng = random.new(seed), model = Model { progress: Progress { wall } }
  options = Options {
    snapshot_every: 1s * (1 + rng.below(4)),
    objects_per_slice: 1 + rng.below(12),
  }

  var kernel = boot(wall, options)
  for capacity in [0, 1, 4] {
    model.queues.push(ModelQueue { id: kernel.add_queue("queue {capacity}", capacity), capacity })
  }

  kernel.save_now()
  var trial = Trial { rng, options, kernel, model }
  trial.note_saves()
  trial
}

fn Trial.note_saves(edit self) {
  number = @kernel.saver.last_captured
  if not @captures.has(number) { @captures[number] = @model }
  sequence = @kernel.saver.journal.root.sequence
  if not @heartbeats.has(sequence) { @heartbeats[sequence] = @model.progress }
}

fn Trial.any_queue(edit self) -> QueueId { @model.queues[@rng.below(3)].id }

fn Trial.any_line(edit self) -> Line {
  n = @rng.below(1000)
  match @rng.below(20) {
    0 => :again
    1..=3 => :send(@any_queue(), n)
    4 => :try_send(@any_queue(), n)
    5..=7 => :receive(@any_queue())
    8 | 9 => :after(1s * (@rng.below(12) - 3), n)
    10 => :repeat(1s * (2 + @rng.below(20)), n)
    11 => :cancel
    12 => :sleep
    13 => :open(@rng.below(3))
    14 | 15 => :call(n)
    16 | 17 => :timed_call(n, @any_limit())
    else => :call_once(n, @any_limit())
  }
}

fn Trial.any_limit(edit self) -> Duration { 500ms * (@rng.below(12) - 2) }

fn Trial.spawn(edit self) {
  var script: List<Line> = [:open(0)]
  if @has_bad_clock {
    script.extend([:repeat(1s * (2 + @rng.below(20)), 0), :after(1s * @rng.below(30), 1), :sleep])
  }

  // Most tasks soon wait for good, so some begin with once-only calls that have time to be saved.
  if @rng.below(2) == 0 {
    for _ in 0..3 {
      script.extend([:open(1), :call_once(@rng.below(1000), 3 * @any_limit())])
    }
  }

  for _ in 0..@rng.below(20) { script.push(@any_line()) }
  @tasks.push(@kernel.spawn(Actor { script }))
  @model.spawn(script)
}

// Now and then the wall clock has gone back.
fn Trial.wall_after(edit self, time: Duration) -> Duration {
  @model.progress.wall + if @rng.below(8) == 0 { 0s - 5 * time } else { time }
}

fn Trial.set_clock(edit self, wall: Duration) {
  before = copy @kernel.recovery
  @kernel.clock_was_set(at(wall))
  (length, overdue) = @model.set_clock(wall) else {
    expect @kernel.recovery == before
    return
  }

  report = reporting.recovery(@kernel)
  expect report.outage == length and @kernel.idle_time() == 0s
  expect Recovery { ..report, outage: none, expired_in_outage: [] } == before
  @compare_timers(report.expired_in_outage, overdue)
  @made_overdue += overdue.size
}

fn Trial.run(edit self) {
  wall = @wall_after(500ms * @rng.below(3))
  max_steps = @rng.below(6)
  @kernel.run(at(wall), step, max_steps)
  @model.run(wall, max_steps)
  @has_released = false
  @take_calls()
}

// Now and then the host leaves some for later.
fn Trial.take_calls(edit self) {
  while @rng.below(4) > 0 {
    (request, call) = (@kernel.next_request(), @model.take_call())
    expect request?.device == call?.device and request?.message == call?.message
    id = request?.id else return
    @requests.push((id, call?.number else return))
    @note_given(id)
  }
}

// This doesn't ask the model, so it would notice if both had the same mistake.
fn Trial.note_given(edit self, id: RequestId) {
  caller = @kernel.world.system.scheduler.task_id(id.slot)
  task = @tasks.find(caller) else panic("nobody made that call")
  actor = @kernel.memory(caller) else panic("the caller has exited")
  if actor.script[actor.position - 1] is not :call_once(_, _) { return }
  expect not @doses.has((task, actor.position))
  @doses.add((task, actor.position))
}

fn Trial.answer_call(edit self) {
  if @rng.choice(@old_requests) is some(id) {
    expect not @kernel.reply(id, 0) and not @kernel.fail_request(id)
  }

  if @requests.is_empty() { return }
  position = @rng.below(@requests.size)
  (id, number) = @requests.remove(position)
  if @rng.below(4) == 0 {
    expect @kernel.fail_request(id) == @model.end_call(number, "failed")
  } else {
    expect @kernel.reply(id, position) == @model.end_call(number, "reply {position}")
  }

  @old_requests.push(id)
}

// No snapshot that was captured before now may count as the one that was asked for.
fn Trial.request_snapshot(edit self) {
  requested = @kernel.request_snapshot()
  expect @captures.all((number, _) => number < requested)
}

fn Trial.save(edit self, edit flash: SimulatedStorage) {
  last_reported = @kernel.last_snapshot()
  report = with Storage = edit flash { @kernel.save() } catch error {
    if error is :no_room { @saves_without_room += 1 }
    if @kernel.saver.journal.needs_root() { @unreported.add(@kernel.saver.last_captured) }
    none
  }

  expect @kernel.last_snapshot() == (report?.number else last_reported)
  @note_saves()
  saved = @captures.get(report?.number else return) else panic("that snapshot was never captured")
  @unreported.clear()
  if @model.release(saved) { @has_released = true }
}

fn Trial.restart(edit self, edit flash: SimulatedStorage, has_failed_boot: Bool) {
  flash.failing.clear()
  flash.cut_power()
  roots = copy flash.medium[..2 * 512]
  if has_failed_boot {
    flash.failing.add(flash.operations + 1 + @rng.below(5))
    with Storage = edit flash { expect boot(99h) fails :storage_failed }
  }

  with Storage = edit flash { @reboot(roots) }
}

// `medium` is the start of the storage, as the outage left it.
fn Trial.reboot(edit self, medium: [u8]) {
  wall = @wall_after(1s * @rng.below(10)) - if @has_bad_clock { 10s } else { 0s }
  last_reported = @kernel.last_snapshot()
  being_saved = @kernel.saver.last_captured
  @kernel = boot(wall, @options)
  @has_released = false

  // A snapshot's root can reach the storage before the kernel hears that it has.
  report = reporting.recovery(@kernel)
  expect report.snapshot == last_reported
    or report.snapshot == being_saved
    or @unreported.has(report.snapshot)
  @unreported.clear()
  @captures.retain((number, _) => number == report.snapshot)
  @model = @captures.get(report.snapshot) else panic("that snapshot was never captured")
  heartbeat = copy @heartbeats.get(newest_root(medium)) else panic("that root was never written")
  @model.restart(heartbeat, wall)
  @tasks.truncate(@model.tasks.size)
  for (id, _) in replace(edit @requests, []) { @old_requests.push(id) }
  @heartbeats = Map.of_pairs([(@kernel.saver.journal.root.sequence, heartbeat)])
  @compare_report(report, heartbeat)
  for (task, position) in @doses {
    expect task < @tasks.size and (@kernel.memory(@tasks[task])?.position else position) >= position
  }
}

fn newest_root(medium: [u8]) -> Int {
  [medium[..512], medium[512..]].map(sector => Root.decode(sector)?.sequence else 0).max() else 0
}

fn Trial.compare_report(self, report: Recovery<Int>, heartbeat: Progress) {
  Progress { now, wall, .. } = @model.progress
  expect report.outage == heartbeat.outage_until(wall)
  expect report.lost == heartbeat.work_since(@model.progress)
  reset = @model.ready.filter(ready => ready.1 == "reset").map(ready => @tasks[ready.0])
  expect report.reset_tasks == reset
  expect report.calls_in_doubt == @model.in_doubt.map(call => CallInDoubt<Int> {
    task: @tasks[call.task],
    device: call.device,
    message: call.message,
    made_at: at(call.wall),
  })

  overdue = @model.overdue_timers()
  in_outage = overdue.filter(timer => timer.times_by(now) != timer.times_by(heartbeat.now))
  @compare_timers(report.expired_in_outage, in_outage)
  @compare_timers(report.expired_before_outage, overdue.filter(timer => not in_outage.has(timer)))
}

fn Trial.compare_timers(self, found: [OverdueTimer<Int>], expected: [ModelTimer]) {
  now = @model.progress.now
  expect found.map(timer => (timer.task, timer.message, timer.late_by, timer.times))
    == expected.map(
      timer => (@tasks[timer.task], timer.message, now - timer.deadline, timer.times_by(now))
    )

  // A task only remembers the id of the timer that it started last.
  for index, timer in expected {
    has_same_id = @kernel.memory(@tasks[timer.task])?.timer == found[index].id
    expect has_same_id == (@model.tasks[timer.task].last_timer == timer.number)
  }
}

fn Trial.compare(self) {
  expect @kernel.world.system.scheduler.requests.has_released == @has_released
  expect not @has_released or @kernel.idle_time() == 0s
  idle_until = @model.progress.now + @kernel.idle_time()
  expect @model.calls.all(call => idle_until <= (call.deadline else idle_until))
  for queue in @model.queues { expect @kernel.queue_size(queue.id) == queue.messages.size }
  for number, task in @model.tasks {
    actor = @kernel.memory(@tasks[number])
    expect (actor is none) == task.has_exited
    if actor is some(found) {
      expect found.notes == task.notes and found.script == task.script
    }
  }
}

type Action =
  | save
  | save_with_failure
  // The storage answers so many writes with `not_ready`.
  | save_with_refusals(Size)
  | restart
  | restart_after_failed_boot
  | spawn
  | send(Int)
  | answer_call
  | run
  | set_clock_either_way
  | set_clock_forward
  | request_snapshot

// Each action has its share of a hundred rolls.
fn Trial.any_action(edit self) -> Action {
  roll = @rng.below(100)
  match roll {
    0 => :save_with_failure
    1 => :restart
    2 => :restart_after_failed_boot
    3..=7 => :spawn
    8..=10 => :send(roll)
    11..=17 => :answer_call
    18..=37 => :run
    38 => :set_clock_either_way
    39 | 40 => :request_snapshot
    41..=44 => :save_with_refusals(roll - 40)
    45..=47 if @has_bad_clock => :set_clock_forward
    else => :save
  }
}

fn Trial.act(edit self, action: Action, edit flash: SimulatedStorage) {
  match action {
    :save => @save(edit flash)
    :save_with_failure => {
      flash.failing.add(flash.operations + 1)
      @save(edit flash)
    }
    :save_with_refusals(count) => {
      flash.refusals = count
      @save(edit flash)
    }
    :restart => @restart(edit flash, has_failed_boot: false)
    :restart_after_failed_boot => @restart(edit flash, has_failed_boot: true)
    :spawn => @spawn()
    :send(message) => {
      queue = @any_queue()
      expect @kernel.try_send(queue, message) == @model.try_send(queue, message)
    }
    :answer_call => @answer_call()
    :run => @run()
    :set_clock_either_way => @set_clock(@model.progress.wall + 1s * (@rng.below(41) - 20))
    :set_clock_forward => @set_clock(@model.progress.wall + 1s * @rng.below(30))
    :request_snapshot => @request_snapshot()
  }
}

fn run_trial(seed: Int, sectors: u16, has_bad_clock: Bool = false, wall: Duration = 0s) -> Trial {
  var flash = new_flash(seed, sectors)
  var trial = with Storage = edit flash { Trial.new(seed, wall) }
  trial.has_bad_clock = has_bad_clock
  flash.latency = trial.rng.below(2)
  for _ in 0..600 {
    action = trial.any_action()
    trial.act(action, edit flash)
    trial.compare()
  }

  trial
}

test "through outages and failing storage, the kernel agrees with a plain model" (seed: u32) {
  expect run_trial(seed, sectors: 160).saves_without_room == 0
}

test "the kernel agrees with the model on storage that's often too small" (seed: u32) {
  _ = run_trial(seed, sectors: 4 + u16(seed % 8))
}

test "the kernel agrees with the model when the clock is often wrong and often set" (seed: u32) {
  _ = run_trial(seed, sectors: each(8, 160), has_bad_clock: true)
}

// The clock starts a little before 2020, and is carried back and forth across the new year.
test "the kernel agrees with the model when the clock is sometimes flat" (seed: u32) {
  wall = new_year_2020 - 1s * (seed % 40)
  _ = run_trial(seed, sectors: 160, has_bad_clock: each(false, true), wall)
}

test "some trials against the model run out of room, and complete other snapshots" {
  trial = run_trial(each(2, 3, 4), sectors: 6)
  expect trial.saves_without_room > 0 and trial.kernel.last_snapshot() > 2
}

test "some trials against the model give the host once-only calls, and end calls with every error" {
  trials = List.filled_by(20, seed => run_trial(seed, sectors: 160))
  expect trials.sum(trial => trial.doses.size) >= 100
  for ending in ["not_made", "timed_out", "reset", "stale_handle", "failed"] {
    expect trials.any(trial => trial.model.tasks.any(task => task.notes.has(ending)))
  }
}

test "some trials against the model count an outage late, and that makes timers overdue" {
  trials = List.filled_by(10, seed => run_trial(seed, sectors: 160, has_bad_clock: true))
  expect trials.sum(trial => trial.made_overdue) >= 50
}
