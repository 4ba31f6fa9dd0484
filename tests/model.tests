// A slow, plain kernel to compare the real one with. It keeps its queues as lists, and its snapshot
// is simply a copy of it. It calls none of the kernel's code.

import outlive { LostWork, QueueId }
import ./scripts { Line }

pub data ModelTask {
  script: List<Line>,
  position: Int = 0,
  notes: List<Text> = [],
  last_timer: Int? = none,
  device: Int? = none,
  is_handle_stale: Bool = false,
  has_exited: Bool = false,
}

pub data ModelQueue {
  id: QueueId,
  capacity: Int,
  messages: List<Int> = [],
  senders: List<(Int, Int)> = [],
  receivers: List<Int> = [],
}

// A timer can only fire once a run has begun at or after its deadline.
pub data ModelTimer {
  number: Int,
  task: Int,
  deadline: Duration,
  period: Duration?,
  message: Int,
  has_expired: Bool = false,
  is_from_before_boot: Bool = false,
}

pub fn ModelTimer.times_by(self, now: Duration) -> Int {
  var times = 0, deadline = @deadline
  while deadline <= now {
    times += 1
    deadline += @period else return times
  }

  times
}

// The model's wall times count from 1,800,000,000 s after 1970. Any before this is a flat clock's.
pub const new_year_2020 = 1_577_836_800s - 1_800_000_000s

// `now` is the time that has passed for timers, and `wall` is what the wall clock last said.
pub data Progress {
  now: Duration = 0s,
  wall: Duration = 0s,
  time_with_power: Duration = 0s,
  steps: Int = 0,
  messages: Int = 0,
  // What the wall clock said at each outage since it was last trusted.
  walls_at_outages: List<Duration> = [],
}

// The length that a boot gives an outage, if this was the last heartbeat before it.
pub fn Progress.outage_until(self, wall: Duration) -> Duration? {
  if new_year_2020 <= @wall <= wall { wall - @wall } else { none }
}

pub fn Progress.work_since(self, earlier: Progress) -> LostWork {
  LostWork {
    time: @time_with_power - earlier.time_with_power,
    steps: @steps - earlier.steps,
    messages: @messages - earlier.messages,
  }
}

// Timers and calls are numbered together, in the order they were started.
pub data ModelCall {
  number: Int,
  task: Int,
  device: Int,
  message: Int,
  deadline: Duration?,
  is_once_only: Bool,
  wall: Duration,
}

// A task is known by its position in `tasks`.
pub data Model {
  progress: Progress = Progress {},
  tasks: List<ModelTask> = [],
  queues: List<ModelQueue> = [],
  ready: List<(Int, Text)> = [],
  sleepers: List<Int> = [],
  timers: List<ModelTimer> = [],
  last_number: Int = 0,
  calls: List<ModelCall> = [],
  // The numbers of the calls that the host can't take yet, can take and has taken.
  held: List<Int> = [],
  offered: List<Int> = [],
  taken: Set<Int> = Set(),
  in_doubt: List<ModelCall> = [],
  // The last heartbeat before the outage, while that's waiting to be counted.
  uncounted: Progress? = none,
}

pub fn Model.spawn(edit self, script: [Line]) {
  @ready.push((@tasks.size, "started"))
  @tasks.push(ModelTask { script })
}

pub fn Model.run(edit self, wall: Duration, max_steps: Int) {
  if wall > @progress.wall {
    @progress.now += wall - @progress.wall
    @progress.time_with_power += wall - @progress.wall
  }

  @progress.wall = wall
  for edit timer in @timers { timer.has_expired = timer.deadline <= @progress.now }
  for (deadline, number, task) in @deadlines().sorted() {
    if deadline > @progress.now { break }
    if @calls.any(call => call.number == number) {
      _ = @end_call(number, if @taken.has(number) { "timed_out" } else { "not_made" })
    } else if @sleepers.has(task) or @queues.any(queue => queue.receivers.has(task)) {
      @sleepers.retain(sleeper => sleeper != task)
      for edit queue in @queues { queue.receivers.retain(receiver => receiver != task) }
      _ = @fire_timer(task)
    }
  }

  for _ in 0..max_steps {
    if @ready.is_empty() { return }
    (task, event) = @ready.remove(0)
    @in_doubt.retain(call => call.task != task)
    @progress.steps += 1
    @tasks[task].notes.push(event)
    while not @follow_line(task) {}
  }
}

// The deadline, the number and the task of each timer and limit.
fn Model.deadlines(self) -> List<(Duration, Int, Int)> {
  @timers.map(timer => (timer.deadline, timer.number, timer.task))
    + @calls.filter_map(call => call.deadline.map(deadline => (deadline, call.number, call.task)))
}

// Returns whether the line ends the task's step.
fn Model.follow_line(edit self, task: Int) -> Bool {
  line = copy @tasks[task].script.get(@tasks[task].position) else Line.exit
  @tasks[task].position += 1
  match line {
    :again => @ready.push((task, "resumed"))
    :send(id, n) => if @try_send(id, n) {
      @ready.push((task, "sent"))
    } else {
      @queue(id).senders.push((task, n))
    }
    :try_send(id, n) => if not @try_send(id, n) { @tasks[task].notes.push("full") }
    :receive(id) => if not @fire_timer(task) { @receive(task, id) }
    :after(delay, n) => @start_timer(task, delay, none, n)
    :repeat(period, n) => @start_timer(task, period, period, n)
    :cancel => if @timers.find_where(timer => @tasks[task].last_timer == timer.number) is some(at) {
      _ = @timers.remove(at)
      @tasks[task].notes.push("canceled")
    }
    :sleep => if not @fire_timer(task) { @sleepers.push(task) }
    :open(device) => {
      @tasks[task].device = device
      @tasks[task].is_handle_stale = false
    }
    :call(message) => return @call(task, message, none)
    :timed_call(message, limit) => return @call(task, message, limit)
    :call_once(message, limit) => return @call(task, message, limit, is_once_only: true)
    :exit => {
      @tasks[task].has_exited = true
      @timers.retain(timer => timer.task != task)
    }
  }

  line is :again | :send(_, _) | :receive(_) | :sleep | :exit
}

// Returns false if the task hasn't opened a device.
fn Model.call(
  edit self,
  task: Int,
  message: Int,
  limit: Duration?,
  is_once_only: Bool = false,
) -> Bool {
  device = @tasks[task].device else return false
  if @tasks[task].is_handle_stale {
    @ready.push((task, "stale_handle"))
    return true
  }

  @last_number += 1
  deadline = limit.map(time => if time > 0s { @progress.now + time } else { @progress.now })
  @calls.push(ModelCall {
    number: @last_number,
    task,
    device,
    message,
    deadline,
    is_once_only,
    wall: @progress.wall,
  })

  if is_once_only { @held.push(@last_number) } else { @offered.push(@last_number) }
  true
}

fn Model.queue(self, id: QueueId) -> edit ModelQueue {
  @queues.first_where(queue => queue.id == id) else panic("no such queue")
}

pub fn Model.try_send(edit self, id: QueueId, message: Int) -> Bool {
  if not @queue(id).receivers.is_empty() {
    receiver = @queue(id).receivers.remove(0)
    @ready.push((receiver, "message {message}"))
  } else if @queue(id).messages.size < @queue(id).capacity {
    @queue(id).messages.push(message)
  } else {
    return false
  }

  @progress.messages += 1
  true
}

fn Model.receive(edit self, task: Int, id: QueueId) {
  if not @queue(id).senders.is_empty() {
    (sender, message) = @queue(id).senders.remove(0)
    @queue(id).messages.push(message)
    @progress.messages += 1
    @ready.push((sender, "sent"))
  }

  if @queue(id).messages.is_empty() { return @queue(id).receivers.push(task) }
  message = @queue(id).messages.remove(0)
  @ready.push((task, "message {message}"))
}

fn Model.start_timer(edit self, task: Int, delay: Duration, period: Duration?, message: Int) {
  @last_number += 1
  @timers.push(ModelTimer {
    number: @last_number,
    task,
    deadline: if delay > 0s { @progress.now + delay } else { @progress.now },
    period,
    message,
  })

  @tasks[task].last_timer = @last_number
}

pub fn Model.overdue_timers(self) -> List<ModelTimer> {
  @timers.filter(timer => timer.deadline <= @progress.now).sorted_by(timer => timer.deadline)
}

fn Model.fire_timer(edit self, task: Int) -> Bool {
  expired = @overdue_timers().filter(timer => timer.has_expired)
  timer = copy expired.first_where(timer => timer.task == task) else return false
  at = @timers.find(timer) else panic("no such timer")
  times = timer.times_by(@progress.now)
  if timer.period is some(period) {
    @timers[at] = ModelTimer {
      ..timer,
      deadline: timer.deadline + period * times,
      has_expired: false,
    }
  } else {
    _ = @timers.remove(at)
  }

  suffix = if times > 1 { " x{times}" } else { "" }
  @ready.push((task, "timer {timer.message}{suffix}"))
  true
}

// A snapshot has been reported, and `saved` is the model as it was at its capture. Returns whether
// any call was released.
pub fn Model.release(edit self, saved: Model) -> Bool {
  released = @held.filter(number => saved.held.has(number))
  @held.retain(number => not released.has(number))
  @offered.extend(released)
  not released.is_empty()
}

pub fn Model.take_call(edit self) -> ModelCall? {
  if @offered.is_empty() { return none }
  number = @offered.remove(0)
  @taken.add(number)
  copy @calls.first_where(call => call.number == number)
}

// Returns false if the call has ended already.
pub fn Model.end_call(edit self, number: Int, event: Str) -> Bool {
  at = @calls.find_where(call => call.number == number) else return false
  @held.retain(other => other != number)
  @offered.retain(other => other != number)
  @ready.push((@calls.remove(at).task, event))
  true
}

// The model is as it was at a snapshot, and had got to `heartbeat` before the outage.
pub fn Model.restart(edit self, heartbeat: Progress, wall: Duration) {
  @progress.now = heartbeat.now + (heartbeat.outage_until(wall) else 0s)
  @progress.wall = wall
  walls = heartbeat.walls_at_outages + [heartbeat.wall]
  @progress.walls_at_outages = if walls.all(earlier => earlier <= wall) { [] } else { walls }
  can_be_counted = @progress.walls_at_outages.size == 1 and heartbeat.wall >= new_year_2020
  @uncounted = if can_be_counted { heartbeat } else { none }
  for edit timer in @timers { timer.is_from_before_boot = true }
  @in_doubt.append(@calls.filter(call => call.is_once_only))
  for call in copy @calls { _ = @end_call(call.number, "reset") }
  for edit task in @tasks { task.is_handle_stale = true }
}

// If this counts the outage, it returns the length and the timers that it made overdue.
pub fn Model.set_clock(edit self, wall: Duration) -> (Duration, List<ModelTimer>)? {
  @progress.wall = wall
  heartbeat = copy @uncounted else {
    @progress.walls_at_outages = []
    return none
  }

  time_since_boot = @progress.now - heartbeat.now
  if wall < heartbeat.wall + time_since_boot { return none }
  length = wall - heartbeat.wall - time_since_boot
  @progress.walls_at_outages = []
  @uncounted = none
  already_overdue = @overdue_timers().map(timer => timer.number)
  for edit timer in @timers {
    if timer.is_from_before_boot { timer.deadline -= length }
  }

  (length, @overdue_timers().filter(timer => not already_overdue.has(timer.number)))
}
