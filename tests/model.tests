// A slow, plain kernel to compare the real one with. It keeps its queues as lists, and its snapshot
// is simply a copy of it. It calls none of the kernel's code.

import outlive { LostWork, QueueId }
import ./scripts { Line }

pub data ModelTask {
  script: List<Line>,
  position: Int = 0,
  notes: List<Text> = [],
  last_timer: Int? = none,
  device: Int? = none,
  is_handle_stale: Bool = false,
  has_exited: Bool = false,
}

pub data ModelQueue {
  id: QueueId,
  capacity: Int,
  messages: List<Int> = [],
  senders: List<(Int, Int)> = [],
  receivers: List<Int> = [],
}

// A timer can only fire once a run has begun at or after its deadline.
pub data ModelTimer {
  number: Int,
  task: Int,
  deadline: Duration,
  period: Duration?,
  message: Int,
  has_expired: Bool = false,
}

pub fn ModelTimer.times_by(self, now: Duration) -> Int {
  var times = 0, deadline = @deadline
  while deadline <= now {
    times += 1
    deadline += @period else return times
  }

  times
}

// `now` is the time that has passed for timers, and `wall` is what the wall clock last said.
pub data Progress {
  now: Duration = 0s,
  wall: Duration = 0s,
  time_with_power: Duration = 0s,
  steps: Int = 0,
  messages: Int = 0,
}

pub fn Progress.work_since(self, earlier: Progress) -> LostWork {
  LostWork {
    time: @time_with_power - earlier.time_with_power,
    steps: @steps - earlier.steps,
    messages: @messages - earlier.messages,
  }
}

pub data ModelCall { task: Int, device: Int, message: Int }

// A task is known by its position in `tasks`.
pub data Model {
  progress: Progress = Progress {},
  tasks: List<ModelTask> = [],
  queues: List<ModelQueue> = [],
  ready: List<(Int, Text)> = [],
  sleepers: List<Int> = [],
  timers: List<ModelTimer> = [],
  timers_started: Int = 0,
  calls: List<ModelCall> = [],
}

pub fn Model.spawn(edit self, script: [Line]) {
  @ready.push((@tasks.size, "started"))
  @tasks.push(ModelTask { script })
}

pub fn Model.run(edit self, wall: Duration, max_steps: Int) {
  if wall > @progress.wall {
    @progress.now += wall - @progress.wall
    @progress.time_with_power += wall - @progress.wall
  }

  @progress.wall = wall
  for edit timer in @timers { timer.has_expired = timer.deadline <= @progress.now }
  for timer in @overdue_timers() {
    is_receiving = @queues.any(queue => queue.receivers.has(timer.task))
    if is_receiving or @sleepers.has(timer.task) {
      @sleepers.retain(task => task != timer.task)
      for edit queue in @queues { queue.receivers.retain(task => task != timer.task) }
      _ = @fire_timer(timer.task)
    }
  }

  for _ in 0..max_steps {
    if @ready.is_empty() { return }
    (task, event) = @ready.remove(0)
    @progress.steps += 1
    @tasks[task].notes.push(event)
    while not @follow_line(task) {}
  }
}

// Returns whether the line ends the task's step.
fn Model.follow_line(edit self, task: Int) -> Bool {
  line = copy @tasks[task].script.get(@tasks[task].position) else Line.exit
  @tasks[task].position += 1
  match line {
    :again => @ready.push((task, "resumed"))
    :send(id, n) => if @try_send(id, n) {
      @ready.push((task, "sent"))
    } else {
      @queue(id).senders.push((task, n))
    }
    :try_send(id, n) => if not @try_send(id, n) { @tasks[task].notes.push("full") }
    :receive(id) => if not @fire_timer(task) { @receive(task, id) }
    :after(delay, n) => @start_timer(task, delay, none, n)
    :repeat(period, n) => @start_timer(task, period, period, n)
    :cancel => if @timers.find_where(timer => @tasks[task].last_timer == timer.number) is some(at) {
      _ = @timers.remove(at)
      @tasks[task].notes.push("canceled")
    }
    :sleep => if not @fire_timer(task) { @sleepers.push(task) }
    :open(device) => {
      @tasks[task].device = device
      @tasks[task].is_handle_stale = false
    }
    :call(message) => {
      device = @tasks[task].device else return false
      if @tasks[task].is_handle_stale {
        @ready.push((task, "stale_handle"))
      } else {
        @calls.push(ModelCall { task, device, message })
      }
    }
    :exit => {
      @tasks[task].has_exited = true
      @timers.retain(timer => timer.task != task)
    }
  }

  line is :again | :send(_, _) | :receive(_) | :sleep | :call(_) | :exit
}

fn Model.queue(self, id: QueueId) -> edit ModelQueue {
  @queues.first_where(queue => queue.id == id) else panic("no such queue")
}

pub fn Model.try_send(edit self, id: QueueId, message: Int) -> Bool {
  if not @queue(id).receivers.is_empty() {
    receiver = @queue(id).receivers.remove(0)
    @ready.push((receiver, "message {message}"))
  } else if @queue(id).messages.size < @queue(id).capacity {
    @queue(id).messages.push(message)
  } else {
    return false
  }

  @progress.messages += 1
  true
}

fn Model.receive(edit self, task: Int, id: QueueId) {
  if not @queue(id).senders.is_empty() {
    (sender, message) = @queue(id).senders.remove(0)
    @queue(id).messages.push(message)
    @progress.messages += 1
    @ready.push((sender, "sent"))
  }

  if @queue(id).messages.is_empty() { return @queue(id).receivers.push(task) }
  message = @queue(id).messages.remove(0)
  @ready.push((task, "message {message}"))
}

fn Model.start_timer(edit self, task: Int, delay: Duration, period: Duration?, message: Int) {
  @timers_started += 1
  @timers.push(ModelTimer {
    number: @timers_started,
    task,
    deadline: if delay > 0s { @progress.now + delay } else { @progress.now },
    period,
    message,
  })

  @tasks[task].last_timer = @timers_started
}

pub fn Model.overdue_timers(self) -> List<ModelTimer> {
  @timers.filter(timer => timer.deadline <= @progress.now).sorted_by(timer => timer.deadline)
}

fn Model.fire_timer(edit self, task: Int) -> Bool {
  expired = @overdue_timers().filter(timer => timer.has_expired)
  timer = copy expired.first_where(timer => timer.task == task) else return false
  at = @timers.find(timer) else panic("no such timer")
  times = timer.times_by(@progress.now)
  if timer.period is some(period) {
    @timers[at] = ModelTimer {
      ..timer,
      deadline: timer.deadline + period * times,
      has_expired: false,
    }
  } else {
    _ = @timers.remove(at)
  }

  suffix = if times > 1 { " x{times}" } else { "" }
  @ready.push((task, "timer {timer.message}{suffix}"))
  true
}

pub fn Model.end_call(edit self, at: Int, event: Str) {
  @ready.push((@calls.remove(at).task, event))
}

// The model is as it was at a snapshot, and had got to `heartbeat` before the outage.
pub fn Model.restart(edit self, heartbeat: Progress, wall: Duration) {
  @progress.now = heartbeat.now + if wall > heartbeat.wall { wall - heartbeat.wall } else { 0s }
  @progress.wall = wall
  while not @calls.is_empty() { @end_call(0, "reset") }
  for edit task in @tasks { task.is_handle_stale = true }
}
