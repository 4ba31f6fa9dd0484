// A slow, plain kernel to compare the real one with. It keeps its queues as lists, and its snapshot
// is simply a copy of it. It calls none of the kernel's code.

import outlive { QueueId }
import ./scripts { Line }

pub data ModelTask {
  script: List<Line>,
  position: Int = 0,
  notes: List<Text> = [],
  last_timer: Int? = none,
  device: Int? = none,
  is_handle_stale: Bool = false,
  has_exited: Bool = false,
}

pub data ModelQueue {
  id: QueueId,
  capacity: Int,
  messages: List<Int> = [],
  senders: List<(Int, Int)> = [],
  receivers: List<Int> = [],
}

data ModelTimer { number: Int, task: Int, deadline: Duration, period: Duration?, message: Int }

pub data ModelCall { task: Int, device: Int, message: Int }

// A task is known by its position in `tasks`.
pub data Model {
  now: Duration = 0s,
  tasks: List<ModelTask> = [],
  queues: List<ModelQueue> = [],
  ready: List<(Int, Text)> = [],
  sleepers: List<Int> = [],
  timers: List<ModelTimer> = [],
  timers_started: Int = 0,
  calls: List<ModelCall> = [],
}

pub fn Model.spawn(edit self, script: [Line]) {
  @ready.push((@tasks.size, "started"))
  @tasks.push(ModelTask { script })
}

pub fn Model.run(edit self, now: Duration, max_steps: Int) {
  @now = now
  for timer in @overdue_timers() {
    is_receiving = @queues.any(queue => queue.receivers.has(timer.task))
    if is_receiving or @sleepers.has(timer.task) {
      @sleepers.retain(task => task != timer.task)
      for edit queue in @queues { queue.receivers.retain(task => task != timer.task) }
      _ = @fire_timer(timer.task)
    }
  }

  for _ in 0..max_steps {
    if @ready.is_empty() { return }
    (task, event) = @ready.remove(0)
    @tasks[task].notes.push(event)
    while not @follow_line(task) {}
  }
}

// Returns whether the line ends the task's step.
fn Model.follow_line(edit self, task: Int) -> Bool {
  line = copy @tasks[task].script.get(@tasks[task].position) else Line.exit
  @tasks[task].position += 1
  match line {
    :again => @ready.push((task, "resumed"))
    :send(id, n) => if @try_send(id, n) {
      @ready.push((task, "sent"))
    } else {
      @queue(id).senders.push((task, n))
    }
    :try_send(id, n) => if not @try_send(id, n) { @tasks[task].notes.push("full") }
    :receive(id) => if not @fire_timer(task) { @receive(task, id) }
    :after(delay, n) => @start_timer(task, delay, none, n)
    :repeat(period, n) => @start_timer(task, period, period, n)
    :cancel => if @timers.find_where(timer => @tasks[task].last_timer == timer.number) is some(at) {
      _ = @timers.remove(at)
      @tasks[task].notes.push("canceled")
    }
    :sleep => if not @fire_timer(task) { @sleepers.push(task) }
    :open(device) => {
      @tasks[task].device = device
      @tasks[task].is_handle_stale = false
    }
    :call(message) => {
      device = @tasks[task].device else return false
      if @tasks[task].is_handle_stale {
        @ready.push((task, "stale_handle"))
      } else {
        @calls.push(ModelCall { task, device, message })
      }
    }
    :exit => {
      @tasks[task].has_exited = true
      @timers.retain(timer => timer.task != task)
    }
  }

  line is :again | :send(_, _) | :receive(_) | :sleep | :call(_) | :exit
}

fn Model.queue(self, id: QueueId) -> edit ModelQueue {
  @queues.first_where(queue => queue.id == id) else panic("no such queue")
}

pub fn Model.try_send(edit self, id: QueueId, message: Int) -> Bool {
  if not @queue(id).receivers.is_empty() {
    receiver = @queue(id).receivers.remove(0)
    @ready.push((receiver, "message {message}"))
  } else if @queue(id).messages.size < @queue(id).capacity {
    @queue(id).messages.push(message)
  } else {
    return false
  }

  true
}

fn Model.receive(edit self, task: Int, id: QueueId) {
  if not @queue(id).senders.is_empty() {
    (sender, message) = @queue(id).senders.remove(0)
    @queue(id).messages.push(message)
    @ready.push((sender, "sent"))
  }

  if @queue(id).messages.is_empty() { return @queue(id).receivers.push(task) }
  message = @queue(id).messages.remove(0)
  @ready.push((task, "message {message}"))
}

fn Model.start_timer(edit self, task: Int, delay: Duration, period: Duration?, message: Int) {
  @timers_started += 1
  @timers.push(ModelTimer {
    number: @timers_started,
    task,
    deadline: @now + delay,
    period,
    message,
  })

  @tasks[task].last_timer = @timers_started
}

fn Model.overdue_timers(self) -> List<ModelTimer> {
  @timers.filter(timer => timer.deadline <= @now).sorted_by(timer => timer.deadline)
}

pub fn Model.overdue_messages(self) -> List<Int> { @overdue_timers().map(timer => timer.message) }

// A timer with no delay doesn't expire until the next run, so the scripts don't start one.
fn Model.fire_timer(edit self, task: Int) -> Bool {
  timer = copy @overdue_timers().first_where(timer => timer.task == task) else return false
  at = @timers.find(timer) else panic("no such timer")
  var times = 0
  if timer.period is some(period) {
    while @timers[at].deadline <= @now {
      @timers[at].deadline += period
      times += 1
    }
  } else {
    _ = @timers.remove(at)
  }

  suffix = if times > 1 { " x{times}" } else { "" }
  @ready.push((task, "timer {timer.message}{suffix}"))
  true
}

pub fn Model.end_call(edit self, at: Int, event: Str) {
  @ready.push((@calls.remove(at).task, event))
}

pub fn Model.restart(edit self, now: Duration) {
  @now = now
  while not @calls.is_empty() { @end_call(0, "reset") }
  for edit task in @tasks { task.is_handle_stale = true }
}
