// Tasks for the tests. Each follows a script, and notes every event that it's given.

import bytes { Bytes }
import outlive { Event, Handle, Kernel, Next, Options, QueueId, Request, System, TaskId, TimerId }
import ../simulated_storage { SimulatedStorage }
import ../storage { Geometry }

pub type Line =
  | again
  | send(QueueId, Int)
  | try_send(QueueId, Int)
  | receive(QueueId)
  | after(Duration, Int)
  | repeat(Duration, Int)
  // Cancels the timer that the task started last.
  | cancel
  | sleep
  | open(Int)
  // Calls the device that the task opened last, if there is one.
  | call(Int)
  | timed_call(Int, Duration)
  | call_once(Int, Duration)
  | exit

pub data Actor {
  script: List<Line>,
  position: Size = 0,
  notes: List<Text> = [],
  timer: TimerId? = none,
  handle: Handle? = none,
}

pub Actor is Bytes

pub fn sleeper() -> Actor { Actor { script: [:sleep] } }

// This task makes one call to device 1, and then sleeps.
pub fn caller(call: Line) -> Actor { Actor { script: [:open(1), call, :sleep] } }

// This task follows a script that starts some timers, and then sleeps each time that it's woken.
pub fn with_timers(script: [Line]) -> Actor {
  Actor { script: script + List.filled(9, Line.sleep) }
}

pub type Stage = Kernel<Actor, Int>

pub fn at(time: Duration) -> Moment { Moment.from_seconds(1_800_000_000) + time }

pub fn new_flash(seed: Int = 0, sectors: u16 = 64) -> SimulatedStorage {
  SimulatedStorage.new(Geometry { sector_size: 512, sectors }, seed)
}

// Its sectors are as large as a file's.
pub fn new_card(sectors: u16 = 64) -> SimulatedStorage {
  SimulatedStorage.new(Geometry { sector_size: 4096, sectors })
}

pub fn boot(time: Duration, options: Options = Options {}) -> Stage {
  Stage.boot(at(time), (edit _) => {}, options)
}

pub fn describe(event: Event<Int>) -> Text {
  match event {
    :started => "started"
    :resumed => "resumed"
    :sent => "sent"
    :message(n) => "message {n}"
    :timer(n, times) => if times == 1 { "timer {n}" } else { "timer {n} x{times}" }
    :reply(n) => "reply {n}"
    :device_error(error) => "{error.name}"
  }
}

pub fn step(edit actor: Actor, event: Event<Int>, edit system: System<Int>) -> Next<Int> {
  actor.notes.push(describe(event))
  while actor.script.get(actor.position) is some(line) {
    actor.position += 1
    match line {
      :again => return :again
      :send(queue, n) => return :send(queue, n)
      :try_send(queue, n) => if not system.try_send(queue, n) { actor.notes.push("full") }
      :receive(queue) => return :receive(queue)
      :after(delay, n) => actor.timer = system.after(delay, n)
      :repeat(period, n) => actor.timer = system.repeat(period, n)
      :cancel => if actor.timer is some(timer) and system.cancel(timer) {
        actor.notes.push("canceled")
      }
      :sleep => return :sleep
      :open(device) => actor.handle = system.open(device)
      :call(n) => if actor.handle is some(handle) { return :call(handle, n) }
      :timed_call(n, limit) => if actor.handle is some(handle) {
        return :timed_call(handle, n, limit)
      }
      :call_once(n, limit) => if actor.handle is some(handle) {
        return :call_once(handle, n, limit)
      }
      :exit => return :exit
    }
  }

  :exit
}

pub fn notes(kernel: Stage, task: TaskId) -> Text {
  (kernel.memory(task) else return "exited").notes.join(", ")
}

pub fn next_request(edit kernel: Stage) -> Request<Int> {
  kernel.next_request() else panic("no task has called a device")
}
