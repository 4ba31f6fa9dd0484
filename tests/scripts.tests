// Tasks for the tests. Each follows a script, and notes every event that it's given.

import outlive { Event, Kernel, Next, QueueId, System }

pub type Line = again | send(QueueId, Int) | try_send(QueueId, Int) | receive(QueueId) | exit

pub data Actor { script: List<Line>, position: Size = 0, notes: List<Text> = [] }

pub type Stage = Kernel<Actor, Int>

pub fn describe(event: Event<Int>) -> Text {
  match event {
    :started => "started"
    :resumed => "resumed"
    :sent => "sent"
    :message(n) => "message {n}"
  }
}

pub fn step(edit actor: Actor, take event: Event<Int>, edit system: System<Int>) -> Next<Int> {
  actor.notes.push(describe(event))
  while actor.script.get(actor.position) is some(line) {
    actor.position += 1
    match line {
      :again => return :again
      :send(queue, n) => return :send(queue, n)
      :try_send(queue, n) => if not system.try_send(queue, n) { actor.notes.push("full") }
      :receive(queue) => return :receive(queue)
      :exit => return :exit
    }
  }

  :exit
}

pub fn notes(kernel: Stage, task: outlive.TaskId) -> Text {
  (kernel.memory(task) else return "exited").notes.join(", ")
}
