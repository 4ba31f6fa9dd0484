// Decides which task runs next, and passes messages between tasks.
//
// The tables and the totals are the whole truth. Each task and message has a ticket, which says
// when it joined the queue that it's in, so the chains are only an index and are never saved.
//
// This file has the tasks and their turns. The rest is in the parts.

part scheduler/queues, scheduler/time, scheduler/devices, scheduler/restoring, proofs/scheduler

import ../calls { DeviceError, Event, Handle, Next, QueueId, Request, RequestId, TaskId, TimerId }
import ./chains { Chain, Line, Links, Place }
import ./requests { Limit, Position, Requests }
import ./table { Slot, Table, value_at }
import ./timeline { Timeline }
import ./timers { Period, Timer, Timers }
import ./totals { Totals }

pub type TaskState<Message: Owned> =
  | running
  | ready(Event<Message>)
  | sending(QueueId, Message)
  | receiving(QueueId)
  | sleeping
  | calling
  | calling_once(OnceOnlyCall<Message>)
  // It's ready with a reset error, since an outage cut this call short.
  | in_doubt(OnceOnlyCall<Message>)

// What a boot reports of a call that's in doubt.
pub data OnceOnlyCall<Message: Owned> { device: Int, message: Message, made_at: Moment }

// `memory` is where the kernel keeps the task's own data.
pub data Task<Message: Owned> { serial: Int, memory: Slot, ticket: Int, state: TaskState<Message> }

pub data Queue { name: Text, capacity: Size }

// A message in a queue. Each is an object of its own, so that no change copies a whole queue.
pub data Letter<Message: Owned> { queue: QueueId, ticket: Int, message: Message }

type QueueIndex {
  capacity: Size,
  letters: Chain = Chain.new(),
  senders: Chain = Chain.new(),
  receivers: Chain = Chain.new(),
}

pub type Scheduler<Message: Owned + Copy> {
  pub tasks: Table<Task<Message>> = Table.new(),
  pub queues: Table<Queue> = Table.new(),
  pub letters: Table<Letter<Message>> = Table.new(),
  pub timers: Timers<Message> = Timers.new(),
  pub readonly totals: Totals,

  // These last only as long as the power does.
  pub readonly boot: Int,
  pub requests: Requests<Message> = Requests.new(),

  run_queue: Chain = Chain.new(),
  indexes: List<QueueIndex> = [],
  queue_names: Map<Text, QueueId> = Map(),
  task_links: Links = Links.new(),
  letter_links: Links = Links.new(),
}

pub spec fn Scheduler.has_same_snapshot(self, other: Scheduler<Message>) -> Bool {
  @tasks.has_same_snapshot(other.tasks)
    and @queues.has_same_snapshot(other.queues)
    and @letters.has_same_snapshot(other.letters)
    and @timers.table.has_same_snapshot(other.timers.table)
}

pub spec fn Scheduler.is_valid(self) -> Bool {
  @are_lines_right() and @are_timers_right() and @are_wakeups_done()
}

pub spec fn Scheduler.state_of(self, slot: Slot) -> TaskState<Message>? {
  @tasks.held_at(slot)?.state
}

pub spec fn Scheduler.is_running(self, slot: Slot) -> Bool { @state_of(slot) is some(:running) }

pub spec fn Scheduler.awaits_timer(self, slot: Slot) -> Bool {
  @state_of(slot) is some(:sleeping | :receiving(_))
}

// A message is with its sender, or in a queue, or with a receiver that hasn't run yet.
pub spec fn Scheduler.copies_of(self, message: Message) -> Int {
  @tasks.contents().count(task => holds(task?.state, message))
    + @letters.contents().count(letter => identical(letter?.message, some(message)))
}

spec fn holds<Message: Owned + Copy>(state: TaskState<Message>?, message: Message) -> Bool {
  identical(message_in(state), some(message))
}

spec fn message_in<Message: Owned + Copy>(state: TaskState<Message>?) -> Message? {
  match try state {
    :sending(_, message) | :ready(:message(message)) => message
    else => none
  }
}

// Whether no message has been lost or doubled, apart from one that came in and one that went out.
pub spec fn Scheduler.accounts_for(
  self,
  before: Scheduler<Message>,
  added: Message?,
  removed: Message?,
) -> Bool {
  every message: Message {
    @copies_of(message) + one_if(removed, message)
      == before.copies_of(message) + one_if(added, message)
  }
}

spec fn one_if<Message: Owned + Copy>(found: Message?, message: Message) -> Int {
  if identical(found, some(message)) { 1 } else { 0 }
}

// Whether a call has kept the scheduler valid, and has neither begun nor ended a task's step.
pub spec fn Scheduler.follows(self, before: Scheduler<Message>) -> Bool {
  if before.is_valid() {
    @is_valid() and every slot: Slot { @is_running(slot) == before.is_running(slot) }
  }
}

// Whether a call has kept the scheduler valid, and has ended this task's step.
pub spec fn Scheduler.follows_turn(self, before: Scheduler<Message>, ended: Slot) -> Bool {
  if before.is_valid() and before.is_running(ended) {
    @is_valid() and every slot: Slot {
      @is_running(slot) == (slot != ended and before.is_running(slot))
    }
  }
}

// A task that has been chosen to take a step.
pub data Turn<Message: Owned> { slot: Slot, memory: Slot, event: Event<Message> }

pub fn Scheduler.new(boot: Int, now: Moment) -> Scheduler<Message> {
  claim result.is_valid() and every slot: Slot { not result.is_running(slot) }

  Scheduler<Message> { boot, totals: Totals { time: Timeline { wall: now } } }
}

fn Scheduler.new_ticket(edit self) -> Int {
  @totals.tickets += 1
  @totals.tickets
}

pub fn Scheduler.spawn(edit self, memory: Slot) -> TaskId {
  claim @accounts_for(old self, none, none)
  claim @follows(old self)

  serial = @new_ticket()
  slot = @tasks.add(Task { serial, memory, ticket: serial, state: :ready(:started) })
  @task_links.push(edit @run_queue, slot, proof_only(@task_place(slot)))
  TaskId { slot, serial }
}

pub fn Scheduler.task_id(self, slot: Slot) -> TaskId {
  TaskId { slot, serial: @tasks.at(slot).serial }
}

pub fn Scheduler.memory_of(self, id: TaskId) -> Slot? {
  task = try @tasks.get(id.slot)
  if task.serial == id.serial { task.memory } else { none }
}

pub fn Scheduler.begin_turn(edit self) -> Turn<Message>? {
  claim @accounts_for(
    old self,
    none,
    if result?.event is some(:message(taken)) { taken } else { none },
  )
  claim if (old self).is_valid() {
    @is_valid() and every slot: Slot {
      @is_running(slot) == (result?.slot == slot or (old self).is_running(slot))
    }
  }

  // The task that has been ready the longest goes next, and none is overlooked.
  claim if (old self).is_valid() {
    every slot: Slot {
      if (old @tasks).held_at(slot) is some(task) and task.state is :ready(_) | :in_doubt(_) {
        result is some(turn)
          and (old @tasks).held_at(turn.slot) is some(chosen)
          and chosen.ticket <= task.ticket
      }
    }
  }

  spec was_valid = (old self).is_valid()
  prove if was_valid {
    @task_links.lists(task_chain(@run_queue, @indexes, :run_queue), :run_queue)
  }

  slot = try @task_links.pop(edit @run_queue)
  prove if was_valid { @has_sound_chains() }
  @totals.steps += 1
  edit task = @tasks.change(slot)
  event: Event<Message> = match replace(edit task.state, :running) {
    :ready(awaited) => awaited
    :in_doubt(_) => :device_error(:reset)
    else => panic("a waiting task was in the run queue")
  }

  memory = task.memory
  prove @tasks.keeps_all_but(old @tasks, slot) and @is_running(slot)
  prove if was_valid { @are_lines_right() }
  prove if was_valid { @are_wakeups_done() }
  Turn { slot, memory, event }
}

pub fn Scheduler.end_turn(edit self, slot: Slot, take next: Next<Message>) {
  claim if (old self).is_valid() and (old self).is_running(slot) {
    @accounts_for(old self, if next is :send(_, sent) { sent } else { none }, none)
  }

  claim @follows_turn(old self, slot)

  // Whatever its limit, a once-only call is held.
  claim if next is :call_once(_, _, _) {
    every position: Position {
      if @requests.has(position) and not (old @requests).has(position) {
        position.snapshot > @requests.last_captured
      }
    }
  }

  match take next {
    :again => @wake(slot, :resumed)
    :send(queue, message) => @send(slot, queue, message)
    :receive(queue) => if not @fire_due_timer(slot) { @receive(slot, queue) }
    :sleep => if not @fire_due_timer(slot) { @set_state(slot, :sleeping) }
    :call(handle, message) => @call(slot, handle, message, :plain)
    :timed_call(handle, message, limit) => @call(slot, handle, message, :timed(limit))
    :call_once(handle, message, limit) => @call(slot, handle, message, :once_only(limit))
    :exit => {
      @timers.cancel_all(slot)
      _ = @tasks.remove(slot)
    }
  }
}

// Gives a task its next state and a new ticket. The caller puts it in the matching chain.
inline fn Scheduler.set_state(edit self, slot: Slot, take state: TaskState<Message>) {
  claim @accounts_for(old self, message_in(state), message_in((old self).state_of(slot)))
  claim @has_moved(old self, slot, state)
  claim identical(
    @tasks.contents(),
    (old @tasks).contents().with_item_at(slot, @tasks.held_at(slot)),
  )

  ticket = @new_ticket()
  edit task = @tasks.change(slot)
  task.ticket = ticket
  task.state = state
}

inline fn Scheduler.wake(edit self, slot: Slot, take event: Event<Message>) {
  @make_ready(slot, :ready(event))
}

inline fn Scheduler.make_ready(edit self, slot: Slot, take state: TaskState<Message>) {
  require state is :ready(_) | :in_doubt(_)
  claim @accounts_for(old self, message_in(state), message_in((old self).state_of(slot)))
  claim @has_moved(old self, slot, state)
  claim identical(
    @tasks.contents(),
    (old @tasks).contents().with_item_at(slot, @tasks.held_at(slot)),
  )
  claim if (old self).are_lines_right_without(slot) { @are_lines_right() }

  @set_state(slot, state)
  @task_links.push(edit @run_queue, slot, proof_only(@task_place(slot)))
}
