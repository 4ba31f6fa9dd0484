// Decides which task runs next, and passes messages between tasks.
//
// The tables and the totals are the whole truth. Each task and message has a ticket, which says
// when it joined the queue that it's in, so the chains are only an index and are never saved.

import ../calls { Event, Handle, Next, QueueId, Request, RequestId, TaskId, TimerId }
import ./chains { Chain, Line, Links, Place }
import ./table { Slot, Table }
import ./timeline { Timeline }
import ./timers { Period, Timer, Timers }
import ./totals { Totals }

pub type State<Message: Owned> =
  | running
  | ready(Event<Message>)
  | sending(QueueId, Message)
  | receiving(QueueId)
  | sleeping
  | calling

// `memory` is where the kernel keeps the task's own data.
pub data Task<Message: Owned> { serial: Int, memory: Slot, ticket: Int, state: State<Message> }

pub data Queue { name: Text, capacity: Size }

// A message in a queue. Each is an object of its own, so that no change copies a whole queue.
pub data Letter<Message: Owned> { queue: QueueId, ticket: Int, message: Message }

type QueueIndex {
  capacity: Size,
  letters: Chain = Chain.new(),
  senders: Chain = Chain.new(),
  receivers: Chain = Chain.new(),
}

pub type Scheduler<Message: Owned + Copy> {
  pub tasks: Table<Task<Message>> = Table.new(),
  pub queues: Table<Queue> = Table.new(),
  pub letters: Table<Letter<Message>> = Table.new(),
  pub timers: Timers<Message> = Timers.new(),
  pub readonly totals: Totals,

  // These last only as long as the power does.
  pub readonly boot: Int,
  requests: Deque<Request<Message>> = Deque(),

  run_queue: Chain = Chain.new(),
  indexes: List<QueueIndex> = [],
  queue_names: Map<Text, QueueId> = Map(),
  task_links: Links = Links.new(),
  letter_links: Links = Links.new(),
}

pub spec fn Scheduler.has_same_snapshot(self, other: Scheduler<Message>) -> Bool {
  @tasks.has_same_snapshot(other.tasks)
    and @queues.has_same_snapshot(other.queues)
    and @letters.has_same_snapshot(other.letters)
    and @timers.table.has_same_snapshot(other.timers.table)
}

// The line that a task should be waiting in, if any.
spec fn place_of_task<Message: Owned + Copy>(entry: Task<Message>?) -> Place? {
  task = try entry
  match task.state {
    :ready(_) => Place { line: :run_queue, ticket: task.ticket }
    :sending(queue, _) => Place { line: :senders(queue.slot), ticket: task.ticket }
    :receiving(queue) => Place { line: :receivers(queue.slot), ticket: task.ticket }
    :running | :sleeping | :calling => none
  }
}

spec fn place_of_letter<Message: Owned + Copy>(entry: Letter<Message>?) -> Place? {
  letter = try entry
  Place { line: :letters(letter.queue.slot), ticket: letter.ticket }
}

spec fn Scheduler.task_place(self, slot: Slot) -> Place {
  place_of_task(@tasks.held_at(slot)) else Place { line: :run_queue }
}

spec fn Scheduler.letter_place(self, slot: Slot) -> Place {
  place_of_letter(@letters.held_at(slot)) else Place { line: :run_queue }
}

// A task that has been chosen to take a step.
pub data Turn<Message: Owned> { slot: Slot, memory: Slot, event: Event<Message> }

pub fn Scheduler.new(boot: Int, now: Moment) -> Scheduler<Message> {
  Scheduler<Message> { boot, totals: Totals { time: Timeline { wall: now } } }
}

// Each task is as it was saved, except that one that was calling a device is ready with a reset.
pub spec fn carry_on_from<Message: Owned + Copy>(
  tasks: [Task<Message>?],
  saved: [Task<Message>?],
) -> Bool {
  tasks.size == saved.size and every slot in 0..saved.size {
    if is_calling(saved[slot]) {
      is_reset(tasks[slot], saved[slot])
    } else {
      identical(tasks[slot], saved[slot])
    }
  }
}

spec fn is_calling<Message: Owned + Copy>(entry: Task<Message>?) -> Bool {
  entry is some(task) and task.state is :calling
}

spec fn is_reset<Message: Owned + Copy>(entry: Task<Message>?, saved: Task<Message>?) -> Bool {
  entry is some(task)
    and task.state is :ready(:device_error(:reset))
    and saved is some(before)
    and task.serial == before.serial
    and task.memory == before.memory
}

// Rebuilds the run queue and the wait queues from saved objects. The tasks that were calling a
// device wake with an error, behind those that were ready already.
pub fn Scheduler.restore(
  boot: Int,
  totals: Totals,
  take tasks: List<Task<Message>?>,
  take queues: List<Queue?>,
  take letters: List<Letter<Message>?>,
  take timers: List<Timer<Message>?>,
) -> Scheduler<Message> {
  claim result.tasks.is_restored_from(tasks) and carry_on_from(result.tasks.contents(), tasks)
  claim result.queues.is_restored_from(queues) and identical(result.queues.contents(), queues)
  claim result.letters.is_restored_from(letters) and identical(result.letters.contents(), letters)
  claim result.timers.table.is_restored_from(timers)
    and identical(result.timers.table.contents(), timers)
  claim result.boot == boot and result.requests.size == 0

  var scheduler = Scheduler<Message> {
    boot,
    totals,
    tasks: Table.restore(tasks),
    queues: Table.restore(queues),
    letters: Table.restore(letters),
    timers: Timers.restore(timers),
  }

  scheduler.index_queues()
  scheduler.index_tasks()
  scheduler
}

fn Scheduler.index_queues(edit self) {
  for slot in 0..u32(@queues.size()) {
    queue = @queues.at(slot)
    @indexes.push(QueueIndex { capacity: queue.capacity })
    @queue_names[queue.name] = QueueId { slot }
  }

  for slot in @letters.slots_sorted_by(letter => letter.ticket) {
    @letter_links.push(
      edit @indexes[@letters.at(slot).queue.slot].letters,
      slot,
      proof_only(@letter_place(slot)),
    )
  }
}

fn Scheduler.index_tasks(edit self) {
  spec saved = (old @tasks).contents()

  claim carry_on_from(@tasks.contents(), saved)

  var callers = List<Slot>()
  slots = @tasks.slots_sorted_by(task => task.ticket)
  for done, slot in slots {
    invariant every caller in callers { caller < saved.size and is_calling(saved[caller]) }
    invariant every seen in slots[..done] {
      seen < saved.size and if is_calling(saved[seen]) { callers.has(seen) }
    }

    match @tasks.at(slot).state {
      :ready(_) => @task_links.push(edit @run_queue, slot, proof_only(@task_place(slot)))
      :sending(queue, _) =>
        @task_links.push(edit @indexes[queue.slot].senders, slot, proof_only(@task_place(slot)))
      :receiving(queue) =>
        @task_links.push(edit @indexes[queue.slot].receivers, slot, proof_only(@task_place(slot)))
      :sleeping => {}
      :calling => callers.push(slot)
      :running => panic("a snapshot was captured in the middle of a step")
    }
  }

  for done, slot in callers {
    invariant @tasks.size() == saved.size
    invariant every i in 0..saved.size {
      if callers[..done].any(caller => caller == i) {
        is_reset(@tasks.contents()[i], saved[i])
      } else {
        identical(@tasks.contents()[i], saved[i])
      }
    }

    @wake(slot, :device_error(:reset))
  }
}

fn Scheduler.new_ticket(edit self) -> Int {
  @totals.tickets += 1
  @totals.tickets
}

pub fn Scheduler.spawn(edit self, memory: Slot) -> TaskId {
  serial = @new_ticket()
  slot = @tasks.add(Task { serial, memory, ticket: serial, state: :ready(:started) })
  @task_links.push(edit @run_queue, slot, proof_only(@task_place(slot)))
  TaskId { slot, serial }
}

pub fn Scheduler.task_id(self, slot: Slot) -> TaskId {
  TaskId { slot, serial: @tasks.at(slot).serial }
}

pub fn Scheduler.memory_of(self, id: TaskId) -> Slot? {
  task = try @tasks.get(id.slot)
  if task.serial == id.serial { task.memory } else { none }
}

// How long it is until a task is ready or a timer expires, or none if neither will happen.
pub fn Scheduler.idle_time(self) -> Duration? {
  if @run_queue.size > 0 { return 0s }
  max(try @timers.next_deadline() - @totals.time.age, 0s)
}

pub fn Scheduler.begin_turn(edit self) -> Turn<Message>? {
  slot = try @task_links.pop(edit @run_queue)
  @totals.steps += 1
  edit task = @tasks.change(slot)
  :ready(event) =
    replace(edit task.state, :running) else panic("a waiting task was in the run queue")
  Turn { slot, memory: task.memory, event }
}

pub fn Scheduler.end_turn(edit self, slot: Slot, take next: Next<Message>) {
  match take next {
    :again => @wake(slot, :resumed)
    :send(queue, message) => @send(slot, queue, message)
    :receive(queue) => if not @fire_due_timer(slot) { @receive(slot, queue) }
    :sleep => if not @fire_due_timer(slot) { @set_state(slot, :sleeping) }
    :call(handle, message) => @call(slot, handle, message)
    :exit => {
      @timers.cancel_all(slot)
      _ = @tasks.remove(slot)
    }
  }
}

// Gives a task its next state and a new ticket. The caller puts it in the matching chain.
inline fn Scheduler.set_state(edit self, slot: Slot, take state: State<Message>) {
  ticket = @new_ticket()
  edit task = @tasks.change(slot)
  task.ticket = ticket
  task.state = state
}

fn Scheduler.wake(edit self, slot: Slot, take event: Event<Message>) {
  @set_state(slot, :ready(event))
  @task_links.push(edit @run_queue, slot, proof_only(@task_place(slot)))
}

pub fn Scheduler.add_queue(edit self, name: Str, capacity: Size) -> QueueId {
  require @find_queue(name) is none

  queue = QueueId { slot: @queues.add(Queue { name, capacity }) }
  @indexes.push(QueueIndex { capacity })
  @queue_names[name] = queue
  queue
}

pub fn Scheduler.find_queue(self, name: Str) -> QueueId? { try @queue_names.get(name) }

pub fn Scheduler.queue_size(self, queue: QueueId) -> Int { @indexes[queue.slot].letters.size }

fn Scheduler.has_room(self, queue: QueueId) -> Bool {
  index = @indexes[queue.slot]
  index.receivers.size > 0 or index.letters.size < index.capacity
}

pub fn Scheduler.try_send(edit self, queue: QueueId, take message: Message) -> Bool {
  if not @has_room(queue) { return false }
  @deliver(queue, message)
  true
}

fn Scheduler.send(edit self, slot: Slot, queue: QueueId, take message: Message) {
  if @has_room(queue) {
    @deliver(queue, message)
    @wake(slot, :sent)
  } else {
    @set_state(slot, :sending(queue, message))
    @task_links.push(edit @indexes[queue.slot].senders, slot, proof_only(@task_place(slot)))
  }
}

fn Scheduler.deliver(edit self, queue: QueueId, take message: Message) {
  @totals.messages += 1
  if @task_links.pop(edit @indexes[queue.slot].receivers) is some(receiver) {
    @wake(receiver, :message(message))
  } else {
    ticket = @new_ticket()
    letter = @letters.add(Letter { queue, ticket, message })
    @letter_links.push(edit @indexes[queue.slot].letters, letter, proof_only(@letter_place(letter)))
  }
}

fn Scheduler.receive(edit self, slot: Slot, queue: QueueId) {
  // The first waiting sender gets the room that this makes. In a queue whose capacity is 0, that's
  // where the message comes from.
  if @task_links.pop(edit @indexes[queue.slot].senders) is some(sender) {
    state = replace(edit @tasks.change(sender).state, :running)
    :sending(_, message) = take state else panic("a task among the senders wasn't sending")
    @deliver(queue, message)
    @wake(sender, :sent)
  }

  if @letter_links.pop(edit @indexes[queue.slot].letters) is some(letter) {
    Letter { message, .. } = @letters.remove(letter)
    @wake(slot, :message(message))
  } else {
    @set_state(slot, :receiving(queue))
    @task_links.push(edit @indexes[queue.slot].receivers, slot, proof_only(@task_place(slot)))
  }
}

pub fn Scheduler.start_timer(
  edit self,
  owner: Slot,
  delay: Duration,
  period: Period?,
  take message: Message,
) -> TimerId {
  serial = @new_ticket()
  deadline = @totals.time.age + max(delay, 0s)
  TimerId { slot: @timers.start(Timer { serial, owner, deadline, period, message }), serial }
}

pub fn Scheduler.cancel_timer(edit self, id: TimerId) -> Bool {
  if @timers.table.get(id.slot)?.serial != id.serial { return false }
  @timers.cancel(id.slot)
  true
}

// Moves the clock on, and wakes the tasks that were waiting for a timer that has expired.
pub fn Scheduler.advance(edit self, now: Moment) {
  time = @totals.time.at(now)
  @totals.running_time += time.age - @totals.time.age
  @totals.time = time
  while @timers.expire_next(@totals.time.age) is some(owner) {
    match @tasks.at(owner).state {
      :sleeping => {}
      :receiving(queue) => @task_links.remove(edit @indexes[queue.slot].receivers, owner)
      :running | :ready(_) | :sending(_, _) | :calling => continue
    }

    _ = @fire_due_timer(owner)
  }
}

pub fn Scheduler.set_time(edit self, time: Timeline) { @totals.time = time }

fn Scheduler.fire_due_timer(edit self, slot: Slot) -> Bool {
  (message, times) = @timers.fire_due(slot, @totals.time.age) else return false
  @wake(slot, :timer(message, times))
  true
}

pub fn Scheduler.open(self, device: Int) -> Handle { Handle { device, boot: @boot } }

fn Scheduler.call(edit self, slot: Slot, handle: Handle, take message: Message) {
  // A handle from another boot never reaches a device, and one from this boot always does.
  claim @requests.size == old @requests.size + if handle.boot == @boot { 1 } else { 0 }

  if handle.boot != @boot { return @wake(slot, :device_error(:stale_handle)) }
  @set_state(slot, :calling)
  id = RequestId { slot, ticket: @tasks.at(slot).ticket, boot: @boot }
  @requests.push_back(Request { id, device: handle.device, message })
}

pub fn Scheduler.next_request(edit self) -> Request<Message>? { @requests.pop_front() }

// Tickets that were given out after the last snapshot are given out again after an outage, so the
// boot has to match too.
pub fn Scheduler.end_call(edit self, id: RequestId, take event: Event<Message>) -> Bool {
  claim if id.boot != old @boot { not result and identical(self, old self) }

  task = @tasks.get(id.slot) else return false
  if id.boot != @boot or task.ticket != id.ticket or task.state is not :calling { return false }
  @wake(id.slot, event)
  true
}

// Lists the tasks that are about to wake with a reset error, in the order they'll run.
pub fn Scheduler.reset_tasks(self) -> List<TaskId> {
  var slots = List<Slot>()
  for slot in 0..u32(@tasks.size()) {
    if @tasks.get(slot) is some(task) and task.state is :ready(:device_error(:reset)) {
      slots.push(slot)
    }
  }

  slots.sort_by_int(slot => @tasks.at(slot).ticket)
  slots.map(slot => @task_id(slot))
}
