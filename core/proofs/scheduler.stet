// What holds of the scheduler's queues and timers between any two of its calls.

part of scheduler

// The line that a task should be waiting in, if any.
spec fn place_of_task<Message: Owned + Copy>(entry: Task<Message>?) -> Place? {
  task = try entry
  match task.state {
    :ready(_) | :in_doubt(_) => Place { line: :run_queue, ticket: task.ticket }
    :sending(queue, _) => Place { line: :senders(queue.slot), ticket: task.ticket }
    :receiving(queue) => Place { line: :receivers(queue.slot), ticket: task.ticket }
    :running | :sleeping | :calling | :calling_once(_) => none
  }
}

spec fn place_of_letter<Message: Owned + Copy>(entry: Letter<Message>?) -> Place? {
  letter = try entry
  Place { line: :letters(letter.queue.slot), ticket: letter.ticket }
}

spec fn Scheduler.task_place(self, slot: Slot) -> Place {
  place_of_task(@tasks.held_at(slot)) else Place { line: :run_queue }
}

spec fn Scheduler.letter_place(self, slot: Slot) -> Place {
  place_of_letter(@letters.held_at(slot)) else Place { line: :run_queue }
}

spec fn task_chain(run_queue: Chain, indexes: [QueueIndex], line: Line) -> Chain {
  match line {
    :run_queue => run_queue
    :senders(queue) if queue < indexes.size => indexes[queue].senders
    :receivers(queue) if queue < indexes.size => indexes[queue].receivers
    else => Chain.new()
  }
}

spec fn letter_chain(indexes: [QueueIndex], line: Line) -> Chain {
  if line is :letters(queue) and queue < indexes.size {
    indexes[queue].letters
  } else {
    Chain.new()
  }
}

// Whether every chain lists its own line, and nobody has a ticket that hasn't been given out.
spec fn Scheduler.has_sound_chains(self) -> Bool {
  (every line: Line {
    @task_links.lists(task_chain(@run_queue, @indexes, line), line)
  })
    and (every line: Line { @letter_links.lists(letter_chain(@indexes, line), line) })
    and (every _, place in @task_links.places { place.ticket <= @totals.tickets })
    and every _, place in @letter_links.places { place.ticket <= @totals.tickets }
}

spec fn Scheduler.can_be_indexed(self) -> Bool {
  @has_sound_chains()
    and are_tickets_issued(@tasks.contents(), @letters.contents(), @totals.tickets)
}

spec fn Scheduler.is_task_placed(self, slot: Slot) -> Bool {
  @task_links.places.get(slot) == place_of_task(@tasks.held_at(slot))
}

spec fn Scheduler.are_letters_placed(self) -> Bool {
  every slot: Slot {
    @letter_links.places.get(slot) == place_of_letter(@letters.held_at(slot))
  }
}

// Every task and letter is in the line that its state calls for, in the order of their tickets. So
// the tables alone decide the order of every line.
spec fn Scheduler.are_lines_right(self) -> Bool {
  @has_sound_chains() and @are_letters_placed() and every slot: Slot { @is_task_placed(slot) }
}

// The same, but for one task that's in no line while it's being moved.
spec fn Scheduler.are_lines_right_without(self, moving: Slot) -> Bool {
  @has_sound_chains()
    and @are_letters_placed()
    and not @task_links.places.has(moving)
    and every slot: Slot { slot == moving or @is_task_placed(slot) }
}

// No timer is due before its deadline.
spec fn Scheduler.are_timers_right(self) -> Bool {
  @timers.is_valid() and every slot: Slot {
    if @timers.is_due(slot) and @timers.table.held_at(slot) is some(timer) {
      timer.deadline <= @totals.time.age
    }
  }
}

// No task is left waiting for a timer that's due.
spec fn Scheduler.are_wakeups_done(self) -> Bool {
  every slot: Slot {
    if @timers.is_due(slot) and @timers.table.held_at(slot) is some(timer) {
      not @awaits_timer(timer.owner)
    }
  }
}

// Whether a task was given this state and the latest ticket, and is otherwise the same.
spec fn Scheduler.has_moved(
  self,
  before: Scheduler<Message>,
  slot: Slot,
  state: TaskState<Message>,
) -> Bool {
  before.tasks.held_at(slot) is some(task)
    and @totals.tickets == before.totals.tickets + 1
    and identical(@tasks.held_at(slot), some(Task { ..task, ticket: @totals.tickets, state }))
    and @tasks.keeps_all_but(before.tasks, slot)
}

proof fn queue_is_listed<Message: Owned + Copy>(scheduler: Scheduler<Message>, queue: Slot) {
  claim if scheduler.has_sound_chains() and queue < scheduler.indexes.size {
    index = scheduler.indexes[queue]
    scheduler.task_links.lists(index.senders, :senders(queue))
      and scheduler.task_links.lists(index.receivers, :receivers(queue))
      and scheduler.letter_links.lists(index.letters, :letters(queue))
  }
}
