// The tasks' timers. Deadlines are times on the kernel's own clock, which never goes back.
//
// A timer stays in the table until its task is woken with it, and expiring doesn't change it. So
// whether it has expired follows from the time alone, and only the table needs to be saved.

part proofs/timers

import ./chains { Chain, Line, Links, Place, new_chain_has_nobody }
import ./table { Slot, Table }

pub type Period = Duration where it > 0s

pub data Timer<Message: Owned> {
  serial: Int,
  owner: Slot,
  deadline: Duration,
  period: Period?,
  message: Message,
}

// How many times a timer has expired by `now`.
pub fn expiries(deadline: Duration, period: Period?, now: Duration) -> Int {
  claim (result == 0) == (now < deadline)
  claim if period is none { result <= 1 }

  if now < deadline { return 0 }
  1 + (now - deadline) / (period else return 1)
}

// Timers with the same deadline expire in the order they were started.
type Key { deadline: Duration, serial: Int, slot: Slot }

fn Key.is_before(self, other: Key) -> Bool {
  @deadline < other.deadline or (@deadline == other.deadline and @serial < other.serial)
}

// A task's timers. Those that are `due` have expired while it was busy with something else.
type TaskTimers { armed: Chain = Chain.new(), due: Chain = Chain.new() }

// Four children to a node halves the depth, and keeps siblings close together in memory.
const fan_out = 4

const not_in_heap: u32 = 0xffff_ffff

pub type Timers<Message: Owned + Copy> {
  pub table: Table<Timer<Message>> = Table.new(),
  heap: List<Key> = [],
  // Where each slot's timer is in the heap.
  positions: List<u32> = [],
  by_owner: List<TaskTimers> = [],
  links: Links = Links.new(),
}

// Whether the heap and the chains have exactly the timers in the table.
pub spec fn Timers.is_valid(self) -> Bool {
  @has_sound_index() and every slot: Slot { @is_filed(slot) }
}

// Whether a slot has a timer that has expired, and is waiting for its task.
pub spec fn Timers.is_due(self, slot: Slot) -> Bool { @links.line_of(slot) is some(:due(_)) }

pub spec fn Timers.has_due(self, owner: Slot) -> Bool { not @links.has_nobody_in(:due(owner)) }

pub spec fn Timers.next_due(self, owner: Slot) -> Slot? {
  if owner < @by_owner.size { @by_owner[owner].due.slots.first() } else { none }
}

pub spec fn Timers.keeps(self, before: Timers<Message>, slot: Slot) -> Bool {
  identical(@table.held_at(slot), before.table.held_at(slot))
    and @is_due(slot) == before.is_due(slot)
}

pub spec fn Timers.keeps_all_but(self, before: Timers<Message>, changed: Slot) -> Bool {
  not @is_due(changed) and every slot: Slot { slot == changed or @keeps(before, slot) }
}

pub spec fn Timers.only_lost_timers_of(self, before: Timers<Message>, owner: Slot) -> Bool {
  every slot: Slot {
    @keeps(before, slot)
      or (before.table.held_at(slot)?.owner == owner and @table.held_at(slot) is none)
  }
}

pub fn Timers.new() -> Timers<Message> {
  claim result.is_valid() and every slot: Slot { not result.is_due(slot) }

  Timers<Message> {}
}

pub fn Timers.restore(take saved: List<Timer<Message>?>) -> Timers<Message> {
  claim result.table.is_restored_from(saved) and identical(result.table.contents(), saved)
  claim result.is_valid() and every slot: Slot { not result.is_due(slot) }

  Timers.all_armed(Table.restore(saved))
}

fn Timers.all_armed(take table: Table<Timer<Message>>) -> Timers<Message> {
  claim identical(result.table, table)
  claim result.is_valid() and every slot: Slot { not result.is_due(slot) }

  var timers = Timers<Message> { table }
  for slot in 0..u32(timers.table.size()) {
    invariant every other: Slot {
      not timers.is_due(other)
        and if other < slot { timers.is_filed(other) } else { timers.is_loose(other) }
    }

    if timers.table.get(slot) is not none { timers.arm(slot) }
  }

  timers
}

pub fn Timers.start(edit self, take timer: Timer<Message>) -> Slot {
  claim (old @table).held_at(result) is none and identical(@table.held_at(result), some(timer))
  claim if (old self).is_valid() { @is_valid() and @keeps_all_but(old self, result) }

  slot = @table.add(timer)
  @arm(slot)
  slot
}

pub fn Timers.cancel(edit self, slot: Slot) {
  claim @table.held_at(slot) is none
  claim if (old self).is_valid() { @is_valid() and @keeps_all_but(old self, slot) }

  edit timers = @by_owner[@table.remove(slot).owner]
  if @positions[slot] == not_in_heap {
    @links.remove(edit timers.due, slot)
  } else {
    @links.remove(edit timers.armed, slot)
    @remove_from_heap(slot)
  }
}

pub fn Timers.cancel_all(edit self, owner: Slot) {
  spec was_valid = (old self).is_valid()

  claim if was_valid { @is_valid() and @only_lost_timers_of(old self, owner) }
  claim if was_valid {
    every slot: Slot { @table.held_at(slot)?.owner != owner }
  }

  proof owner_is_listed(@links, @by_owner, owner)
  if owner >= @by_owner.size { return }
  while @links.pop(edit @by_owner[owner].due) is some(slot) {
    invariant owner < @by_owner.size
    invariant if was_valid { @links.lists(@by_owner[owner].due, :due(owner)) }
    invariant if was_valid { @is_valid() and @only_lost_timers_of(old self, owner) }

    _ = @table.remove(slot)
  }

  proof owner_is_listed(@links, @by_owner, owner)
  while @links.pop(edit @by_owner[owner].armed) is some(slot) {
    invariant owner < @by_owner.size
    invariant if was_valid { @links.lists(@by_owner[owner].armed, :armed(owner)) }
    invariant if was_valid { @is_valid() and @only_lost_timers_of(old self, owner) }
    invariant if was_valid { @links.has_nobody_in(:due(owner)) }

    prove if was_valid { are_listed(@links, @by_owner) and @key_of(slot) is not none }
    prove if was_valid {
      every other: Slot { other == slot or @is_filed(other) }
    }

    _ = @table.remove(slot)
    prove if was_valid {
      every other: Slot { other == slot or @is_filed(other) }
    }

    @remove_from_heap(slot)
    prove if was_valid { @has_sound_index() }
    prove if was_valid {
      every other: Slot { other == slot or @is_filed(other) }
    }
  }
}

// Whether a slot is as it was, but for `length` off the deadline of a timer up to `last_serial`.
pub spec fn is_brought_forward<Message: Owned + Copy>(
  after: Timer<Message>?,
  before: Timer<Message>?,
  last_serial: Int,
  length: Duration,
) -> Bool {
  if before is some(timer) and timer.serial <= last_serial {
    identical(after, some(Timer { ..timer, deadline: timer.deadline - length }))
  } else {
    identical(after, before)
  }
}

// Takes `length` off the deadline of each timer whose serial is up to `last_serial`. Any that were
// due are armed again, so that they all expire in the order of the new deadlines.
pub fn Timers.bring_forward(edit self, last_serial: Int, length: Duration) {
  claim every slot: Slot {
    is_brought_forward(@table.held_at(slot), (old @table).held_at(slot), last_serial, length)
  }

  claim @table.has_same_snapshot(old @table)
  claim @is_valid() and every slot: Slot { not @is_due(slot) }

  var table = replace(edit @table, Table.new())
  for slot in 0..u32(table.size()) {
    invariant every other: Slot {
      if other < slot {
        is_brought_forward(table.held_at(other), (old @table).held_at(other), last_serial, length)
      } else {
        identical(table.held_at(other), (old @table).held_at(other))
      }
    }

    if table.get(slot) is some(timer) and timer.serial <= last_serial {
      table.change(slot).deadline -= length
    }
  }

  self = Timers.all_armed(table)
}

pub fn Timers.next_deadline(self) -> Duration? { @heap.first()?.deadline }

// Whether an armed timer expires ahead of something that has this deadline and serial.
pub fn Timers.has_one_before(self, deadline: Duration, serial: Int) -> Bool {
  @heap.first() is some(first) and first.is_before(Key { ..first, deadline, serial })
}

// Lists the armed timers whose deadlines have come, in the order that they expire.
pub fn Timers.expired_by(self, now: Duration) -> List<Slot> {
  var keys = @heap.filter(key => key.deadline <= now)
  keys.sort_with((a, b) => a.is_before(b))
  keys.map(key => key.slot)
}

// Makes the earliest timer due if it has expired, and returns its owner.
pub fn Timers.expire_next(edit self, now: Duration) -> Slot? {
  claim (result is not none) == ((old self).next_deadline() is some(first) and first <= now)
  claim identical(@table, old @table)
  claim if (old self).is_valid() { @is_valid() }
  claim if result is some(owner) { @has_due(owner) }

  // No timer becomes due early, and none that has expired is overlooked.
  claim if (old self).is_valid() {
    every slot: Slot {
      if @table.held_at(slot) is some(timer) {
        (@keeps(old self, slot)
            or (@is_due(slot) and timer.deadline <= now and result == timer.owner))
          and if result is none and timer.deadline <= now { @is_due(slot) }
      }
    }
  }

  prove if @is_valid() {
    every at in 0..@heap.size { not @heap[at].is_before(@heap[0]) }
  } by {
    first_key_is_earliest(@heap, @positions)
  }

  Key { deadline, slot, .. } = try @heap.first()
  if deadline > now { return none }
  @remove_from_heap(slot)
  owner = @table.at(slot).owner
  proof owner_is_listed(@links, @by_owner, owner)
  spec was_valid = (old self).is_valid()
  prove if was_valid {
    (old self).is_filed(slot) and @links.line_of(slot) == Line.armed(owner)
  }

  @links.remove(edit @by_owner[owner].armed, slot)
  prove if was_valid { are_listed(@links, @by_owner) }
  proof owner_is_listed(@links, @by_owner, owner)
  @links.push(edit @by_owner[owner].due, slot, proof_only(Place { line: :due(owner) }))
  prove if was_valid { are_listed(@links, @by_owner) }
  prove if was_valid {
    every other: Slot { other == slot or @is_filed(other) }
  }

  owner
}

// Fires a task's earliest due timer, and returns its message and how many times it has expired. A
// repeating timer stays in step with its first deadline.
pub fn Timers.fire_due(edit self, owner: Slot, now: Duration) -> (Message, Int)? {
  spec was_valid = (old self).is_valid()

  claim if was_valid {
    @is_valid() and (result is not none) == (old self).has_due(owner)
  }

  claim if was_valid and result is none {
    every slot: Slot {
      @keeps(old self, slot) and not (@is_due(slot) and @table.held_at(slot)?.owner == owner)
    }
  }

  // A one-shot timer is gone as it fires, so it can't fire again.
  claim if was_valid and result is some((message, times)) {
    (old self).next_due(owner) is some(slot)
      and (old self).is_due(slot)
      and (old @table).held_at(slot) is some(timer)
      and timer.owner == owner
      and identical(timer.message, message)
      and @keeps_all_but(old self, slot)
      and if timer.period is none {
        times == 1 and @table.held_at(slot) is none
      } else {
        @table.held_at(slot)?.owner == owner
      }
  }

  proof owner_is_listed(@links, @by_owner, owner)
  if owner >= @by_owner.size { return none }
  slot = try @links.pop(edit @by_owner[owner].due)
  prove if was_valid {
    (old self).is_filed(slot) and (old @links).line_of(slot) == Line.due(owner)
  }

  prove if was_valid { @has_sound_index() and @is_loose(slot) }
  prove if was_valid { (old self).next_due(owner) == slot }
  period = @table.at(slot).period else return (@table.remove(slot).message, 1)

  edit timer = @table.change(slot)
  times = expiries(timer.deadline, period, now)
  timer.deadline += period * times
  prove @table.keeps_all_but(old @table, slot)
  prove if was_valid {
    every other: Slot { other == slot or @is_filed(other) }
  }

  @arm(slot)
  prove if was_valid {
    every other: Slot { other == slot or @is_filed(other) }
  }

  (@table.at(slot).message, times)
}

fn Timers.arm(edit self, slot: Slot) {
  require @heap.size < not_in_heap
  claim identical(@table, old @table)
  claim if (old self).has_sound_index() and (old self).is_loose(slot) {
    @has_sound_index() and @is_filed(slot) and not @is_due(slot) and every other: Slot {
      other == slot
        or (@keeps_index_of(old self, other)
          and @links.places.get(other) == (old @links).places.get(other))
    }
  }

  Timer { serial, owner, deadline, .. } = @table.at(slot)
  if owner >= @by_owner.size { @by_owner.grow_to(Int(owner) + 1, TaskTimers {}) }
  if slot >= @positions.size { @positions.grow_to(Int(slot) + 1, not_in_heap) }
  spec was_sound = (old self).has_sound_index() and (old self).is_loose(slot)

  @links.push(edit @by_owner[owner].armed, slot, proof_only(Place { line: :armed(owner) }))
  prove if was_sound { are_listed(@links, @by_owner) }

  key = Key { deadline, serial, slot }
  @heap.push(key)

  @sift_up(@heap.size - 1, key)
}

fn Timers.remove_from_heap(edit self, slot: Slot) {
  claim if is_heap(old @heap, old @positions, -1) and (old self).key_of(slot) is not none {
    is_heap(@heap, @positions, -1)
      and position_of(@positions, slot) == not_in_heap
      and every other: Slot { other == slot or @keeps_index_of(old self, other) }
  }

  hole = Int(replace(edit @positions[slot], not_in_heap))
  last = @heap.pop() else panic("an armed timer wasn't in the heap")
  if hole < @heap.size { @sift_up(@sink_hole(hole), last) }
}

// Moves a hole down to a leaf, and returns where it ends up. The key that fills it came from a
// leaf, so it seldom has far to rise again.
fn Timers.sink_hole(edit self, start: Size) -> Size {
  spec was_heap = start < old @heap.size and is_heap(old @heap, old @positions, start)

  claim @heap.size == old @heap.size and result * fan_out + 1 >= @heap.size
  claim if was_heap {
    0 <= result < @heap.size
      and is_heap(@heap, @positions, result)
      and every slot: Slot { @keeps_key(old self, slot) }
  }

  var hole = start
  while hole * fan_out + 1 < @heap.size {
    first = hole * fan_out + 1
    var least = first
    for child in first + 1..min(first + fan_out, @heap.size) {
      invariant first <= least < child and least < @heap.size
      invariant every seen in first..min(child, @heap.size) {
        not @heap[seen].is_before(@heap[least])
      }

      if @heap[child].is_before(@heap[least]) { least = child }
    }

    @place(hole, @heap[least])
    hole = least
  }

  hole
}

fn Timers.sift_up(edit self, start: Int, key: Key) {
  spec was_heap = 0 <= start < old @heap.size
    and is_heap(old @heap, old @positions, start)
    and may_go_above_children(old @heap, start, key)
    and (old self).key_of(key.slot) is none

  claim if was_heap {
    is_heap(@heap, @positions, -1)
      and @key_of(key.slot) == key
      and every slot: Slot { slot == key.slot or @keeps_key(old self, slot) }
  }

  var hole = start
  while hole > 0 {
    invariant if was_heap {
      0 <= hole < @heap.size and is_indexed(@heap, @positions, hole)
    }

    invariant if was_heap {
      is_ordered(@heap, hole) and may_go_above_children(@heap, hole, key)
    }

    invariant if was_heap {
      every slot: Slot { @keeps_key(old self, slot) }
    }

    parent = (hole - 1) / fan_out
    if not key.is_before(@heap[parent]) { break }
    @place(hole, @heap[parent])
    hole = parent
  }

  @place(hole, key)
}

inline fn Timers.place(edit self, position: Int, key: Key) {
  @heap[position] = key
  @positions[key.slot] = u32(position)
}
