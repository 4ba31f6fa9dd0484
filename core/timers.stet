// The tasks' timers. Deadlines are times on the kernel's own clock, which never goes back.
//
// A timer stays in the table, unchanged, until its task is woken with it. So whether it has expired
// follows from the time alone, and only the table needs to be saved.

import ./chains { Chain, Links, Place }
import ./table { Slot, Table }

pub type Period = Duration where it > 0s

pub data Timer<Message: Owned> {
  serial: Int,
  owner: Slot,
  deadline: Duration,
  period: Period?,
  message: Message,
}

// How many times a timer has expired by `now`.
pub fn expiries(deadline: Duration, period: Period?, now: Duration) -> Int {
  claim (result == 0) == (now < deadline)
  claim if period is none { result <= 1 }

  if now < deadline { return 0 }
  1 + (now - deadline) / (period else return 1)
}

// Timers with the same deadline expire in the order they were started.
type Key { deadline: Duration, serial: Int, slot: Slot }

fn Key.is_before(self, other: Key) -> Bool {
  @deadline < other.deadline or (@deadline == other.deadline and @serial < other.serial)
}

// A task's timers. Those that are `due` have expired while it was busy with something else.
type TaskTimers { armed: Chain = Chain.new(), due: Chain = Chain.new() }

// Four children to a node halves the depth, and keeps siblings close together in memory.
const fan_out = 4

const not_in_heap: u32 = 0xffff_ffff

pub type Timers<Message: Owned + Copy> {
  pub table: Table<Timer<Message>> = Table.new(),
  heap: List<Key> = [],
  // Where each slot's timer is in the heap.
  positions: List<u32> = [],
  by_owner: List<TaskTimers> = [],
  links: Links = Links.new(),
}

pub fn Timers.new() -> Timers<Message> { Timers<Message> {} }

pub fn Timers.restore(take saved: List<Timer<Message>?>) -> Timers<Message> {
  claim result.table.is_restored_from(saved) and identical(result.table.contents(), saved)

  var timers = Timers<Message> { table: Table.restore(saved) }
  for slot in 0..u32(timers.table.size()) {
    if timers.table.get(slot) is not none { timers.arm(slot) }
  }

  timers
}

pub fn Timers.start(edit self, take timer: Timer<Message>) -> Slot {
  slot = @table.add(timer)
  @arm(slot)
  slot
}

pub fn Timers.cancel(edit self, slot: Slot) {
  edit timers = @by_owner[@table.remove(slot).owner]
  if @positions[slot] == not_in_heap {
    @links.remove(edit timers.due, slot)
  } else {
    @links.remove(edit timers.armed, slot)
    @remove_from_heap(slot)
  }
}

pub fn Timers.cancel_all(edit self, owner: Slot) {
  if owner >= @by_owner.size { return }
  while @links.pop(edit @by_owner[owner].due) is some(slot) { _ = @table.remove(slot) }
  while @links.pop(edit @by_owner[owner].armed) is some(slot) {
    _ = @table.remove(slot)
    @remove_from_heap(slot)
  }
}

pub fn Timers.next_deadline(self) -> Duration? { @heap.first()?.deadline }

// Lists the armed timers whose deadlines have come, in the order that they expire.
pub fn Timers.expired_by(self, now: Duration) -> List<Slot> {
  var keys = @heap.filter(key => key.deadline <= now)
  keys.sort_with((a, b) => a.is_before(b))
  keys.map(key => key.slot)
}

// Makes the earliest timer due if it has expired, and returns its owner.
pub fn Timers.expire_next(edit self, now: Duration) -> Slot? {
  claim (result is not none) == ((old self).next_deadline() is some(first) and first <= now)

  Key { deadline, slot, .. } = try @heap.first()
  if deadline > now { return none }
  @remove_from_heap(slot)
  owner = @table.at(slot).owner
  @links.remove(edit @by_owner[owner].armed, slot)
  @links.push(edit @by_owner[owner].due, slot, proof_only(Place { line: :due(owner) }))
  owner
}

// Fires a task's earliest due timer, and returns its message and how many times it has expired. A
// repeating timer stays in step with its first deadline.
pub fn Timers.fire_due(edit self, owner: Slot, now: Duration) -> (Message, Int)? {
  if owner >= @by_owner.size { return none }
  slot = try @links.pop(edit @by_owner[owner].due)
  period = @table.at(slot).period else return (@table.remove(slot).message, 1)

  edit timer = @table.change(slot)
  times = expiries(timer.deadline, period, now)
  timer.deadline += period * times
  @arm(slot)
  (@table.at(slot).message, times)
}

fn Timers.arm(edit self, slot: Slot) {
  Timer { serial, owner, deadline, .. } = @table.at(slot)
  if owner >= @by_owner.size { @by_owner.grow_to(Int(owner) + 1, TaskTimers {}) }
  if slot >= @positions.size { @positions.grow_to(Int(slot) + 1, not_in_heap) }
  @links.push(edit @by_owner[owner].armed, slot, proof_only(Place { line: :armed(owner) }))

  key = Key { deadline, serial, slot }
  @heap.push(key)
  @sift_up(@heap.size - 1, key)
}

fn Timers.remove_from_heap(edit self, slot: Slot) {
  hole = Int(replace(edit @positions[slot], not_in_heap))
  last = @heap.pop() else panic("an armed timer wasn't in the heap")
  if hole < @heap.size { @sift_up(@sink_hole(hole), last) }
}

// Moves a hole down to a leaf, and returns where it ends up. The key that fills it came from a
// leaf, so it seldom has far to rise again.
fn Timers.sink_hole(edit self, start: Int) -> Int {
  var hole = start
  while hole * fan_out + 1 < @heap.size {
    first = hole * fan_out + 1
    var least = first
    for child in first + 1..min(first + fan_out, @heap.size) {
      if @heap[child].is_before(@heap[least]) { least = child }
    }

    @place(hole, @heap[least])
    hole = least
  }

  hole
}

fn Timers.sift_up(edit self, start: Int, key: Key) {
  var hole = start
  while hole > 0 {
    parent = (hole - 1) / fan_out
    if not key.is_before(@heap[parent]) { break }
    @place(hole, @heap[parent])
    hole = parent
  }

  @place(hole, key)
}

inline fn Timers.place(edit self, position: Int, key: Key) {
  @heap[position] = key
  @positions[key.slot] = u32(position)
}
