// What holds of the heap and the chains that index the timers.

part of timers

spec fn position_of(positions: [u32], slot: Int) -> Int {
  if 0 <= slot < positions.size { positions[slot] } else { not_in_heap }
}

spec fn key_of(heap: [Key], positions: [u32], slot: Int) -> Key? {
  at = position_of(positions, slot)
  if at < heap.size { heap[at] } else { none }
}

// Whether the keys and their positions agree, apart from the hole. There's none if it's -1.
spec fn is_indexed(heap: [Key], positions: [u32], hole: Int) -> Bool {
  heap.size <= not_in_heap
    and (every at in 0..heap.size { at == hole or position_of(positions, heap[at].slot) == at })
    and every slot: Slot {
      at = position_of(positions, slot)
      at >= heap.size or (at != hole and heap[at].slot == slot)
    }
}

// Whether no key comes before its parent's. The hole's children are compared with its parent.
spec fn is_ordered(heap: [Key], hole: Int) -> Bool {
  every at in 1..heap.size {
    parent = (at - 1) / fan_out
    if parent == hole {
      hole == 0 or not heap[at].is_before(heap[(hole - 1) / fan_out])
    } else {
      at == hole or not heap[at].is_before(heap[parent])
    }
  }
}

spec fn is_heap(heap: [Key], positions: [u32], hole: Int) -> Bool {
  opaque

  is_indexed(heap, positions, hole) and is_ordered(heap, hole)
}

spec fn may_go_above_children(heap: [Key], hole: Int, key: Key) -> Bool {
  every at in 1..heap.size {
    if (at - 1) / fan_out == hole { not heap[at].is_before(key) }
  }
}

spec fn Timers.key_of(self, slot: Int) -> Key? { key_of(@heap, @positions, slot) }

// Whether a slot has the same key as before, or is still out of the heap.
spec fn Timers.keeps_key(self, before: Timers<Message>, slot: Int) -> Bool {
  @key_of(slot) == before.key_of(slot)
    and if @key_of(slot) is none {
      position_of(@positions, slot) == position_of(before.positions, slot)
    }
}

spec fn chain_of(by_owner: [TaskTimers], line: Line) -> Chain {
  match line {
    :armed(owner) if owner < by_owner.size => by_owner[owner].armed
    :due(owner) if owner < by_owner.size => by_owner[owner].due
    else => Chain.new()
  }
}

spec fn are_listed(links: Links, by_owner: [TaskTimers]) -> Bool {
  (every line: Line { links.lists(chain_of(by_owner, line), line) })
    and every _, place in links.places { place.ticket == 0 }
}

spec fn Timers.has_sound_index(self) -> Bool {
  is_heap(@heap, @positions, -1) and are_listed(@links, @by_owner) and every slot: Slot {
    position_of(@positions, slot) == not_in_heap or @key_of(slot) is not none
  }
}

spec fn Timers.is_loose(self, slot: Slot) -> Bool {
  not @links.places.has(slot) and position_of(@positions, slot) == not_in_heap
}

// Whether a slot is in the heap and the chain that it should be in.
spec fn Timers.is_filed(self, slot: Slot) -> Bool {
  timer = @table.held_at(slot) else return @is_loose(slot)
  if position_of(@positions, slot) == not_in_heap {
    @links.line_of(slot) == Line.due(timer.owner)
  } else {
    @links.line_of(slot) == Line.armed(timer.owner)
      and @key_of(slot) == Key { deadline: timer.deadline, serial: timer.serial, slot }
  }
}

spec fn Timers.keeps_index_of(self, before: Timers<Message>, slot: Slot) -> Bool {
  @key_of(slot) == before.key_of(slot)
    and if position_of(before.positions, slot) == not_in_heap {
      position_of(@positions, slot) == not_in_heap
    }
}

proof fn first_key_is_earliest(heap: [Key], positions: [u32]) {
  require is_heap(heap, positions, -1)
  claim every at in 0..heap.size { not heap[at].is_before(heap[0]) }
}

proof fn owner_is_listed(links: Links, by_owner: [TaskTimers], owner: Slot) {
  claim if are_listed(links, by_owner) {
    if owner < by_owner.size {
      links.lists(by_owner[owner].armed, :armed(owner))
        and links.lists(by_owner[owner].due, :due(owner))
    } else {
      links.has_nobody_in(:armed(owner)) and links.has_nobody_in(:due(owner))
    }
  }
}
