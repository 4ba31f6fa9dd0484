// Keeps track of which of a table's slots are in use, and walks through just those, however many
// others are vacant. Slots can be taken and given back in the middle of a walk.
//
//     | yet to be walked | other slots in use | vacant |
//     0                  ahead                in_use

pub type Slot = u32

pub type Slots {
  order: List<Slot> = [],
  // Where each slot is in `order`.
  positions: List<u32> = [],
  pub readonly ahead: Size = 0,
  pub readonly in_use: Size = 0,
}
  claim @ahead <= @in_use <= @order.size and are_inverse(@order, @positions)

spec fn are_inverse(order: [Slot], positions: [u32]) -> Bool {
  order.size == positions.size
    and order.size <= 1 << 32
    and (every at in 0..order.size { order[at] < order.size and positions[order[at]] == at })
    and every slot in 0..order.size {
      positions[slot] < order.size and order[positions[slot]] == slot
    }
}

pub fn Slots.new() -> Slots { Slots {} }

pub spec fn Slots.size(self) -> Int { @order.size }

pub spec fn Slots.is_in_use(self, slot: Int) -> Bool {
  0 <= slot < @positions.size and @positions[slot] < @in_use
}

// Whether the walk has yet to reach this slot.
pub fn Slots.is_ahead(self, slot: Slot) -> Bool { @ahead > 0 and @positions[slot] < @ahead }

pub fn Slots.add_vacant(edit self) {
  slot = u32(@order.size)
  @order.push(slot)
  @positions.push(slot)
}

// It's the one that was given back last. There has to be one.
pub fn Slots.next_vacant(self) -> Slot { @order[@in_use] }

pub fn Slots.take_next(edit self) {
  require @in_use < @order.size

  @in_use += 1
}

// The walk won't reach it, even if it's taken again.
pub fn Slots.give_back(edit self, slot: Slot) {
  require @positions[slot] < @in_use
  claim @size() == (old self).size() and @in_use == old @in_use - 1 and @ahead <= old @ahead
  claim every other in 0..@size() {
    @is_in_use(other) == (other != slot and (old self).is_in_use(other))
      and @is_ahead(u32(other)) == (other != slot and (old self).is_ahead(u32(other)))
  }

  if @is_ahead(slot) {
    @ahead -= 1
    @move(slot, @ahead)
  }

  @in_use -= 1
  @move(slot, @in_use)
}

// Swaps a slot with the one at that position.
fn Slots.move(edit self, slot: Slot, to: Size) {
  (from, other) = (@positions[slot], @order[to])
  @order.swap(from, to)
  @positions.swap(slot, other)
}

pub fn Slots.start_walk(edit self) { @ahead = @in_use }

pub fn Slots.end_walk(edit self) { @ahead = 0 }

pub fn Slots.next_in_walk(edit self) -> Slot? {
  if @ahead == 0 { return none }
  @ahead -= 1
  @order[@ahead]
}
