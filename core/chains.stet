// First-in, first-out queues of a table's slots. They're linked through one array, so a queue
// allocates nothing and a slot can leave from the middle. A slot is in at most one at a time.

import ./table { Slot }

const no_slot: Slot = 0xffff_ffff

pub type Chain { head: Slot = no_slot, tail: Slot = no_slot, pub readonly size: Int = 0 }

type Link { previous: Slot = no_slot, next: Slot = no_slot }

pub type Links { links: List<Link> = [] }

pub fn Chain.new() -> Chain { Chain {} }

pub fn Links.new() -> Links { Links {} }

pub fn Links.push(edit self, edit chain: Chain, slot: Slot) {
  require slot != no_slot

  if slot >= @links.size { @links.grow_to(Int(slot) + 1, Link {}) }
  @links[slot] = Link { previous: chain.tail }
  if chain.tail == no_slot { chain.head = slot } else { @links[chain.tail].next = slot }
  chain.tail = slot
  chain.size += 1
}

pub fn Links.pop(edit self, edit chain: Chain) -> Slot? {
  slot = chain.head
  if slot == no_slot { return none }
  @remove(edit chain, slot)
  slot
}

// The slot has to be in this chain.
pub fn Links.remove(edit self, edit chain: Chain, slot: Slot) {
  Link { previous, next } = @links[slot]
  if previous == no_slot { chain.head = next } else { @links[previous].next = next }
  if next == no_slot { chain.tail = previous } else { @links[next].previous = previous }
  chain.size -= 1
}
