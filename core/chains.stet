// First-in, first-out queues of a table's slots. They're linked through one array, so a queue
// allocates nothing and a slot can leave from the middle. A slot is in at most one at a time.

part proofs/chains

import ./table { Slot }

const no_slot: Slot = 0xffff_ffff

// For proofs: which queue a slot is in, and when it joined.
pub type Line =
  | run_queue
  | senders(Slot)
  | receivers(Slot)
  | letters(Slot)
  | armed(Slot)
  | due(Slot)

pub spec data Place { line: Line, ticket: Int = 0 }

pub type Chain {
  head: Slot = no_slot,
  tail: Slot = no_slot,
  pub readonly size: Int = 0,
  pub readonly slots: ProofOnly<List<Slot>> = proof_only([]),
}

type Link { previous: Slot = no_slot, next: Slot = no_slot }

pub type Links {
  links: List<Link> = [],
  pub readonly places: ProofOnly<SpecMap<Slot, Place>> = proof_only(SpecMap()),
}

// Whether a chain has exactly the slots whose place is in `line`, in the order of their tickets.
pub spec fn Links.lists(self, chain: Chain, line: Line) -> Bool {
  opaque

  slots = chain.slots
  chain.size == slots.size
    and chain.head == (slots.first() else no_slot)
    and chain.tail == (slots.last() else no_slot)
    and (every i in 0..slots.size {
      slots[i] != no_slot
        and slots[i] < @links.size
        and @links[slots[i]].previous == (if i == 0 { no_slot } else { slots[i - 1] })
        and @links[slots[i]].next == (if i == slots.size - 1 { no_slot } else { slots[i + 1] })
        and @line_of(slots[i]) == line
    })
    and @are_in_order(slots)
    and every slot, place in @places {
      if place.line == line { slots.has(slot) }
    }
}

spec fn Links.are_in_order(self, slots: [Slot]) -> Bool {
  opaque

  every j in 0..slots.size {
    every i in 0..j {
      slots[i] != slots[j] and @ticket_of(slots[i]) <= @ticket_of(slots[j])
    }
  }
}

pub spec fn Links.line_of(self, slot: Slot) -> Line? { @places.get(slot)?.line }

pub spec fn Links.ticket_of(self, slot: Slot) -> Int { @places.get(slot)?.ticket else 0 }

pub spec fn Links.is_unused(self) -> Bool {
  every slot: Slot { not @places.has(slot) }
}

pub spec fn Links.has_nobody_in(self, line: Line) -> Bool {
  every _, place in @places { place.line != line }
}

// Whether a change to one line has left all the others as they were.
pub spec fn Links.keeps_others(self, before: Links, changed: Line) -> Bool {
  every other: Chain {
    every line: Line {
      if line != changed and before.lists(other, line) { @lists(other, line) }
    }
  }
}

pub fn Chain.new() -> Chain { Chain {} }

pub proof fn new_chain_has_nobody(links: Links, line: Line) {
  claim if links.lists(Chain.new(), line) { links.has_nobody_in(line) }
}

pub fn Links.new() -> Links {
  claim result.is_unused() and every line: Line { result.lists(Chain.new(), line) }

  Links {}
}

pub fn Links.push(edit self, edit chain: Chain, slot: Slot, place: ProofOnly<Place>) {
  require slot != no_slot

  spec can_join = not (old @places).has(slot) and (old self).lists(old chain, place.line)
  spec is_latest = every _, other in old @places {
    if other.line == place.line { other.ticket <= place.ticket }
  }

  claim identical(@places, (old @places).with_entry(slot, place))
  claim if can_join { @keeps_others(old self, place.line) }
  claim if can_join and is_latest { @lists(chain, place.line) }

  spec before = self
  spec slots = chain.slots
  if slot >= @links.size { @links.grow_to(Int(slot) + 1, Link {}) }
  @links[slot] = Link { previous: chain.tail }
  if chain.tail == no_slot { chain.head = slot } else { @links[chain.tail].next = slot }
  chain.tail = slot
  chain.size += 1
  chain.slots = proof_only(chain.slots + [slot])
  @places = proof_only(@places.with_entry(slot, place))

  prove if can_join and is_latest { @are_in_order(chain.slots) } by {
    order_is_kept(before, self, slots)
    order_survives_push(self, slots, slot)
  }

  prove if can_join { @keeps_others(before, place.line) } by {
    others_are_kept(before, self, place.line)
  }
}

pub fn Links.pop(edit self, edit chain: Chain) -> Slot? {
  claim if result is some(slot) {
    identical(@places, (old @places).without(slot))
  } else {
    identical(self, old self) and identical(chain, old chain)
  }

  // It's the one that has waited longest.
  claim every line: Line {
    if (old self).lists(old chain, line) {
      if result is some(slot) {
        (old self).is_first_in(line, slot) and @lists(chain, line) and @keeps_others(old self, line)
      } else {
        @has_nobody_in(line)
      }
    }
  }

  prove every line: Line {
    if @lists(chain, line) and chain.head != no_slot { @is_first_in(line, chain.head) }
  } by {
    head_is_first(self, chain, line)
  }

  slot = chain.head
  if slot == no_slot { return none }
  @remove(edit chain, slot)
  slot
}

pub spec fn Links.is_first_in(self, line: Line, slot: Slot) -> Bool {
  @line_of(slot) == line and every _, other in @places {
    if other.line == line { @ticket_of(slot) <= other.ticket }
  }
}

// The slot has to be in this chain.
pub fn Links.remove(edit self, edit chain: Chain, slot: Slot) {
  claim identical(@places, (old @places).without(slot))
  claim if (old self).line_of(slot) is some(line) and (old self).lists(old chain, line) {
    @lists(chain, line) and @keeps_others(old self, line)
  }

  spec before = self
  spec slots = chain.slots
  spec at = slots.find(slot) else 0
  spec line = @line_of(slot) else Line.run_queue
  spec is_listed = @line_of(slot) == line and @lists(chain, line)
  prove if is_listed { slots.has(slot) and slots[at] == slot }

  Link { previous, next } = @links[slot]
  prove if is_listed { next == no_slot or @line_of(next) == line }
  if previous == no_slot { chain.head = next } else { @links[previous].next = next }
  if next == no_slot { chain.tail = previous } else { @links[next].previous = previous }
  chain.size -= 1
  chain.slots = proof_only(if is_listed { slots.without(at) } else { slots })
  @places = proof_only(@places.without(slot))

  prove if is_listed {
    every i in 0..chain.slots.size {
      chain.slots[i] == slots[if i < at { i } else { i + 1 }]
    }
  }

  prove if is_listed {
    every other in slots { other == slot or chain.slots.has(other) }
  }

  prove if is_listed {
    every i in 0..slots.size { i == at or slots[i] != slot }
  }

  prove if is_listed { @are_in_order(chain.slots) } by {
    order_survives_removal(before, slots, at)
    order_is_kept(before, self, chain.slots)
  }

  prove if is_listed { @lists(chain, line) }
  prove if is_listed { @keeps_others(before, line) } by { others_are_kept(before, self, line) }
}
