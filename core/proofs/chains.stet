part of chains

proof fn others_are_kept(before: Links, after: Links, changed: Line) {
  require after.links.size >= before.links.size
  require every slot, place in before.places {
    if place.line != changed {
      after.places.get(slot) == place
        and (slot >= before.links.size or after.links[slot] == before.links[slot])
    }
  }

  require every slot, place in after.places {
    place.line == changed or before.places.get(slot) == place
  }

  claim after.keeps_others(before, changed)

  prove every other: Chain {
    every line: Line {
      if line != changed and before.lists(other, line) { after.lists(other, line) }
    }
  } by {
    order_is_kept(before, after, other.slots)
  }
}

proof fn order_is_kept(before: Links, after: Links, slots: [Slot]) {
  require before.are_in_order(slots)
  require every slot in slots { after.ticket_of(slot) == before.ticket_of(slot) }
  claim after.are_in_order(slots)
}

proof fn order_survives_removal(links: Links, slots: [Slot], at: Int) {
  require links.are_in_order(slots), 0 <= at < slots.size
  claim links.are_in_order(slots.without(at))
}

proof fn order_survives_push(links: Links, slots: [Slot], last: Slot) {
  require links.are_in_order(slots)
  require every slot in slots {
    slot != last and links.ticket_of(slot) <= links.ticket_of(last)
  }

  claim links.are_in_order(slots + [last])
}

proof fn head_is_first(links: Links, chain: Chain, line: Line) {
  require links.lists(chain, line), chain.head != no_slot
  claim links.is_first_in(line, chain.head)

  prove every slot in chain.slots { links.ticket_of(chain.head) <= links.ticket_of(slot) }
}
