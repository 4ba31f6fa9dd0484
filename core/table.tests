fn read_all(edit table: Table<Text>) -> List<(Slot, Text?)> {
  var entries = List<(Slot, Text?)>()
  while table.is_frozen() {
    if table.read_out() is some(entry) { entries.push((entry.slot, entry.value)) }
  }

  entries.sorted_by(entry => entry.0)
}

test "an object is copied on its first change after a freeze, and only then" {
  var table = Table<Text>.new()
  fan = table.add("fan off")
  pump = table.add("pump off")
  table.freeze(is_full: true)
  expect table.copying.count == 0

  for text in ["fan low", "fan high"] {
    edit value = table.change(fan)
    value = text
  }

  _ = table.add("too late")
  expect table.copying.count == 1 and table.at(fan) == "fan high"
  expect read_all(edit table) == [(fan, "fan off"), (pump, "pump off")]

  _ = table.remove(pump)
  expect table.copying.count == 1
}

test "a freeze that isn't full has only what has changed" {
  var table = Table<Text>.restore(["a", "b", none, "d"])
  _ = table.add("c")
  _ = table.remove(0)
  table.freeze(is_full: false)
  expect read_all(edit table) == [(0, none), (2, "c")]

  table.freeze(is_full: false)
  expect not table.is_frozen()
}

type Action = add(u8) | change(u8, u8) | remove(u8) | freeze(Bool) | read_out | thaw

test "what's read out adds up to the table as it was frozen" (actions: List<Action>) {
  var table = Table<u8>.new(), live = Map<Slot, u8>()
  var frozen = Map<Slot, u8>(), saved = Map<Slot, u8>(), seen = Set<Slot>(), was_thawed = false
  for action in actions + List.filled(actions.size * 2, Action.read_out) {
    slots = live.keys()
    match action {
      :add(value) => {
        slot = table.add(value)
        expect not live.has(slot)
        live[slot] = value
      }
      :change(pick, new_value) => if not slots.is_empty() {
        slot = slots[pick % slots.size]
        edit value = table.change(slot)
        value = new_value
        live[slot] = new_value
      }
      :remove(pick) => if not slots.is_empty() {
        slot = slots[pick % slots.size]
        expect table.remove(slot) == live.swap_remove(slot)
      }
      :freeze(is_full) => if not table.is_frozen() {
        table.freeze(is_full or was_thawed)
        if is_full or was_thawed { saved.clear() }
        (frozen, seen, was_thawed) = (live, Set(), false)
      }
      :read_out => if table.read_out() is some(entry) {
        expect not seen.has(entry.slot)
        seen.add(entry.slot)
        _ = saved.swap_remove(entry.slot)
        if entry.value is some(value) { saved[entry.slot] = value }
      }
      :thaw => {
        table.thaw()
        was_thawed = true
      }
    }

    expect live.all((slot, value) => table.at(slot) == value)
    if not table.is_frozen() and not was_thawed { expect saved == frozen }
  }

  expect not table.is_frozen()
}
