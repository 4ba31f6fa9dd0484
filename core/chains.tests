type Side = left | right
type Action = toggle(Side, u8) | pop(Side)

test "chains that share their links behave like separate lists" (actions: List<Action>) {
  var links = Links.new(), chains = [Chain.new(); 2], lists = [List<Slot>(), List<Slot>()]
  for action in actions + List.filled(8, Action.pop(:left)) + List.filled(8, Action.pop(:right)) {
    match action {
      :toggle(side, pick) => {
        slot = Slot(pick % 8)
        if lists[Int(side)].find(slot) is some(at) {
          links.remove(edit chains[Int(side)], slot)
          _ = lists[Int(side)].remove(at)
        } else if not lists[1 - Int(side)].has(slot) {
          links.push(edit chains[Int(side)], slot, proof_only(Place { line: :run_queue }))
          lists[Int(side)].push(slot)
        }
      }
      :pop(side) => {
        expect links.pop(edit chains[Int(side)]) == lists[Int(side)].first()
        if not lists[Int(side)].is_empty() { _ = lists[Int(side)].remove(0) }
      }
    }

    expect chains[0].size == lists[0].size and chains[1].size == lists[1].size
  }
}
