import random

test expiries {
  10s, none, 9s  => 0
  10s, none, 10s => 1
  10s, none, 99h => 1
  10s, 5s, 9s    => 0
  10s, 5s, 14s   => 1
  10s, 5s, 15s   => 2
}

test "timers expire by deadline and then by age, whichever were canceled" (seed: u32) {
  var rng = random.new(seed), timers = Timers<Int>.new(), expected = List<(Duration, Int, Slot)>()
  for serial in 0..150 {
    deadline = 1s * rng.below(20)
    slot = timers.start(Timer { serial, owner: 0, deadline, period: none, message: serial })
    expected.push((deadline, serial, slot))
    if rng.below(3) == 0 { timers.cancel(expected.remove(rng.below(expected.size)).2) }
  }

  for (deadline, serial, _) in expected.sorted() {
    expect timers.next_deadline() == deadline and timers.expire_next(deadline - 1us) is none
    expect timers.expire_next(deadline) == 0 and timers.fire_due(0, deadline) == (serial, 1)
  }

  expect timers.next_deadline() is none
}

test "only the older timers are brought forward, and all then expire by deadline" (seed: u32) {
  var rng = random.new(seed), timers = Timers<Int>.new(), expected = List<(Duration, Int, Slot)>()
  (last_serial, length) = (rng.below(50), 1s * rng.below(20))
  for serial in 0..50 {
    deadline = 1s * rng.below(20)
    slot = timers.start(Timer { serial, owner: 0, deadline, period: none, message: serial })
    expected.push((if serial <= last_serial { deadline - length } else { deadline }, serial, slot))
  }

  // Some slots are vacant, and some timers are due.
  for _ in 0..10 { timers.cancel(expected.remove(rng.below(expected.size)).2) }
  while timers.expire_next(5s) is not none {}

  timers.bring_forward(last_serial, length)
  for (deadline, serial, _) in expected.sorted() {
    expect timers.next_deadline() == deadline
    expect timers.expire_next(deadline) == 0 and timers.fire_due(0, deadline) == (serial, 1)
  }

  expect timers.next_deadline() is none and timers.fire_due(0, 1h) is none
}
