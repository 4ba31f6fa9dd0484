// The kernel's own clock. It follows the wall clock forward, but never back, so a wall clock that
// has lost its battery doesn't put every timer off for decades. It only moves through an outage if
// the boot can measure that, which wall_clock.stet decides.

// `age` is the time since the first boot, and `wall` is what the wall clock last said.
pub data Timeline { age: Duration = 0s, wall: Moment }

pub fn Timeline.at(self, now: Moment) -> Timeline {
  claim result.age >= @age
  claim result.wall == now and result.age == if now > @wall { @age + (now - @wall) } else { @age }

  Timeline { age: @age + max(now - @wall, 0s), wall: now }
}
