// The kernel's own clock. It follows the wall clock forward, through outages too, but never back.
// So a wall clock that has lost its battery doesn't put every timer off for decades.

// A wall time before this is a flat clock's, and says nothing about when it was.
pub const start_of_2020 = Moment.from_seconds(1_577_836_800)

// `age` is the time since the first boot, and `wall` is what the wall clock last said.
pub data Timeline { age: Duration = 0s, wall: Moment }

pub fn Timeline.at(self, now: Moment) -> Timeline {
  claim result.age >= @age
  claim result.wall == now and result.age == if now > @wall { @age + (now - @wall) } else { @age }

  Timeline { age: @age + max(now - @wall, 0s), wall: now }
}
