// How far the wall clock can be trusted, and so what becomes of an outage.
//
// The clock can be wrong in two ways that a boot can see. It's *flat* if it reads before 2020, as
// it does once its battery has run down. It has *gone back* if it reads earlier than it did at the
// last heartbeat. A clock may be either, or both.
//
//     The last heartbeat              The clock at the boot    The outage
//     was flat                        reads anything           is never counted
//     wasn't flat                     hasn't gone back         is measured by the boot
//     wasn't flat, with no setback    has gone back            is counted once the clock is set
//     wasn't flat, with a setback     has gone back            is never counted

import bytes { Bytes }
import ./timeline { Timeline }

// Any earlier wall time is a flat clock's, and says nothing about when it was.
pub const start_of_2020 = Moment.from_seconds(1_577_836_800)

// A boot found the clock earlier than `from`, and it hasn't been put right since. Each heartbeat
// saves this meanwhile, since its own wall time may be decades out.
pub data Setback { from: Moment }

Setback is Bytes

// What a running kernel knows of the wall clock.
pub type Trust =
  // It hasn't been seen to go back. If it's flat, the next boot can tell that by the date.
  | trusted
  // It went back in the last outage, which began at this time, and which a setting can count.
  | awaiting_count(Timeline)
  // It went back in some outage, and there's nothing that a setting could count.
  | set_back(Setback)

// What a boot makes of the wall clock.
pub data Verdict {
  // The outage's length, if it could be measured.
  outage: Duration?,
  // Where the kernel's clock goes on from.
  time: Timeline,
  trust: Trust,
}

// Judges a clock that reads `now`, by the time and the setback that the last heartbeat has.
pub fn judge(last: Timeline, setback: Setback?, now: Moment) -> Verdict {
  // The clock is only trusted again if it's back to where it has been.
  claim (result.trust.setback() is none) == (now >= last.wall and now >= (setback?.from else now))
  claim if result.trust.setback() is some(next) {
    next.from >= last.wall and next.from >= (setback?.from else next.from)
  }

  was_flat = last.wall < start_of_2020
  outage = if was_flat or now < last.wall { none } else { now - last.wall }

  // The clock may be past the last heartbeat, and still far behind an earlier outage.
  latest = max(last.wall, setback?.from else last.wall)
  trust: Trust = if now >= latest {
    :trusted
  } else if was_flat or setback is not none {
    :set_back(Setback { from: latest })
  } else {
    :awaiting_count(last)
  }

  Verdict { outage, time: Timeline { age: last.age + (outage else 0s), wall: now }, trust }
}

// What a heartbeat saves of this.
pub fn Trust.setback(self) -> Setback? {
  match self {
    :trusted => none
    :awaiting_count(start) => Setback { from: start.wall }
    :set_back(setback) => setback
  }
}

// Notes that the host has set the clock. If that counts the outage, it returns the length.
pub fn Trust.note_setting(edit self, now: Timeline) -> Duration? {
  :awaiting_count(start) = self else {
    self = :trusted
    return none
  }

  // The kernel's clock didn't move at the boot, so all that it has counted since `start` had power.
  length = (now.wall - start.wall) - (now.age - start.age)
  if length < 0s { return none }  // That's too early to be right, so the outage goes on waiting.
  self = :trusted
  length
}
