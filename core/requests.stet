// The calls that the host has yet to take, and the limits of the calls that haven't ended. None of
// this is saved, since an outage resets every call.
//
// Each call follows a snapshot, and the host can take it once that snapshot is safe. A once-only
// call follows the next to be captured, and any other follows the last that was safe. So calls are
// released all at once, without being moved. Here snapshots are counted from the boot.

import sorted { SortedMap }
import ../calls { Request, RequestId }
import ./table { Slot }

// The host takes calls in this order, which is the order in which they became free to take.
pub data Position { snapshot: Int, ticket: Int }
pub Position is Ordered

// Its deadline is a time on the kernel's own clock.
pub data Limit { call: RequestId, position: Position, deadline: Duration, is_once_only: Bool }
  where position.ticket == call.ticket

pub type Requests<Message: Owned + Copy> {
  // Only a call with a limit can be held or withdrawn, so a plain queue does for the others.
  unlimited: Deque<(Position, Request<Message>)> = Deque(),
  limited: SortedMap<Position, Request<Message>> = SortedMap.new(),

  // The limits by task, and the same ones by deadline and ticket.
  limits: Map<Slot, Limit> = Map(),
  expiring: SortedMap<(Duration, Int), Limit> = SortedMap.new(),

  pub readonly last_captured: Int = 0,
  pub readonly last_safe: Int = 0,
  // Whether a once-only call has been made or has ended since the last capture.
  pub readonly needs_snapshot: Bool = false,
  // Whether a call has been released since the last run.
  pub readonly has_released: Bool = false,
}
  claim @limited.is_valid() and @expiring.is_valid()
  claim @last_safe <= @last_captured
  claim every entry in @expiring.entries() { entry.key.0 == entry.value.deadline }
  claim every entry in @limited.entries() { entry.key.ticket == entry.value.id.ticket }
  claim every entry in @unlimited.items() {
    entry.0.ticket == entry.1.id.ticket and entry.0.snapshot <= @last_safe
  }

  // A call never comes back, or moves to follow an earlier snapshot.
  claim every method except [add, add_limited] {
    every position: Position { (old self).has(position) or not @has(position) }
  }

pub fn Requests.new() -> Requests<Message> {
  claim every position: Position { not result.has(position) }

  Requests<Message> {}
}

// Whether the host has yet to take a call that's in this position.
pub spec fn Requests.has(self, position: Position) -> Bool {
  @limited.has(position) or @unlimited.items().any(entry => entry.0 == position)
}

pub spec fn Requests.can_withdraw(self, limit: Limit) -> Bool { @limited.has(limit.position) }

pub spec fn Requests.has_no_limit_before(self, time: Duration) -> Bool {
  every entry in @expiring.entries() { entry.value.deadline >= time }
}

pub spec fn Requests.only_gained(self, before: Requests<Message>, added: Position) -> Bool {
  every position: Position {
    @has(position) == (position == added or before.has(position))
  }
}

pub spec fn Requests.counts_same_snapshots(self, other: Requests<Message>) -> Bool {
  @last_captured == other.last_captured and @last_safe == other.last_safe
}

pub fn Requests.add(edit self, take request: Request<Message>) {
  claim @only_gained(old self, Position { snapshot: @last_safe, ticket: request.id.ticket })

  @unlimited.push_back((Position { snapshot: @last_safe, ticket: request.id.ticket }, request))
}

pub fn Requests.add_limited(
  edit self,
  take request: Request<Message>,
  deadline: Duration,
  is_once_only: Bool,
) {
  claim @only_gained(old self, Position {
    snapshot: if is_once_only { @last_captured + 1 } else { @last_safe },
    ticket: request.id.ticket,
  })

  snapshot = if is_once_only { @last_captured + 1 } else { @last_safe }
  position = Position { snapshot, ticket: request.id.ticket }
  limit = Limit { call: request.id, position, deadline, is_once_only }
  @limits[limit.call.slot] = limit
  _ = @expiring.put((deadline, position.ticket), limit)
  _ = @limited.put(position, request)
  if is_once_only { @needs_snapshot = true }
}

pub fn Requests.take_next(edit self) -> Request<Message>? {
  // The host is only given a call whose snapshot is safe.
  claim if result is some(given) {
    any position: Position {
      (old self).has(position)
        and position.ticket == given.id.ticket
        and position.snapshot <= @last_safe
    }
  }

  // One with a limit is gone once it's given, so it's neither given again nor taken for not made.
  claim if result is some(given) and @unlimited.size == old @unlimited.size {
    (old @limited).first() is some(entry)
      and identical(entry.value, given)
      and not @limited.has(entry.key)
  }

  // However many calls are held, they keep no other from the host.
  claim if result is none {
    every position: Position {
      position.snapshot > @last_safe or not (old self).has(position)
    }
  }

  if @limited.first()?.key is some(first)
      and first.snapshot <= @last_safe
      and (@unlimited.first().map(other => first < other.0) else true) {
    return @limited.remove(first)
  }

  (_, request) = try @unlimited.pop_front()
  request
}

// The limit that expires first.
pub fn Requests.next_limit(self) -> Limit? {
  claim if result is some(limit) {
    @has_no_limit_before(limit.deadline)
  } else {
    @expiring.entries().is_empty()
  }

  @expiring.first()?.value
}

// Returns false if the host has taken the call.
pub fn Requests.withdraw(edit self, limit: Limit) -> ignorable Bool {
  claim result == (old self).can_withdraw(limit) and not @can_withdraw(limit)

  @limited.remove(limit.position) is not none
}

// If a task's call has a limit, this drops it, and withdraws the call unless it has been taken.
pub fn Requests.end(edit self, task: Slot) {
  if not @limits.is_empty() and @limits.swap_remove(task) is some(limit) { @drop(limit) }
}

fn Requests.drop(edit self, limit: Limit) {
  _ = @expiring.remove((limit.deadline, limit.position.ticket))
  @withdraw(limit)
  if limit.is_once_only { @needs_snapshot = true }
}

pub fn Requests.note_capture(edit self) {
  @last_captured += 1
  @needs_snapshot = false
}

// Releases the calls that were made before the last capture, now that its snapshot is safe.
pub fn Requests.release(edit self) {
  first_held = Position { snapshot: @last_safe + 1, ticket: 0 }
  @last_safe = @last_captured
  var held = @limited.iter().at_least(first_held)
  if held.next() is some(call) and call.key.snapshot <= @last_safe { @has_released = true }
}

pub fn Requests.note_run(edit self) { @has_released = false }
