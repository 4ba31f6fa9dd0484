// The calls that the host has yet to take, and the limits of the calls that haven't ended. None of
// this is saved, since an outage resets every call.

import sorted { SortedMap }
import ../calls { Request, RequestId }
import ./table { Slot }

// Its deadline is a time on the kernel's own clock.
pub data Limit { call: RequestId, deadline: Duration }

pub type Requests<Message: Owned + Copy> {
  // The host takes calls from both of these, by ticket. Only one with a limit can be withdrawn, so
  // a plain queue does for the others.
  unlimited: Deque<Request<Message>> = Deque(),
  limited: SortedMap<Int, Request<Message>> = SortedMap.new(),

  // The limits by task, and the same ones by deadline and ticket.
  limits: Map<Slot, Limit> = Map(),
  expiring: SortedMap<(Duration, Int), Limit> = SortedMap.new(),
}

pub fn Requests.new() -> Requests<Message> { Requests<Message> {} }

// The number of calls that the host has yet to take.
pub spec fn Requests.size(self) -> Int { @unlimited.size + @limited.size }

pub fn Requests.add(edit self, take request: Request<Message>) { @unlimited.push_back(request) }

pub fn Requests.add_timed(edit self, take request: Request<Message>, deadline: Duration) {
  limit = Limit { call: request.id, deadline }
  @limits[limit.call.slot] = limit
  _ = @expiring.put((deadline, limit.call.ticket), limit)
  _ = @limited.put(limit.call.ticket, request)
}

pub fn Requests.take_next(edit self) -> Request<Message>? {
  first = @limited.first()?.key else return @unlimited.pop_front()
  if @unlimited.first() is some(request) and request.id.ticket < first {
    return @unlimited.pop_front()
  }

  @limited.remove(first)
}

// The limit that expires first.
pub fn Requests.next_limit(self) -> Limit? { @expiring.first()?.value }

pub fn Requests.was_taken(self, limit: Limit) -> Bool { not @limited.has(limit.call.ticket) }

// If a task's call has a limit, this drops it, and withdraws the call unless it has been taken.
pub fn Requests.end(edit self, task: Slot) {
  limit = @limits.swap_remove(task) else return
  _ = @expiring.remove((limit.deadline, limit.call.ticket))
  _ = @limited.remove(limit.call.ticket)
}
