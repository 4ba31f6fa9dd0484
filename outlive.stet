// A kernel for small tasks that outlive the power.
//
// A task is a value of your own type, Memory, and one function of yours takes it a step forward.

pub module

import bytes { Anywhere, Bytes }
import ./calls
import ./core/journal { Journal }
import ./core/log_format { LogFormat }
import ./core/pauses
import ./core/recovery
import ./core/root { Root }
import ./core/saver { Saver }
import ./core/snapshot { State, World }
import ./core/table { Slot }
import ./core/timeline { Timeline }
import ./core/timers { is_brought_forward }
import ./core/wall_clock { Trust, start_of_2020 }
import ./storage { Storage }
import ./system_calls

pub type TaskId = calls.TaskId
pub type QueueId = calls.QueueId
pub type TimerId = calls.TimerId
pub type Handle = calls.Handle
pub type RequestId = calls.RequestId
pub type Request<Message: Owned> = calls.Request<Message>
pub type DeviceError = calls.DeviceError
pub type Event<Message: Owned> = calls.Event<Message>
pub type Next<Message: Owned> = calls.Next<Message>
pub type System<Message: Owned + Copy> = system_calls.System<Message>
pub type Options = saver.Options
pub type Period = timers.Period
pub type SliceSize = saver.SliceSize
pub type SnapshotReport = saver.SnapshotReport
pub type Pauses = pauses.Pauses
pub type Recovery<Message: Owned> = recovery.Recovery<Message>
pub type LostWork = recovery.LostWork
pub type OverdueTimer<Message: Owned> = recovery.OverdueTimer<Message>
pub type CallInDoubt<Message: Owned> = recovery.CallInDoubt<Message>
pub type BootError = journal.BootError
pub type SaveError = journal.SaveError

// It can't be copied, since two kernels on one Storage would write over each other.
pub unique type Kernel<Memory: Owned + Copy, Message: Owned + Copy> {
  world: World<Memory, Message>,
  saver: Saver,
  // What the outage before this boot cost, or none if there was no snapshot to carry on from.
  pub readonly recovery: Recovery<Message>?,
  trust: Trust = :trusted,
  // The timers whose serials are up to this waited through that outage.
  last_restored_serial: Int = 0,
  // For proofs. A step can only make this true by swapping its System for another kernel's.
  was_system_swapped: ProofOnly<Bool> = proof_only(false),
}
  claim @saver.is_in_order()
  claim @was_system_swapped or @saver.is_in_step_with(@world)

  // Handles and requests get the number that the roots have for this boot.
  claim @was_system_swapped or @world.system.scheduler.boot == @saver.journal.root.boot

  // A snapshot can only be captured between steps, when every task and message is in its line.
  claim @was_system_swapped or @world.is_at_rest()

  // An outage only waits to be counted while its length is unknown, and heartbeats say meanwhile
  // that the clock is wrong.
  claim if @trust is :awaiting_count(_) {
    @recovery is some(report) and report.outage is none and @trust.setback() is not none
  }

  // Only setting the clock counts it, or has the clock trusted again.
  claim every method except [clock_was_set, count] {
    identical(@recovery, old @recovery) and @trust == old @trust
  }

  claim every method { @last_restored_serial == old @last_restored_serial }

  // Nothing that the tasks or the host do changes the snapshot that's being saved.
  claim every method except [save, save_now] {
    @was_system_swapped or @world.has_same_snapshot((old self).world)
  }

  // Nor does it release a held call.
  claim every method except [save, save_now] {
    @was_system_swapped or @world.requests().counts_same_snapshots((old self).world.requests())
  }

// Carries on from the last completed snapshot in the Storage. If there isn't one, it calls `set_up`
// to add the first queues and tasks.
pub fn Kernel.boot<Memory: Owned + Copy + Bytes<Anywhere>, Message: Owned + Copy + Bytes<Anywhere>>(
  now: Moment,
  set_up: fn(edit Kernel<Memory, Message>),
  options: Options = Options {},
) -> Kernel<Memory, Message> fails BootError uses Clock, Storage {
  var store = Journal.open()
  log = store.read_log() else {
    world = World<Memory, Message>.new(store.root.boot, now)
    saver = Saver.start<Memory, Message>(store, options, none)
    var kernel = Kernel { world, saver, recovery: none }
    set_up(edit kernel)
    return kernel
  }

  Kernel<Memory, Message>.carry_on(store, log, now, options)
}

fn Kernel.carry_on<Memory: Owned + Copy + Bytes<Anywhere>, Message: Owned + Copy + Bytes<Anywhere>>(
  take store: Journal,
  log: [u8],
  now: Moment,
  options: Options,
) -> Kernel<Memory, Message> fails BootError {
  // Every object is what the log adds up to, except that the calls to devices have been reset.
  spec sector_size = (old store).geometry.sector_size
  claim if succeeds {
    (old store).root.log?.versioning is some(versioning)
      and snapshot.replay(State<Memory, Message> {}, log, 0, LogFormat { sector_size, versioning })
        is some(saved)
      and result.world.carries_on_from(saved)
  }

  // The clock goes on from the last heartbeat, which may be later than the snapshot.
  spec last = (old store).root.heartbeat
  claim if succeeds and last.totals.time.wall >= start_of_2020 {
    result.world.totals().time == last.totals.time.at(now)
  }

  // An outage is left to be counted just when the clock has gone back from a time that was trusted.
  spec was_trusted = last.totals.time.wall >= start_of_2020 and last.setback is none
  claim if succeeds {
    if now < last.totals.time.wall and was_trusted {
      result.trust == Trust.awaiting_count(last.totals.time)
    } else {
      result.trust is not :awaiting_count(_)
    }
  }

  claim if succeeds {
    result.trust == wall_clock.judge(last.totals.time, last.setback, now).trust
  }

  // No outage is measured from a time before 2020. It brings no timer nearer, and no setting of the
  // clock is left to count it.
  claim if succeeds and last.totals.time.wall < start_of_2020 {
    result.recovery?.outage is none
      and result.world.totals().time == Timeline { age: last.totals.time.age, wall: now }
      and result.trust is not :awaiting_count(_)
  }

  Root { boot, heartbeat, .. } = store.root
  verdict = wall_clock.judge(heartbeat.totals.time, heartbeat.setback, now)
  restored = snapshot.restore<Memory, Message>(
    log,
    store.root.log_format(),
    boot,
    heartbeat.totals.tickets,
    verdict.time,
  )
  (world, summary) = take restored else fail :unreadable
  report = recovery.assess(world.system.scheduler, summary, heartbeat, verdict.outage)
  Kernel {
    world,
    saver: Saver.start<Memory, Message>(store, options, summary),
    recovery: report,
    trust: verdict.trust,
    last_restored_serial: summary.totals.tickets,
  }
}

// Forgets every snapshot in the Storage, so that the next boot is a first one. No kernel may be
// using it. If it fails, the snapshots are either all there or all forgotten.
pub fn erase() fails BootError uses Storage { journal.erase() }

// Adds a task, whose first event is `:started`.
pub fn Kernel.spawn(edit self, take memory: Memory) -> TaskId uses Clock {
  @world.system.scheduler.spawn(@world.memories.add(memory))
}

// Returns a task's memory, or none if it has exited.
pub fn Kernel.memory(self, task: TaskId) -> read Memory? {
  @world.memories.at(try @world.system.scheduler.memory_of(task))
}

// Adds a queue that holds up to `capacity` messages. With 0, a sender waits for a receiver.
pub fn Kernel.add_queue(edit self, name: Str, capacity: Size) -> QueueId uses Clock {
  require @find_queue(name) is none

  @world.system.scheduler.add_queue(name, capacity)
}

pub fn Kernel.find_queue(self, name: Str) -> QueueId? { @world.system.scheduler.find_queue(name) }

// The number of messages in a queue.
pub fn Kernel.queue_size(self, queue: QueueId) -> Int { @world.system.scheduler.queue_size(queue) }

// Sends a message from outside if the queue has room, and returns whether it did.
pub fn Kernel.try_send(edit self, queue: QueueId, take message: Message) -> Bool uses Clock {
  @world.system.try_send(queue, message)
}

// Returns the next call to a device, of those that the host hasn't been given and that aren't held.
// Its task waits until the host calls `reply` or `fail_request`, or the call's limit expires.
pub fn Kernel.next_request(edit self) -> Request<Message>? {
  @world.system.scheduler.requests.take_next()
}

// Wakes a task with its device's reply. Returns false, and does nothing, if the request has been
// answered already, has timed out or is from before an outage.
pub fn Kernel.reply(edit self, request: RequestId, take message: Message) -> ignorable Bool
    uses Clock {
  @world.system.scheduler.end_call(request, :reply(message))
}

// The same as `reply`, but wakes the task with `:device_error(:failed)`.
pub fn Kernel.fail_request(edit self, request: RequestId) -> ignorable Bool uses Clock {
  @world.system.scheduler.end_call(request, :device_error(:failed))
}

// How long the host can wait before it has to call `run` and `save` again.
pub fn Kernel.idle_time(self) -> Duration {
  until_save = @saver.idle_time(@world)
  min(until_save, @world.system.scheduler.idle_time() else until_save)
}

// Says that the wall clock has been corrected to `now`, so that the jump isn't taken for time that
// has passed. If the boot couldn't tell how long the outage was and now it can, the timers from
// before the outage are brought forward, `recovery` gains the length, and a snapshot is started.
//
// The time since the last `run` isn't counted, so call that with the old time just before this.
pub fn Kernel.clock_was_set(edit self, now: Moment) uses Clock {
  claim @world.totals().time == Timeline { age: (old self).world.totals().time.age, wall: now }

  // Once an outage's length is known, from the boot or from a count, no setting moves a timer.
  claim if (old @recovery)?.outage is not none or old @recovery is none {
    identical(@world.contents(), (old self).world.contents())
      and identical(@recovery, old @recovery)
  }

  // It's counted just when the length isn't negative, and the timers move by what's reported.
  spec age = (old self).world.totals().time.age
  claim if old @trust is :awaiting_count(start) and now - start.wall >= age - start.age {
    @recovery?.outage == (now - start.wall) - (age - start.age) and @has_counted(old self)
  } else {
    identical(@world.contents(), (old self).world.contents())
      and identical(@recovery, old @recovery)
      and @trust == if old @trust is :awaiting_count(_) { old @trust } else { Trust.trusted }
  }

  // No call's limit moves.
  claim identical(@world.requests(), (old self).world.requests())

  @world.system.scheduler.set_wall_time(now)

  // Until a heartbeat has the new time, a boot would count the jump as part of the outage.
  @saver.request_heartbeat()
  if @trust.note_setting(@world.totals().time) is some(length) { @count(length) }
}

// Whether the timers from before the outage have been brought forward by the length in the report,
// no other object has changed, and a snapshot is to come.
spec fn Kernel.has_counted(self, before: Kernel<Memory, Message>) -> Bool {
  (timers, earlier) =
    (@world.system.scheduler.timers.table, before.world.system.scheduler.timers.table)
  @recovery is some(report)
    and report.outage is some(length)
    and length >= 0s
    and (every slot: Slot {
      is_brought_forward(timers.held_at(slot), earlier.held_at(slot), @last_restored_serial, length)
    })
    and identical(
      State { ..@world.contents(), timers: earlier.contents() },
      before.world.contents(),
    )
    and identical(
      some(Recovery {
        ..report,
        outage: none,
        expired_in_outage: before.recovery?.expired_in_outage else [],
      }),
      before.recovery,
    )
    and @saver.is_snapshot_requested
}

// The deadlines move, and not the kernel's clock. A heartbeat would save the clock ahead of any
// snapshot, and a boot from those two would fire the newer timers early.
fn Kernel.count(edit self, length: Duration) {
  require @trust is :trusted

  @world.system.scheduler.timers.bring_forward(@last_restored_serial, length)
  edit report = @recovery else panic("there was an outage, but no report")
  report.outage = length
  report.expired_in_outage =
    recovery.made_overdue(@world.system.scheduler, @last_restored_serial, length)
  _ = @saver.request_snapshot()
}

// Fires the timers and ends the calls whose time has come by `now`, and then runs the ready tasks
// in turn, until none is ready or they've taken `max_steps` steps.
pub fn Kernel.run(
  edit self,
  now: Moment,
  step: fn(edit Memory, Event<Message>, edit System<Message>) -> Next<Message>,
  max_steps: Size = 1000,
) uses Clock {
  @world.system.scheduler.advance(now)
  for _ in 0..max_steps {
    invariant @was_system_swapped or (not old @was_system_swapped and @world.is_at_rest())

    turn = @world.system.scheduler.begin_turn() else return
    @world.system.task = turn.slot
    spec before = @world.system
    next = step(edit @world.memories.change(turn.memory), turn.event, edit @world.system)
    @was_system_swapped =
      proof_only(@was_system_swapped or not @world.system.is_used_properly_since(before))
    if next is :exit { _ = @world.memories.remove(turn.memory) }
    @world.system.scheduler.end_turn(turn.slot, next)
  }
}

// Does a little of the work of saving: a capture, one slice of a snapshot, or a heartbeat. Call it
// after each `run`. It returns a snapshot's report when that's complete, and releases the once-only
// calls that were made before its capture.
//
// After a failure the tasks can go on running, and the kernel tries again by itself.
pub fn Kernel.save<Memory: Owned + Copy + Bytes<Anywhere>, Message: Owned + Copy + Bytes<Anywhere>>(
  edit self,
) -> SnapshotReport? fails SaveError uses Storage, Clock {
  // A snapshot is only reported once it's safe, and its log adds up to exactly what was captured.
  claim if succeeds and result is not none {
    @saver.journal.has_committed()
      and (@was_system_swapped or @world.saved().is_same_as(@world.captured()))
  }

  // A failure may have lost any of the storage. So nothing that was written before one counts
  // toward a later report, until a full snapshot has been captured for a new log.
  claim if fails SaveError.storage_failed { @world.was_thawed() }
  claim if succeeds and result is not none {
    @was_system_swapped or not (old self).world.was_thawed()
  }

  // Calls are only released by that report, and only those from before the capture.
  claim @world.requests().last_captured - (old self).world.requests().last_captured
    == @saver.last_captured - old @saver.last_captured
  claim if succeeds and result is some(completed) {
    completed.number == @saver.last_captured
      and @world.requests().last_safe == @world.requests().last_captured
  } else {
    @world.requests().last_safe == (old self).world.requests().last_safe
  }

  // Each new heartbeat says whether its wall time can be trusted.
  claim @saver.journal.root.heartbeat == old @saver.journal.root.heartbeat
    or @saver.journal.root.heartbeat.setback == @trust.setback()

  report = try @saver.step(edit @world, @trust.setback())
  @world.system.scheduler.requests.release()
  report
}

// Asks for a snapshot without waiting for the next period. All that has happened so far is safe
// once `last_snapshot` has reached the number that this returns.
pub fn Kernel.request_snapshot(edit self) -> ignorable Int { @saver.request_snapshot() }

// The number of the last completed snapshot, or 0 if there's none.
pub fn Kernel.last_snapshot(self) -> Int { @saver.last_completed }

// The longest pauses since this boot.
pub fn Kernel.longest_pauses(self) -> Pauses { @saver.longest_pauses }

// Returns once all that has happened so far is safe, as before a planned shutdown. If the caller
// has been canceled, it has until 5 s after the cancel.
pub fn Kernel.save_now<Memory: Owned + Copy + Bytes<Anywhere>, Message: Owned + Copy + Bytes<Anywhere>>(
  edit self,
) -> ignorable SnapshotReport fails SaveError uses Storage, Clock {
  // Unless the storage fails, the outcome is that of a snapshot captured during this call.
  claim if succeeds or fails SaveError.no_room { @saver.last_captured > old @saver.last_captured }

  number = @request_snapshot()
  loop {
    saved = as_cleanup(() => @save()) catch error {
      if error is :storage_failed or @saver.last_captured >= number { fail error }
      none
    }

    if saved is some(report) and report.number >= number { return report }
  }
}
