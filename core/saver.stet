// Captures snapshots, and saves them in the background, a slice at a time.

import bytes { Anywhere, Bytes }
import ../storage { Storage }
import ./batch { Summary }
import ./disk { Disk }
import ./journal { BootError, Journal, SaveError }
import ./log_format { current_versioning }
import ./pauses { Pauses }
import ./root { Heartbeat }
import ./signature { Signature }
import ./snapshot { State, World }
import ./timers { Period }
import ./wall_clock { Setback }

pub type SliceSize = Int where 1 <= it <= 1 << 56

pub data Options {
  // An outage loses up to about this much work, plus the time that a snapshot takes to save.
  snapshot_every: Period = 10s,
  // How often the kernel notes that it's still running, so that it can later say what was lost.
  // After the storage has failed, it waits for the shorter of these two periods.
  heartbeat_every: Period = 1s,
  // The most objects that one call of `save` writes. A smaller number makes shorter pauses.
  objects_per_slice: SliceSize = 256,
}

pub data SnapshotReport {
  // Snapshots are numbered as they're captured, so one that failed leaves a gap.
  number: Int,
  // Whether it has every object, and not just those that changed since the last one.
  is_full: Bool,
  objects: Int = 0,
  // How many objects were copied because they changed before they had been written.
  copied: Int = 0,
  bytes: Int = 0,
  pauses: Pauses = Pauses {},
}

type Stage = reading_out | read_out | committing

// What one step is spent on. A root is written for a heartbeat, or to commit a snapshot.
type Job = root | snapshot

type Attempt { stage: Stage = :reading_out, summary: Summary, report: SnapshotReport }

// Its times are on the kernel's own clock.
pub type Saver {
  pub readonly journal: Journal,
  options: Options,
  signature: Signature,
  attempt: Attempt? = none,
  // Bytes of the snapshot that don't fill a sector yet, or that the storage wasn't ready for.
  buffer: List<u8> = [],
  pub readonly last_captured: Int,
  pub readonly last_completed: Int,
  pub readonly longest_pauses: Pauses = Pauses {},
  must_be_full: Bool,
  pub readonly is_snapshot_requested: Bool = true,
  // Once a snapshot hasn't fitted, once-only calls wait for the next period like everything else.
  is_out_of_room: Bool = false,
  next_snapshot: Duration = 0s,
  next_heartbeat: Duration,
  last_job: Job = :snapshot,
  retry_at: Duration = 0s,
}
  claim @last_completed <= @last_captured
  claim if @attempt is some(attempt) {
    attempt.report.number == @last_captured and attempt.summary.number == @last_captured
  }

// What has to hold between the calls of `step`. Changes are only added to a log that has every
// earlier change, and a snapshot only goes on to be committed once all of it has been read out.
pub spec fn Saver.is_in_step_with<Memory: Owned + Copy, Message: Owned + Copy>(
  self,
  world: World<Memory, Message>,
) -> Bool {
  attempt = @attempt else return @must_be_full or not world.was_thawed()
  not world.was_thawed()
    and (attempt.stage is :reading_out or world.saved().is_same_as(world.captured()))
}

// A snapshot's draft is only finished once it has all of its bytes.
pub spec fn Saver.is_in_order(self) -> Bool {
  attempt = @attempt else return @buffer.is_empty()
  match attempt.stage {
    :reading_out => @journal.is_drafting(attempt.report.is_full)
    :read_out => @journal.is_drafting(attempt.report.is_full)
      and @buffer.size % @journal.geometry.sector_size == 0
    :committing => @journal.is_committing() and @buffer.is_empty()
  }
}

// Records the boot. If the types have changed since the snapshot that was `restored`, or its log
// lacks some of their versions, the next one starts a new log.
pub fn Saver.start<Memory: Owned + Copy + Bytes<Anywhere>, Message: Owned + Copy + Bytes<Anywhere>>(
  take journal: Journal,
  options: Options,
  restored: Summary?,
) -> Saver fails BootError {
  // There's no kernel until both roots have this boot's number.
  claim if succeeds {
    not result.journal.needs_root() and result.journal.root.boot == journal.root.boot
  }

  claim if succeeds { result.is_in_order() }

  journal.record_boot()
  signature = Signature.of<Memory, Message>(current_versioning)
  last = restored?.number else 0
  Saver {
    // Until there's a new heartbeat, another boot would report the same outage.
    next_heartbeat: if restored is none { options.heartbeat_every } else { 0s },
    must_be_full: restored?.signature != signature,
    journal,
    options,
    signature,
    last_captured: last,
    last_completed: last,
  }
}

// Returns the number that the next snapshot will have.
pub fn Saver.request_snapshot(edit self) -> Int {
  // It's never the number of one that has been captured already.
  claim result == @last_captured + 1 and @is_snapshot_requested

  @is_snapshot_requested = true
  @retry_at = 0s
  @last_captured + 1
}

pub fn Saver.request_heartbeat(edit self) { @next_heartbeat = 0s }

// How long it is until `step` has something to do.
pub fn Saver.idle_time<Memory: Owned + Copy, Message: Owned + Copy>(
  self,
  world: World<Memory, Message>,
) -> Duration {
  now = world.totals().time.age
  if now < @retry_at { return @retry_at - now }
  if not @journal.is_idle() or @has_snapshot_work(world) { return 0s }
  max(min(@next_snapshot, @next_heartbeat) - now, 0s)
}

fn Saver.has_snapshot_work<Memory: Owned + Copy, Message: Owned + Copy>(
  self,
  world: World<Memory, Message>,
) -> Bool {
  @attempt is not none
    or @is_snapshot_requested
    or world.totals().time.age >= @next_snapshot
    or (world.system.scheduler.requests.needs_snapshot and not @is_out_of_room)
}

// Does one slice of the work, which starts at most one write or flush. Returns a snapshot's report
// when it's complete. If it writes a heartbeat, that has the `setback`.
pub fn Saver.step<Memory: Owned + Copy + Bytes<Anywhere>, Message: Owned + Copy + Bytes<Anywhere>>(
  edit self,
  edit world: World<Memory, Message>,
  setback: Setback?,
) -> SnapshotReport? fails SaveError {
  claim if (old self).is_in_order() { @is_in_order() }
  claim never uses Storage except [Disk.write_root, Disk.write_log, Disk.flush, Disk.poll]
  claim if (old self).is_in_step_with(old world) { @is_in_step_with(world) }
  claim identical(world.contents(), (old world).contents())
  claim if (old world).is_at_rest() { world.is_at_rest() }

  // A snapshot gets its number at the instant that it's captured.
  claim if @last_captured == old @last_captured {
    identical(world.captured(), (old world).captured())
  } else {
    @last_captured == old @last_captured + 1 and identical(world.captured(), world.contents())
  }

  claim world.requests().last_captured - (old world).requests().last_captured
    == @last_captured - old @last_captured

  // It only counts as complete once it has all been read out, and both roots name it.
  claim if succeeds and result is some(report) {
    report.number == old @last_captured
      and @last_captured == report.number
      and @last_completed == report.number
      and (if (old self).is_in_order() { @journal.has_committed() })
      and if (old self).is_in_step_with(old world) { world.saved().is_same_as(world.captured()) }
  } else {
    @last_completed == old @last_completed
  }

  // Nothing that was read out before a failure counts toward it.
  claim if succeeds and result is not none and (old self).is_in_step_with(old world) {
    not (old world).was_thawed()
  }

  // Each new heartbeat says whether its wall time can be trusted.
  claim @journal.root.heartbeat == old @journal.root.heartbeat
    or @journal.root.heartbeat.setback == setback

  now = world.totals().time.age
  if now < @retry_at { return none }
  start = Clock.monotonic()
  report = @advance(edit world, now, setback) catch error {
    @note(Pauses { slice: Clock.monotonic() - start })
    was_full = @attempt?.report.is_full else true
    @start_over(edit world)

    // A log that has no room left isn't a failure, since a full snapshot starts a new one.
    if error is :no_room and not was_full {
      @is_snapshot_requested = true
      return none
    }

    match error {
      :no_room => @is_out_of_room = true
      :storage_failed => {
        @retry_at = now + min(@options.heartbeat_every, @options.snapshot_every)
        @is_snapshot_requested = true
      }
    }

    fail error
  }

  @note(Pauses { slice: Clock.monotonic() - start })
  report
}

fn Saver.note(edit self, pauses: Pauses) {
  @longest_pauses.include(pauses)
  if edit @attempt is some(attempt) { attempt.report.pauses.include(pauses) }
}

// After a failure the storage may come back without its log, so the next snapshot starts a new one.
// If the dropped snapshot's root may have reached the storage, the journal still finishes writing
// that first, so that nothing is written over a log that a boot could find.
fn Saver.start_over<Memory: Owned + Copy, Message: Owned + Copy>(
  edit self,
  edit world: World<Memory, Message>,
) {
  world.thaw()
  @attempt = none
  @buffer.clear()
  @must_be_full = true
}

fn Saver.advance<Memory: Owned + Copy + Bytes<Anywhere>, Message: Owned + Copy + Bytes<Anywhere>>(
  edit self,
  edit world: World<Memory, Message>,
  now: Duration,
  setback: Setback?,
) -> SnapshotReport? fails SaveError {
  claim if (old self).is_in_order() and succeeds { @is_in_order() }
  claim if (old self).is_in_step_with(old world) { @is_in_step_with(world) }
  claim identical(world.contents(), (old world).contents())
  claim if (old world).is_at_rest() { world.is_at_rest() }

  // A snapshot gets its number at the instant that it's captured.
  claim if @last_captured == old @last_captured {
    identical(world.captured(), (old world).captured())
  } else {
    @last_captured == old @last_captured + 1 and identical(world.captured(), world.contents())
  }

  claim world.requests().last_captured - (old world).requests().last_captured
    == @last_captured - old @last_captured

  // It only counts as complete once it has all been read out, and both roots name it.
  claim if succeeds and result is some(report) {
    report.number == old @last_captured
      and @last_captured == report.number
      and @last_completed == report.number
      and (if (old self).is_in_order() { @journal.has_committed() })
      and if (old self).is_in_step_with(old world) { world.saved().is_same_as(world.captured()) }
  } else {
    @last_completed == old @last_completed
  }

  // Each new heartbeat says whether its wall time can be trusted.
  claim @journal.root.heartbeat == old @journal.root.heartbeat
    or @journal.root.heartbeat.setback == setback

  // However far a snapshot has got, one call writes no more than a slice of it.
  claim if @attempt is some(attempt) {
    attempt.report.objects
      <= ((old @attempt)?.report.objects else 0) + old @options.objects_per_slice
  }

  if not @journal.poll() { return none }
  @last_job = @next_job(world, now)
  if @last_job is :snapshot { return @work_on_snapshot(edit world, now) }
  @write_root(Heartbeat { totals: world.totals(), pauses: @longest_pauses, setback }, now)
  none
}

fn Saver.next_job<Memory: Owned + Copy, Message: Owned + Copy>(
  self,
  world: World<Memory, Message>,
  now: Duration,
) -> Job {
  if @journal.needs_root() { return :root }

  // On slow storage a heartbeat may always be due, so it takes turns with the snapshot.
  if @last_job is :root and @has_snapshot_work(world) { return :snapshot }
  if now >= @next_heartbeat { :root } else { :snapshot }
}

// Every root has a heartbeat, so one that commits a snapshot puts off the next heartbeat too.
fn Saver.write_root(edit self, heartbeat: Heartbeat, now: Duration) fails SaveError {
  claim if (old self).is_in_order() and succeeds { @is_in_order() }

  @next_heartbeat = now + @options.heartbeat_every
  if @journal.write_root(heartbeat) is :not_ready { @next_heartbeat = now }
}

// Captures a snapshot if one is wanted, or takes the one that's under way a stage further.
fn Saver.work_on_snapshot<Memory: Owned + Copy + Bytes<Anywhere>, Message: Owned + Copy + Bytes<Anywhere>>(
  edit self,
  edit world: World<Memory, Message>,
  now: Duration,
) -> SnapshotReport? fails SaveError {
  claim if (old self).is_in_order() and succeeds { @is_in_order() }

  edit attempt = @attempt else {
    if @has_snapshot_work(world) { @capture(edit world, now) }
    return none
  }

  // No more is read out until the storage has taken the last slice, so slices never pile up.
  if @buffer.size >= @journal.geometry.sector_size {
    attempt.report.bytes += write_whole_sectors(edit @journal, edit @buffer)
    return none
  }

  match attempt.stage {
    :reading_out => {
      copying = world.copying()
      batch = world.next_batch(@options.objects_per_slice, attempt.summary)
      if batch.summary is not none { attempt.stage = :read_out }
      if not batch.is_empty() { batch.encode_to(edit @buffer, @journal.geometry.sector_size) }
      attempt.report.objects += batch.size()
      attempt.report.copied = copying.count
      attempt.report.bytes += write_whole_sectors(edit @journal, edit @buffer)
      @note(Pauses { first_change: copying.longest })
    }
    :read_out => {
      attempt.stage = :committing
      @journal.finish_draft()
    }
    :committing => {
      @last_completed = attempt.report.number
      return @attempt.take()?.report
    }
  }

  none
}

fn Saver.capture<Memory: Owned + Copy, Message: Owned + Copy>(
  edit self,
  edit world: World<Memory, Message>,
  now: Duration,
) {
  // The batches are added up from nothing just when they go in a new log, as a boot will add them.
  claim identical(
    world.saved(),
    if @journal.is_drafting(true) { State<Memory, Message> {} } else { (old world).saved() },
  )

  // Starting a new log once the changes outweigh its base keeps the time to boot in proportion.
  is_log_long = @journal.root.log.map(log => log.extent.size() >= 2 * log.base_size) else true
  is_full = @must_be_full or is_log_long
  start = Clock.monotonic()
  world.freeze(is_full)
  pause = Clock.monotonic() - start
  @journal.begin_draft(is_full)

  @last_captured += 1
  signature = if is_full { @signature } else { none }
  summary = Summary { number: @last_captured, totals: world.totals(), signature }
  @attempt = Attempt { summary, report: SnapshotReport { number: @last_captured, is_full } }
  @note(Pauses { capture: pause })
  @must_be_full = false
  @is_snapshot_requested = false
  @is_out_of_room = false
  @next_snapshot = now + @options.snapshot_every
}

// Returns how many bytes it wrote.
fn write_whole_sectors(edit journal: Journal, edit buffer: List<u8>) -> Int fails SaveError {
  // Bytes only leave the buffer once the storage has taken them.
  claim buffer == old buffer or Storage.write returned :started

  size = buffer.size - buffer.size % journal.geometry.sector_size
  if size == 0 or journal.write_draft(buffer[..size]) is :not_ready { return 0 }
  buffer.remove_range(0, size)
  size
}
