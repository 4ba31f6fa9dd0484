// Puts snapshots on the storage so that the power may fail at any point.
//
// A snapshot is written as a draft, in sectors that no root covers. It's flushed, and only then
// does a new root take it in. The root has two copies, which are written and flushed in turn, so a
// torn write or one bad sector always leaves a good one.

import crc
import ../storage { Geometry, Sectors, Storage }
import ./disk { Disk, RootSector }
import ./layout {
  Extent, min_sectors, room_after, room_for_new_log, root_copies, root_written_first,
  root_written_second,
}
import ./log_format { current_versioning }
import ./root { Heartbeat, Log, Root, is_blank }

pub table BootError | explanation: Str {
  storage_failed    | "the storage failed"
  too_small         | "the storage has fewer than 4 sectors"
  wrong_geometry    | "the storage has shrunk, or its sectors have changed size"
  not_recognized    | "the storage holds something else, or both of its root records are damaged"
  damaged           | "the last completed snapshot is damaged"
  unreadable        | "the snapshot can't be read as these types of task and message"
}

pub BootError is Shown {
  fn text(self) -> Text { @explanation }
}

pub table SaveError | explanation: Str {
  storage_failed    | "the storage failed"
  no_room           | "the snapshot doesn't fit in half of the storage"
}

pub SaveError is Shown {
  fn text(self) -> Text { @explanation }
}

// Storage may need more time before a write. Then nothing is written, and the journal stays idle.
pub type WriteStatus = started | not_ready

type Activity = idle | writing_draft | flushing_draft | writing_root | flushing_root

// What has been written so far of the next snapshot is the start of `room`, up to `end`.
type Draft { is_full: Bool, room: Extent, end: Sectors, checksum: u32 }
  where room.start <= end <= room.end

type RootCopy = Int where 0 <= it < root_copies

pub type Journal {
  pub readonly geometry: Geometry,
  // The latest root, which the storage may not have yet.
  pub readonly root: Root,
  // The copy to write next. The other one is good.
  spare: RootCopy,
  // How many copies may still name an earlier log or boot.
  stale_copies: Size = root_copies,
  draft: Draft? = none,
  activity: Activity = :idle,
  pub readonly disk: Disk,
  is_draft_taken_in: ProofOnly<Bool> = proof_only(false),
}
  claim @geometry.sectors >= min_sectors and (@root.log?.extent.end else 0) <= @geometry.sectors
  claim @root.sector_size == @geometry.sector_size

  // There's only a draft while both roots name the log in use, and it never overlaps that log.
  claim if @draft is some(draft) {
    @stale_copies == 0
      and draft.room.end <= @geometry.sectors
      and if @root.log is some(log) {
        draft.room.is_apart_from(log.extent)
          and (draft.is_full or draft.room.start == log.extent.end)
      }
  }

  // Whenever the power is cut, one copy of the root is untouched. It has a root unless none has
  // ever been flushed.
  claim @disk.roots[1 - @spare].tried.is_empty()
  claim @disk.roots[1 - @spare].settled is not none
    or (@stale_copies == root_copies and @root.log is none)

  // Any root that a boot could find then names only sectors that were flushed, and not touched
  // since.
  claim every index in 0..root_copies { is_sound(@disk.roots[index], @disk) }
  claim if @root.log is some(log) { @disk.is_steady(log.extent) }

  // Once no more roots are needed, any that it could find has this boot's number and the latest
  // log.
  claim @stale_copies <= root_copies
  claim if @stale_copies < root_copies { is_current(@disk.roots[1 - @spare], @root) }
  claim if @stale_copies == 0 { is_current(@disk.roots[@spare], @root) }

  // The journal knows what the storage is doing, and gives up a draft that may have been spoiled.
  claim @disk.sectors.size == @geometry.sectors
  claim match @activity {
    :idle => @disk.operation is :idle
    :writing_draft | :writing_root => @disk.operation is :writing
    :flushing_draft | :flushing_root => @disk.operation is :flushing
  }

  claim if @activity is :writing_root | :flushing_root {
    @disk.sectors[@spare] is :unflushed and @disk.roots[@spare].tried.last() == @root
  } else {
    @disk.sectors[@spare] is not :unflushed
  }

  claim if @draft is some(draft) {
    every sector in draft.room.start..draft.end { @disk.sectors[sector] is not :spoiled }
  }

  claim every method { @root.boot == old @root.boot }

spec fn is_sound(sector: RootSector, disk: Disk) -> Bool {
  (if sector.settled?.log is some(log) { disk.is_steady(log.extent) })
    and every root in sector.tried {
      if root.log is some(log) { disk.is_steady(log.extent) }
    }
}

spec fn is_current(sector: RootSector, latest: Root) -> Bool {
  sector.settled is some(settled)
    and settled.boot == latest.boot
    and settled.log == latest.log
    and every root in sector.tried { root.boot == latest.boot and root.log == latest.log }
}

// Whether a journal carries on from one of the roots that it found, or starts afresh for want of
// any.
pub spec fn Journal.is_just_opened(self) -> Bool {
  if @found() is some(found) {
    @root.boot == found.boot + 1 and @root.log == found.log and @root.heartbeat == found.heartbeat
  } else {
    @disk.roots.all(sector => sector.settled is none) and @root.log is none
  }
}

pub spec fn Journal.found(self) -> Root? { @disk.roots[1 - @spare].settled }

// Once a boot or a snapshot has been recorded, it doesn't matter when the power fails or which root
// is read. The next boot has a higher number, and the same log.
pub proof fn next_boot_follows_on(earlier: Journal, later: Journal) {
  require not earlier.needs_root(), later.is_just_opened()
  require later.found() is some(root) and earlier.disk.may_hold(root)

  claim later.root.boot > earlier.root.boot and later.root.log == earlier.root.log
}

// Finds the newest root, for a new boot. It writes nothing.
pub fn Journal.open() -> Journal fails BootError {
  claim if succeeds { result.is_just_opened() }
  claim before read_sector(_, _) { flush_now returned true }
  claim never uses Storage.write

  Survey { geometry, sectors, newest, spare, disk } = take survey()
  if newest is some(root) {
    if root.sector_size != geometry.sector_size { fail :wrong_geometry }
    if (root.log?.extent.end else 0) > geometry.sectors { fail :wrong_geometry }
    return Journal { geometry, root: Root { ..root, boot: root.boot + 1 }, spare, disk }
  }

  if not is_unused(geometry, sectors[root_written_second] else fail :storage_failed) {
    if sectors[root_written_first] is none { fail :storage_failed }
    fail :not_recognized
  }

  Journal { geometry, root: Root.first(geometry.sector_size), spare, disk }
}

// What the two copies of the root hold.
type Survey {
  geometry: Geometry,
  // A copy's bytes are none if it can't be read.
  sectors: [List<u8>?; root_copies],
  newest: Root?,
  // The copy that can be written without harming the newest root.
  spare: RootCopy,
  disk: Disk,
}

fn survey() -> Survey fails BootError {
  geometry = settle_storage()
  sectors = [read_sector(geometry, 0), read_sector(geometry, 1)]
  roots = sectors.map(sector => Root.decode(try sector))
  (first, second) = (root_written_first, root_written_second)
  spare = if is_newer(roots[first], roots[second]) { second } else { first }
  disk = Disk.found(geometry.sectors, roots[0], roots[1])
  Survey { geometry, sectors, newest: roots[1 - spare], spare, disk }
}

// If the program was restarted without losing power, what it wrote last may not be durable yet.
fn settle_storage() -> Geometry fails BootError {
  geometry = Storage.geometry()
  if geometry.sectors < min_sectors { fail :too_small }
  if not flush_now() { fail :storage_failed }
  geometry
}

// An outage in the first boot may have left anything in the root that's written first. But the
// other is blank until there's a good root, and so is the sector where the first log starts.
fn is_unused(geometry: Geometry, second_root: [u8]) -> Bool fails BootError {
  is_blank(second_root) and is_blank(read_sector(geometry, root_copies) else fail :storage_failed)
}

fn is_newer(root: Root?, other: Root?) -> Bool {
  root is some(found)
    and (other is none or other is some(rival) and found.sequence > rival.sequence)
}

// On some flash, a sector whose write was torn can't be read at all.
fn read_sector(geometry: Geometry, sector: Int) -> List<u8>? {
  var bytes = List.filled(geometry.sector_size, u8(0))
  if Storage.read(sector, edit bytes) is :done { bytes } else { none }
}

fn flush_now() -> Bool { Storage.flush() is :started and wait_for_storage() }

fn wait_for_storage() -> Bool {
  loop {
    status = Storage.poll()
    if status is not :busy { return status is :done }
  }
}

// Returns the bytes of the completed snapshots, or none if there aren't any.
pub fn Journal.read_log(self) -> List<u8>? fails BootError {
  claim if succeeds { (result is none) == (@root.log is none) }

  // It reads just what the root covers, so it never sees a draft.
  claim before Storage.read(sector, into) {
    @root.log is some(named)
      and sector == named.extent.start
      and into.size == named.extent.size() * @geometry.sector_size
  }

  log = try @root.log
  var bytes = List.filled(log.extent.size() * @geometry.sector_size, u8(0))
  if Storage.read(log.extent.start, edit bytes) is not :done { fail :storage_failed }
  if crc.crc32c(0, bytes) != log.checksum { fail :damaged }
  bytes
}

// Makes this boot's number durable, so that no later boot has the same one.
pub fn Journal.record_boot(edit self) fails BootError {
  claim never uses Storage except [Disk.write_root, Disk.flush, Disk.poll]
  claim if succeeds { not @needs_root() and @root.log == old @root.log }

  // However it ends, the next boot finds the same snapshot, and has the same outage to report.
  claim before Disk.write_root(_, _, written) {
    written.log == old @root.log and written.heartbeat == old @root.heartbeat
  }

  heartbeat = @root.heartbeat
  {
    while @needs_root() {
      invariant @root.log == old @root.log and @root.heartbeat == heartbeat

      if @write_root(heartbeat) is :not_ready { continue }
      while not @poll() {
        invariant @activity is not :flushing_draft and @draft is none and @root.log == old @root.log
      }
    }
  } catch _ {
    fail :storage_failed
  }
}

// Whether `write_root` has to be called before there can be another draft.
pub fn Journal.needs_root(self) -> Bool { @stale_copies > 0 }

pub fn Journal.is_idle(self) -> Bool { @activity is :idle }

pub spec fn Journal.is_drafting(self, is_full: Bool) -> Bool {
  @draft?.is_full == is_full and @activity is not :flushing_draft
}

// Whether the last draft that was begun is being flushed, or has been taken into the log.
pub spec fn Journal.is_committing(self) -> Bool {
  @is_draft_taken_in or (@draft is not none and @activity is :flushing_draft)
}

// Whether the last draft that was begun is in the log that every root names.
pub spec fn Journal.has_committed(self) -> Bool { @is_draft_taken_in and not @needs_root() }

// Returns whether the storage is free for the next write. A failure discards the draft.
pub fn Journal.poll(edit self) -> Bool fails SaveError {
  // A root takes in a draft only once the draft's flush has ended well.
  claim @root.log == old @root.log
    or (old @activity is :flushing_draft and Storage.poll returned :done)

  // The good copy of the root isn't given up until the other's flush has ended well.
  claim @spare == old @spare or (old @activity is :flushing_root and Storage.poll returned :done)

  if @is_idle() { return true }
  status = @disk.poll()
  if status is :busy { return false }
  activity = replace(edit @activity, :idle)
  if status is :failed { give_up(edit @draft) }

  match activity {
    :idle | :writing_draft => {}
    :flushing_draft => {
      draft = @draft.take() else panic("there's no draft to take in")
      @root.log = draft.added_to(@root.log)
      @stale_copies = root_copies
      @is_draft_taken_in = proof_only(true)
    }
    :writing_root => {
      if not @disk.flush() { give_up(edit @draft) }
      @activity = :flushing_root
    }
    :flushing_root => {
      @spare = 1 - @spare
      if @stale_copies > 0 { @stale_copies -= 1 }
    }
  }

  @is_idle()
}

// After a failure, nothing that wasn't flushed can be trusted, whichever write it was that failed.
fn give_up(edit draft: Draft?) -> never fails SaveError {
  draft = none
  fail :storage_failed
}

pub fn Journal.write_root(edit self, heartbeat: Heartbeat) -> WriteStatus fails SaveError {
  require @is_idle()
  claim before Storage.write(sector, bytes) {
    sector == old @spare and bytes.size == old @geometry.sector_size
  }

  @root.sequence += 1
  @root.heartbeat = heartbeat
  match @disk.write_root(@spare, @root) {
    :started => @activity = :writing_root
    :not_ready => return :not_ready
    else => give_up(edit @draft)
  }

  :started
}

// A full snapshot starts a new log, and any other is added to the one in use.
pub fn Journal.begin_draft(edit self, is_full: Bool) {
  require @is_idle(), not @needs_root(), is_full or @root.log is not none

  @is_draft_taken_in = proof_only(false)
  @draft = if not is_full and @root.log is some(log) {
    room = room_after(@geometry.sectors, log.extent)
    Draft { is_full, room, end: room.start, checksum: log.checksum }
  } else {
    room = room_for_new_log(@geometry.sectors, @root.log?.extent)
    Draft { is_full: true, room, end: room.start, checksum: 0 }
  }
}

pub fn Journal.write_draft(edit self, bytes: [u8]) -> WriteStatus fails SaveError {
  require @is_idle(), bytes.size % @geometry.sector_size == 0

  // An unfinished snapshot never harms a completed one, or a root.
  claim before Storage.write(first, written) {
    last = first + written.size / old @geometry.sector_size
    root_copies <= first
      and last <= old @geometry.sectors
      and if old @root.log is some(log) { last <= log.extent.start or log.extent.end <= first }
  }

  edit draft = @draft else panic("there's no draft to write")
  sector = draft.end
  count = bytes.size / @geometry.sector_size
  if count > draft.room.end - sector {
    @draft = none
    fail :no_room
  }

  match @disk.write_log(sector, bytes, @geometry.sector_size) {
    :started => {
      draft.end += count
      draft.checksum = crc.crc32c(draft.checksum, bytes)
      @activity = :writing_draft
    }
    :not_ready => return :not_ready
    else => give_up(edit @draft)
  }

  :started
}

// Once this flush has ended, `needs_root` is true until the snapshot is complete.
pub fn Journal.finish_draft(edit self) fails SaveError {
  require @is_idle(), @draft is not none

  if not @disk.flush() { give_up(edit @draft) }
  @activity = :flushing_draft
}

fn Draft.added_to(self, in_use: Log?) -> Log {
  // A full snapshot is a log by itself, and any other goes on the end of the one in use.
  claim result.extent.end == @end and result.checksum == @checksum
  claim result.extent.start
    == if not @is_full and in_use is some(log) { log.extent.start } else { @room.start }

  Draft { is_full, room, end, checksum } = self
  (start, base_size) = if not is_full and in_use is some(log) {
    (log.extent.start, log.base_size)
  } else {
    (room.start, end - room.start)
  }

  // This relabels an earlier release's log, if the draft was added to one. That's safe because
  // `Saver.start` asks for a full snapshot unless the log's signature is the current one. A version
  // that the log had left out would make them differ, so it reads the same with either versioning.
  Log { extent: Extent { start, end }, base_size, checksum, versioning: current_versioning }
}

// Forgets every snapshot, by writing roots that name no log. They keep the last boot's number, if a
// root that has it can be read.
pub fn erase() fails BootError {
  Survey { geometry, newest, spare, disk, .. } = take survey()
  var root = Root.first(geometry.sector_size)
  if newest is some(last) {
    root = Root { ..root, sequence: last.sequence, boot: last.boot }
  }

  var journal = Journal { geometry, root, spare, disk }
  journal.record_boot()
}
