// Storage in a file. Its writes and flushes have ended by the time they return, so tasks wait for
// each one, and that shows in `Pauses.slice`. If the file has far to grow for a write, it grows a
// little each time that it's asked, and answers `not_ready` until it's large enough.
//
// Once a flush has failed, so does every later write. Open the file again, and carry on with the
// same kernel, which then saves everything again.

pub module

import io
import ./core/layout { first_sectors, root_copies, root_written_first, root_written_second }
import ./storage { Geometry, Sectors, Storage }

const sector_size = 4096

// The most sectors that one write adds to the file, or cuts off it. The file grows by this many
// even if it needs fewer, so that few writes have to wait for that.
const growth = 256

// While a new file's first sectors are being made, it ends with this mark, just after them. It's
// never that size at any other time, since the mark isn't a whole number of the disk's blocks.
const mark = "outlive is making this file"
const mark_offset = first_sectors * sector_size

// If a block's very first sync fails, it can stay lost however often it's written, until it's
// truncated away. So a sector is only used once it has been synced as zeros, and all before it too.
type Stage =
  // An earlier run may have left the end of the file in any state.
  | just_opened
  // That has been dealt with, and the sectors before this one can be used.
  | usable_up_to(Int)

pub type FileStorage { file: io.File, sectors: Sectors, stage: Stage = :just_opened }

// The file has to be open for writing, and nothing else may write to it. It may be empty, and grows
// to at most `sectors` sectors of 4096 bytes.
pub fn FileStorage.new(take file: io.File, sectors: Sectors) -> FileStorage {
  FileStorage { file, sectors }
}

// Takes one step toward using the sectors before `end`, and returns whether they can now be used.
fn FileStorage.prepare_for(edit self, end: Int) -> Bool {
  require end <= @sectors

  match @stage {
    :just_opened => @take_over(end)
    :usable_up_to(usable) => @grow_from(usable, end)
  }
}

// Finds how much to keep of what an earlier run left, and goes on from there.
fn FileStorage.take_over(edit self, end: Int) -> Bool {
  if @is_half_made() { return @grow_from(0, end) }

  // A sector with data has been used before. So a boot or a heartbeat needn't wait for the zeros to
  // be cut off, however many there are.
  if (@has_data(end - 1) catch _ { false }) { return true }
  kept = @cut_off_zeros() else return false
  if not @has_lone_root(kept) { return @grow_from(kept, end) }

  // That root may only read back because its sync failed, and it has to be on the disk before the
  // other is written.
  @write_again(root_written_first)
  @stage = :usable_up_to(kept)
  end <= kept
}

// Keeps the first `usable` sectors, and grows the file once if they don't reach `end`.
fn FileStorage.grow_from(edit self, usable: Int, end: Int) -> Bool {
  @stage = :usable_up_to(usable)
  if end <= usable { return true }
  is_new = usable == 0 and @sectors > first_sectors
  grown = if is_new { first_sectors } else { min(usable + growth, @sectors) }
  if is_new { @make_first_sectors() } else { @add_zeros(usable, grown) }
  @stage = :usable_up_to(grown)
  end <= grown
}

fn FileStorage.add_zeros(self, start: Int, end: Int) {
  @file.write_at(start * sector_size, List.filled((end - start) * sector_size, u8(0)))
  @file.sync()
}

// A power cut may garble even a write of zeros, so the mark is safe before that starts, and stays
// until it's safe itself. Each step has to be on the disk before the next.
fn FileStorage.make_first_sectors(self) {
  @file.resize(0)
  @file.sync()
  @file.write_at(mark_offset, mark)
  @file.sync()
  @file.write_at(0, [u8(0); mark_offset])
  @file.sync()
  @file.resize(mark_offset)
  @file.sync()
}

// Whether `make_first_sectors` was cut short. If the mark itself was garbled, nothing came after
// it.
fn FileStorage.is_half_made(self) -> Bool {
  if @file.size() != mark_offset + mark.size { return false }
  contents = @file.read_all()
  contents.ends_with(mark) or contents[..mark_offset].all(byte => byte == 0)
}

// Whether a file of `size` sectors is from a first boot that stopped after one root.
fn FileStorage.has_lone_root(self, size: Int) -> Bool {
  size == root_copies and size <= @sectors and not @has_data(root_written_second)
}

fn FileStorage.write_again(self, sector: Int) {
  var bytes = [u8(0); sector_size]
  _ = @file.read_at(sector * sector_size, edit bytes)
  @file.write_at(sector * sector_size, bytes)
  @file.sync()
}

// Zeros at the end may be what an earlier run failed to sync. Cuts off some of them, and returns
// how many sectors are left, or none if there may be more to cut.
fn FileStorage.cut_off_zeros(self) -> Int? {
  var end = @file.size().ceil_div(sector_size)
  lowest = end - growth
  while end > max(lowest, 0) and not @has_data(end - 1) { end -= 1 }
  @file.resize(end * sector_size)
  if end > lowest { end } else { none }
}

fn FileStorage.has_data(self, sector: Int) -> Bool {
  var bytes = [u8(0); sector_size]
  _ = @file.read_at(sector * sector_size, edit bytes)
  bytes != [u8(0); sector_size]
}

pub FileStorage is Storage {
  fn geometry(self) -> Geometry { Geometry { sector_size, sectors: @sectors } }

  fn read(self, sector: Int, edit into: [u8]) -> Storage.read uses files.read {
    size = {
      if @is_half_made() { 0 } else { @file.read_at(sector * sector_size, edit into) }
    } catch _ {
      return :failed
    }

    into[size..].fill(0)  // The rest has never been written.
    :done
  }

  fn write(edit self, sector: Int, bytes: [u8]) -> Storage.write uses files {
    // However large the file may be, this writes at most 1 MiB more, and keeps within its sectors.
    // That's one growth or one root, or else the mark and the first sectors.
    claim io.File.write_at.calls.size <= 3
    claim io.File.write_at.calls.size <= 2 or io.File.write_at(data: mark) called
    claim before io.File.write_at(_, at, written) {
      is_asked_for = at == sector * sector_size and written == bytes
      is_first = written.size <= 1 << 20 and io.File.write_at never called
      follows_mark = written.size == mark_offset
        and io.File.write_at.calls.size == 1
        and io.File.write_at(data: mark) called
      (is_asked_for or is_first or follows_mark) and at + written.size <= old @sectors * sector_size
    }

    end = sector + bytes.size.ceil_div(sector_size)
    if end > @sectors { return :failed }
    is_ready = @prepare_for(end) catch _ { return :failed }
    if not is_ready { return :not_ready }
    @file.write_at(sector * sector_size, bytes) catch _ { return :failed }
    :started
  }

  fn flush(self) -> Storage.flush uses files {
    @file.sync() catch _ { return :failed }
    :started
  }

  fn poll(self) -> Storage.poll { :done }
}
