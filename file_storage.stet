// Storage in a file. Its writes and flushes have ended by the time they return, so tasks wait for
// each one, and that shows in `Pauses.slice`. If the file has far to grow for a write, it grows a
// little each time that it's asked, and answers `not_ready` until it's large enough.
//
// Once a flush has failed, so does every later write. Open the file again, and carry on with the
// same kernel, which then saves everything again.

pub module

import io
import ./storage { Geometry, Sectors, Storage }

const sector_size = 4096

// The most sectors that one write adds to the file, or cuts off it. The file grows by this many
// even if it needs fewer, so that few writes have to wait for that.
const growth = 256

// A boot looks in the first three sectors to tell a new file from one that holds something else.
// While they're being made, the file ends with this mark, just after them. It's never that size at
// any other time, since the mark isn't a whole number of the disk's blocks.
const first_sectors = 3
const mark = "outlive is making this file"
const mark_offset = first_sectors * sector_size

pub type FileStorage {
  file: io.File,
  sectors: Sectors,
  // How many sectors are known to be on the disk. It's none until `cut_off_zeros` is done.
  synced: Int? = none,
}

// The file has to be open for writing, and nothing else may write to it. It may be empty, and grows
// to at most `sectors` sectors of 4096 bytes.
pub fn FileStorage.new(take file: io.File, sectors: Sectors) -> FileStorage {
  FileStorage { file, sectors }
}

// If a block's very first sync fails, it can stay lost however often it's written, until it's
// truncated away. So a sector is only used once it has been synced as zeros, and all before it too.
// This takes one step toward that, and returns whether the sectors before `end` can now be used.
fn FileStorage.grow_toward(edit self, end: Int) -> Bool {
  require end <= @sectors

  if @synced is none and @is_half_made() { @synced = 0 }
  if @synced is none {
    // A sector with data has been used before. So a boot or a heartbeat needn't wait for the zeros
    // to be cut off, however many there are.
    if (@has_data(end - 1) catch _ { false }) { return true }
    kept = @cut_off_zeros() else return false

    // A first boot stopped after one root, which may only read back because its sync failed. It has
    // to be on the disk before the other is written.
    if kept == 2 and kept <= @sectors and not @has_data(0) {
      @write_again(1)
      @synced = kept
      return end <= kept
    }

    @synced = kept
  }

  start = @synced else return false
  if end <= start { return true }

  if start == 0 and @sectors > first_sectors {
    @make_first_sectors()
    @synced = first_sectors
    return end <= first_sectors
  }

  new_end = min(start + growth, @sectors)
  @file.write_at(start * sector_size, List.filled((new_end - start) * sector_size, u8(0)))
  @file.sync()
  @synced = new_end
  end <= new_end
}

// A power cut may garble even a write of zeros, so the mark is safe before that starts, and stays
// until it's safe itself. Each step has to be on the disk before the next.
fn FileStorage.make_first_sectors(self) {
  @file.resize(0)
  @file.sync()
  @file.write_at(mark_offset, mark)
  @file.sync()
  @file.write_at(0, [u8(0); mark_offset])
  @file.sync()
  @file.resize(mark_offset)
  @file.sync()
}

// Whether `make_first_sectors` was cut short. If the mark itself was garbled, nothing came after
// it.
fn FileStorage.is_half_made(self) -> Bool {
  if @file.size() != mark_offset + mark.size { return false }
  contents = @file.read_all()
  contents.ends_with(mark) or contents[..mark_offset].all(byte => byte == 0)
}

fn FileStorage.write_again(self, sector: Int) {
  var bytes = [u8(0); sector_size]
  _ = @file.read_at(sector * sector_size, edit bytes)
  @file.write_at(sector * sector_size, bytes)
  @file.sync()
}

// Zeros at the end may be what an earlier run failed to sync. Cuts off some of them, and returns
// how many sectors are left, or none if there may be more to cut.
fn FileStorage.cut_off_zeros(self) -> Int? {
  var end = @file.size().ceil_div(sector_size)
  lowest = end - growth
  while end > max(lowest, 0) and not @has_data(end - 1) { end -= 1 }
  @file.resize(end * sector_size)
  if end > lowest { end } else { none }
}

fn FileStorage.has_data(self, sector: Int) -> Bool {
  var bytes = [u8(0); sector_size]
  _ = @file.read_at(sector * sector_size, edit bytes)
  bytes != [u8(0); sector_size]
}

pub FileStorage is Storage {
  fn geometry(self) -> Geometry { Geometry { sector_size, sectors: @sectors } }

  fn read(self, sector: Int, edit into: [u8]) -> Storage.read uses files.read {
    size = {
      if @is_half_made() { 0 } else { @file.read_at(sector * sector_size, edit into) }
    } catch _ {
      return :failed
    }

    into[size..].fill(0)  // The rest has never been written.
    :done
  }

  fn write(edit self, sector: Int, bytes: [u8]) -> Storage.write uses files {
    // However large the file may be, this writes at most 1 MiB more, and keeps within its sectors.
    // That's one growth or one root, or else the mark and the first sectors.
    claim io.File.write_at.calls.size <= 3
    claim io.File.write_at.calls.size <= 2 or io.File.write_at(data: mark) called
    claim before io.File.write_at(_, at, written) {
      is_asked_for = at == sector * sector_size and written == bytes
      is_first = written.size <= 1 << 20 and io.File.write_at never called
      follows_mark = written.size == mark_offset
        and io.File.write_at.calls.size == 1
        and io.File.write_at(data: mark) called
      (is_asked_for or is_first or follows_mark) and at + written.size <= old @sectors * sector_size
    }

    end = sector + bytes.size.ceil_div(sector_size)
    if end > @sectors { return :failed }
    is_ready = @grow_toward(end) catch _ { return :failed }
    if not is_ready { return :not_ready }
    @file.write_at(sector * sector_size, bytes) catch _ { return :failed }
    :started
  }

  fn flush(self) -> Storage.flush uses files {
    @file.sync() catch _ { return :failed }
    :started
  }

  fn poll(self) -> Storage.poll { :done }
}
