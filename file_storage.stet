// Storage in a file. Its writes and flushes have ended by the time they return, so tasks wait for
// each one, and that shows in `Pauses.slice`. If the file has far to grow for a write, it grows a
// little each time that it's asked, and answers `not_ready` until it's large enough.
//
// Once a flush has failed, so does every later write. Open the file again, and carry on with the
// same kernel, which writes again whatever wasn't saved.

pub module

import io
import ./storage { Geometry, Sectors, Storage }

const sector_size = 4096

// The most sectors that one write adds to the file, or cuts off it. The file grows by this many
// even if it needs fewer, so that few writes have to wait for that.
const growth = 256

pub type FileStorage {
  file: io.File,
  sectors: Sectors,
  // How many sectors are known to be on the disk. It's none until `cut_off_zeros` is done.
  synced: Int? = none,
}

// The file has to be open for writing, and nothing else may write to it. It may be empty, and grows
// to at most `sectors` sectors of 4096 bytes.
pub fn FileStorage.new(take file: io.File, sectors: Sectors) -> FileStorage {
  FileStorage { file, sectors }
}

// If a block's very first sync fails, it can stay lost however often it's written, until it's
// truncated away. So a sector is only used once it has been synced as zeros, and all before it too.
// This takes one step toward that, and returns whether the sectors before `end` can now be used.
fn FileStorage.grow_toward(edit self, end: Int) -> Bool {
  require end <= @sectors

  if @synced is none {
    // A sector with data has been used before. So a boot or a heartbeat needn't wait for the zeros
    // to be cut off, however many there are.
    if (@has_data(end - 1) catch _ { false }) { return true }
    @synced = @cut_off_zeros()
  }

  start = @synced else return false
  if end <= start { return true }

  new_end = min(start + growth, @sectors)
  @file.write_at(start * sector_size, List.filled((new_end - start) * sector_size, u8(0)))
  @file.sync()
  @synced = new_end
  end <= new_end
}

// Zeros at the end may be what an earlier run failed to sync. Cuts off some of them, and returns
// how many sectors are left, or none if there may be more to cut.
fn FileStorage.cut_off_zeros(self) -> Int? {
  var end = @file.size().ceil_div(sector_size)
  lowest = end - growth
  while end > max(lowest, 0) and not @has_data(end - 1) { end -= 1 }
  @file.resize(end * sector_size)
  if end > lowest { end } else { none }
}

fn FileStorage.has_data(self, sector: Int) -> Bool {
  var bytes = [u8(0); sector_size]
  _ = @file.read_at(sector * sector_size, edit bytes)
  bytes != [u8(0); sector_size]
}

pub FileStorage is Storage {
  fn geometry(self) -> Geometry { Geometry { sector_size, sectors: @sectors } }

  fn read(self, sector: Int, edit into: [u8]) -> Storage.read uses files.read {
    size = @file.read_at(sector * sector_size, edit into) catch _ { return :failed }
    into[size..].fill(0)  // What lies past the end of the file has never been written.
    :done
  }

  fn write(edit self, sector: Int, bytes: [u8]) -> Storage.write uses files {
    // However large the file may be, this writes at most 1 MiB more, and keeps within its sectors.
    claim io.File.write_at.calls.size <= 2
    claim before io.File.write_at(_, at, written) {
      is_asked_for = at == sector * sector_size and written == bytes
      (is_asked_for or (written.size <= 1 << 20 and io.File.write_at never called))
        and at + written.size <= old @sectors * sector_size
    }

    end = sector + bytes.size.ceil_div(sector_size)
    if end > @sectors { return :failed }
    is_ready = @grow_toward(end) catch _ { return :failed }
    if not is_ready { return :not_ready }
    @file.write_at(sector * sector_size, bytes) catch _ { return :failed }
    :started
  }

  fn flush(self) -> Storage.flush uses files {
    @file.sync() catch _ { return :failed }
    :started
  }

  fn poll(self) -> Storage.poll { :done }
}
