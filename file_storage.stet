// Storage in a file. Its writes and flushes have ended by the time they return, so tasks wait for
// each one, and that shows in `Pauses.slice`.
//
// Once a flush has failed, so does every later write. Open the file again, and carry on with the
// same kernel, which writes again whatever wasn't saved.

pub module

import io
import ./storage { Geometry, Sectors, Storage }

const sector_size = 4096

// The file grows this many sectors ahead, so that few writes have to wait for that.
const growth = 256

pub type FileStorage {
  file: io.File,
  sectors: Sectors,
  // How many sectors are known to be on the disk. It's none until the first write.
  synced: Int? = none,
}

// The file has to be open for writing, and nothing else may write to it. It may be empty, and grows
// to at most `sectors` sectors of 4096 bytes.
pub fn FileStorage.new(take file: io.File, sectors: Sectors) -> FileStorage {
  FileStorage { file, sectors }
}

// If a block's very first sync fails, it can stay lost however often it's written, until it's
// truncated away. So a sector is only used once it has been synced as zeros, and all before it too.
fn FileStorage.grow_to(edit self, end: Int) {
  start = @synced else @cut_off_zeros()
  @synced = start
  if end <= start { return }

  new_end = min(end + growth, @sectors)
  for sector in start..new_end { @file.write_at(sector * sector_size, [u8(0); sector_size]) }
  @file.sync()
  @synced = new_end
}

// Zeros at the end may be what an earlier run failed to sync. Returns how many sectors are left.
fn FileStorage.cut_off_zeros(self) -> Int {
  var end = @file.size().ceil_div(sector_size), bytes = [u8(0); sector_size]
  while end > 0 {
    size = @file.read_at((end - 1) * sector_size, edit bytes)
    if bytes[..size].any(byte => byte != 0) { break }
    end -= 1
  }

  @file.resize(end * sector_size)
  end
}

pub FileStorage is Storage {
  fn geometry(self) -> Geometry { Geometry { sector_size, sectors: @sectors } }

  fn read(self, sector: Int, edit into: [u8]) -> Storage.read uses files.read {
    size = @file.read_at(sector * sector_size, edit into) catch _ { return :failed }
    into[size..].fill(0)  // What lies past the end of the file has never been written.
    :done
  }

  fn write(edit self, sector: Int, bytes: [u8]) -> Storage.write uses files {
    @grow_to(sector + bytes.size / sector_size) catch _ { return :failed }
    @file.write_at(sector * sector_size, bytes) catch _ { return :failed }
    :started
  }

  fn flush(self) -> Storage.flush uses files {
    @file.sync() catch _ { return :failed }
    :started
  }

  fn poll(self) -> Storage.poll { :done }
}
