// Storage in a file. Its writes and flushes have ended by the time they return, so tasks wait for
// each one, and that shows in `Pauses.slice`.
//
// Once a flush has failed, so does every later write. Open the file again, and boot.

pub module

import io
import ./storage { Geometry, Sectors, Storage }

const sector_size = 4096

pub type FileStorage { file: io.File, sectors: Sectors }

// The file has to be open for writing, and nothing else may write to it. It may be empty, and grows
// to at most `sectors` sectors of 4096 bytes.
pub fn FileStorage.new(take file: io.File, sectors: Sectors) -> FileStorage {
  FileStorage { file, sectors }
}

pub FileStorage is Storage {
  fn geometry(self) -> Geometry { Geometry { sector_size, sectors: @sectors } }

  fn read(self, sector: Int, edit into: [u8]) -> Storage.read uses files.read {
    size = @file.read_at(sector * sector_size, edit into) catch _ { return :failed }
    into[size..].fill(0)  // What lies past the end of the file has never been written.
    :done
  }

  fn write(self, sector: Int, bytes: [u8]) -> Storage.write uses files {
    @file.write_at(sector * sector_size, bytes) catch _ { return :failed }
    :started
  }

  fn flush(self) -> Storage.flush uses files {
    @file.sync() catch _ { return :failed }
    :started
  }

  fn poll(self) -> Storage.poll { :done }
}
