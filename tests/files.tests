// What the tests of FileStorage share. They all use one file, called "tasks", on a fake disk.

import io
import outlive { Kernel }
import system { FakeDisk }
import ../core/layout { Extent }
import ../core/root { Root }
import ../file_storage { FileStorage }
import ../storage { Sectors }
import ./scripts { at }

with Fs, Disk, FileInfo, FileControl = FakeDisk.new()

pub const sector_size = 4096

pub fn open(sectors: Sectors) -> FileStorage { FileStorage.new(io.open_to_write("tasks"), sectors) }

// A kernel whose tasks only hold bytes.
pub type Holder = Kernel<List<u8>, Int>

pub fn boot_holder() -> Holder {
  Holder.boot(at(0s), (edit _) => {})
}

// Looking in the fake copies the whole file, so that's left for when the power is off.
pub fn file_size() -> Size {
  io.open("tasks").size() catch _ { Fs.files["tasks"].size }
}

// Where the file's roots say that the completed snapshots are. It's empty while the power is off.
pub fn named_logs() -> List<Extent> {
  [0, 1].filter_map(index => {
    sector = io.open("tasks").read_exact(index * sector_size, sector_size) catch _ { none }
    Root.decode(try sector)?.log?.extent
  })
}

pub fn end_faults() {
  Disk.failing_syncs = 0
  Disk.failing_changes = []
}
