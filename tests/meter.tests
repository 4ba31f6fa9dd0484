// Measures what a boot or a call of `save` does to the file.

import system { FakeDisk }
import ../core/layout { Extent, root_copies }
import ../storage { Storage }
import ./files { file_size, sector_size }

with Fs, Disk, FileInfo, FileControl = FakeDisk.new()

const limit = 2 << 20

pub type Meter {
  writes: Size,
  storage_writes: Size,
  reads: Size,
  storage_reads: Size,
  resizes: Size,
  size: Size,
}

pub fn Meter.start() -> Meter {
  Meter {
    writes: Disk.write_at.calls.size,
    storage_writes: Storage.write.calls.size,
    reads: Disk.read_at_yielding.calls.size,
    storage_reads: Storage.read.calls.size,
    resizes: Disk.resize.calls.size,
    size: file_size(),
  }
}

// How many bytes have been written, besides a snapshot's own. Slicing a list of calls would copy
// all of it, which is too slow.
fn Meter.written(self) -> Int {
  var total = 0
  for index in @writes..Disk.write_at.calls.size {
    total += Disk.write_at.calls[index].args.data.size
  }

  for index in @storage_writes..Storage.write.calls.size {
    write = Storage.write.calls[index]
    if write.args.sector >= root_copies and write.result is not some(:not_ready) {
      total -= write.args.bytes.size
    }
  }

  total
}

// How many bytes have been read, besides those that the kernel asked for. The others are read a
// sector at a time, and there are too many to look at each.
fn Meter.read(self) -> Int {
  asked_for = Storage.read.calls.size - @storage_reads
  (Disk.read_at_yielding.calls.size - @reads - asked_for) * sector_size
}

// Reading the file and cutting it take time too, so they have the same limit as writing.
pub fn Meter.expect_little_work(self) {
  expect @written() <= limit and @read() <= limit and @size - file_size() <= limit
}

// A write can be garbled, so even zeros that would read the same mustn't be written again.
pub fn Meter.expect_untouched(self, log: Extent) {
  (start, end) = (log.start * sector_size, log.end * sector_size)
  for index in @resizes..Disk.resize.calls.size { expect Disk.resize.calls[index].args.size >= end }
  for index in @writes..Disk.write_at.calls.size {
    write = Disk.write_at.calls[index].args
    expect write.at + write.data.size <= start or end <= write.at
  }
}
