// Where things go on the storage.
//
//     | root 0 | root 1 | first half              | second half             |
//
// A log is a full snapshot followed by snapshots of what has changed since. It grows within one
// half, and the next log starts in the other.

import ../storage { Sectors }

pub const root_copies = 2

// A first boot writes this copy of the root, and flushes it, before it writes the other.
pub const root_written_first = 1
pub const root_written_second = 0

// A boot looks in the roots and the start of the first log, to tell new storage from storage that
// holds something else.
pub const first_sectors = root_copies + 1

// Each half needs a sector.
pub const min_sectors = root_copies + 2

// The sectors from `start` up to, but not including, `end`.
pub data Extent { start: Sectors, end: Sectors } where root_copies <= start <= end

pub fn Extent.size(self) -> Int { @end - @start }

pub spec fn Extent.is_apart_from(self, other: Extent) -> Bool {
  @end <= other.start or other.end <= @start
}

fn middle(sectors: Sectors) -> Sectors { (sectors + root_copies) / 2 }

// Where a new log may go, while the one that's `in_use` has to stay whole.
pub fn room_for_new_log(sectors: Sectors, in_use: Extent?) -> Extent {
  require sectors >= min_sectors, (in_use?.end else 0) <= sectors
  claim result.end <= sectors
  claim if in_use is some(log) { result.is_apart_from(log) }

  // A snapshot that fits in half of the storage always finds room, if the last one kept to its
  // half.
  claim if in_use is none or in_use is some(log) and is_in_one_half(log, sectors) {
    result.size() >= (sectors - root_copies) / 2
  }

  claim is_in_one_half(result, sectors)

  half = middle(sectors)
  log = in_use else return Extent { start: root_copies, end: half }

  // A log can only cross the middle if the storage has been made larger since it was written.
  below = Extent { start: root_copies, end: min(half, log.start) }
  above = Extent { start: max(half, log.end), end: sectors }
  if below.size() > above.size() { below } else { above }
}

// How far a log may grow.
pub fn room_after(sectors: Sectors, log: Extent) -> Extent {
  require sectors >= min_sectors, log.end <= sectors
  claim result.start == log.end and result.end <= sectors
  claim if is_in_one_half(log, sectors) {
    is_in_one_half(Extent { start: log.start, end: result.end }, sectors)
  }

  half = middle(sectors)
  Extent { start: log.end, end: if log.start < half { max(half, log.end) } else { sectors } }
}

spec fn is_in_one_half(extent: Extent, sectors: Sectors) -> Bool {
  extent.end <= middle(sectors) or middle(sectors) <= extent.start
}

test room_for_new_log {
  10, none                         => Extent { start: 2, end: 6 }
  10, Extent { start: 2, end: 3 }  => Extent { start: 6, end: 10 }
  10, Extent { start: 6, end: 10 } => Extent { start: 2, end: 6 }
  14, Extent { start: 6, end: 9 }  => Extent { start: 9, end: 14 }
}

test room_after {
  10, Extent { start: 2, end: 3 } => Extent { start: 3, end: 6 }
  10, Extent { start: 6, end: 7 } => Extent { start: 7, end: 10 }
  14, Extent { start: 6, end: 9 } => Extent { start: 9, end: 9 }
}
