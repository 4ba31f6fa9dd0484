// Where snapshots are kept: a disk, a flash card or a file, addressed by sector.
//
// The kernel assumes little. Until a flush has finished, each sector that was written may end up
// old, new or garbled, in any order. It only needs the other sectors to stay as they were.

pub module

// The kernel's root record has to fit in one sector. The upper limits keep a byte's offset in an
// Int.
pub type SectorSize = Int where 512 <= it <= 1 << 20
pub type Sectors = Int where 0 <= it <= 1 << 40

// A sector is the most that a torn write can damage, so on flash it's a page or an erase block.
pub data Geometry { sector_size: SectorSize, sectors: Sectors }

// Reads and writes are of whole sectors. A write or a flush only has to be started, so that tasks
// can run meanwhile. The kernel then polls until it has ended, and starts nothing else till then.
pub port Storage {
  geometry() readonly -> Geometry
  read(sector: Int, edit into: [u8]) within forever -> done | failed

  // Storage that takes long to get ready for a write, as a file that has to grow does, may do a
  // little of that and answer `not_ready`. Nothing has been written then, and there's nothing to
  // poll. The kernel asks again later, and may write and flush other sectors in between.
  write(sector: Int, bytes: [u8]) keeps within forever -> started | not_ready | failed

  // Makes every earlier write survive a loss of power.
  flush() keeps within forever -> started | failed
  poll() -> busy | done | failed
}
