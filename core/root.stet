// The root record, which names the log of completed snapshots. A snapshot is complete once a root
// covers it, and nothing else is ever read back.

import bytes { Bytes }
import crc
import ../storage { SectorSize }
import ./layout { Extent }
import ./log_format { LogFormat, Versioning }
import ./pauses { Pauses }
import ./timeline { Timeline }
import ./totals { Totals }
import ./wall_clock { Setback }

// `base_size` is how many sectors the full snapshot at the start of the log takes.
pub data Log {
  extent: Extent,
  base_size: Size,
  checksum: u32,
  versioning: Versioning = :if_is_saved,
}

// The versioning is written after the root's record, like a setback. Its default is what a record
// with nothing after it means.
Log is Bytes { skip versioning }

// How far the kernel had got when a root was written, which may be well past the last snapshot.
pub data Heartbeat { totals: Totals, pauses: Pauses = Pauses {}, setback: Setback? = none }

// Earlier releases refuse a record with a field that they don't know, so a setback is written after
// the record, where they don't look.
Heartbeat is Bytes { skip setback }

pub data Root {
  // Of two copies, the one with the higher sequence is the newer.
  sequence: Int,
  sector_size: SectorSize,
  boot: Int,
  log: Log?,
  heartbeat: Heartbeat,
}

Root is Bytes

// Nothing reads the heartbeat of a root that has no log.
pub fn Root.first(sector_size: SectorSize) -> Root {
  heartbeat = Heartbeat { totals: Totals { time: Timeline { wall: Moment.epoch() } } }
  Root { sequence: 0, sector_size, boot: 1, log: none, heartbeat }
}

pub fn Root.log_format(self) -> LogFormat {
  log = @log else panic("the root names no log")
  LogFormat { sector_size: @sector_size, versioning: log.versioning }
}

// A root has the magic, then a checksum of the rest, then the record, any setback, zeros, and a 1
// if its log always has versions. It takes the same room in a sector of any size, so that it's
// still recognized if that size is wrong.
const root_size = 512
const magic = "outlive1"
const record_offset = magic.size + 4
const versions_offset = root_size - 1

pub fn Root.encode(self) -> List<u8> {
  claim result.size == @sector_size

  var sector = concat([magic, [u8(0); 4], bytes.encode(self)])
  if @heartbeat.setback is some(setback) { bytes.encode_to(setback, edit sector) }
  if sector.size > versions_offset { panic("a root is smaller than any sector") }
  sector.grow_to(@sector_size, 0)
  if @log?.versioning is some(:always) { sector[versions_offset] = 1 }
  sector.store_le32(magic.size, crc.crc32c(0, sector[record_offset..root_size]))
  sector
}

pub fn Root.decode(sector: [u8]) -> Root? {
  if not sector.starts_with(magic) { return none }
  record = try sector.slice(record_offset, root_size)
  if sector.le32(magic.size) != crc.crc32c(0, record) { return none }
  var at = 0
  var root = try bytes.try_decode_at<Root>(record, edit at)
  root.heartbeat.setback = bytes.try_decode_at<Setback>(record, edit at)
  if edit root.log is some(log) and sector[versions_offset] == 1 { log.versioning = :always }
  root
}

// New disks and files hold zeros, and erased flash holds ones.
pub fn is_blank(sector: [u8]) -> Bool {
  sector.all(byte => byte == 0) or sector.all(byte => byte == 0xff)
}
