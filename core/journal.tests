import ../simulated_storage { SimulatedStorage }
import ./timeline { Timeline }
import ./totals { Totals }

const geometry = Geometry { sector_size: 512, sectors: 12 }
const heartbeat = Heartbeat { totals: Totals { time: Timeline { wall: Moment.epoch() } } }

fn boot() -> Journal {
  var journal = Journal.open()
  journal.record_boot()
  journal
}

fn sector_of(byte: u8) -> List<u8> { List.filled(512, byte) }

// Saves a snapshot of two sectors, or stops after starting `limit` writes and flushes.
fn Journal.save(edit self, is_full: Bool, byte: u8, limit: Int = 99) {
  @begin_draft(is_full)
  for started in 0..limit {
    if not @poll() { continue }
    match started {
      0 | 1 => _ = @write_draft(sector_of(byte))
      2 => @finish_draft()
      else => if @needs_root() { _ = @write_root(heartbeat) } else { return }
    }
  }
}

fn flash_with_snapshot(seed: Int = 0) -> SimulatedStorage {
  var flash = SimulatedStorage.new(geometry, seed)
  with Storage = edit flash {
    var journal = boot()
    journal.save(is_full: true, 1)
  }

  flash
}

test "wherever the power is cut, the log is whole, and it's the new one once a root is flushed" {
  is_full = each(true, false)
  limit = each(0..8)
  var flash = flash_with_snapshot(seed: each(0..8))
  with Storage = edit flash {
    var journal = boot()
    journal.save(is_full, 2, limit)
  }

  flash.cut_power()
  log = with Storage = edit flash { boot().read_log() }
  before = sector_of(1) + sector_of(1)
  after = (if is_full { [] } else { before }) + sector_of(2) + sector_of(2)

  // The fourth operation writes the first root, and the sixth starts once that has been flushed.
  if limit < 4 { expect log == before }
  if limit > 5 { expect log == after }
  expect log == before or log == after
}

test "a restart with a root unflushed, and then a power cut as it boots, leaves a good root" {
  var flash = flash_with_snapshot(seed: each(0..16))
  with Storage = edit flash {
    var journal = boot()
    journal.save(is_full: true, 2, limit: 4)
    expect Storage.poll() is :done
  }

  flash.failing.add(flash.operations + each(1..=4))
  with Storage = edit flash {
    expect boot() fails :storage_failed
    log = boot().read_log()
    expect log == sector_of(1) + sector_of(1) or log == sector_of(2) + sector_of(2)
  }
}

test "no two boots have the same number, even if one root goes bad" {
  var flash = SimulatedStorage.new(geometry)
  for number in 1..=4 {
    expect (with Storage = edit flash { boot().root.boot }) == number
    flash.medium[each(0, 512) + 20] ^= 1
  }
}

test "one bad root loses nothing" {
  var flash = flash_with_snapshot()
  flash.medium[each(0, 512) + 20] ^= 1
  with Storage = edit flash { expect boot().read_log() == sector_of(1) + sector_of(1) }
}

test "a damaged log is refused" {
  var flash = flash_with_snapshot()
  flash.medium[3 * 512 + 7] ^= 1
  with Storage = edit flash { expect Journal.open().read_log() fails :damaged }
}

test "storage with no good root isn't used until it has been erased" {
  var flash = flash_with_snapshot()
  for at in [20, 512 + 20] { flash.medium[at] ^= 1 }
  with Storage = edit flash {
    expect boot() fails :not_recognized
    erase()
    expect boot().read_log() is none
  }
}

test "an erase that fails leaves the log whole, or else forgotten" {
  var flash = flash_with_snapshot(seed: each(0..8))
  flash.failing.add(flash.operations + each(1..=5))
  with Storage = edit flash {
    expect erase() fails :storage_failed
    log = boot().read_log()
    expect log is none or log == sector_of(1) + sector_of(1)
  }
}

test "a first boot that fails can be tried again" {
  var flash = SimulatedStorage.new(geometry, seed: each(0..8))
  flash.failing.add(each(1..=5))
  with Storage = edit flash {
    expect boot() fails :storage_failed
    expect boot().read_log() is none
  }
}

test "a first boot can be tried again even if it left its root unreadable" {
  var flash = SimulatedStorage.new(geometry)
  flash.unreadable.add(1)
  with Storage = edit flash { expect boot().read_log() is none }
}

test "a draft that outgrows its half is refused" {
  var flash = flash_with_snapshot()
  with Storage = edit flash {
    var journal = boot()
    journal.save(is_full: false, 2)
    expect journal.save(is_full: false, 3) fails :no_room
    expect boot().read_log()?.size == 4 * 512
  }
}

test "storage of the wrong shape is refused" {
  (sector_size, sectors, error) = each(
    (512, 3, BootError.too_small),
    (1024, 6, BootError.wrong_geometry),
    (512, 8, BootError.wrong_geometry),
  )

  var original = flash_with_snapshot()
  with Storage = edit original {
    var journal = boot()
    journal.save(is_full: true, 2)
  }

  var flash = SimulatedStorage.new(Geometry { sector_size, sectors })
  flash.medium = original.medium[..sector_size * sectors]
  with Storage = edit flash {
    _ = boot() catch found {
      expect found == error
      return
    }
  }

  panic("it booted")
}
