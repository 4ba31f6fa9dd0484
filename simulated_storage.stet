// Storage in memory whose power can be cut, for demos and tests. It behaves as badly as the Storage
// port allows, and panics if it's used wrongly.

pub module

import random
import ./storage { Geometry, Storage }

type Operation { is_flush: Bool, polls_left: Size, will_fail: Bool }

pub type SimulatedStorage {
  geometry: Geometry,
  // What would survive a power cut. Edit it to simulate damage.
  pub medium: List<u8>,
  // How many polls each write or flush stays busy for.
  pub latency: Size = 0,
  // How many of the next writes are answered with `not_ready`.
  pub refusals: Size = 0,
  // The number of writes and flushes that have started so far.
  pub readonly operations: Int = 0,
  // The writes and flushes that are to fail, by their numbers. The first is 1.
  pub failing: Set<Int> = Set(),
  // The sectors that can't be read until they've been written again.
  pub unreadable: Set<Int> = Set(),
  unflushed: Map<Int, List<u8>> = Map(),
  operation: Operation? = none,
  rng: random.Rng,
}

// The seed decides what becomes of the sectors that weren't flushed.
pub fn SimulatedStorage.new(geometry: Geometry, seed: Int = 0) -> SimulatedStorage {
  medium = List.filled(geometry.sector_size * geometry.sectors, u8(0xff))
  SimulatedStorage { geometry, medium, rng: random.new(seed) }
}

pub fn SimulatedStorage.cut_power(edit self) {
  @operation = none
  for sector, bytes in replace(edit @unflushed, Map()) {
    match @rng.below(4) {
      0 => {}
      1 => @store(sector, bytes[..@rng.below(bytes.size)])
      2 => @store(sector, @rng.bytes(bytes.size))
      else => @store(sector, bytes)
    }
  }
}

fn SimulatedStorage.store(edit self, sector: Int, bytes: [u8]) {
  start = sector * @geometry.sector_size
  @medium[start..start + bytes.size].copy_from(bytes)
}

// Returns how many sectors a read or a write covers.
fn SimulatedStorage.check_access(self, sector: Int, size: Size) -> Int {
  count = size / @geometry.sector_size
  if @operation is not none { panic("the storage was used while it was busy") }
  if size % @geometry.sector_size != 0 { panic("the storage was given part of a sector") }
  if not 0 <= sector <= @geometry.sectors - count { panic("the storage has no such sector") }
  count
}

fn SimulatedStorage.start(edit self, is_flush: Bool) {
  if @operation is not none { panic("the storage was used while it was busy") }
  @operations += 1
  @operation = Operation { is_flush, polls_left: @latency, will_fail: @failing.has(@operations) }
}

pub SimulatedStorage is Storage {
  fn geometry(self) -> Geometry { @geometry }

  fn read(edit self, sector: Int, edit into: [u8]) -> Storage.read {
    size = @geometry.sector_size
    count = @check_access(sector, into.size)
    if @unreadable.any(bad => sector <= bad < sector + count) { return :failed }
    into.copy_from(@medium[sector * size..(sector + count) * size])
    for written, bytes in @unflushed {
      index = written - sector
      if 0 <= index < count { into[index * size..(index + 1) * size].copy_from(bytes) }
    }

    :done
  }

  fn write(edit self, sector: Int, bytes: [u8]) -> Storage.write {
    size = @geometry.sector_size
    count = @check_access(sector, bytes.size)
    if @refusals > 0 {
      @refusals -= 1
      return :not_ready
    }

    for index in 0..count {
      @unflushed[sector + index] = copy bytes[index * size..(index + 1) * size]
      _ = @unreadable.swap_remove(sector + index)
    }

    @start(is_flush: false)
    :started
  }

  fn flush(edit self) -> Storage.flush {
    @start(is_flush: true)
    :started
  }

  fn poll(edit self) -> Storage.poll {
    edit operation = @operation else panic("the storage was polled while it was idle")
    if operation.polls_left > 0 {
      operation.polls_left -= 1
      return :busy
    }

    // A failure does the same to what wasn't flushed as a power cut would.
    if operation.will_fail {
      @cut_power()
      return :failed
    }

    if operation.is_flush {
      for sector, bytes in replace(edit @unflushed, Map()) { @store(sector, bytes) }
    }

    @operation = none
    :done
  }
}
