// Makes the journal's calls to the Storage, and notes for proofs what a power cut could then leave.
// The notes take no room or time in a build.
//
// The notes follow the rules in storage.stet, and every proof about outages assumes them.

import ../storage { Sectors, Storage }
import ./layout { Extent, root_copies }
import ./root { Root }

// Only a steady sector is sure to keep its contents. One is spoiled if the storage failed before
// it was flushed, and stays so until it's written again.
pub spec type Condition = steady | unflushed | spoiled

pub spec type Operation = idle | writing | flushing

// A copy of the root has the one that was last flushed there or found there at boot, unless others
// have been `tried` since. Then it may have any of them, or be garbled.
pub spec data RootSector { settled: Root?, tried: List<Root> = [] }

pub type Disk {
  pub readonly operation: ProofOnly<Operation>,
  pub readonly sectors: ProofOnly<List<Condition>>,
  pub readonly roots: ProofOnly<List<RootSector>>,
}
  claim @roots.size == root_copies and @sectors.size >= root_copies

pub spec fn RootSector.may_hold(self, root: Root) -> Bool { @settled == root or @tried.has(root) }

// Whether a boot after a power cut could find this root.
pub spec fn Disk.may_hold(self, root: Root) -> Bool {
  @roots[0].may_hold(root) or @roots[1].may_hold(root)
}

pub spec fn Disk.is_steady(self, extent: Extent) -> Bool {
  every sector in extent.start..min(extent.end, @sectors.size) { @sectors[sector] is :steady }
}

// The storage has just been flushed, and these roots were read from it.
pub fn Disk.found(sectors: Sectors, first: Root?, second: Root?) -> Disk {
  require sectors >= root_copies

  Disk {
    operation: proof_only(:idle),
    sectors: proof_only(range_list(0, sectors).map(_ => Condition.steady)),
    roots: proof_only([RootSector { settled: first }, RootSector { settled: second }]),
  }
}

pub fn Disk.write_root(edit self, spare: Int, root: Root) -> Storage.write {
  require 0 <= spare < root_copies
  claim (result is :started) == (Storage.write returned :started)
  claim before Storage.write(sector, bytes) { sector == spare and bytes == root.encode() }

  status = Storage.write(spare, root.encode())
  if status is :not_ready { return status }
  spec copy_before = @roots[spare]
  @roots = proof_only(
    @roots.with_item_at(spare, RootSector { ..copy_before, tried: copy_before.tried + [root] })
  )
  @start_write(spare, 1, status is :started)
  status
}

pub fn Disk.write_log(edit self, first: Int, bytes: [u8], sector_size: Int) -> Storage.write {
  require first >= root_copies, sector_size > 0, bytes.size % sector_size == 0
  claim (result is :started) == (Storage.write returned :started)
  claim before Storage.write(sector, written) { sector == first and written == bytes }

  status = Storage.write(first, bytes)
  if status is :not_ready { return status }
  @start_write(first, bytes.size / sector_size, status is :started)
  status
}

fn Disk.start_write(edit self, first: Int, count: Int, has_started: Bool) {
  @sectors = proof_only(
    range_list(0, @sectors.size).map(sector => {
      if first <= sector < first + count { Condition.unflushed } else { @sectors[sector] }
    })
  )

  _ = @start(proof_only(:writing), has_started)
}

// Returns whether the flush has started.
pub fn Disk.flush(edit self) -> Bool {
  claim result == (Storage.flush returned :started)

  @start(proof_only(:flushing), Storage.flush() is :started)
}

fn Disk.start(edit self, operation: ProofOnly<Operation>, has_started: Bool) -> Bool {
  if has_started { @operation = operation } else { @note_failure() }
  has_started
}

pub fn Disk.poll(edit self) -> Storage.poll {
  claim (result is :done) == (Storage.poll returned :done)

  status = Storage.poll()
  match status {
    :busy => {}
    :failed => @note_failure()
    :done => @note_success()
  }

  status
}

fn Disk.note_failure(edit self) {
  @sectors =
    proof_only(@sectors.map(condition => if condition is :steady { condition } else { :spoiled }))
  @operation = proof_only(:idle)
}

fn Disk.note_success(edit self) {
  spec is_flush = @operation is :flushing
  @roots = proof_only(if is_flush { [@flushed_root(0), @flushed_root(1)] } else { @roots })
  @sectors = proof_only(
    @sectors.map(condition => {
      if is_flush and condition is :unflushed { Condition.steady } else { condition }
    })
  )

  @operation = proof_only(:idle)
}

spec fn Disk.flushed_root(self, index: Int) -> RootSector {
  require 0 <= index < root_copies

  if @sectors[index] is :unflushed and @roots[index].tried.last() is some(latest) {
    RootSector { settled: latest }
  } else {
    @roots[index]
  }
}
