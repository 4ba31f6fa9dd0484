test "any root fits in the smallest sector, and reads back" (root: Root) {
  small = Root { ..root, sector_size: 512 }
  expect Root.decode(small.encode()) == small
}

test "a root with any byte changed isn't read" (root: Root) {
  var sector = Root { ..root, sector_size: 512 }.encode()
  for at in 0..sector.size {
    sector[at] ^= 0x10
    expect Root.decode(sector) is none
    sector[at] ^= 0x10
  }
}

test "a setback leaves the record as earlier releases read it" (root: Root, setback: Setback) {
  var changed = Root { ..root, sector_size: 512 }
  changed.heartbeat.setback = none
  record = bytes.encode(changed)
  changed.heartbeat.setback = setback
  expect changed.encode()[record_offset..].starts_with(record)
  expect Root.decode(changed.encode()) == changed
}

test "a log's versioning leaves the record as earlier releases read it" (root: Root, log: Log) {
  plain = Root { ..root, sector_size: 512, log: Log { ..log, versioning: :if_is_saved } }
  marked = Root { ..plain, log: Log { ..log, versioning: :always } }
  expect marked.encode()[record_offset..versions_offset]
    == plain.encode()[record_offset..versions_offset]
  expect Root.decode(marked.encode()) == marked and Root.decode(plain.encode()) == plain
}
