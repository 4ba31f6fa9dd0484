test "any root fits in the smallest sector, and reads back" (root: Root) {
  small = Root { ..root, sector_size: 512 }
  expect Root.decode(small.encode()) == small
}

test "a root with any byte changed isn't read" (root: Root) {
  var sector = Root { ..root, sector_size: 512 }.encode()
  for at in 0..sector.size {
    sector[at] ^= 0x10
    expect Root.decode(sector) is none
    sector[at] ^= 0x10
  }
}

test "a setback leaves the record as earlier releases read it" (root: Root, setback: Setback) {
  var changed = Root { ..root, sector_size: 512 }
  changed.heartbeat.setback = none
  record = bytes.encode(changed)
  changed.heartbeat.setback = setback
  expect changed.encode()[record_offset..].starts_with(record)
  expect Root.decode(changed.encode()) == changed
}

test "so does the mark that a log has versions" (root: Root, log: Log) {
  plain = Root { ..root, sector_size: 512, log: Log { ..log, has_versions: false } }
  marked = Root { ..plain, log: Log { ..log, has_versions: true } }
  expect marked.encode()[record_offset..versions_offset]
    == plain.encode()[record_offset..versions_offset]
  expect Root.decode(marked.encode()) == marked and Root.decode(plain.encode()) == plain
}

// Times are in seconds since 1970.
fn setback_at(wall: Int, from: Int?, now: Int) -> Int? {
  heartbeat = Heartbeat {
    totals: Totals { time: Timeline { wall: Moment.from_seconds(wall) } },
    setback: from.map(seconds => Setback { from: Moment.from_seconds(seconds) }),
  }

  heartbeat.setback_at(Moment.from_seconds(now))?.from.seconds()
}

test setback_at {
  600, none, 600 => none
  600, none, 599 => 600
  20, 600, 0     => 600
  20, 600, 30    => 600
  20, 600, 600   => none
  700, 600, 650  => 700
}
