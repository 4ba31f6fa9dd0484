test "any root fits in the smallest sector, and reads back" (root: Root) {
  small = Root { ..root, sector_size: 512 }
  expect Root.decode(small.encode()) == small
}

test "a root with any byte changed isn't read" (root: Root) {
  var sector = Root { ..root, sector_size: 512 }.encode()
  for at in 0..sector.size {
    sector[at] ^= 0x10
    expect Root.decode(sector) is none
    sector[at] ^= 0x10
  }
}
