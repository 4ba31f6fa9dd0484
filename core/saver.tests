import ../simulated_storage { SimulatedStorage }
import ../storage { Geometry, Storage }

with Storage = SimulatedStorage.new(Geometry { sector_size: 512, sectors: 800 })

test "however large a snapshot is, no step writes more than a slice of it" {
  var world = World<Int, Int>.new(1, Moment.epoch())
  for n in 0..1500 { _ = world.system.scheduler.spawn(world.memories.add(n)) }
  objects_per_slice = each(7, 256)
  var saver = Saver.start<Int, Int>(Journal.open(), Options { objects_per_slice }, none)
  var written = 0

  while saver.step(edit world, setback: none) is none {
    so_far = saver.attempt?.report.objects else 0
    expect so_far - written <= objects_per_slice
    written = so_far

    // Some objects are read out from copies, and the rest from the table.
    if world.system.scheduler.begin_turn() is some(turn) {
      world.system.scheduler.end_turn(turn.slot, :sleep)
    }
  }

  expect written == 3000
}
