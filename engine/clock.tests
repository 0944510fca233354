import ./samples { first_truck, quay, quay_crane, ship, small_port }

test "ships take a berth in the order they come, and one with nothing to do sails at once" {
  var world = World.new(small_port([ship([1], [], 50), ship([], [], 20), ship([2], [], 50)]))
  expect next_event(world) == 20
  advance(edit world, 20)
  expect world.voyages[1].departed == 20 and next_event(world) == 50
  advance(edit world, 50)
  expect world.berths[0].ship == 0 and world.berths[0].anchored == [2]
  expect next_event(world) is none
}

test "a crane holds its container until a truck comes" {
  var world = World.new(small_port([ship([1], [])]))
  advance(edit world, 0)
  world.move_container(1, :machine(quay_crane))
  world.start(quay_crane, :unloading(1))
  advance(edit world, 60)
  expect world.workers[quay_crane].task == :holding(1) and world.voyages[0].departed is none

  world.drive(first_truck, :collecting(0), quay)
  advance(edit world, 60)
  expect world.inventory.place_of(1) == :machine(first_truck) and world.voyages[0].departed == 60
}
