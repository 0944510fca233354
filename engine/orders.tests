import ./clock
import ./samples {
  drop_off, first_truck, gate_lane, machine, pick_up, quay_crane, ship, small_port, truck,
  yard_crane,
}
import ./scenario { Scenario }

fn opened(scenario: Scenario) -> World {
  var world = World.new(scenario)
  clock.advance(edit world, 0)
  world
}

// Lets every lift and drive that's under way finish.
fn settle(edit world: World) {
  while clock.next_event(world) is some(time) { clock.advance(edit world, time) }
}

test "an import goes from the ship to a truck to a stack" {
  var world = opened(small_port([ship([1], [])], [[7, 8, 9], []]))
  give(edit world, quay_crane, :unload(1))
  give(edit world, first_truck, :collect(0))
  settle(edit world)
  expect world.now == 60 and world.inventory.place_of(1) == :machine(first_truck)
  expect give(edit world, first_truck, :collect(0)) fails :truck_is_loaded
  expect give(edit world, first_truck, :deliver(1)) fails :no_such_block

  give(edit world, first_truck, :deliver(0))
  expect give(edit world, yard_crane, :store(1, 1)) fails :out_of_reach(:machine(first_truck))
  settle(edit world)
  expect give(edit world, yard_crane, :store(1, 0)) fails :stack_full
  expect give(edit world, yard_crane, :store(1, 2)) fails :no_such_stack

  give(edit world, yard_crane, :store(1, 1))
  settle(edit world)
  expect world.now == 200 and world.inventory.place_of(1) == :stack(0, 1)
}

test "orders that make no sense at the start are refused" {
  var world = opened(small_port([ship([1], []), ship([2], [], 500)], [[7]]))
  expect give(edit world, quay_crane, :collect(0)) fails :wrong_machine
  expect give(edit world, quay_crane, :wait_until(0)) fails :time_has_passed
  expect give(edit world, quay_crane, :wait_until(-1)) fails :time_has_passed
  expect give(edit world, quay_crane, :wait_until(1_000_000_001)) fails :past_latest_time
  expect give(edit world, quay_crane, :unload(3)) fails :no_such_container
  expect give(edit world, quay_crane, :unload(2)) fails :out_of_reach(:ship(1))
  expect give(edit world, quay_crane, :unload(7)) fails :out_of_reach(:stack(0, 0))
  expect give(edit world, first_truck, :collect(2)) fails :no_such_ship
  expect give(edit world, first_truck, :collect(1)) fails :ship_not_alongside
  expect give(edit world, first_truck, :deliver(0)) fails :truck_is_empty
}

test "a ship takes no more cranes than fit, and no more trucks than it has imports" {
  var world = opened(small_port([ship([1, 2], [])]))
  crane = world.add_machine(machine("second", :quay_crane(0, 60)))
  give(edit world, quay_crane, :unload(1))
  expect give(edit world, crane, :unload(2)) fails :no_spot_for_crane

  give(edit world, first_truck, :collect(0))
  second = world.add_machine(truck("b"))
  third = world.add_machine(truck("c"))
  give(edit world, second, :collect(0))
  expect give(edit world, third, :collect(0)) fails :nothing_to_collect
}

test "a block's last slot is promised to the first truck that's sent there" {
  var world = opened(small_port([ship([1, 2], [])], [[7, 8]]))
  second = world.add_machine(truck("b"))
  for (container, driver) in [(1, first_truck), (2, second)] {
    give(edit world, quay_crane, :unload(container))
    give(edit world, driver, :collect(0))
    settle(edit world)
  }

  give(edit world, first_truck, :deliver(0))
  expect give(edit world, second, :deliver(0)) fails :block_full
}

test "a buried export has to be dug out" {
  var world = opened(small_port([ship([], [1])], [[1, 2, 3], [], [7, 8, 9]]))
  expect give(edit world, yard_crane, :retrieve(1)) fails :buried(2)
  expect give(edit world, yard_crane, :shift(2, 1)) fails :buried(1)
  expect give(edit world, yard_crane, :shift(3, 0)) fails :same_stack
  expect give(edit world, yard_crane, :shift(3, 2)) fails :stack_full
  for container in [3, 2] {
    give(edit world, yard_crane, :shift(container, 1))
    settle(edit world)
  }

  expect give(edit world, yard_crane, :retrieve(1)) fails :no_truck_waiting
  give(edit world, first_truck, :fetch(1))
  settle(edit world)
  expect give(edit world, quay_crane, :load(1)) fails :out_of_reach(:stack(0, 0))
  give(edit world, yard_crane, :retrieve(1))
  settle(edit world)
  give(edit world, quay_crane, :load(1))
  settle(edit world)
  expect world.inventory.place_of(1) == :ship(0)
  expect world.voyages[0].departed == 2 * 40 + 100 + 40 + 100 + 60
}

test "a truck only fetches an export that's in the yard, for a ship that's in" {
  var world = opened(small_port([ship([], [1, 4]), ship([4], [2], 500)], [[1, 2, 3]]))
  second = world.add_machine(truck("b"))
  expect give(edit world, first_truck, :fetch(3)) fails :not_an_export
  expect give(edit world, first_truck, :fetch(2)) fails :ship_not_alongside
  expect give(edit world, first_truck, :fetch(4)) fails :out_of_reach(:ship(1))
  give(edit world, first_truck, :fetch(1))
  expect give(edit world, second, :fetch(1)) fails :already_has_truck
}

test "an export that's aboard isn't unloaded again" {
  var world = opened(small_port([ship([2], [1])], [[1]]))
  steps: List<(Size, Order)> = [
    (first_truck, :fetch(1)),
    (yard_crane, :retrieve(1)),
    (quay_crane, :load(1)),
  ]
  for (id, order) in steps {
    give(edit world, id, order)
    settle(edit world)
  }

  expect give(edit world, quay_crane, :unload(1)) fails :not_an_import
}

test "two yard cranes can't both take a stack's last slot" {
  var world = opened(small_port([], [[1], [2], [7, 8]]))
  second = world.add_machine(machine("second", :yard_crane(0, 40)))
  give(edit world, yard_crane, :shift(1, 2))
  expect give(edit world, second, :shift(2, 2)) fails :stack_full
  expect give(edit world, second, :shift(1, 1)) fails :out_of_reach(:machine(yard_crane))
}

test "the gate only admits a truck that's there, and whose errand can be done" {
  arrivals = [drop_off(1), pick_up(1), drop_off(2, 50), pick_up(9)]
  var world = opened(small_port([], [[7, 8, 9]], arrivals))
  expect give(edit world, gate_lane, :admit_drop_off(1, 0)) fails :block_full
  expect give(edit world, gate_lane, :admit_pick_up(1)) fails :not_at_gate
  expect give(edit world, gate_lane, :admit_drop_off(2, 0)) fails :not_at_gate
  expect give(edit world, first_truck, :fetch(9)) fails :not_an_export
  give(edit world, gate_lane, :admit_pick_up(9))
}
