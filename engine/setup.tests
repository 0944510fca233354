import ./samples { drop_off, machine, pick_up, ship, small_port, truck }

fn takers_of(scenario: Scenario) -> Map<Container, Taker> {
  find_takers(scenario, starting_inventory(scenario))
}

test "each container starts where the scenario says, and knows its taker" {
  scenario = small_port([ship([1], [2])], [[3], []], [drop_off(2), pick_up(1)])
  inventory = starting_inventory(scenario)
  expect inventory.place_of(1) == :ship(0)
  expect inventory.place_of(2) == :road_truck(0)
  expect inventory.place_of(3) == :stack(0, 0)

  takers = takers_of(scenario)
  expect takers.get(1) == :road_truck(1) and takers.get(2) == :ship(0) and not takers.has(3)
}

expect takers_of(small_port([], [[1, 2, 3, 4]])) fails :stack_too_high(0, 0)
expect takers_of(small_port([ship([1], [])], [[1]])) fails :starts_in_two_places(1)
expect takers_of(small_port([ship([1], [])], [[]], [drop_off(1)])) fails :starts_in_two_places(1)
expect takers_of(small_port([ship([], [1])], [[1]], [pick_up(1)])) fails :leaves_twice(1)
expect takers_of(small_port([ship([], [7])])) fails :never_arrives(7)

test "a machine needs a place to stand and a name of its own" {
  port = small_port([])
  expect check_machine(truck("truck"), port.layout, port.machines) fails :name_taken("truck")
  expect check_machine(machine("a", :quay_crane(1, 9)), port.layout, []) fails :no_such_berth(
    "a",
    1,
  )
  expect check_machine(machine("a", :yard_crane(1, 9)), port.layout, []) fails :no_such_block(
    "a",
    1,
  )
}

test "outages may touch, but not overlap" {
  layout = small_port([]).layout
  first = Outage { starts: 10, lasts: 5 }
  check_machine(
    Machine { ..truck("a"), breakdowns: :scheduled([first, Outage { starts: 15, lasts: 1 }]) },
    layout,
    [],
  )
  overlapping = Machine {
    ..truck("a"),
    breakdowns: :scheduled([first, Outage { starts: 14, lasts: 1 }]),
  }

  expect check_machine(overlapping, layout, []) fails :outages_out_of_order("a")
}
