// A ship sails without the exports that miss its cut-off. Each case is worked out by hand.

import ../engine/inventory { Container }
import ../engine/samples { drop_off, machine, quay, small_port }
import ../engine/scenario { Scenario, Ship, Time }
import ../terminal { Run }
import ./blame { with_trucks }

fn ship_a(unload: [Container], load: [Container]) -> Ship {
  Ship { name: "A", berth: 0, arrives: 0, max_cranes: 1, unload, load }
}

fn ship_b(unload: [Container], load: [Container]) -> Ship {
  Ship { ..ship_a(unload, load), name: "B", berth: 1 }
}

fn ship_c() -> Ship { Ship { ..ship_b([], []), name: "C", arrives: 6000 } }

fn closing(ship: Ship, cut_off: Time, next_ship: Size? = none) -> Ship {
  Ship { ..ship, cut_off, next_ship }
}

fn two_berths(ships: [Ship]) -> Scenario {
  var port = small_port(ships, [[], [], [], []])
  port.layout.blocks[0].height = 5
  port.layout.berths.push(quay)
  port.machines.push(machine("quay 1", :quay_crane(1, 60)))
  with_trucks(port, 2)
}

// A loads 1 from the yard and 2 from the road. Its cut-off is 1,000, and its next ship is C.
fn late_by_road(arrives: Time = 5000) -> Scenario {
  var port = two_berths([closing(ship_a([], [1, 2]), 1000, 1), ship_c()])
  port.layout.blocks[0].stacks[0] = [1]
  port.gate_arrivals = [drop_off(2, arrives)]
  port
}

fn refusal(port: Scenario) -> Text? {
  _ = Run.new(port) catch reason { return "{reason}" }
  none
}

test "a next ship has to arrive after the cut-off" {
  var port = late_by_road()
  port.ships[0].cut_off = 6000
  expect refusal(port) == "the cut-off of A isn't before its next ship arrives"
  port.ships[0].cut_off = 5999
  expect refusal(port) is none
}

test "a next ship's own cut-off has to be later" {
  var port = late_by_road()
  port.ships[1].cut_off = 1000
  expect refusal(port) == "the cut-off of A isn't before its next ship's cut-off"
  port.ships[1].cut_off = 1001
  expect refusal(port) is none
}

test "a next ship has to be in the scenario" {
  var port = late_by_road()
  port.ships[0].next_ship = 2
  expect refusal(port) == "A rolls to ship 2, which isn't in the scenario"
}

test "a next ship takes a cut-off" {
  var port = late_by_road()
  port.ships[0].cut_off = none
  expect refusal(port) == "A has a next ship, but no cut-off"
}

test "a ship can't be its own next ship" {
  var port = late_by_road()
  port.ships[1] = closing(ship_c(), 2000, 1)
  expect refusal(port) == "C is its own next ship"
}
