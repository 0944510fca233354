// Builds ports whose times can be worked out by hand, from the small port in engine/samples.tests.

import ../../engine/inventory { Container }
import ../../engine/samples { machine, quay, ship, small_port, truck }
import ../../engine/scenario { Scenario, Ship, Time }

pub fn ship_at(berth: Size, unload: [Container], load: [Container], arrives: Time = 0) -> Ship {
  Ship { ..ship(unload, load, arrives), berth }
}

// A small port with as many berths as its ships use, all at one spot and each with a crane.
pub fn port_for(ships: [Ship], trucks: Size = 2) -> Scenario {
  var port = small_port(ships, [[], [], [], []])
  for _ in 0..(ships.map(each => each.berth).max() else 0) { port = with_another_berth(port) }
  with_trucks(port, trucks)
}

// The same with the gate at that spot too, and room in the yard for a thousand containers.
pub fn roomy_port(ships: [Ship], trucks: Size) -> Scenario {
  var port = port_for(ships, trucks)
  port.layout.gate = quay
  port.layout.blocks[0].height = 5
  port.layout.blocks[0].stacks.grow_to(200, [])
  port
}

// Adds a berth at the same spot as the first, with a crane of its own.
pub fn with_another_berth(take port: Scenario) -> Scenario {
  berth = port.layout.berths.size
  port.layout.berths.push(quay)
  port.machines.push(machine("quay {berth}", :quay_crane(berth, 60)))
  port
}

// Adds trucks until there are this many.
pub fn with_trucks(take scenario: Scenario, count: Size) -> Scenario {
  for number in 2..=count { scenario.machines.push(truck("truck {number}")) }
  scenario
}

pub fn named(port: Scenario, name: Str) -> Size {
  port.machines.find_where(each => each.name == name) else panic("the port has that machine")
}
