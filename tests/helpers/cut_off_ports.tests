// The ships and ports that the cases about cut-offs share.

import ../../engine/inventory { Container }
import ../../engine/samples { drop_off }
import ../../engine/scenario { Scenario, Ship, Time }
import ./small_ports { port_for, with_another_berth }

pub fn ship_a(unload: [Container], load: [Container]) -> Ship {
  Ship { name: "A", berth: 0, arrives: 0, max_cranes: 1, unload, load }
}

pub fn ship_b(unload: [Container], load: [Container]) -> Ship {
  Ship { ..ship_a(unload, load), name: "B", berth: 1 }
}

pub fn ship_c() -> Ship { Ship { ..ship_b([], []), name: "C", arrives: 6000 } }

pub fn closing(ship: Ship, cut_off: Time, next_ship: Size? = none) -> Ship {
  Ship { ..ship, cut_off, next_ship }
}

// A loads 1 from the yard and 2 from the road. Its cut-off is 1,000, and its next ship is C.
pub fn late_by_road(arrives: Time = 5000) -> Scenario {
  var port = port_for([closing(ship_a([], [1, 2]), 1000, 1), ship_c()])
  port.layout.blocks[0].stacks[0] = [1]
  port.gate_arrivals = [drop_off(2, arrives)]
  port
}

// A loads a container that's aboard B, which is behind it for the same berth.
pub fn behind_it() -> Scenario {
  with_another_berth(port_for([ship_a([], [1]), Ship { ..ship_b([1], []), berth: 0 }]))
}
