// Small terminals whose times can be worked out by hand. Every drive between a berth, a block and
// the gate takes 100 seconds.

import ./inventory { Container }
import ./scenario {
  Block, GateArrival, Kind, Layout, Machine, Outage, Point, Scenario, Ship, Span, Time,
}

pub const quay = Point { x: 0, y: 0 }
pub const yard = Point { x: 0, y: 500 }

pub fn machine(name: Str, kind: Kind) -> Machine {
  Machine { name, kind, breakdowns: :scheduled([]) }
}

pub fn truck(name: Str) -> Machine { machine(name, :truck(18, quay)) }

pub fn ship(unload: [Container], load: [Container], arrives: Time = 0) -> Ship {
  Ship { name: "Ada", berth: 0, arrives, max_cranes: 1, unload, load }
}

pub fn drop_off(container: Container, arrives: Time = 0) -> GateArrival {
  GateArrival { arrives, errand: :drop_off, container }
}

pub fn pick_up(container: Container, arrives: Time = 0) -> GateArrival {
  GateArrival { arrives, errand: :pick_up, container }
}

// The machines of a small port, by position.
pub const quay_crane = 0
pub const yard_crane = 1
pub const first_truck = 2
pub const gate_lane = 3

// Has one berth, one block with stacks three high, and one machine of each kind.
pub fn small_port(
  ships: [Ship],
  stacks: [List<Container>] = [[], []],
  gate_arrivals: [GateArrival] = [],
) -> Scenario {
  Scenario {
    layout: Layout {
      berths: [quay],
      blocks: [Block { position: yard, height: 3, stacks }],
      gate: Point { x: 0, y: 1000 },
      road_speed: 18,
    },
    machines: [
      machine("quay", :quay_crane(0, 60)),
      machine("yard", :yard_crane(0, 40)),
      truck("truck"),
      machine("lane", :gate_lane(30)),
    ],
    ships,
    gate_arrivals,
    seed: 0,
  }
}

// Takes one machine out of action for a while.
pub fn with_outage(take scenario: Scenario, id: Size, starts: Time, lasts: Span) -> Scenario {
  scenario.machines[id].breakdowns = :scheduled([Outage { starts, lasts }])
  scenario
}
