// The whole state of a run, as one plain value. Its parts build it, change it and ask about it.

part world_building, world_lemmas, world_queries, world_tasks

import ./inventory { Container, Inventory, Place }
import ./luck { Calendar, Downtime }
import ./scenario {
  Errand, GateArrival, Layout, Machine, Point, Scenario, Ship, drive_time, latest_time,
}
import ./setup { SetupError, Taker }

// One of the terminal's trucks, or a road truck.
pub type Truck = Place where it is :machine(_) | :road_truck(_)

pub type Task =
  | idle
  // A quay crane lifts a container off the ship, and holds it until an empty truck is there.
  | unloading(Container)
  | holding(Container)
  | loading(Container)
  // A yard crane.
  | storing(container: Container, stack: Size)
  | shifting(container: Container, stack: Size)
  | retrieving(container: Container, truck: Truck)
  // A truck. Each errand is a drive, and then a wait for a crane.
  | collecting(ship: Size)
  | loaded(Container)
  | delivering(container: Container, block: Size)
  | fetching(container: Container, block: Size, ship: Size)
  | bringing(container: Container, ship: Size)
  // A gate lane.
  | checking(call: Call, block: Size)

// Says whether this is the task of a truck that a ship is counting on.
pub fn Task.is_for_ship(self, ship: Size) -> Bool {
  self is :collecting(its) | :fetching(_, _, its) | :bringing(_, its) and its == ship
}

pub data Worker {
  machine: Machine,
  task: Task = :idle,
  // When its lift or drive ends. It's none while the machine stands still.
  due: Int? = none,
  // Where it stands, or is driving to.
  position: Point,
  // When its last lift or drive ended.
  stopped: Int,
  // The ship that a truck was last sent for.
  last_ship: Size? = none,
  asleep_until: Int = 0,
  // The world's count of changes when it was told to wait, if that was its last order.
  declined_at: Int? = none,
  calendar: Calendar,
  // The breakdown that it's in, or else its next one.
  downtime: Downtime?,
  is_down: Bool = false,
}

// The berth or block that a crane works at.
pub fn Worker.station(self) -> Size {
  match @machine.kind {
    :quay_crane(station, _) | :yard_crane(station, _) => station
    :truck(_, _) | :gate_lane(_) => panic("only a crane has a station")
  }
}

pub fn Worker.is_truck(self) -> Bool { @machine.kind is :truck(_, _) }

pub fn Worker.is_free(self) -> Bool { @task is :idle | :loaded(_) }

// A dispatcher may have plans for the end of any other wait, but not for this one's.
pub fn Worker.is_parked(self) -> Bool { @asleep_until == latest_time }

pub data Berth {
  ship: Size? = none,
  // Ships that are waiting for this berth, in the order they came.
  anchored: List<Size> = [],
  cranes: List<Size> = [],
  // Trucks that stand under the cranes, in the order they came.
  trucks: List<Size> = [],
}

// A truck that wants to drop off or pick up a container.
pub data Call { truck: Truck, errand: Errand, container: Container }

pub data Yard {
  cranes: List<Size> = [],
  // Trucks that stand at the block, and that no crane has started on.
  queue: List<Call> = [],
  // Trucks that were sent here, and that no crane has started on.
  trucks_sent: Size = 0,
  // Slots that are neither filled nor promised to a container on its way.
  room: Size,
}

// How far a ship has got.
pub data Voyage {
  plan: Ship,
  // The ship that was last in line for its berth when it came.
  ahead: Size? = none,
  berthed: Int? = none,
  departed: Int? = none,
  // Imports that no crane has started on.
  to_unload: List<Container>,
  // Imports that no truck has been sent for.
  uncollected: Size,
  // Exports in the yard that no truck has been sent for, in the order they became ready.
  to_fetch: Map<Container, Export>,
  // Exports that haven't been set on a stack yet, whether they've come or are still to come.
  to_reach_yard: Set<Container>,
  // Imports that aren't on a truck yet, and exports that aren't aboard.
  moves_left: Size,
  // Exports that haven't got to the gate or come off their ship, and so could be rolled. Each has
  // the ship that's bringing it, or none if it's by road.
  to_come: Map<Container, Size?>,
  last_landing: Landing? = none,
  // When an export last got to the gate.
  last_by_road: Int? = none,
  rolled_from: List<Rolled> = [],
  rolled_to: List<Container> = [],
}

// Says whether a ship has a container that's ready for a truck, and has none.
pub fn Voyage.needs_trucks(self) -> Bool { @uncollected > 0 or not @to_fetch.is_empty() }

// How many cranes could usefully work on a ship now.
pub fn Voyage.crane_spots(self) -> Int { min(@plan.max_cranes, @moves_left) }

// An export in the yard, as an empty truck is shown it. Looking up thousands of these for each
// truck is too slow, so they're kept up to date by `move_container`.
pub data Export { container: Container, block: Size, buried_under: Size }

// An export missed its ship's cut-off.
pub data Rolled {
  container: Container,
  // The ship that was bringing it, or none if it was coming by road.
  brought_by: Size?,
}

pub data CutOff { ship: Size, time: Int }

// A container came off a ship, and onto a truck.
pub data Landing { from: Size, time: Int }

// A road truck between the gate and a block.
pub data Drive { call: Call, block: Size, due: Int }

pub data Visit {
  plan: GateArrival,
  has_arrived: Bool = false,
  // When its container was lifted off or put on.
  served: Int? = none,
}

// A machine was out of action from `from` until just before `to`.
pub data Breakdown { machine: Size, from: Int, to: Int }

pub data World {
  layout: Layout,
  seed: u64,
  takers: Map<Container, Taker>,
  // Other modules have to go through `move_container` to change this.
  pub readonly inventory: Inventory,
  workers: List<Worker> = [],
  berths: List<Berth>,
  yards: List<Yard>,
  voyages: List<Voyage>,
  // Ships that haven't arrived, with the next one last.
  expected_ships: List<Size>,
  // Cut-offs that the clock hasn't dealt with, with the next one last.
  cut_offs: List<CutOff>,
  visits: List<Visit>,
  // Road trucks that haven't arrived, with the next one last.
  expected_visits: List<Size>,
  // Road trucks that wait for a lane. One that has come to pick up only joins once its container is
  // in the yard.
  gate_queue: List<Call> = [],
  drives: List<Drive> = [],
  breakdowns: List<Breakdown> = [],
  // Ships that have sailed, in that order.
  sailed: List<Size> = [],
  // Ships that were at their berths when their last export to come was landed, in that order.
  supplied: List<Size> = [],
  now: Int = 0,
  // Counts orders and events, so that a waiting machine is only asked again when there's news.
  changes: Int = 0,
}

// Says whether this is a crane of that block, with a container for that stack on its hook.
pub spec fn Worker.is_bound_for(self, block: Int, stack: Int) -> Bool {
  (@machine.kind is :yard_crane(its, _) and its == block)
    and (@task is :storing(_, target) | :shifting(_, target) and target == stack)
}

// What would be left of a stack's height once the cranes had set down what they hold.
pub spec fn World.spare_slots(self, block: Size, stack: Size) -> Int {
  plan = @layout.blocks.get(block) else return 0
  coming = @workers.count(worker => worker.is_bound_for(block, stack))
  plan.height - @inventory.contents(:stack(block, stack)).size - coming
}

// No stack is higher than its block allows, or is about to be. The other two parts are what it
// takes for `stack_room` to know of every crane that's bound for a stack.
pub spec fn World.stacks_fit(self) -> Bool {
  (every block: Size, stack: Size { @spare_slots(block, stack) >= 0 })
    and (every worker in @workers {
      if worker.task is :storing(_, _) | :shifting(_, _) {
        worker.machine.kind is :yard_crane(_, _)
      }
    })
    and (every id, worker in @workers {
      if worker.machine.kind is :yard_crane(block, _) {
        block < @yards.size and @yards[block].cranes.has(id)
      }
    })
}
