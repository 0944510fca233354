// The whole state of a run, as one plain value.

part world_lemmas

import ./inventory { Container, Inventory, Place }
import ./luck { Calendar, Downtime }
import ./scenario {
  Errand, GateArrival, Layout, Machine, Point, Scenario, Ship, drive_time, latest_time,
}
import ./setup { SetupError, Taker }

// One of the terminal's trucks, or a road truck.
pub type Truck = Place where it is :machine(_) | :road_truck(_)

pub type Task =
  | idle
  // A quay crane lifts a container off the ship, and holds it until an empty truck is there.
  | unloading(Container)
  | holding(Container)
  | loading(Container)
  // A yard crane.
  | storing(container: Container, stack: Size)
  | shifting(container: Container, stack: Size)
  | retrieving(container: Container, truck: Truck)
  // A truck. Each errand is a drive, and then a wait for a crane.
  | collecting(ship: Size)
  | loaded(Container)
  | delivering(container: Container, block: Size)
  | fetching(container: Container, block: Size, ship: Size)
  | bringing(container: Container, ship: Size)
  // A gate lane.
  | checking(call: Call, block: Size)

// Says whether this is the task of a truck that a ship is counting on.
pub fn Task.is_for_ship(self, ship: Size) -> Bool {
  self is :collecting(its) | :fetching(_, _, its) | :bringing(_, its) and its == ship
}

pub data Worker {
  machine: Machine,
  task: Task = :idle,
  // When its lift or drive ends. It's none while the machine stands still.
  due: Int? = none,
  // Where it stands, or is driving to.
  position: Point,
  // When its last lift or drive ended.
  stopped: Int,
  // The ship that a truck was last sent for.
  last_ship: Size? = none,
  asleep_until: Int = 0,
  // The world's count of changes when it was told to wait, if that was its last order.
  declined_at: Int? = none,
  calendar: Calendar,
  // The breakdown that it's in, or else its next one.
  downtime: Downtime?,
  is_down: Bool = false,
}

pub data Berth {
  ship: Size? = none,
  // Ships that are waiting for this berth, in the order they came.
  anchored: List<Size> = [],
  cranes: List<Size> = [],
  // Trucks that stand under the cranes, in the order they came.
  trucks: List<Size> = [],
}

// A truck that wants to drop off or pick up a container.
pub data Call { truck: Truck, errand: Errand, container: Container }

pub data Yard {
  cranes: List<Size> = [],
  // Trucks that stand at the block, and that no crane has started on.
  queue: List<Call> = [],
  // Trucks that were sent here, and that no crane has started on.
  trucks_sent: Size = 0,
  // Slots that are neither filled nor promised to a container on its way.
  room: Size,
}

// How far a ship has got.
pub data Voyage {
  plan: Ship,
  // The ship that was last in line for its berth when it came.
  ahead: Size? = none,
  berthed: Int? = none,
  departed: Int? = none,
  // Imports that no crane has started on.
  to_unload: List<Container>,
  // Imports that no truck has been sent for.
  uncollected: Size,
  // Exports in the yard that no truck has been sent for, in the order they became ready.
  to_fetch: Map<Container, Export>,
  // Exports that haven't reached the yard.
  missing: Set<Container>,
  // Imports that aren't on a truck yet, and exports that aren't aboard.
  moves_left: Size,
  // Exports that haven't come, each with the ship that's bringing it, or none if it's by road.
  to_come: Map<Container, Size?>,
  last_landing: Landing? = none,
  // When an export last got to the gate.
  last_by_road: Int? = none,
  rolled_from: List<Rolled> = [],
  rolled_to: List<Container> = [],
}

// An export in the yard, as an empty truck is shown it. Looking up thousands of these for each
// truck is too slow, so they're kept up to date by `recount_buried`.
pub data Export { container: Container, block: Size, buried_under: Size }

// An export missed its ship's cut-off.
pub data Rolled {
  container: Container,
  // The ship that was bringing it, or none if it was coming by road.
  brought_by: Size?,
}

pub data CutOff { ship: Size, time: Int }

// A container came off a ship, and onto a truck.
pub data Landing { from: Size, time: Int }

// A road truck between the gate and a block.
pub data Drive { call: Call, block: Size, due: Int }

pub data Visit {
  plan: GateArrival,
  has_arrived: Bool = false,
  // When its container was lifted off or put on.
  served: Int? = none,
}

// A machine was out of action from `from` until just before `to`.
pub data Breakdown { machine: Size, from: Int, to: Int }

pub data World {
  layout: Layout,
  seed: u64,
  takers: Map<Container, Taker>,
  inventory: Inventory,
  workers: List<Worker> = [],
  berths: List<Berth>,
  yards: List<Yard>,
  voyages: List<Voyage>,
  // Ships that haven't arrived, with the next one last.
  expected_ships: List<Size>,
  // Cut-offs that the clock hasn't dealt with, with the next one last.
  cut_offs: List<CutOff>,
  visits: List<Visit>,
  // Road trucks that haven't arrived, with the next one last.
  expected_visits: List<Size>,
  // Road trucks that wait for a lane. One that has come to pick up only joins once its container is
  // in the yard.
  gate_queue: List<Call> = [],
  drives: List<Drive> = [],
  breakdowns: List<Breakdown> = [],
  // Ships that have sailed, in that order.
  sailed: List<Size> = [],
  // Ships that were at their berths when their last export to come was landed, in that order.
  supplied: List<Size> = [],
  now: Int = 0,
  // Counts orders and events, so that a waiting machine is only asked again when there's news.
  changes: Int = 0,
}

// Says whether this is a crane of that block, with a container for that stack on its hook.
pub spec fn Worker.is_bound_for(self, block: Int, stack: Int) -> Bool {
  (@machine.kind is :yard_crane(its, _) and its == block)
    and (@task is :storing(_, target) | :shifting(_, target) and target == stack)
}

// What would be left of a stack's height once the cranes had set down what they hold.
pub spec fn World.spare_slots(self, block: Size, stack: Size) -> Int {
  plan = @layout.blocks.get(block) else return 0
  coming = @workers.count(worker => worker.is_bound_for(block, stack))
  plan.height - @inventory.contents(:stack(block, stack)).size - coming
}

// No stack is higher than its block allows, or is about to be. The other two parts are what it
// takes for `stack_room` to know of every crane that's bound for a stack.
pub spec fn World.stacks_fit(self) -> Bool {
  (every block: Size, stack: Size { @spare_slots(block, stack) >= 0 })
    and (every worker in @workers {
      if worker.task is :storing(_, _) | :shifting(_, _) {
        worker.machine.kind is :yard_crane(_, _)
      }
    })
    and (every id, worker in @workers {
      if worker.machine.kind is :yard_crane(block, _) {
        block < @yards.size and @yards[block].cranes.has(id)
      }
    })
}

pub fn World.new(scenario: Scenario) -> World fails SetupError {
  claim if succeeds { result.stacks_fit() and result.layout == scenario.layout }
  claim if succeeds {
    every ship in 0..scenario.ships.size { setup.rolls_forward(scenario.ships, ship) }
  }

  layout = scenario.layout
  for ship, plan in scenario.ships {
    setup.check_berth(plan.name, plan.berth, layout)
    setup.check_next_ship(scenario.ships, ship)
  }

  inventory = setup.starting_inventory(scenario)
  var world = World {
    layout,
    seed: scenario.seed,
    takers: setup.find_takers(scenario, inventory),
    inventory,
    berths: layout.berths.map(_ => Berth {}),
    yards: layout.blocks.map(block => Yard {
      room: block.height * block.stacks.size - block.stacks.sum(stack => stack.size),
    }),
    voyages: scenario.ships.map(plan => Voyage {
      plan,
      to_unload: plan.unload,
      uncollected: plan.unload.size,
      to_fetch: Map.of_pairs(plan.load.filter_map(each => ready_to_fetch(inventory, each))),
      missing: Set.of(plan.load.filter(each => inventory.place_of(each) is not :stack(_, _))),
      moves_left: plan.unload.size + plan.load.size,
      to_come: Map.of_pairs(plan.load.filter_map(each => still_to_come(inventory, each))),
    }),
    expected_ships: latest_first(scenario.ships.map(ship => ship.arrives)),
    cut_offs: cut_offs_of(scenario.ships),
    visits: scenario.gate_arrivals.map(plan => Visit { plan }),
    expected_visits: latest_first(scenario.gate_arrivals.map(arrival => arrival.arrives)),
  }

  for machine in scenario.machines { _ = world.add_machine(machine) }
  world
}

fn ready_to_fetch(inventory: Inventory, container: Container) -> (Container, Export)? {
  :stack(block, _) = inventory.place_of(container) else return none
  (container, Export { container, block, buried_under: inventory.buried_under(container) })
}

fn still_to_come(inventory: Inventory, container: Container) -> (Container, Size?)? {
  match try inventory.place_of(container) {
    :ship(from) => (container, from)
    :road_truck(_) => (container, none)
    :stack(_, _) | :machine(_) => none
  }
}

fn cut_offs_of(ships: [Ship]) -> List<CutOff> {
  var cut_offs = List<CutOff>()
  for ship, plan in ships {
    if plan.cut_off is some(time) { cut_offs.push(CutOff { ship, time }) }
  }

  cut_offs.sorted_by(each => -each.time)
}

// Returns positions in `times`. Of equal times, the one that's listed first is popped first.
fn latest_first(times: [scenario.Time]) -> List<Size> {
  List.filled_by(times.size, at => Size(at)).sorted_by(at => times[at]).reversed()
}

pub fn World.can_add(self, machine: Machine) -> Bool {
  @check_machine(machine) catch _ { return false }
  true
}

fn World.check_machine(self, machine: Machine) fails SetupError {
  setup.check_machine(machine, @layout, @workers.map(worker => worker.machine))
}

pub fn World.add_machine(edit self, machine: Machine) -> Size fails SetupError {
  claim if (old self).stacks_fit() { @stacks_fit() }

  @check_machine(machine)
  id = @workers.size
  position = match machine.kind {
    :quay_crane(berth, _) => {
      @berths[berth].cranes.push(id)
      @layout.berths[berth]
    }
    :yard_crane(block, _) => {
      @yards[block].cranes.push(id)
      @layout.blocks[block].position
    }
    :truck(_, start) => start
    :gate_lane(_) => @layout.gate
  }

  // A machine that's added midweek has the luck that it would have had if it were there all along.
  var calendar = Calendar.new(@seed, machine), downtime = calendar.next()
  while downtime is some(past) and past.to <= @now { downtime = calendar.next() }
  @workers.push(Worker { machine, position, stopped: @now, calendar, downtime })
  @break_down_if_due(id)
  @changes += 1
  id
}

// A breakdown pauses a lift or a drive, which goes on after the repair.
pub fn World.break_down_if_due(edit self, id: Size) {
  claim if (old self).stacks_fit() { @stacks_fit() }

  edit worker = @workers[id]
  Downtime { from, to } = worker.downtime else return
  if worker.is_down or from > @now { return }
  worker.is_down = true
  if worker.due is some(due) { worker.due = due + to - from }
  @breakdowns.push(Breakdown { machine: id, from, to })
}

// The berth or block that a crane works at.
pub fn Worker.station(self) -> Size {
  match @machine.kind {
    :quay_crane(station, _) | :yard_crane(station, _) => station
    :truck(_, _) | :gate_lane(_) => panic("only a crane has a station")
  }
}

pub fn Worker.is_truck(self) -> Bool { @machine.kind is :truck(_, _) }

pub fn Worker.is_free(self) -> Bool { @task is :idle | :loaded(_) }

// A dispatcher may have plans for the end of any other wait, but not for this one's.
pub fn Worker.is_parked(self) -> Bool { @asleep_until == latest_time }

// Says whether a breakdown is what stops a machine. One that's waiting until a time would stand
// still anyway.
pub fn World.is_out_of_action(self, id: Size) -> Bool {
  @workers[id].is_down and @workers[id].asleep_until <= @now
}

// Gives a machine a task that lasts until something else ends it.
pub fn World.stand(edit self, id: Size, task: Task) {
  claim if (old self).stacks_fit() and task is not (:storing(_, _) | :shifting(_, _)) {
    @stacks_fit()
  }

  // A crane that stops gives up the slot that it was bound for.
  claim if task is not (:storing(_, _) | :shifting(_, _)) {
    every block in 0..@layout.blocks.size {
      every stack: Size {
        @spare_slots(block, stack)
          == (old self).spare_slots(block, stack)
            + Int((old @workers)[id].is_bound_for(block, stack))
      }
    }
  }

  edit worker = @workers[id]
  worker.task = task
  if worker.due is not none { worker.stopped = @now }
  worker.due = none
}

// Starts a crane or a gate lane on one cycle of its work.
pub fn World.start(edit self, id: Size, task: Task) {
  claim if (old self).stacks_fit() {
    if task is :storing(_, stack) | :shifting(_, stack) {
      if (old @workers)[id].machine.kind is :yard_crane(block, _)
          and (old self).spare_slots(block, stack) > 0 {
        @stacks_fit()
      }
    } else {
      @stacks_fit()
    }
  }

  match @workers[id].machine.kind {
    :quay_crane(_, span) | :yard_crane(_, span) | :gate_lane(span) => @begin(id, task, span)
    :truck(_, _) => panic("a truck drives")
  }
}

pub fn World.drive(edit self, id: Size, task: Task, to: Point) {
  claim if (old self).stacks_fit() and task is not (:storing(_, _) | :shifting(_, _)) {
    @stacks_fit()
  }

  :truck(speed, _) = @workers[id].machine.kind else panic("only a truck drives")
  from = replace(edit @workers[id].position, to)
  @begin(id, task, drive_time(from, to, speed))
}

fn World.begin(edit self, id: Size, task: Task, seconds: Int) {
  edit worker = @workers[id]
  worker.task = task

  // A yard crane can load a truck that has broken down, which then sets off once it's repaired.
  starts = if worker.is_down and worker.downtime is some(current) { current.to } else { @now }
  worker.due = starts + seconds
}

pub fn World.is_finished(self) -> Bool {
  @expected_ships.is_empty()
    and @berths.all(berth => berth.ship is none)
    and @workers.all(worker => worker.task is :idle)
    and @visits.all(visit => visit.served is not none)
}

pub fn World.is_alongside(self, ship: Size) -> Bool {
  @berths[@voyages[ship].plan.berth].ship == ship
}

// Returns the ship that brings the last of a ship's exports to come, unless that comes by road.
// Nobody knows the order of those that are still to come. So the road is taken to be last, as it is
// in a tie, and otherwise the ship that arrives last.
pub fn World.last_supplier(self, ship: Size) -> Size? {
  spec sources = @voyages[ship].to_come.values()
  claim if not sources.is_empty() { (result is none) == sources.has(none) }
  claim if not sources.is_empty() and result is some(last) {
    sources.has(last) and every source in sources {
      source is some(other) and @voyages[other].plan.arrives <= @voyages[last].plan.arrives
    }
  }

  voyage = @voyages[ship]
  if voyage.to_come.is_empty() {
    landing = try voyage.last_landing
    if voyage.last_by_road is some(time) and time >= landing.time { return none }
    return landing.from
  }

  bringers = voyage.to_come.values()
  if bringers.has(none) { return none }
  try bringers.filter_map(from => from).max_by(from => (@voyages[from].plan.arrives, from))
}

// Returns the ship that's to load a container, or has loaded it.
pub fn World.booked_ship(self, container: Container) -> Size? {
  if try @takers.get(container) is :ship(ship) { ship } else { none }
}

pub fn World.busy_cranes(self, berth: Size) -> Size {
  @berths[berth].cranes.count(crane => not @workers[crane].is_free())
}

pub fn World.cranes_lifting(self, berth: Size) -> Size {
  @berths[berth].cranes.count(crane => {
    not @workers[crane].is_down and @workers[crane].task is :unloading(_) | :loading(_)
  })
}

// Says whether a berth has cranes lifting, and more trucks than that standing under its cranes.
pub fn World.has_line(self, berth: Size) -> Bool {
  0 < @cranes_lifting(berth) < @berths[berth].trucks.size
}

pub fn World.cranes_unloading(self, berth: Size) -> Size {
  @berths[berth].cranes.count(crane => @workers[crane].task is :unloading(_) | :holding(_))
}

// Says whether a ship has a container that's ready for a truck, and has none.
pub fn Voyage.needs_trucks(self) -> Bool { @uncollected > 0 or not @to_fetch.is_empty() }

// Says whether a ship has landed all its imports, and has a truck for every export in the yard.
pub fn World.is_keeping_up(self, ship: Size) -> Bool {
  voyage = @voyages[ship]
  voyage.to_unload.is_empty()
    and @cranes_unloading(voyage.plan.berth) == 0
    and voyage.to_fetch.is_empty()
}

// How many cranes could usefully work on a ship now.
pub fn Voyage.crane_spots(self) -> Int { min(@plan.max_cranes, @moves_left) }

pub fn World.has_crane_spot(self, berth: Size) -> Bool {
  ship = @berths[berth].ship else return false
  @busy_cranes(berth) < @voyages[ship].crane_spots()
}

// Lists the exports on the trucks that stand at a berth.
pub fn World.exports_at(self, berth: Size) -> List<Container> {
  @berths[berth].trucks.filter_map(truck => {
    if @workers[truck].task is :bringing(container, _) { container } else { none }
  })
}

pub fn World.empty_truck_at(self, berth: Size) -> Size? {
  try @berths[berth].trucks.first_where(truck => @workers[truck].task is :collecting(_))
}

pub fn World.yard_has_room(self) -> Bool { @yards.any(yard => yard.room > 0) }

// Returns the block of a container that's in a stack, or is being shifted between two.
pub fn World.block_of(self, container: Container) -> Size? {
  match try @inventory.place_of(container) {
    :stack(block, _) => block
    :machine(id) if @workers[id].task is :shifting(_, _) => @workers[id].station()
    :machine(_) | :ship(_) | :road_truck(_) => none
  }
}

// Call this whenever a container has been put on a stack or lifted off one.
pub fn World.recount_buried(edit self, stack: Place) {
  pile = @inventory.contents(stack)
  for level, container in pile {
    ship = @booked_ship(container) else continue
    edit waiting = @voyages[ship].to_fetch.get(container) else continue
    waiting.buried_under = pile.size - 1 - level
  }
}

// How many more containers fit on a stack, after those that cranes are bringing to it.
pub fn World.stack_room(self, block: Size, stack: Size) -> Int {
  claim if @stacks_fit() { result <= @spare_slots(block, stack) }

  coming = @yards[block].cranes.count(crane => {
    @workers[crane].task is :storing(_, target) | :shifting(_, target) and target == stack
  })

  prove if @stacks_fit() {
    @workers.count(worker => worker.is_bound_for(block, stack)) <= coming
  } by {
    listed_are_counted(@workers, @yards[block].cranes, block, stack, @workers.size)
  }

  @layout.blocks[block].height - @inventory.contents(:stack(block, stack)).size - coming
}

// Removes an item that's known to be there, and keeps the others in order.
pub fn remove<T: Equal>(edit items: List<T>, item: T) {
  _ = items.remove(items.find(item) else panic("the item is in the list"))
}
