// Questions about the world. One that's a single module's own rule is in that module.

part of world

pub fn World.is_finished(self) -> Bool {
  @expected_ships.is_empty()
    and @berths.all(berth => berth.ship is none)
    and @workers.all(worker => worker.task is :idle)
    and @visits.all(visit => visit.served is not none)
}

// Says whether a breakdown is what stops a machine. One that's waiting until a time would stand
// still anyway.
pub fn World.is_out_of_action(self, id: Size) -> Bool {
  @workers[id].is_down and @workers[id].asleep_until <= @now
}

pub fn World.is_alongside(self, ship: Size) -> Bool {
  @berths[@voyages[ship].plan.berth].ship == ship
}

// Returns the ship that's to load a container, or has loaded it.
pub fn World.booked_ship(self, container: Container) -> Size? {
  if try @takers.get(container) is :ship(ship) { ship } else { none }
}

pub fn World.busy_cranes(self, berth: Size) -> Size {
  @berths[berth].cranes.count(crane => not @workers[crane].is_free())
}

pub fn World.cranes_lifting(self, berth: Size) -> Size {
  @berths[berth].cranes.count(crane => {
    not @workers[crane].is_down and @workers[crane].task is :unloading(_) | :loading(_)
  })
}

pub fn World.cranes_unloading(self, berth: Size) -> Size {
  @berths[berth].cranes.count(crane => @workers[crane].task is :unloading(_) | :holding(_))
}

pub fn World.has_crane_spot(self, berth: Size) -> Bool {
  ship = @berths[berth].ship else return false
  @busy_cranes(berth) < @voyages[ship].crane_spots()
}

// Lists the exports on the trucks that stand at a berth.
pub fn World.exports_at(self, berth: Size) -> List<Container> {
  @berths[berth].trucks.filter_map(truck => {
    if @workers[truck].task is :bringing(container, _) { container } else { none }
  })
}

pub fn World.empty_truck_at(self, berth: Size) -> Size? {
  try @berths[berth].trucks.first_where(truck => @workers[truck].task is :collecting(_))
}

pub fn World.yard_has_room(self) -> Bool { @yards.any(yard => yard.room > 0) }

// Returns the block of a container that's in a stack, or is being shifted between two.
pub fn World.block_of(self, container: Container) -> Size? {
  match try @inventory.place_of(container) {
    :stack(block, _) => block
    :machine(id) if @workers[id].task is :shifting(_, _) => @workers[id].station()
    :machine(_) | :ship(_) | :road_truck(_) => none
  }
}

// How many more containers fit on a stack, after those that cranes are bringing to it.
pub fn World.stack_room(self, block: Size, stack: Size) -> Int {
  claim if @stacks_fit() { result <= @spare_slots(block, stack) }

  coming = @yards[block].cranes.count(crane => {
    @workers[crane].task is :storing(_, target) | :shifting(_, target) and target == stack
  })

  prove if @stacks_fit() {
    @workers.count(worker => worker.is_bound_for(block, stack)) <= coming
  } by {
    listed_are_counted(@workers, @yards[block].cranes, block, stack, @workers.size)
  }

  @layout.blocks[block].height - @inventory.contents(:stack(block, stack)).size - coming
}
