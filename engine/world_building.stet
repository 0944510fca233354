// Builds the world from a scenario, and adds machines to it.

part of world

pub fn World.new(scenario: Scenario) -> World fails SetupError {
  claim if succeeds { result.stacks_fit() and result.layout == scenario.layout }
  claim if succeeds {
    every ship in 0..scenario.ships.size { setup.rolls_forward(scenario.ships, ship) }
  }

  layout = scenario.layout
  for ship, plan in scenario.ships {
    setup.check_berth(plan.name, plan.berth, layout)
    setup.check_next_ship(scenario.ships, ship)
  }

  inventory = setup.starting_inventory(scenario)
  var world = World {
    layout,
    seed: scenario.seed,
    takers: setup.find_takers(scenario, inventory),
    inventory,
    berths: layout.berths.map(_ => Berth {}),
    yards: layout.blocks.map(block => Yard {
      room: block.height * block.stacks.size - block.stacks.sum(stack => stack.size),
    }),
    voyages: scenario.ships.map(plan => Voyage {
      plan,
      to_unload: plan.unload,
      uncollected: plan.unload.size,
      to_fetch: Map.of_pairs(plan.load.filter_map(each => ready_to_fetch(inventory, each))),
      to_reach_yard: Set.of(plan.load.filter(each => inventory.place_of(each) is not :stack(_, _))),
      moves_left: plan.unload.size + plan.load.size,
      to_come: Map.of_pairs(plan.load.filter_map(each => still_to_come(inventory, each))),
    }),
    expected_ships: latest_first(scenario.ships.map(ship => ship.arrives)),
    cut_offs: cut_offs_of(scenario.ships),
    visits: scenario.gate_arrivals.map(plan => Visit { plan }),
    expected_visits: latest_first(scenario.gate_arrivals.map(arrival => arrival.arrives)),
  }

  for machine in scenario.machines { _ = world.add_machine(machine) }
  world
}

fn ready_to_fetch(inventory: Inventory, container: Container) -> (Container, Export)? {
  :stack(block, _) = inventory.place_of(container) else return none
  (container, Export { container, block, buried_under: inventory.buried_under(container) })
}

fn still_to_come(inventory: Inventory, container: Container) -> (Container, Size?)? {
  match try inventory.place_of(container) {
    :ship(from) => (container, from)
    :road_truck(_) => (container, none)
    :stack(_, _) | :machine(_) => none
  }
}

fn cut_offs_of(ships: [Ship]) -> List<CutOff> {
  var cut_offs = List<CutOff>()
  for ship, plan in ships {
    if plan.cut_off is some(time) { cut_offs.push(CutOff { ship, time }) }
  }

  cut_offs.sorted_by(each => -each.time)
}

// Returns positions in `times`. Of equal times, the one that's listed first is popped first.
fn latest_first(times: [scenario.Time]) -> List<Size> {
  List.filled_by(times.size, at => Size(at)).sorted_by(at => times[at]).reversed()
}

pub fn World.can_add(self, machine: Machine) -> Bool {
  @check_machine(machine) catch _ { return false }
  true
}

fn World.check_machine(self, machine: Machine) fails SetupError {
  setup.check_machine(machine, @layout, @workers.map(worker => worker.machine))
}

pub fn World.add_machine(edit self, machine: Machine) -> Size fails SetupError {
  claim if (old self).stacks_fit() { @stacks_fit() }

  @check_machine(machine)
  id = @workers.size
  position = match machine.kind {
    :quay_crane(berth, _) => {
      @berths[berth].cranes.push(id)
      @layout.berths[berth]
    }
    :yard_crane(block, _) => {
      @yards[block].cranes.push(id)
      @layout.blocks[block].position
    }
    :truck(_, start) => start
    :gate_lane(_) => @layout.gate
  }

  // A machine that's added midweek has the luck that it would have had if it were there all along.
  var calendar = Calendar.new(@seed, machine), downtime = calendar.next()
  while downtime is some(past) and past.to <= @now { downtime = calendar.next() }
  @workers.push(Worker { machine, position, stopped: @now, calendar, downtime })
  @break_down_if_due(id)
  @changes += 1
  id
}
