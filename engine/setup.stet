// Checks a scenario, and works out where each container starts and where it's bound.

import ./inventory { Container, Inventory, Place }
import ./scenario { Layout, Machine, Outage, Scenario, Ship }

// Why a scenario, or a machine that's added later, can't be used.
pub type SetupError =
  | no_such_berth(user: Text, berth: Size)
  | no_such_block(user: Text, block: Size)
  | name_taken(Text)
  | outages_out_of_order(machine: Text)
  | stack_too_high(block: Size, stack: Size)
  | starts_in_two_places(Container)
  | leaves_twice(Container)
  | never_arrives(Container)
  | next_ship_without_cut_off(ship: Text)
  | no_such_next_ship(ship: Text, next_ship: Size)
  | own_next_ship(ship: Text)
  | next_ship_too_early(ship: Text)
  | next_cut_off_too_early(ship: Text)

pub SetupError is Shown {
  fn text(self) -> Text {
    match self {
      :no_such_berth(user, berth) => "{user} needs berth {berth}, which isn't in the layout"
      :no_such_block(user, block) => "{user} needs block {block}, which isn't in the layout"
      :name_taken(name) => "two machines are named {name}"
      :outages_out_of_order(machine) => "the outages of {machine} overlap, or aren't in order"
      :stack_too_high(block, stack) => "stack {stack} is higher than block {block} allows"
      :starts_in_two_places(container) => "container {container} starts in two places"
      :leaves_twice(container) => "container {container} is due to leave twice"
      :never_arrives(container) => "container {container} is due to leave, but nothing brings it"
      :next_ship_without_cut_off(ship) => "{ship} has a next ship, but no cut-off"
      :no_such_next_ship(ship, next) => "{ship} rolls to ship {next}, which isn't in the scenario"
      :own_next_ship(ship) => "{ship} is its own next ship"
      :next_ship_too_early(ship) => "the cut-off of {ship} isn't before its next ship arrives"
      :next_cut_off_too_early(ship) => "the cut-off of {ship} isn't before its next ship's cut-off"
    }
  }
}

// Who is to take a container away.
pub type Taker = ship(Size) | road_truck(Size)

pub fn check_machine(machine: Machine, layout: Layout, others: [Machine]) fails SetupError {
  if others.any(other => other.name == machine.name) { fail :name_taken(machine.name) }
  if machine.breakdowns is :scheduled(outages) and not are_in_order(outages) {
    fail :outages_out_of_order(machine.name)
  }

  match machine.kind {
    :quay_crane(berth, _) => check_berth(machine.name, berth, layout)
    :yard_crane(block, _) => {
      if block >= layout.blocks.size { fail :no_such_block(machine.name, block) }
    }
    :truck(_, _) | :gate_lane(_) => {}
  }
}

fn are_in_order(outages: [Outage]) -> Bool {
  for at in 1..outages.size {
    if outages[at].starts < outages[at - 1].starts + outages[at - 1].lasts { return false }
  }

  true
}

pub fn check_berth(user: Str, berth: Size, layout: Layout) fails SetupError {
  if berth >= layout.berths.size { fail :no_such_berth(user, berth) }
}

// Whatever a ship rolls goes to another that can't yet have arrived or passed its own cut-off.
pub spec fn rolls_forward(ships: [Ship], ship: Int) -> Bool {
  plan = ships.get(ship) else return true
  at = plan.next_ship else return true
  next = ships.get(at) else return false
  cut_off = plan.cut_off else return false
  at != ship and cut_off < next.arrives and if next.cut_off is some(later) { cut_off < later }
}

pub fn check_next_ship(ships: [Ship], ship: Size) fails SetupError {
  claim succeeds == rolls_forward(ships, ship)

  plan = ships[ship]
  at = plan.next_ship else return
  cut_off = plan.cut_off else fail :next_ship_without_cut_off(plan.name)
  next = ships.get(at) else fail :no_such_next_ship(plan.name, at)
  if at == ship { fail :own_next_ship(plan.name) }
  what = too_early_for(next, cut_off) else return
  match what {
    :arrival => fail :next_ship_too_early(plan.name)
    :cut_off => fail :next_cut_off_too_early(plan.name)
  }
}

pub type TooEarly = arrival | cut_off

// Says what's too early about a next ship, if anything, for it to take what's rolled at this time.
// Nothing may be rolled to a ship that could be gone, or past its own cut-off.
pub fn too_early_for(next: Ship, rolled_at: Int) -> TooEarly? {
  if next.arrives <= rolled_at { return :arrival }
  if next.cut_off is some(its) and its <= rolled_at { :cut_off } else { none }
}

spec fn is_within_heights(inventory: Inventory, layout: Layout) -> Bool {
  every block in 0..layout.blocks.size {
    every stack: Size {
      inventory.contents(:stack(block, stack)).size <= layout.blocks[block].height
    }
  }
}

pub fn starting_inventory(scenario: Scenario) -> Inventory fails SetupError {
  claim if succeeds { is_within_heights(result, scenario.layout) }

  var inventory = Inventory.new()
  for block, plan in scenario.layout.blocks {
    invariant is_within_heights(inventory, scenario.layout)
    invariant every later: Size, stack: Size {
      later < block or inventory.contents(:stack(later, stack)).size == 0
    }

    for stack, containers in plan.stacks {
      invariant every later: Size, each: Size {
        later < block
          or (later == block and each < stack)
          or inventory.contents(:stack(later, each)).size == 0
      }

      if containers.size > plan.height { fail :stack_too_high(block, stack) }
      add_all(edit inventory, containers, :stack(block, stack))
    }
  }

  for ship, plan in scenario.ships { add_all(edit inventory, plan.unload, :ship(ship)) }

  for visit, arrival in scenario.gate_arrivals {
    if arrival.errand is :drop_off {
      add_all(edit inventory, [arrival.container], :road_truck(visit))
    }
  }

  inventory
}

fn add_all(edit inventory: Inventory, containers: [Container], place: Place) fails SetupError {
  claim every each: Place {
    each == place or inventory.contents(each) == (old inventory).contents(each)
  }

  claim if succeeds {
    inventory.contents(place) == (old inventory).contents(place) + containers
  }

  for container in containers {
    if not inventory.add(container, place) { fail :starts_in_two_places(container) }
  }
}

// A container that has no taker stays in the yard.
pub fn find_takers(scenario: Scenario, inventory: Inventory) -> Map<Container, Taker>
    fails SetupError {
  var bookings = List<(Container, Taker)>()
  for ship, plan in scenario.ships {
    for container in plan.load { bookings.push((container, :ship(ship))) }
  }

  for visit, arrival in scenario.gate_arrivals {
    if arrival.errand is :pick_up { bookings.push((arrival.container, :road_truck(visit))) }
  }

  var takers = Map<Container, Taker>()
  for (container, taker) in bookings {
    if inventory.place_of(container) is none { fail :never_arrives(container) }
    if takers.has(container) { fail :leaves_twice(container) }
    takers[container] = taker
  }

  takers
}
