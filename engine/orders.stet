// What a dispatcher can tell a machine to do, and when that's refused.

import ./inventory { Container, Place }
import ./scenario { Errand, Kind, latest_time }
import ./world { Call, World, remove }

// A number outside its type closes the run before it can be refused, so these types are as wide as
// they can be. Positions are Sizes because those are Rust's usize, and they stop at 2^56.
pub type Order =
  // Any machine: do nothing. It's asked again when something changes and there's work for it.
  | wait
  // Any machine: do nothing until this time, and then ask again. A wait until 1,000,000,000 parks
  // it, and is the only one that doesn't put off a gridlock.
  | wait_until(Int)
  // A quay crane: lift an import off the ship, and hold it until an empty truck comes.
  | unload(Container)
  // A quay crane: take an export off a truck at the berth, and put it aboard.
  | load(Container)
  // An empty truck: get an export from the yard, and bring it to its ship.
  | fetch(Container)
  // An empty truck: drive to this ship, and take the next import that a crane has for it.
  | collect(ship: Size)
  // A loaded truck: drive to this block, and wait for a yard crane.
  | deliver(block: Size)
  // A yard crane: take a container off a waiting truck, and put it on a stack.
  | store(container: Container, stack: Size)
  // A yard crane: move the top container of a stack to another stack in the block.
  | shift(container: Container, stack: Size)
  // A yard crane: put the top container of a stack on the truck that's waiting for it.
  | retrieve(Container)
  // A gate lane: let in the truck that brings this container, and send it to a block.
  | admit_drop_off(container: Container, block: Size)
  // A gate lane: let in the truck that has come for this container.
  | admit_pick_up(Container)

// Why an order is impossible.
pub type Refusal =
  | wrong_machine
  | time_has_passed
  | past_latest_time
  | no_such_container
  | no_such_ship
  | no_such_block
  | no_such_stack
  // The container is at this place, where the machine can't take it from.
  | out_of_reach(Place)
  // This many containers are on top of it.
  | buried(under: Size)
  | not_an_import
  | not_an_export
  | already_has_truck
  | no_truck_waiting
  | not_at_gate
  | same_stack
  | ship_not_alongside
  | no_spot_for_crane
  | nothing_to_collect
  | truck_is_loaded
  | truck_is_empty
  | block_full
  | stack_full

pub Refusal is Shown {
  fn text(self) -> Text {
    match self {
      :wrong_machine => "that order is for another kind of machine"
      :time_has_passed => "that time isn't in the future"
      :past_latest_time => {
        "that time is past the latest that a run can reach, {latest_time.with_commas()}"
      }
      :no_such_container => "there's no such container"
      :no_such_ship => "there's no such ship"
      :no_such_block => "there's no such block"
      :no_such_stack => "the block has no such stack"
      :out_of_reach(place) => "the container is out of reach, {describe(place)}"
      :buried(under) => "the container is buried under {under.with_noun("other", "others")}"
      :not_an_import => "the container was loaded here, and is to sail with the ship"
      :not_an_export => "no ship is to load the container"
      :already_has_truck => "another truck has been sent for the container"
      :no_truck_waiting => "no truck is waiting here for the container"
      :not_at_gate => "no such truck is in the gate's queue"
      :same_stack => "the container is already on that stack"
      :ship_not_alongside => "the ship isn't at its berth"
      :no_spot_for_crane => "the ship has as many cranes as can work on it"
      :nothing_to_collect => "each of the ship's imports already has a truck"
      :truck_is_loaded => "the truck already has a container"
      :truck_is_empty => "the truck has no container"
      :block_full => "each slot in the block is filled or promised"
      :stack_full => "the stack is full"
    }
  }
}

fn describe(place: Place) -> Text {
  match place {
    :ship(ship) => "aboard ship {ship}"
    :stack(block, stack) => "in stack {stack} of block {block}"
    :machine(machine) => "on machine {machine}"
    :road_truck(visit) => "on the truck of gate arrival {visit}"
  }
}

// Gives a free machine its next job.
pub fn give(edit world: World, id: Size, order: Order) fails Refusal {
  claim if fails { identical(world, old world) }
  claim if (old world).stacks_fit() { world.stacks_fit() }
  claim world.inventory.has_same_containers((old world).inventory)

  // No order changes who is to arrive, or when a machine breaks down.
  claim world.expected_ships == (old world).expected_ships
  claim world.expected_visits == (old world).expected_visits
  claim every ship, voyage in world.voyages { voyage.plan == (old world).voyages[ship].plan }
  claim every at, visit in world.visits { visit.plan == (old world).visits[at].plan }
  claim world.workers.size == (old world).workers.size
  claim every at, worker in world.workers {
    spec before = (old world).workers[at]
    identical(worker.calendar, before.calendar)
      and worker.downtime == before.downtime
      and worker.is_down == before.is_down
  }

  // A machine can be told to wait until any time that a run may yet reach, and no other.
  claim if order is :wait_until(time) { succeeds == ((old world).now < time <= 1_000_000_000) }

  // A yard crane never lifts from under another container.
  claim if succeeds and order is :shift(container, _) | :retrieve(container) {
    (old world).inventory.place_of(container) is :stack(block, stack)
      and (old world).inventory.contents(:stack(block, stack)).last() == container
  }

  check(world, id, order)
  carry_out(edit world, id, order)
}

pub fn is_possible(world: World, id: Size, order: Order) -> Bool {
  check(world, id, order) catch _ { return false }
  true
}

table takes(kind: Kind, order: Order) -> Bool {
  _                 | :wait or :wait_until(_)                 => true
  :quay_crane(_, _) | :unload(_) or :load(_)                  => true
  :truck(_, _)      | :collect(_) or :fetch(_) or :deliver(_) => true
  :yard_crane(_, _) | :store(_, _) or :shift(_, _) or :retrieve(_) => true
  :gate_lane(_)     | :admit_drop_off(_, _) or :admit_pick_up(_) => true
  _                 | _                                       => false
}

// An order to set a container on a stack is for a yard crane, and that stack has a slot to spare.
spec fn has_slot_for(world: World, id: Size, order: Order) -> Bool {
  if order is :store(_, stack) | :shift(_, stack) {
    world.workers.get(id)?.machine.kind is :yard_crane(block, _)
      and world.spare_slots(block, stack) > 0
  } else {
    true
  }
}

fn check(world: World, id: Size, order: Order) fails Refusal {
  claim if succeeds and world.stacks_fit() { has_slot_for(world, id, order) }

  worker = world.workers[id]
  if not takes(worker.machine.kind, order) { fail :wrong_machine }
  match order {
    :wait => {}
    :wait_until(time) => {
      if time <= world.now { fail :time_has_passed }
      if time > latest_time { fail :past_latest_time }
    }
    :unload(container) => check_unload(world, worker.station(), container)
    :load(container) => {
      place = locate(world, container)
      if not world.exports_at(worker.station()).has(container) { fail :out_of_reach(place) }
      if not world.has_crane_spot(worker.station()) { fail :no_spot_for_crane }
    }
    :fetch(container) => {
      if worker.task is :loaded(_) { fail :truck_is_loaded }
      check_fetch(world, container)
    }
    :collect(ship) => {
      if worker.task is :loaded(_) { fail :truck_is_loaded }
      voyage = world.voyages.get(ship) else fail :no_such_ship
      if not world.is_alongside(ship) { fail :ship_not_alongside }
      if voyage.uncollected == 0 { fail :nothing_to_collect }
    }
    :deliver(block) => {
      if worker.task is not :loaded(_) { fail :truck_is_empty }
      check_block_room(world, block)
    }
    :store(container, stack) => {
      place = locate(world, container)
      if find_call(world.yards[worker.station()].queue, :drop_off, container) is none {
        fail :out_of_reach(place)
      }

      check_stack_room(world, worker.station(), stack)
    }
    :shift(container, stack) => {
      if check_on_top(world, worker.station(), container) == stack { fail :same_stack }
      check_stack_room(world, worker.station(), stack)
    }
    :retrieve(container) => {
      _ = check_on_top(world, worker.station(), container)
      if find_call(world.yards[worker.station()].queue, :pick_up, container) is none {
        fail :no_truck_waiting
      }
    }
    :admit_drop_off(container, block) => {
      if find_call(world.gate_queue, :drop_off, container) is none { fail :not_at_gate }
      check_block_room(world, block)
    }
    :admit_pick_up(container) => {
      if find_call(world.gate_queue, :pick_up, container) is none { fail :not_at_gate }
    }
  }
}

fn locate(world: World, container: Container) -> Place fails Refusal {
  world.inventory.place_of(container) else fail :no_such_container
}

fn check_unload(world: World, berth: Size, container: Container) fails Refusal {
  place = locate(world, container)
  ship = world.berths[berth].ship else fail :ship_not_alongside
  if place != :ship(ship) { fail :out_of_reach(place) }
  if not world.voyages[ship].to_unload.has(container) { fail :not_an_import }
  if not world.has_crane_spot(berth) { fail :no_spot_for_crane }
}

fn check_fetch(world: World, container: Container) fails Refusal {
  place = locate(world, container)
  taker = world.takers.get(container) else fail :not_an_export
  :ship(ship) = taker else fail :not_an_export
  if world.block_of(container) is none { fail :out_of_reach(place) }
  if not world.is_alongside(ship) { fail :ship_not_alongside }
  if not world.voyages[ship].to_fetch.has(container) { fail :already_has_truck }
}

// Returns the stack of this block that the container is on top of.
fn check_on_top(world: World, block: Size, container: Container) -> Size fails Refusal {
  place = locate(world, container)
  :stack(its_block, stack) = place else fail :out_of_reach(place)
  if its_block != block { fail :out_of_reach(place) }
  if not world.inventory.is_reachable(container) {
    fail :buried(world.inventory.buried_under(container))
  }

  stack
}

fn check_block_room(world: World, block: Size) fails Refusal {
  yard = world.yards.get(block) else fail :no_such_block
  if yard.room == 0 { fail :block_full }
}

fn check_stack_room(world: World, block: Size, stack: Size) fails Refusal {
  if stack >= world.layout.blocks[block].stacks.size { fail :no_such_stack }
  if world.stack_room(block, stack) <= 0 { fail :stack_full }
}

fn find_call(queue: [Call], errand: Errand, container: Container) -> Call? {
  try queue.first_where(call => call.errand == errand and call.container == container)
}

fn carry_out(edit world: World, id: Size, order: Order) {
  claim if (old world).stacks_fit() and has_slot_for(old world, id, order) { world.stacks_fit() }

  world.workers[id].declined_at = none
  match order {
    :wait => world.workers[id].declined_at = world.changes
    :wait_until(time) => world.workers[id].asleep_until = time
    :unload(container) => {
      ship = world.berths[world.workers[id].station()].ship else panic("the order was checked")
      remove(edit world.voyages[ship].to_unload, container)
      world.move_container(container, :machine(id))
      world.start(id, :unloading(container))
    }
    :load(container) => {
      :machine(truck) = world.inventory.place_of(container) else panic("the order was checked")
      remove(edit world.berths[world.workers[id].station()].trucks, truck)
      world.move_container(container, :machine(id))
      world.stand(truck, :idle)
      world.start(id, :loading(container))
    }
    :fetch(container) => {
      :ship(ship) = world.takers.get(container) else panic("the order was checked")
      block = world.block_of(container) else panic("the order was checked")
      world.voyages[ship].to_fetch.retain((each, _) => each != container)
      world.workers[id].last_ship = ship
      world.yards[block].trucks_sent += 1
      world.drive(id, :fetching(container, block, ship), world.layout.blocks[block].position)
    }
    :collect(ship) => {
      world.voyages[ship].uncollected -= 1
      world.workers[id].last_ship = ship
      world.drive(id, :collecting(ship), world.layout.berths[world.voyages[ship].plan.berth])
    }
    :deliver(block) => {
      :loaded(container) = world.workers[id].task else panic("the order was checked")
      world.yards[block].room -= 1
      world.yards[block].trucks_sent += 1
      world.drive(id, :delivering(container, block), world.layout.blocks[block].position)
    }
    :store(container, stack) => {
      truck = start_on_call(edit world, id, :drop_off, container)
      if truck is :machine(driver) { world.stand(driver, :idle) }
      if truck is :road_truck(visit) { world.visits[visit].served = world.now }
      prove if (old world).stacks_fit() { world.stacks_fit() }
      prove world.workers[id].machine.kind == (old world).workers[id].machine.kind
      prove if world.workers[id].machine.kind is :yard_crane(block, _) {
        world.spare_slots(block, stack) >= (old world).spare_slots(block, stack)
      }

      world.start(id, :storing(container, stack))
    }
    :shift(container, stack) => {
      world.move_container(container, :machine(id))
      world.start(id, :shifting(container, stack))
    }
    :retrieve(container) => {
      truck = start_on_call(edit world, id, :pick_up, container)
      world.yards[world.workers[id].station()].room += 1
      world.start(id, :retrieving(container, truck))
    }
    :admit_drop_off(container, block) => {
      world.yards[block].room -= 1
      admit(edit world, id, :drop_off, container, block)
    }
    :admit_pick_up(container) => {
      block = world.block_of(container) else panic("a truck only queues for what's in the yard")
      admit(edit world, id, :pick_up, container, block)
    }
  }

  if order is not (:wait | :wait_until(_)) { world.changes += 1 }
}

// Puts the container of a waiting truck's call on a yard crane's hook, and returns the truck.
fn start_on_call(edit world: World, crane: Size, errand: Errand, container: Container) -> Place {
  claim if (old world).stacks_fit() { world.stacks_fit() }
  claim identical(world.workers, (old world).workers)
  claim every block: Size, stack: Size {
    world.inventory.contents(:stack(block, stack)).size
      <= (old world).inventory.contents(:stack(block, stack)).size
  }

  block = world.workers[crane].station()
  call = take_call(edit world.yards[block].queue, errand, container)
  world.yards[block].trucks_sent -= 1
  world.move_container(container, :machine(crane))
  call.truck
}

fn admit(edit world: World, lane: Size, errand: Errand, container: Container, block: Size) {
  claim if (old world).stacks_fit() { world.stacks_fit() }

  call = take_call(edit world.gate_queue, errand, container)
  world.yards[block].trucks_sent += 1
  world.start(lane, :checking(call, block))
}

fn take_call(edit queue: List<Call>, errand: Errand, container: Container) -> Call {
  call = find_call(queue, errand, container) else panic("the order was checked")
  remove(edit queue, call)
  call
}
