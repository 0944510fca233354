// What a dispatcher can tell a machine to do, and when that's refused.

import ./inventory { Container, Place }
import ./scenario { Errand, Kind, Time }
import ./world { Call, World, remove }

pub type Order =
  // Any machine: do nothing. It's asked again when something changes and there's work for it.
  | wait
  // Any machine: do nothing until this time, and then ask again.
  | wait_until(Time)
  // A quay crane: lift an import off the ship, and hold it until an empty truck comes.
  | unload(Container)
  // An empty truck: drive to this ship, and take the next import that a crane has for it.
  | collect(ship: Size)
  // A loaded truck: drive to this block, and wait for a yard crane.
  | deliver(block: Size)
  // A yard crane: take a container off a waiting truck, and put it on a stack.
  | store(container: Container, stack: Size)

// Why an order is impossible.
pub type Refusal =
  | wrong_machine
  | time_has_passed
  | no_such_container
  | no_such_ship
  | no_such_block
  | no_such_stack
  // The container is at this place, where the machine can't take it from.
  | out_of_reach(Place)
  | ship_not_alongside
  | no_spot_for_crane
  | nothing_to_collect
  | truck_is_loaded
  | truck_is_empty
  | block_full
  | stack_full

pub Refusal is Shown {
  fn text(self) -> Text {
    match self {
      :wrong_machine => "that order is for another kind of machine"
      :time_has_passed => "that time isn't in the future"
      :no_such_container => "there's no such container"
      :no_such_ship => "there's no such ship"
      :no_such_block => "there's no such block"
      :no_such_stack => "the block has no such stack"
      :out_of_reach(place) => "the container is out of reach, {describe(place)}"
      :ship_not_alongside => "the ship isn't at its berth"
      :no_spot_for_crane => "the ship has as many cranes as can work on it"
      :nothing_to_collect => "each of the ship's imports already has a truck"
      :truck_is_loaded => "the truck already has a container"
      :truck_is_empty => "the truck has no container"
      :block_full => "each slot in the block is filled or promised"
      :stack_full => "the stack is full"
    }
  }
}

fn describe(place: Place) -> Text {
  match place {
    :ship(ship) => "aboard ship {ship}"
    :stack(block, stack) => "in stack {stack} of block {block}"
    :machine(machine) => "on machine {machine}"
    :road_truck(visit) => "on the truck of gate arrival {visit}"
  }
}

// Gives a free machine its next job.
pub fn give(edit world: World, id: Size, order: Order) fails Refusal {
  claim if fails { identical(world, old world) }

  check(world, id, order)
  carry_out(edit world, id, order)
}

table takes(kind: Kind, order: Order) -> Bool {
  _                 | :wait or :wait_until(_)    => true
  :quay_crane(_, _) | :unload(_)                 => true
  :truck(_, _)      | :collect(_) or :deliver(_) => true
  :yard_crane(_, _) | :store(_, _)               => true
  _                 | _                          => false
}

fn check(world: World, id: Size, order: Order) fails Refusal {
  worker = world.workers[id]
  if not takes(worker.machine.kind, order) { fail :wrong_machine }
  match order {
    :wait => {}
    :wait_until(time) => if time <= world.now { fail :time_has_passed }
    :unload(container) => check_unload(world, worker.station(), container)
    :collect(ship) => {
      if worker.task is :loaded(_) { fail :truck_is_loaded }
      voyage = world.voyages.get(ship) else fail :no_such_ship
      if not world.is_alongside(ship) { fail :ship_not_alongside }
      if voyage.uncollected == 0 { fail :nothing_to_collect }
    }
    :deliver(block) => {
      if worker.task is not :loaded(_) { fail :truck_is_empty }
      check_block_room(world, block)
    }
    :store(container, stack) => {
      place = locate(world, container)
      if waiting_call(world, worker.station(), :drop_off, container) is none {
        fail :out_of_reach(place)
      }

      check_stack_room(world, worker.station(), stack)
    }
  }
}

fn locate(world: World, container: Container) -> Place fails Refusal {
  world.inventory.place_of(container) else fail :no_such_container
}

fn check_unload(world: World, berth: Size, container: Container) fails Refusal {
  place = locate(world, container)
  ship = world.berths[berth].ship else fail :ship_not_alongside
  if place != :ship(ship) { fail :out_of_reach(place) }
  if not world.has_crane_spot(berth) { fail :no_spot_for_crane }
}

fn check_block_room(world: World, block: Size) fails Refusal {
  yard = world.yards.get(block) else fail :no_such_block
  if yard.room == 0 { fail :block_full }
}

fn check_stack_room(world: World, block: Size, stack: Size) fails Refusal {
  if stack >= world.layout.blocks[block].stacks.size { fail :no_such_stack }
  if world.stack_room(block, stack) <= 0 { fail :stack_full }
}

fn waiting_call(world: World, block: Size, errand: Errand, container: Container) -> Call? {
  try world.yards[block].queue.first_where(call => {
    call.errand == errand and call.container == container
  })
}

fn carry_out(edit world: World, id: Size, order: Order) {
  world.workers[id].declined_at = none
  match order {
    :wait => world.workers[id].declined_at = world.changes
    :wait_until(time) => world.workers[id].asleep_until = time
    :unload(container) => {
      ship = world.berths[world.workers[id].station()].ship else panic("the order was checked")
      remove(edit world.voyages[ship].to_unload, container)
      world.inventory.move(container, :machine(id))
      world.start(id, :unloading(container))
    }
    :collect(ship) => {
      world.voyages[ship].uncollected -= 1
      world.drive(id, :collecting(ship), world.layout.berths[world.voyages[ship].plan.berth])
    }
    :deliver(block) => {
      :loaded(container) = world.workers[id].task else panic("the order was checked")
      world.yards[block].room -= 1
      world.yards[block].trucks_sent += 1
      world.drive(id, :delivering(container, block), world.layout.blocks[block].position)
    }
    :store(container, stack) => {
      truck = start_on_call(edit world, id, :drop_off, container)
      if truck is :machine(driver) { world.stand(driver, :idle) }
      world.start(id, :storing(container, stack))
    }
  }

  if order is not (:wait | :wait_until(_)) { world.changes += 1 }
}

// Puts the container of a waiting truck's call on a yard crane's hook, and returns the truck.
fn start_on_call(edit world: World, crane: Size, errand: Errand, container: Container) -> Place {
  block = world.workers[crane].station()
  call = waiting_call(world, block, errand, container) else panic("the order was checked")
  remove(edit world.yards[block].queue, call)
  world.yards[block].trucks_sent -= 1
  world.inventory.move(container, :machine(crane))
  call.truck
}
