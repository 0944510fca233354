// Moves time on, and makes what's due happen.

import ./inventory { Container, Place }
import ./world { Call, World, remove }

// Returns when something next happens, if anything will.
pub fn next_event(world: World) -> Int? {
  var next: Int? = none
  if world.expected_ships.last() is some(ship) { next = world.voyages[ship].plan.arrives }
  for worker in world.workers {
    if worker.due is some(due) { next = sooner(next, due) }
    if worker.asleep_until > world.now { next = sooner(next, worker.asleep_until) }
  }

  next
}

fn sooner(known: Int?, time: Int) -> Int { min(known else time, time) }

// Jumps to a time, which mustn't be after the next event.
pub fn advance(edit world: World, time: Int) {
  require time >= world.now

  world.now = time
  for id in 0..world.workers.size {
    if world.workers[id].due == time { finish_task(edit world, id) }
  }

  while world.expected_ships.last() is some(ship) and world.voyages[ship].plan.arrives == time {
    _ = world.expected_ships.pop()
    world.berths[world.voyages[ship].plan.berth].anchored.push(ship)
    world.changes += 1
  }

  for berth in 0..world.berths.size {
    hand_over_imports(edit world, berth)
    turn_berth_over(edit world, berth)
  }
}

fn finish_task(edit world: World, id: Size) {
  world.changes += 1
  task = world.workers[id].task
  match task {
    :unloading(container) => world.stand(id, :holding(container))
    :loading(container) => {
      ship = world.berths[world.workers[id].station()].ship else panic("a ship waits for its load")
      world.inventory.move(container, :ship(ship))
      world.voyages[ship].moves_left -= 1
      world.stand(id, :idle)
    }
    :storing(container, stack) | :shifting(container, stack) => {
      world.inventory.move(container, :stack(world.workers[id].station(), stack))
      world.stand(id, :idle)
      if task is :storing(_, _) { tell_taker(edit world, container) }
    }
    :retrieving(container, truck) => {
      world.inventory.move(container, truck)
      world.stand(id, :idle)
      send_off(edit world, truck)
    }
    :fetching(container, block, _) => {
      world.yards[block].queue.push(Call { truck: :machine(id), errand: :pick_up, container })
      world.stand(id, task)
    }
    :collecting(ship) | :bringing(_, ship) => {
      world.berths[world.voyages[ship].plan.berth].trucks.push(id)
      world.stand(id, task)
    }
    :delivering(container, block) => {
      world.yards[block].queue.push(Call { truck: :machine(id), errand: :drop_off, container })
      world.stand(id, task)
    }
    :idle | :holding(_) | :loaded(_) => panic("a machine that stands still is never due")
  }
}

// A container has reached the yard, so whoever is to take it away can come for it.
fn tell_taker(edit world: World, container: Container) {
  if world.takers.get(container) is :ship(ship) { world.voyages[ship].to_fetch.push(container) }
}

// A truck has been given the container that it came to the yard for.
fn send_off(edit world: World, truck: Place) {
  :machine(id) = truck else panic("only trucks call at a block")
  :fetching(container, _, ship) = world.workers[id].task else panic("the truck came to fetch")
  world.drive(id, :bringing(container, ship), world.layout.berths[world.voyages[ship].plan.berth])
}

fn hand_over_imports(edit world: World, berth: Size) {
  ship = world.berths[berth].ship else return
  for at in 0..world.berths[berth].cranes.size {
    crane = world.berths[berth].cranes[at]
    :holding(container) = world.workers[crane].task else continue
    truck = world.empty_truck_at(berth) else return
    remove(edit world.berths[berth].trucks, truck)
    world.inventory.move(container, :machine(truck))
    world.stand(truck, :loaded(container))
    world.stand(crane, :idle)
    world.voyages[ship].moves_left -= 1
    world.changes += 1
  }
}

// Lets a finished ship sail, and brings in the one that has waited longest.
fn turn_berth_over(edit world: World, berth: Size) {
  loop {
    if world.berths[berth].ship is some(ship) {
      if world.voyages[ship].moves_left > 0 { return }
      world.voyages[ship].departed = world.now
      world.berths[berth].ship = none
    }

    if world.berths[berth].anchored.is_empty() { return }
    next = world.berths[berth].anchored.remove(0)
    world.berths[berth].ship = next
    world.voyages[next].berthed = world.now
  }
}
