// Moves time on, and makes what's due happen.

import ./cut_offs
import ./inventory { Container, Place }
import ./requests
import ./scenario { drive_time }
import ./world { Call, Drive, Export, Landing, Worker, World, remove }

// Returns when something next happens, apart from a breakdown, a repair or the end of a wait.
pub fn next_work_event(world: World) -> Int? {
  var next: Int? = none
  if world.expected_ships.last() is some(ship) { next = world.voyages[ship].plan.arrives }
  if world.expected_visits.last() is some(visit) {
    next = sooner(next, world.visits[visit].plan.arrives)
  }

  for drive in world.drives { next = sooner(next, drive.due) }
  for worker in world.workers {
    if worker.due is some(due) { next = sooner(next, due) }
  }

  if cut_offs.next_to_roll(world, next).first() is some(cut_off) { cut_off.time } else { next }
}

// Returns when anything next happens, if anything will.
pub fn next_event(world: World) -> Int? {
  var next = next_work_event(world)
  for worker in world.workers {
    if worker.asleep_until > world.now { next = sooner(next, worker.asleep_until) }
    if breaks_or_mends_at(worker) is some(time) { next = sooner(next, time) }
  }

  next
}

pub fn breaks_or_mends_at(worker: Worker) -> Int? {
  downtime = try worker.downtime
  if worker.is_down { downtime.to } else { downtime.from }
}

// Says whether no more work will be done, however many breakdowns and repairs are still to come.
// Call it once every machine that can be asked has had its order.
pub fn is_stalled(world: World) -> Bool {
  if next_work_event(world) is not none { return false }
  for id, worker in world.workers {
    if worker.is_parked() { continue }
    if worker.asleep_until > world.now or requests.is_missed(world, id) { return false }
  }

  true
}

fn sooner(known: Int?, time: Int) -> Int { min(known else time, time) }

// Lets time pass up to a moment that's before the next event.
pub fn pause_at(edit world: World, time: Int) { world.now = time }

// Jumps to a time, which mustn't be after the next event.
pub fn advance(edit world: World, time: Int) {
  require time >= world.now
  claim if (old world).stacks_fit() { world.stacks_fit() }
  claim world.inventory.has_same_containers((old world).inventory)

  world.now = time
  cut_offs.roll_due(edit world)
  for id in 0..world.workers.size {
    invariant if (old world).stacks_fit() { world.stacks_fit() }

    if world.workers[id].due == time { finish_task(edit world, id) }
    repair_if_due(edit world.workers[id], time)
    world.break_down_if_due(id)
  }

  while world.expected_ships.last() is some(ship) and world.voyages[ship].plan.arrives == time {
    _ = world.expected_ships.pop()
    edit berth = world.berths[world.voyages[ship].plan.berth]
    world.voyages[ship].ahead = berth.anchored.last() else berth.ship
    berth.anchored.push(ship)
    world.changes += 1
  }

  while world.expected_visits.last() is some(visit) and world.visits[visit].plan.arrives == time {
    _ = world.expected_visits.pop()
    world.visits[visit].has_arrived = true
    plan = world.visits[visit].plan
    if plan.errand is :drop_off { note_drop_off(edit world, plan.container) }
    join_gate_queue(edit world, visit)
  }

  while world.drives.find_where(drive => drive.due == time) is some(at) {
    drive = world.drives.remove(at)
    world.yards[drive.block].queue.push(drive.call)
    world.changes += 1
  }

  for berth in 0..world.berths.size {
    hand_over_imports(edit world, berth)
    turn_berth_over(edit world, berth)
  }
}

fn repair_if_due(edit worker: Worker, now: Int) {
  claim worker.task == (old worker).task and worker.machine == (old worker).machine

  if worker.downtime?.to != now { return }
  worker.is_down = false
  worker.downtime = worker.calendar.next()
}

fn finish_task(edit world: World, id: Size) {
  claim if (old world).stacks_fit() { world.stacks_fit() }
  claim world.inventory.has_same_containers((old world).inventory)

  world.changes += 1
  task = world.workers[id].task
  match task {
    :unloading(container) => world.stand(id, :holding(container))
    :loading(container) => {
      ship = world.berths[world.workers[id].station()].ship else panic("a ship waits for its load")
      world.move_container(container, :ship(ship))
      world.voyages[ship].moves_left -= 1
      world.stand(id, :idle)
    }
    :storing(container, stack) | :shifting(container, stack) => {
      block = world.workers[id].station()
      world.move_container(container, :stack(block, stack))
      world.stand(id, :idle)
      if task is :storing(_, _) { tell_taker(edit world, container, block) }
    }
    :retrieving(container, truck) => {
      world.move_container(container, truck)
      world.stand(id, :idle)
      send_off(edit world, truck)
    }
    :fetching(container, block, _) => {
      world.yards[block].queue.push(Call { truck: :machine(id), errand: :pick_up, container })
      world.stand(id, task)
    }
    :collecting(ship) | :bringing(_, ship) => {
      world.berths[world.voyages[ship].plan.berth].trucks.push(id)
      world.stand(id, task)
    }
    :delivering(container, block) => {
      world.yards[block].queue.push(Call { truck: :machine(id), errand: :drop_off, container })
      world.stand(id, task)
    }
    :checking(call, block) => {
      layout = world.layout
      due = world.now + drive_time(layout.gate, layout.blocks[block].position, layout.road_speed)
      world.drives.push(Drive { call, block, due })
      world.stand(id, :idle)
    }
    :idle | :holding(_) | :loaded(_) => panic("a machine that stands still is never due")
  }
}

// A container has reached the yard, so whoever is to take it away can come for it.
fn tell_taker(edit world: World, container: Container, block: Size) {
  claim if (old world).stacks_fit() { world.stacks_fit() }

  taker = world.takers.get(container) else return
  match taker {
    :ship(ship) => {
      _ = world.voyages[ship].to_reach_yard.swap_remove(container)
      world.voyages[ship].to_fetch[container] = Export { container, block, buried_under: 0 }
    }
    :road_truck(visit) => if world.visits[visit].has_arrived { join_gate_queue(edit world, visit) }
  }
}

// A truck whose container isn't in the yard yet parks outside, so that it holds nobody up.
fn join_gate_queue(edit world: World, visit: Size) {
  claim if (old world).stacks_fit() { world.stacks_fit() }

  plan = world.visits[visit].plan
  if plan.errand is :pick_up and world.block_of(plan.container) is none { return }
  world.gate_queue.push(Call {
    truck: :road_truck(visit),
    errand: plan.errand,
    container: plan.container,
  })

  world.changes += 1
}

// A truck has been given the container that it came to the yard for.
fn send_off(edit world: World, truck: Place) {
  claim if (old world).stacks_fit() { world.stacks_fit() }

  if truck is :road_truck(visit) {
    world.visits[visit].served = world.now
    return
  }

  :machine(id) = truck else panic("only trucks call at a block")
  :fetching(container, _, ship) = world.workers[id].task else panic("the truck came to fetch")
  world.drive(id, :bringing(container, ship), world.layout.berths[world.voyages[ship].plan.berth])
}

fn hand_over_imports(edit world: World, berth: Size) {
  claim if (old world).stacks_fit() { world.stacks_fit() }
  claim world.inventory.has_same_containers((old world).inventory)

  ship = world.berths[berth].ship else return
  for at in 0..world.berths[berth].cranes.size {
    invariant if (old world).stacks_fit() { world.stacks_fit() }

    crane = world.berths[berth].cranes[at]
    if world.workers[crane].is_down { continue }
    :holding(container) = world.workers[crane].task else continue
    truck = world.empty_truck_at(berth) else return
    remove(edit world.berths[berth].trucks, truck)
    world.move_container(container, :machine(truck))
    world.stand(truck, :loaded(container))
    world.stand(crane, :idle)
    world.voyages[ship].moves_left -= 1
    note_landing(edit world, container, ship)
    world.changes += 1
  }
}

// A container has come off a ship, which matters to any ship that's to load it.
fn note_landing(edit world: World, container: Container, from: Size) {
  ship = world.booked_ship(container) else return
  edit voyage = world.voyages[ship]
  _ = voyage.to_come.swap_remove(container)
  voyage.last_landing = Landing { from, time: world.now }

  // A ship only waits for cargo at its berth, so until then there's no delay to pass on to it.
  if voyage.to_come.is_empty() and voyage.berthed is not none { world.supplied.push(ship) }
}

// A container has got to the gate, which matters to any ship that's to load it.
fn note_drop_off(edit world: World, container: Container) {
  ship = world.booked_ship(container) else return
  _ = world.voyages[ship].to_come.swap_remove(container)
  world.voyages[ship].last_by_road = world.now
}

// Lets a finished ship sail, and brings in the one that has waited longest.
fn turn_berth_over(edit world: World, berth: Size) {
  claim if (old world).stacks_fit() { world.stacks_fit() }

  loop {
    if world.berths[berth].ship is some(ship) {
      if world.voyages[ship].moves_left > 0 { return }
      world.voyages[ship].departed = world.now
      world.sailed.push(ship)
      world.berths[berth].ship = none
    }

    if world.berths[berth].anchored.is_empty() { return }
    next = world.berths[berth].anchored.remove(0)
    world.berths[berth].ship = next
    world.voyages[next].berthed = world.now
  }
}
