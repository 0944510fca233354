// Follows a wait back from the quay, to what's holding up a truck or a container at this moment.

import ./inventory { Container }
import ./requests
import ./tally { Cause }
import ./world { Worker, World }

// Says what each machine would make a ship wait for, if it's a truck that's in use or missed.
// A truck that's making its round as it should has `truck_travel` or `yard_lift`.
pub fn survey_trucks(world: World) -> List<Cause?> {
  claim not result.has(:too_few_trucks)

  if is_quay_gridlocked(world) {
    return world.workers.map(worker => if worker.is_truck() { Cause.gridlock } else { none })
  }

  List.filled_by(world.workers.size, id => truck_holdup(world, id))
}

// Says whether every truck stands under cranes that are waiting for another truck, so none can
// come.
fn is_quay_gridlocked(world: World) -> Bool {
  world.workers.all(worker => {
    not worker.is_truck()
      or (standing_berth(world, worker) is some(berth) and berth_holdup(world, berth) is none)
  })
}

// Returns the berth where a truck stands under the cranes, if it does.
fn standing_berth(world: World, truck: Worker) -> Size? {
  if truck.due is not none { return none }
  :collecting(ship) | :bringing(_, ship) = truck.task else return none
  world.voyages[ship].plan.berth
}

fn truck_holdup(world: World, id: Size) -> Cause? {
  truck = world.workers[id]
  if not truck.is_truck() { return none }

  // A truck that stands in a queue would be there whether or not it was broken.
  if standing_berth(world, truck) is some(berth) { return berth_holdup(world, berth) }
  if truck.due is none {
    if truck.task is :delivering(_, block) { return block_holdup(world, block) }
    if truck.task is :fetching(container, block, _) {
      crane = world.yards[block].cranes.first_where(each => {
        world.workers[each].task == :retrieving(container, :machine(id))
      })

      return if crane is some(own) { lift_holdup(world, own) } else { block_holdup(world, block) }
    }
  }

  if requests.is_missed(world, id) { return :truck_breakdown }
  if truck.task is :idle { return none }
  if truck.task is not :loaded(_) { return :truck_travel }
  if world.yard_has_room() { :told_to_wait } else { :yard_full }
}

fn lift_holdup(world: World, crane: Size) -> Cause {
  if world.workers[crane].is_down { :yard_crane_breakdown } else { :yard_lift }
}

// Why the trucks in a block's queue are still there.
fn block_holdup(world: World, block: Size) -> Cause {
  yard = world.yards[block]
  if yard.cranes.any(id => requests.is_missed(world, id)) { return :yard_crane_breakdown }
  if yard.cranes.any(id => world.workers[id].task is :shifting(_, _)) { return :digging }
  if not yard.cranes.any(id => world.workers[id].is_free()) { return :yard_queue }
  if yard.queue.any(call => requests.can_help(world, block, call)) {
    :told_to_wait
  } else {
    :yard_full
  }
}

// Why the trucks under a berth's cranes are still there. If the cranes are waiting for other
// trucks, then so are these, and they have no say in the blame.
fn berth_holdup(world: World, berth: Size) -> Cause? {
  cranes = world.berths[berth].cranes
  if cranes.is_empty() { return :too_few_quay_cranes }
  if world.cranes_lifting(berth) > 0 { return :truck_travel }
  if cranes.any(id => requests.is_missed(world, id)) { return :quay_crane_breakdown }
  if cranes.any(id => world.workers[id].is_free() and requests.has_work(world, id)) {
    return :told_to_wait
  }

  none
}

// What's keeping a ship's exports from reaching the yard, or none if they're all on the move. One
// that's moving has no say, since the ship has to wait for those behind it too.
pub fn cargo_holdup(world: World, ship: Size, trucks: [Cause?]) -> Cause? {
  claim if result == :too_few_trucks { trucks.has(:too_few_trucks) }

  voyage = world.voyages[ship]
  if voyage.to_reach_yard.is_empty() { return none }

  // The yard's queues come and go. While there's one at the gate too, that one sets the pace.
  inside = holdup_inside(world, voyage.to_reach_yard, trucks)
  if inside is none or inside is :yard_queue | :digging {
    if world.gate_queue.any(call => voyage.to_reach_yard.has(call.container)) {
      return gate_holdup(world)
    }
  }

  if inside is not none { return inside }
  if voyage.to_come.is_empty() { none } else { :late_cargo }
}

// What's holding up the nearest of these exports, among those that have been let in or landed.
fn holdup_inside(world: World, exports: Set<Container>, trucks: [Cause?]) -> Cause? {
  for worker in world.workers {
    if worker.is_down and worker.task is :storing(container, _) and exports.has(container) {
      return :yard_crane_breakdown
    }
  }

  for block, yard in world.yards {
    if yard.queue.any(call => exports.has(call.container)) { return block_holdup(world, block) }
  }

  for id, worker in world.workers {
    if worker.task is :loaded(container) | :delivering(container, _) and exports.has(container) {
      holdup = trucks[id] else panic("a loaded truck is in use")
      if holdup != :truck_travel { return holdup }
    }

    if worker.is_down and worker.task is :checking(call, _) and exports.has(call.container) {
      return :gate
    }
  }

  none
}

// How a ship's nearest export is making its way to the yard, when none of them is held up.
pub fn cargo_leg(world: World, ship: Size) -> Cause {
  exports = world.voyages[ship].to_reach_yard
  if world.workers.any(each => each.task is :storing(container, _) and exports.has(container)) {
    return :yard_lift
  }

  if world.workers.any(each => each.task is :delivering(container, _) and exports.has(container)) {
    return :truck_travel
  }

  :gate
}

// Why a truck that has come to drop off is still in the gate's queue.
fn gate_holdup(world: World) -> Cause {
  if not world.yard_has_room() { return :yard_full }
  for id, worker in world.workers {
    is_lane = worker.machine.kind is :gate_lane(_)
    if is_lane and worker.is_free() and not requests.is_missed(world, id) { return :told_to_wait }
  }

  :gate
}
