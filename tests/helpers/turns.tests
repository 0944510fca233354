// Plays drawn ports one turn at a time, so that a test can look into the terminal at each.

import random
import ../../engine/clock
import ../../engine/cut_offs
import ../../engine/orders { Order }
import ../../engine/requests { Request, View }
import ../../engine/scenario { Scenario }
import ../../engine/world { World }
import ./dispatchers { first_come }
import ./ports { random_port }

// Lists the jobs that a view shows to be possible, as its dispatcher would read it.
pub fn offered(view: View) -> List<Order> {
  var jobs = List<Order>()
  match view {
    :quay_crane(quay) => {
      for container in quay.to_unload { jobs.push(:unload(container)) }
      for container in quay.to_load { jobs.push(:load(container)) }
    }
    :empty_truck(truck) => for ship in truck.ships {
      if ship.to_collect > 0 { jobs.push(:collect(ship.ship)) }
      for each in ship.to_fetch { jobs.push(:fetch(each.container)) }
    }
    :loaded_truck(truck) => for block in truck.blocks {
      if block.room > 0 { jobs.push(:deliver(block.block)) }
    }
    :yard_crane(yard) => for at, stack in yard.stacks {
      for truck in yard.queue {
        container = truck.container
        if truck.errand is :drop_off and stack.room > 0 { jobs.push(:store(container, at)) }
        if stack.containers.last() == container { jobs.push(:retrieve(container)) }
      }

      top = stack.containers.last() else continue
      for to, other in yard.stacks {
        if to != at and other.room > 0 { jobs.push(:shift(top, to)) }
      }
    }
    :gate_lane(gate) => for truck in gate.queue {
      if truck.errand is :pick_up { jobs.push(:admit_pick_up(truck.container)) }
      for block in gate.blocks {
        if truck.errand is :drop_off and block.room > 0 {
          jobs.push(:admit_drop_off(truck.container, block.block))
        }
      }
    }
  }

  jobs
}

pub type Moment =
  // A machine is about to be given an order.
  | asking(Request)
  | ordered(Order)
  // Every machine has had its order, and time is about to move on or the run to end.
  | settled
  | advanced

// Half of the orders are sensible, and most of the rest are any job that's on offer.
fn choose(request: Request, edit rng: random.Rng) -> Order {
  if rng.chance(0.5) { return first_come(request) }
  if rng.chance(0.1) { return :wait_until(request.now + rng.between(1, 200)) }
  rng.choice(offered(request.view)) else :wait
}

pub fn play_turns(seed: u64, look: fn(World, Moment)) { play_turns_in(random_port(seed), look) }

// Tries a time that's round, as the drawn ports' are, and may have passed.
fn move_any_cut_off(edit world: World, edit rng: random.Rng) -> Bool {
  time = (world.now / 100 + rng.below(12)) * 100
  cut_offs.move(edit world, rng.below(world.voyages.size), time) catch _ { return false }
  true
}

// With `is_moving`, a cut-off is moved now and then, once every machine has had its order.
pub fn play_turns_in(port: Scenario, look: fn(World, Moment), is_moving: Bool = false) {
  var world = World.new(port), rng = random.stream(port.seed, 2)
  var next: Int? = 0
  while next is some(time) and time < 6000 {
    clock.advance(edit world, time)
    look(world, :advanced)
    while requests.next_to_ask(world) is some(id) {
      request = requests.request_for(world, id)
      look(world, :asking(request))
      order = choose(request, edit rng)
      orders.give(edit world, id, order) catch reason { panic("{order} was refused: {reason}") }
      look(world, :ordered(order))
    }

    look(world, :settled)
    if is_moving and rng.chance(0.1) and move_any_cut_off(edit world, edit rng) { continue }
    next = if clock.is_stalled(world) { none } else { clock.next_event(world) }
  }
}
