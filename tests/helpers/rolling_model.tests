// A plain model of rolling, which only goes by the scenario, each ship's latest cut-off, and when
// each container was seen to come.

import ../../engine/inventory { Container }
import ../../engine/world { World }

pub type Model { came: Map<Container, Int> = Map() }

pub fn Model.new() -> Model { Model {} }

pub fn Model.take_note(edit self, world: World) {
  for worker in world.workers {
    if worker.task is :loaded(container) { _ = @came.get_or_insert(container, world.now) }
  }
}

pub fn Model.came_before(self, world: World, container: Container, time: Int) -> Bool {
  world.layout.blocks.any(block => block.stacks.any(stack => stack.has(container)))
    or (@came.get(container) is some(landed) and landed < time)
    or world.visits.any(each => {
      each.plan.errand is :drop_off
        and each.plan.container == container
        and each.plan.arrives < time
    })
}

// The ships whose cut-offs a container has missed, and the one that it's booked on now.
pub data Booking { missed: List<Size>, ship: Size? }

pub fn Model.booking(self, world: World, container: Container) -> Booking {
  var missed = List<Size>(), ship = world.voyages.find_where(each => each.plan.load.has(container))
  while ship is some(at) and world.voyages[at].plan.cut_off is some(cut_off) {
    if cut_off > world.now or @came_before(world, container, cut_off) { break }
    missed.push(at)
    ship = world.voyages[at].plan.next_ship
  }

  Booking { missed, ship }
}
