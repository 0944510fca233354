// Dispatchers, which only go by what they're shown.

import ../../engine/inventory { Container }
import ../../engine/orders { Order }
import ../../engine/requests { BlockView, GateView, Request, WaitingTruck, YardView }

// A machine that's told to wait until this time is parked.
pub const end_of_time = 1_000_000_000

// Keeps one machine waiting until a time, and is otherwise the plain dispatcher.
pub fn keeping(id: Size, until: Int, request: Request) -> Order {
  if request.machine == id and request.now < until {
    :wait_until(until)
  } else {
    first_come(request)
  }
}

// The plain dispatcher.
pub fn first_come(request: Request) -> Order {
  match request.view {
    :quay_crane(quay) => {
      if quay.to_load.first() is some(arrived) { return :load(arrived) }
      container = quay.to_unload.first() else return :wait
      if quay.empty_trucks > quay.cranes_unloading { :unload(container) } else { :wait }
    }
    :empty_truck(truck) => {
      needy = truck.ships.filter(each => each.to_collect > 0 or not each.to_fetch.is_empty())
      ship = needy.min_by(each => each.trucks) else return :wait
      if ship.to_collect > 0 { :collect(ship.ship) } else { :fetch(ship.to_fetch[0].container) }
    }
    :loaded_truck(truck) => :deliver(emptiest_block(truck.blocks) else return :wait)
    :gate_lane(gate) => admit(gate)
    :yard_crane(yard) => serve_queue(yard)
  }
}

fn emptiest_block(blocks: [BlockView]) -> Size? {
  block = try blocks.max_by(each => each.room)
  if block.room > 0 { block.block } else { none }
}

fn admit(gate: GateView) -> Order {
  for truck in gate.queue {
    if truck.errand is :pick_up { return :admit_pick_up(truck.container) }
    if emptiest_block(gate.blocks) is some(block) { return :admit_drop_off(truck.container, block) }
  }

  :wait
}

// It only digs for one truck at a time, since digging for two can swap a container back and forth.
fn serve_queue(yard: YardView) -> Order {
  first_pick_up = yard.queue.find_where(truck => truck.errand is :pick_up)
  for at, truck in yard.queue {
    order = serve(yard, truck) else continue
    if order is not :shift(_, _) or at == first_pick_up { return order }
  }

  :wait
}

fn serve(yard: YardView, truck: WaitingTruck) -> Order? {
  container = truck.container
  if truck.errand is :drop_off { return :store(container, try lowest_stack(yard, container)) }
  stack = try yard.stacks.first_where(each => each.containers.has(container))
  top = try stack.containers.last()
  if top == container { :retrieve(container) } else { :shift(top, try lowest_stack(yard, top)) }
}

fn lowest_stack(yard: YardView, container: Container) -> Size? {
  at = try yard.stacks.find_max_by(stack => if stack.containers.has(container) {
    0
  } else {
    stack.room
  })

  if yard.stacks[at].room > 0 and not yard.stacks[at].containers.has(container) { at } else { none }
}
