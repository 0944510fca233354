// A plain dispatcher, which only goes by what it's shown.

import ../engine/orders { Order }
import ../engine/requests { Request, YardView }

pub fn first_come(request: Request) -> Order {
  match request.view {
    :quay_crane(quay) => {
      container = quay.to_unload.first() else return :wait
      if quay.empty_trucks > quay.cranes_unloading { :unload(container) } else { :wait }
    }
    :empty_truck(truck) => {
      ship = truck.ships.filter(each => each.to_collect > 0).min_by(each => each.trucks)
        else return :wait
      :collect(ship.ship)
    }
    :loaded_truck(truck) => {
      block = truck.blocks.max_by(each => each.room) else return :wait
      if block.room > 0 { :deliver(block.block) } else { :wait }
    }
    :yard_crane(yard) => serve_queue(yard)
  }
}

fn serve_queue(yard: YardView) -> Order {
  truck = yard.queue.first() else return :wait
  :store(truck.container, yard.stacks.find_max_by(stack => stack.room) else return :wait)
}
