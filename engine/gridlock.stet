// Says who is waiting for what, once a run has stalled.

import ./inventory { Container, Place }
import ./requests
import ./world { Call, World }

pub type Need =
  | berth
  | quay_crane
  | yard_crane
  | gate_lane
  | truck
  | empty_truck
  // A slot to put a container in, or to dig one out with.
  | yard_room
  // There's work that it could do, but its dispatcher told it to wait.
  | order
  // The container hasn't reached the yard.
  | container(Container)

// A ship, a machine or a road truck that can't go on.
pub data Stuck {
  who: Place,
  name: Text,
  needs: Need,
  // When a machine last stopped, or when a ship or a road truck arrived. One berth can lock up long
  // before the rest of the terminal runs out of work.
  since: Int,
}

pub Stuck is Shown {
  fn text(self) -> Text {
    need = match @needs {
      :berth => "its berth"
      :quay_crane => "a quay crane"
      :yard_crane => "a yard crane"
      :gate_lane => "a gate lane"
      :truck => "a truck"
      :empty_truck => "an empty truck"
      :yard_room => "room in the yard"
      :order => "an order"
      :container(container) => "container {container}"
    }

    "{@name} is waiting for {need}"
  }
}

pub fn find_stuck(world: World) -> List<Stuck> {
  var stuck = List<Stuck>()
  for ship, voyage in world.voyages {
    if voyage.departed is not none { continue }
    plan = voyage.plan
    needs = ship_need(world, ship)
    stuck.push(Stuck { who: :ship(ship), name: plan.name, needs, since: plan.arrives })
  }

  for id, worker in world.workers {
    needs = machine_need(world, id) else continue
    stuck.push(Stuck { who: :machine(id), name: worker.machine.name, needs, since: worker.stopped })
  }

  for id, visit in world.visits {
    if visit.served is not none { continue }
    name = "the road truck for container {visit.plan.container}"
    needs = visit_need(world, id)
    stuck.push(Stuck { who: :road_truck(id), name, needs, since: visit.plan.arrives })
  }

  stuck
}

fn ship_need(world: World, ship: Size) -> Need {
  if not world.is_alongside(ship) { return :berth }
  voyage = world.voyages[ship]
  berth = world.berths[voyage.plan.berth]
  if berth.cranes.is_empty() or not berth.trucks.is_empty() { return :quay_crane }
  if voyage.moves_left > voyage.to_reach_yard.size { return :truck }
  :container(voyage.to_reach_yard.keys().min() else panic("a ship that stays has moves left"))
}

fn machine_need(world: World, id: Size) -> Need? {
  match world.workers[id].task {
    :idle => if requests.has_work(world, id) { :order } else { none }
    :loaded(_) => if requests.has_work(world, id) { :order } else { :yard_room }
    :holding(_) => :empty_truck
    :collecting(_) | :bringing(_, _) => :quay_crane
    :delivering(_, _) => :yard_crane
    :fetching(container, block, _) => {
      call_need(world, block, Call { truck: :machine(id), errand: :pick_up, container })
    }
    :unloading(_)
      | :loading(_)
      | :storing(_, _)
      | :shifting(_, _)
      | :retrieving(_, _)
      | :checking(_, _) => panic("nothing is under way in a stalled run")
  }
}

fn visit_need(world: World, visit: Size) -> Need {
  plan = world.visits[visit].plan
  call = Call { truck: :road_truck(visit), errand: plan.errand, container: plan.container }
  if world.gate_queue.has(call) {
    return if plan.errand is :pick_up or world.yard_has_room() { :gate_lane } else { :yard_room }
  }

  block =
    world.yards.find_where(yard => yard.queue.has(call)) else return :container(plan.container)
  call_need(world, block, call)
}

fn call_need(world: World, block: Size, call: Call) -> Need {
  if requests.can_help(world, block, call) { :yard_crane } else { :yard_room }
}
