// Decides which machine needs an order, and what its dispatcher is shown.

import ./inventory { Container }
import ./scenario { Errand, Point }
import ./world { Call, Export, World }

// A machine needs its next job.
pub data Request { now: Int, machine: Size, view: View }

pub type View =
  | quay_crane(QuayView)
  | empty_truck(EmptyTruckView)
  | loaded_truck(LoadedTruckView)
  | yard_crane(YardView)
  | gate_lane(GateView)

pub data QuayView {
  berth: Size,
  ship: Size?,
  // Imports that this crane may lift. It's empty if the ship has no spot for another crane.
  to_unload: List<Container>,
  // Those of them that are now booked on a ship with a cut-off, soonest first and then by number.
  connections: List<Connection>,
  // Exports that this crane may take off the trucks at the berth, in the order they came.
  to_load: List<Container>,
  // Empty trucks that are at the berth or on their way.
  empty_trucks: Size,
  // Other cranes here that have an import on the hook, and so need one of those trucks.
  cranes_unloading: Size,
}

// An import that's rolled unless it's handed to a truck before this time.
pub data Connection { container: Container, cut_off: Int }

pub data EmptyTruckView { position: Point, ships: List<ShipView> }

// A ship that's at its berth.
pub data ShipView {
  ship: Size,
  berth: Size,
  cranes: Size,
  // Trucks that are driving or waiting for this ship.
  trucks: Size,
  // Imports that no truck has been sent for.
  to_collect: Size,
  // Exports in the yard that no truck has been sent for.
  to_fetch: List<Export>,
}

pub data LoadedTruckView { position: Point, container: Container, blocks: List<BlockView> }

pub data BlockView {
  block: Size,
  cranes: Size,
  // Trucks that are on their way here, or in the queue.
  trucks: Size,
  // Slots that are neither filled nor promised.
  room: Size,
}

pub data YardView {
  block: Size,
  // The trucks that are waiting, in the order they came.
  queue: List<WaitingTruck>,
  stacks: List<StackView>,
}

pub data GateView {
  // The road trucks that are waiting, apart from any whose container isn't in the yard yet.
  queue: List<WaitingTruck>,
  blocks: List<BlockView>,
}

pub data WaitingTruck { errand: Errand, container: Container }

pub data StackView {
  // From the bottom up.
  containers: List<Container>,
  // How many more fit, after those that other cranes are bringing.
  room: Int,
}

pub fn next_to_ask(world: World) -> Size? {
  for id, worker in world.workers {
    if worker.is_down or worker.asleep_until > world.now { continue }
    if needs_order(world, id) { return id }
  }

  none
}

// A machine is asked as soon as it's free. If it's told to wait, it's asked again whenever the
// world has changed and there's work that it could do.
pub fn needs_order(world: World, id: Size) -> Bool {
  worker = world.workers[id]
  if not worker.is_free() { return false }
  declined_at = worker.declined_at else return true
  declined_at != world.changes and has_work(world, id)
}

// Says whether a free machine could be given a job that helps.
pub fn has_work(world: World, id: Size) -> Bool {
  worker = world.workers[id]
  match worker.machine.kind {
    :quay_crane(berth, _) => {
      ship = world.berths[berth].ship else return false
      world.has_crane_spot(berth)
        and not (world.voyages[ship].to_unload.is_empty() and world.exports_at(berth).is_empty())
    }
    :truck(_, _) if worker.task is :loaded(_) => world.yard_has_room()
    :truck(_, _) => world.berths.any(berth => {
      berth.ship is some(ship) and world.voyages[ship].needs_trucks()
    })
    :yard_crane(block, _) => world.yards[block].queue.any(call => can_help(world, block, call))
    :gate_lane(_) => {
      world.gate_queue.any(call => call.errand is :pick_up or world.yard_has_room())
    }
  }
}

// Says whether a machine is broken, and would be getting on with something if it weren't.
pub fn is_missed(world: World, id: Size) -> Bool {
  worker = world.workers[id]
  if not world.is_out_of_action(id) { return false }
  if worker.is_free() { return needs_order(world, id) and has_work(world, id) }
  if worker.task is :holding(_) { return world.empty_truck_at(worker.station()) is not none }
  worker.due is not none
}

// Says whether there's a broken machine with work, which only isn't missed because it was told to
// wait and nothing has changed since.
pub fn would_any_be_missed_after_news(world: World) -> Bool {
  for id, worker in world.workers {
    is_waiting = worker.is_free() and not needs_order(world, id)
    if is_waiting and world.is_out_of_action(id) and has_work(world, id) { return true }
  }

  false
}

// Says whether a yard crane could serve a truck now, or dig toward its container.
pub fn can_help(world: World, block: Size, call: Call) -> Bool {
  // A truck is only sent to drop off at a block that has a slot for it.
  if call.errand is :drop_off { return true }
  :stack(_, own) = world.inventory.place_of(call.container) else return false
  if world.inventory.is_reachable(call.container) { return true }
  for stack in 0..world.layout.blocks[block].stacks.size {
    if stack != own and world.stack_room(block, stack) > 0 { return true }
  }

  false
}

pub fn request_for(world: World, id: Size) -> Request {
  worker = world.workers[id]
  position = worker.position
  view: View = match worker.machine.kind {
    :quay_crane(berth, _) => :quay_crane(quay_view(world, berth))
    :truck(_, _) if worker.task is :loaded(container) => {
      :loaded_truck(LoadedTruckView { position, container, blocks: block_views(world) })
    }
    :truck(_, _) => :empty_truck(EmptyTruckView { position, ships: ship_views(world) })
    :yard_crane(block, _) => :yard_crane(yard_view(world, block))
    :gate_lane(_) => {
      :gate_lane(GateView { queue: waiting_trucks(world.gate_queue), blocks: block_views(world) })
    }
  }

  Request { now: world.now, machine: id, view }
}

fn quay_view(world: World, berth: Size) -> QuayView {
  var view = QuayView {
    berth,
    ship: world.berths[berth].ship,
    to_unload: [],
    connections: [],
    to_load: [],
    empty_trucks: 0,
    cranes_unloading: world.cranes_unloading(berth),
  }

  ship = view.ship else return view
  view.empty_trucks = world.workers.count(worker => worker.task == :collecting(ship))
  if world.has_crane_spot(berth) {
    view.to_unload = world.voyages[ship].to_unload
    view.to_load = world.exports_at(berth)

    // Looking up every import is costly, and none is booked on a ship whose cut-off has passed.
    if not world.cut_offs.is_empty() { view.connections = connections_among(world, view.to_unload) }
  }

  view
}

fn connections_among(world: World, imports: [Container]) -> List<Connection> {
  claim every each in result {
    imports.has(each.container)
      and world.booked_ship(each.container) is some(ship)
      and world.voyages.get(ship)?.plan.cut_off == each.cut_off
  }

  claim every at in 1..result.size {
    (result[at - 1].cut_off, result[at - 1].container) <= (result[at].cut_off, result[at].container)
  }

  connections = imports.filter_map(container => {
    ship = try world.booked_ship(container)
    Connection { container, cut_off: try world.voyages[ship].plan.cut_off }
  })

  connections.sorted_by(each => (each.cut_off, each.container))
}

fn ship_views(world: World) -> List<ShipView> {
  var views = List<ShipView>()
  for berth, state in world.berths {
    ship = state.ship else continue
    views.push(ShipView {
      ship,
      berth,
      cranes: state.cranes.size,
      trucks: world.workers.count(worker => worker.task.is_for_ship(ship)),
      to_collect: world.voyages[ship].uncollected,
      to_fetch: world.voyages[ship].to_fetch.values(),
    })
  }

  views
}

fn block_views(world: World) -> List<BlockView> {
  List.filled_by(world.yards.size, block => {
    yard = world.yards[block]
    BlockView { block, cranes: yard.cranes.size, trucks: yard.trucks_sent, room: yard.room }
  })
}

fn yard_view(world: World, block: Size) -> YardView {
  YardView {
    block,
    queue: waiting_trucks(world.yards[block].queue),
    stacks: List.filled_by(world.layout.blocks[block].stacks.size, stack => StackView {
      containers: world.inventory.contents(:stack(block, stack)),
      room: world.stack_room(block, stack),
    }),
  }
}

fn waiting_trucks(queue: [Call]) -> List<WaitingTruck> {
  queue.map(call => WaitingTruck { errand: call.errand, container: call.container })
}
