// Works out what each view should show from the scenario, the orders so far, where the containers
// are and what each machine is doing. It uses none of the engine's own queues, counts or helpers.

import ../engine/inventory { Container }
import ../engine/orders { Order }
import ../engine/requests { BlockView, QuayView, Request, ShipView, WaitingTruck, YardView }
import ../engine/scenario { Errand }
import ../engine/world { World }
import ./helpers/ports { container_count, first_ports }
import ./helpers/rolling_model { Model }
import ./helpers/turns { play_turns_in }

// The line that a container, or the truck for it, is in.
type Stage =
  | ready_for(ship: Size)
  | at_gate(Errand)
  | sent_to(block: Size, errand: Errand)
  | at_block(block: Size, errand: Errand)
  | under_cranes(ship: Size)
  | elsewhere

data Progress { container: Container, stage: Stage, since: Int }

type Clerk {
  given: List<Order> = [],
  progress: Map<Container, Progress> = Map(),
  rolling: Model = Model.new(),
}

fn block_with(world: World, container: Container) -> Size? {
  place = try world.inventory.place_of(container)
  if place is :stack(block, _) { return block }
  :machine(id) = place else return none
  :yard_crane(block, _) = world.workers[id].machine.kind else return none
  if world.workers[id].task is :shifting(_, _) { block } else { none }
}

fn Clerk.stage_of(self, world: World, container: Container) -> Stage {
  for worker in world.workers {
    is_there = worker.due is none
    match worker.task {
      :delivering(its, block) if its == container => {
        return if is_there { :at_block(block, :drop_off) } else { :sent_to(block, :drop_off) }
      }
      :fetching(its, block, _) if its == container and not @given.has(:retrieve(its)) => {
        return if is_there { :at_block(block, :pick_up) } else { :sent_to(block, :pick_up) }
      }
      :bringing(its, ship) if its == container and is_there => return :under_cranes(ship)
      :checking(call, block) if call.container == container => return :sent_to(block, call.errand)
      else => {}
    }
  }

  if world.drives.first_where(each => each.call.container == container) is some(drive) {
    return :sent_to(drive.block, drive.call.errand)
  }

  for id, visit in world.visits {
    if visit.plan.container != container or visit.plan.arrives > world.now { continue }
    if visit.plan.errand is :drop_off and world.inventory.place_of(container) == :road_truck(id) {
      for order in @given {
        if order is :admit_drop_off(its, block) and its == container {
          return :at_block(block, :drop_off)
        }
      }

      return :at_gate(:drop_off)
    }

    if visit.plan.errand is :pick_up and block_with(world, container) is some(block) {
      is_in = @given.has(:admit_pick_up(container))
      return if is_in { :at_block(block, :pick_up) } else { :at_gate(:pick_up) }
    }
  }

  ship = @rolling.booking(world, container).ship else return :elsewhere
  if block_with(world, container) is none { :elsewhere } else { :ready_for(ship) }
}

fn Clerk.take_note(edit self, world: World) {
  @rolling.take_note(world)
  for container in 0..container_count {
    stage = @stage_of(world, container)
    if @progress.get(container)?.stage != stage {
      @progress[container] = Progress { container, stage, since: world.now }
    }
  }
}

fn Clerk.count(self, stages: [Stage]) -> Int {
  @progress.count((_, each) => stages.has(each.stage))
}

// A line has each container that's at one of these stages, in the order that they got there.
fn Clerk.check_line(self, shown: [Container], stages: [Stage]) {
  expected = @progress.values().filter(each => stages.has(each.stage))
  expect shown.sorted() == expected.map(each => each.container).sorted()
  expect shown.map(each => @progress[each].since).is_sorted()
}

fn Clerk.check_queue(self, shown: [WaitingTruck], dropping_off: Stage, picking_up: Stage) {
  @check_line(shown.map(truck => truck.container), [dropping_off, picking_up])
  for truck in shown {
    expect (truck.errand is :pick_up) == (@progress[truck.container].stage == picking_up)
  }
}

fn ship_at(world: World, berth: Size) -> Size? {
  world.voyages.find_where(each => {
    each.plan.berth == berth and each.berthed is not none and each.departed is none
  })
}

fn Clerk.check_quay(self, world: World, berth: Size, view: QuayView) {
  cranes = world.workers.filter(each => each.machine.kind is :quay_crane(its, _) and its == berth)
  expect view.berth == berth and view.ship == ship_at(world, berth)
  expect view.cranes_unloading == cranes.count(each => each.task is :unloading(_) | :holding(_))
  expect view.empty_trucks
    == world.workers.count(each => each.task is :collecting(its) and view.ship == its)

  busy = cranes.count(each => each.task is not :idle)
  if view.ship is some(ship) and busy < world.voyages[ship].plan.max_cranes {
    imports = world.voyages[ship].plan.unload
    expect view.to_unload == imports.filter(each => not @given.has(:unload(each)))
    @check_line(view.to_load, [:under_cranes(ship)])
  } else {
    expect view.to_unload.is_empty() and view.to_load.is_empty()
  }

  connections = view.to_unload.filter_map(container => {
    booked = try @rolling.booking(world, container).ship
    (Int(try world.voyages[booked].plan.cut_off), container)
  })

  expect view.connections.map(each => (each.cut_off, each.container)) == connections.sorted()
}

fn containers_on(world: World, container: Container) -> Int {
  :stack(block, stack) = world.inventory.place_of(container) else return 0
  from_top = world.inventory.contents(:stack(block, stack)).reversed()
  from_top.find(container) else panic("it's in that stack")
}

fn Clerk.check_ships(self, world: World, views: [ShipView]) {
  alongside = List.filled_by(world.layout.berths.size, berth => ship_at(world, berth))
  expect views.map(view => view.ship) == alongside.filter_map(ship => ship)
  for view in views {
    plan = world.voyages[view.ship].plan
    expect view.berth == plan.berth
    expect view.cranes
      == world.workers.count(each => each.machine.kind is :quay_crane(its, _) and its == plan.berth)
    expect view.trucks == world.workers.count(each => match each.task {
      :collecting(ship) => ship == view.ship
      :fetching(container, _, _) | :bringing(container, _) =>
        @rolling.booking(world, container).ship == view.ship
      else => false
    })

    expect view.to_collect == plan.unload.size - @given.count(each => each == :collect(view.ship))
    @check_line(view.to_fetch.map(each => each.container), [:ready_for(view.ship)])
    for each in view.to_fetch {
      expect block_with(world, each.container) == each.block
      expect each.buried_under == containers_on(world, each.container)
    }
  }
}

fn room_on(world: World, block: Size, stack: Size) -> Int {
  coming = world.workers.count(each => {
    (each.machine.kind is :yard_crane(its, _) and its == block)
      and (each.task is :storing(_, target) | :shifting(_, target) and target == stack)
  })

  world.layout.blocks[block].height - world.inventory.contents(:stack(block, stack)).size - coming
}

fn Clerk.check_blocks(self, world: World, views: [BlockView]) {
  expect views.size == world.layout.blocks.size
  for block, view in views {
    promised = @count([:sent_to(block, :drop_off), :at_block(block, :drop_off)])
    rooms = List.filled_by(world.layout.blocks[block].stacks.size, at => room_on(world, block, at))
    expect view.block == block and view.room == rooms.sum() - promised
    expect view.trucks == promised + @count([:sent_to(block, :pick_up), :at_block(block, :pick_up)])
    expect view.cranes
      == world.workers.count(each => each.machine.kind is :yard_crane(its, _) and its == block)
  }
}

fn Clerk.check_yard(self, world: World, block: Size, view: YardView) {
  expect view.block == block and view.stacks.size == world.layout.blocks[block].stacks.size
  @check_queue(view.queue, :at_block(block, :drop_off), :at_block(block, :pick_up))
  for at, stack in view.stacks {
    expect stack.containers == world.inventory.contents(:stack(block, at))
    expect stack.room == room_on(world, block, at)
  }
}

fn Clerk.check(self, world: World, request: Request) {
  worker = world.workers[request.machine]
  aboard = world.inventory.contents(:machine(request.machine))
  expect request.now == world.now
  match (worker.machine.kind, request.view) {
    (:quay_crane(berth, _), :quay_crane(view)) => @check_quay(world, berth, view)
    (:yard_crane(block, _), :yard_crane(view)) => @check_yard(world, block, view)
    (:truck(_, _), :empty_truck(view)) => {
      expect aboard.is_empty() and view.position == worker.position
      @check_ships(world, view.ships)
    }
    (:truck(_, _), :loaded_truck(view)) => {
      expect aboard == [view.container] and view.position == worker.position
      @check_blocks(world, view.blocks)
    }
    (:gate_lane(_), :gate_lane(view)) => {
      @check_queue(view.queue, :at_gate(:drop_off), :at_gate(:pick_up))
      @check_blocks(world, view.blocks)
    }
    else => panic("{worker.machine.name} was shown another kind of machine's view")
  }
}

test "every view shows the terminal as it is" {
  is_moving = each(false, true)
  var deepest = 0
  for port in first_ports(100) {
    var clerk = Clerk {}
    play_turns_in(port, (world, moment) => {
      if moment is :ordered(order) and order is not (:wait | :wait_until(_)) {
        clerk.given.push(order)
      }

      clerk.take_note(world)
      :asking(request) = moment else return
      clerk.check(world, request)
      :empty_truck(view) = request.view else return
      for ship in view.ships {
        for each in ship.to_fetch { deepest = max(deepest, each.buried_under) }
      }
    }, is_moving)
  }

  // An export has been shown at the bottom of the highest stack that a drawn port can have.
  expect deepest == 3
}
