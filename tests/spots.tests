// While every crane is lifting, a ship's empty spots only call for another crane if that one would
// have a truck.

import random
import ../engine/blame { Books }
import ../engine/inventory { Container }
import ../engine/samples { machine, quay_crane, truck }
import ../engine/scenario { Machine, Scenario, Ship }
import ../engine/world { World }
import ./helpers/dispatchers { end_of_time, keeping }
import ./helpers/playing { finished, paused_at }
import ./helpers/reports { blame_of, sailing, seconds_of }
import ./helpers/small_ports { named, roomy_port, ship_at, with_another_berth }
import ./helpers/turns { play_turns }

// The berth has one crane, and two would fit on the ship.
fn one_crane_of_two(unload: [Container], load: [Container], trucks: Size) -> Scenario {
  var port = roomy_port([Ship { ..ship_at(0, unload, load), max_cranes: 2 }], trucks)
  for stack, container in load { port.layout.blocks[0].stacks[stack].push(container) }
  port
}

test "an empty spot is a wait for a truck until there's one to spare for it" {
  by_trucks = [1, 2, 3].map(trucks => {
    sailing(finished(one_crane_of_two([1, 2, 3], [], trucks)).report()[0])
  })

  expect by_trucks == [
    "460: too_few_trucks 300, truck_travel 40",
    "260: too_few_trucks 70, truck_travel 40, too_few_quay_cranes 30",
    "180: too_few_quay_cranes 60",
  ]
}

test "a truck that's parked is one to spare" {
  port = one_crane_of_two([1, 2, 3], [], 2)
  reports =
    finished(port, request => keeping(named(port, "truck 2"), end_of_time, request)).report()
  expect sailing(reports[0]) == "460: told_to_wait 240, too_few_quay_cranes 60, truck_travel 40"
}

test "an empty spot is a wait for a truck while an export in the yard has none" {
  expect sailing(finished(one_crane_of_two([], [1, 2, 3], 1)).report()[0])
    == "780: too_few_trucks 370, truck_travel 140, yard_lift 120, too_few_quay_cranes 30"
}

test "a berth with no crane has too few cranes, even while an export has no truck" {
  var port = with_another_berth(roomy_port([ship_at(0, [], [1, 2])], 1))
  for stack, container in [1, 2] { port.layout.blocks[0].stacks[stack].push(container) }
  _ = port.machines.remove(quay_crane)
  expect blame_of(paused_at(100, port)) == "too_few_quay_cranes 100"
}

test "a ship's last lifts are shared among only as many spots as it has containers left" {
  ship = Ship { ..ship_at(0, [1, 2, 3, 4, 5, 6, 7, 8], []), max_cranes: 4 }
  report = finished(with_another_berth(roomy_port([ship], 8))).report()[0]
  expect sailing(report) == "480: too_few_quay_cranes 295" and report.lifting == 185
}

fn delay_with(take port: Scenario, bought: Machine) -> Int {
  port.machines.push(bought)
  finished(port).report()[0].delay
}

test "where the trucks only just keep up, they can be blamed though only a crane would help" {
  var port = one_crane_of_two(List.filled_by(30, each => Int(each)), [], 2)
  port.machines[quay_crane].kind = :quay_crane(0, 160)
  expect sailing(finished(port).report()[0]) == "4800: too_few_trucks 1400, too_few_quay_cranes 920"
  expect delay_with(port, truck("new")) == 2320
  expect delay_with(port, machine("new", :quay_crane(0, 160))) == 1420
}

test "where one purchase saves far more than the other, its shortage gets more of the blame" {
  var for_trucks = 0, for_cranes = 0
  for seed in 0..200 {
    var rng = random.new(u64(seed))
    containers = List.filled_by(30, each => Int(each))
    imports = rng.between(0, 3) * 10

    // Two trucks about keep up with one of these cranes, which is a call that only a copy settles.
    trucks = if rng.chance(0.5) { 1 } else { rng.between(3, 6) }
    var port = one_crane_of_two(containers[..imports], containers[imports..], trucks)
    port.ships[0].max_cranes = rng.between(2, 4)
    port.machines[quay_crane].kind = :quay_crane(0, rng.between(60, 240))

    report = finished(port).report()[0]
    by_truck = report.delay - delay_with(port, truck("new"))
    by_crane = report.delay - delay_with(port, machine("new", port.machines[quay_crane].kind))
    on_trucks = seconds_of(report, :too_few_trucks)
    on_cranes = seconds_of(report, :too_few_quay_cranes)
    if by_truck > 4 * by_crane {
      expect on_trucks > on_cranes
      for_trucks += 1
    } else if by_crane > 4 * by_truck {
      expect on_cranes > on_trucks
      for_cranes += 1
    }
  }

  expect for_trucks > 20 and for_cranes > 20
}

// Goes by what each machine is doing, and not by the lists that a berth keeps.
fn is_every_crane_lifting(world: World, berth: Size) -> Bool {
  cranes = world.workers.filter(each => each.machine.kind is :quay_crane(its, _) and its == berth)
  not cranes.is_empty() and cranes.all(each => each.due is not none and not each.is_down)
}

fn would_lack_a_truck(world: World, ship: Size) -> Bool {
  voyage = world.voyages[ship]
  var at_hand = 0, hooked = 0
  for worker in world.workers {
    is_held = worker.asleep_until > world.now or worker.declined_at == world.changes
    match (worker.machine.kind, worker.task) {
      (:truck(_, _), :idle) if is_held => return false
      (_, :collecting(its) | :bringing(_, its)) if its == ship => at_hand += 1
      (:quay_crane(berth, _), :unloading(_)) if berth == voyage.plan.berth => hooked += 1
      else => {}
    }
  }

  (voyage.uncollected > 0 or voyage.to_fetch.size > 0) and at_hand <= hooked
}

test "while every crane is lifting, an empty spot is too few cranes just if one would have a truck" {
  set_time_limit(120s)
  var for_trucks = 0, for_cranes = 0
  for seed in 0..1000 {
    play_turns(u64(seed), (world, moment) => {
      if moment is not :settled { return }

      // New books show what one second of this moment is charged to.
      var books = Books.new(world)
      books.catch_up(world, 1)
      for ship, ledger in books.ledgers {
        voyage = world.voyages[ship]
        if ledger.lost.total() == 0 or not is_every_crane_lifting(world, voyage.plan.berth) {
          continue
        }

        // If all that's left is on a hook or outside the yard, the spots are waiting for cargo.
        if voyage.moves_left == voyage.to_reach_yard.size + world.busy_cranes(voyage.plan.berth) {
          continue
        }

        on_cranes = ledger.lost.of(:too_few_quay_cranes)
        if would_lack_a_truck(world, ship) {
          // Trucks that are stuck at a berth with no crane are still a shortage of cranes.
          expect on_cranes == 0 or world.berths.any(berth => berth.cranes.is_empty())
          for_trucks += 1
        } else {
          expect on_cranes == ledger.lost.total()
          for_cranes += 1
        }
      }
    })
  }

  expect for_trucks > 100 and for_cranes > 100
}
