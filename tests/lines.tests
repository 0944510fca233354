// Trucks that stand in line at another berth aren't a shortage of trucks.

import ../engine/blame { Books }
import ../engine/orders { Order }
import ../engine/requests { Request }
import ../engine/samples { first_truck, machine, quay_crane, with_outage, yard }
import ../engine/scenario { Scenario, Ship }
import ../engine/world { World }
import ../terminal { Run }
import ./helpers/dispatchers { end_of_time, first_come }
import ./helpers/playing { finished, week }
import ./helpers/reports { blame_of, sailing, sailings }
import ./helpers/small_ports { named, port_for, ship_at }
import ./helpers/turns { play_turns }

// Sends every truck to the first ship that has a container for it.
fn first_ship_first(take request: Request) -> Order {
  if edit request.view is :empty_truck(view) {
    view.ships.retain(each => each.to_collect > 0 or not each.to_fetch.is_empty())
    view.ships.truncate(1)
  }

  first_come(request)
}

// All three trucks go to the first ship, which has a line until 120. The first is free at 160.
fn lined_up(others: [Ship] = [], trucks: Size = 3) -> Scenario {
  var port = port_for([ship_at(0, [1, 2, 3], []), ship_at(1, [4], [])] + others, trucks)
  port.layout.blocks[0].height = 5
  port
}

fn with_second_crane(take port: Scenario) -> Scenario {
  port.machines.push(machine("second", :quay_crane(0, 60)))
  port.ships[0].max_cranes = 2
  port
}

test "a wait for trucks that stand in line at another berth is a quay queue" {
  expect sailings(finished(lined_up(), first_ship_first))
    == ["180: ", "260: quay_queue 120, too_few_trucks 40, truck_travel 40"]
  expect finished(lined_up(), first_ship_first).report()[1].causes[0].area == :dispatch
}

test "a pause in a line shows the quay queue so far, and changes nothing" {
  var run = Run.new(lined_up())
  expect run.play_until(90, first_ship_first) == :paused
  expect blame_of(run, ship: 1) == "quay_queue 90"
  expect run.play_until(week, first_ship_first) == :finished
  expect run.report() == finished(lined_up(), first_ship_first).report()
}

test "one truck under one crane isn't a line" {
  var port = lined_up(trucks: 1)
  port.ships[0].unload = [1]
  expect sailings(finished(port, first_ship_first))[1] == "260: too_few_trucks 160, truck_travel 40"
}

test "a line takes more trucks than cranes are lifting" {
  expect sailings(finished(with_second_crane(lined_up()), first_ship_first))
    == ["120: ", "260: too_few_trucks 100, quay_queue 60, truck_travel 40"]
}

test "trucks under a broken crane are still that crane's breakdown" {
  expect sailings(finished(with_outage(lined_up(), quay_crane, 10, 5000), first_ship_first))[1]
    == "5260: quay_crane_breakdown 5000, quay_queue 120, too_few_trucks 40, truck_travel 40"
}

test "a quay queue is passed on to a ship that waits for the berth" {
  expect sailings(finished(lined_up([ship_at(1, [], [])]), first_ship_first))[2]
    == "260: quay_queue 120, berth_taken 60, too_few_trucks 40, truck_travel 40"
}

test "a quay queue is passed on to a ship that waits for a container" {
  expect sailings(finished(lined_up([ship_at(2, [], [4])]), first_ship_first))[2]
    == "600: truck_travel 240, quay_queue 120, yard_lift 80, late_cargo 60, too_few_trucks 40"
}

test "a spare truck that's parked is still the dispatcher's doing" {
  port = lined_up(trucks: 4)
  reports = finished(port, request => {
    is_spare = request.machine == named(port, "truck 4")
    if is_spare { :wait_until(end_of_time) } else { first_ship_first(request) }
  }).report()

  expect sailing(reports[1]) == "260: told_to_wait 160, truck_travel 40"
}

test "one line counts for the ships at all the other berths" {
  // The second truck is free at 220.
  expect sailings(finished(lined_up([ship_at(2, [5], [])]), first_ship_first))[1..] == [
    "260: quay_queue 120, too_few_trucks 40, truck_travel 40",
    "320: quay_queue 120, too_few_trucks 100, truck_travel 40",
  ]
}

test "a truck that's on its way isn't in line" {
  // The other two make a line until 60. It comes at 100, and stands behind one of them until 120.
  var port = lined_up()
  port.machines[first_truck].kind = :truck(18, yard)
  expect sailings(finished(port, first_ship_first))[1]
    == "260: too_few_trucks 80, quay_queue 80, truck_travel 40"
}

test "a truck that has brought an export is in line" {
  // They come at 240, 280 and 320. The crane starts on one at 240, and on the next at 540. The
  // first truck takes an import of the second ship's at 300, and is free for the other at 400.
  var port = port_for([ship_at(0, [], [3, 2, 1]), ship_at(1, [4, 5], [], 240)], 3)
  port.layout.blocks[0].stacks[0] = [1, 2, 3]
  port.machines[quay_crane].kind = :quay_crane(0, 300)
  expect sailings(finished(port, first_ship_first))[1]
    == "500: quay_queue 80, truck_travel 40, too_few_trucks 20"
}

test "a truck that has been handed its import has left the line" {
  // From 120 to 180, one truck stands under the crane and another is held there with its import.
  var run = Run.new(lined_up())
  _ = run.play_until(160, request => {
    is_held = request.view is :loaded_truck(_) and request.now == 120
    if is_held { :wait_until(180) } else { first_ship_first(request) }
  })

  expect blame_of(run, ship: 1) == "quay_queue 120, too_few_trucks 27, told_to_wait 13"
}

// Goes by what each machine is doing, and not by the lists that a berth keeps.
fn berths_with_lines(world: World) -> List<Size> {
  var lifting = List.filled(world.berths.size, 0), standing = List.filled(world.berths.size, 0)
  for worker in world.workers {
    if worker.machine.kind is :quay_crane(berth, _) and worker.due is not none {
      if not worker.is_down { lifting[berth] += 1 }
    }

    if worker.task is :collecting(ship) | :bringing(_, ship) and worker.due is none {
      standing[world.voyages[ship].plan.berth] += 1
    }
  }

  berths = List.filled_by(world.berths.size, berth => Size(berth))
  berths.filter(berth => 1 <= lifting[berth] < standing[berth])
}

test "a lack of trucks is a quay queue just while another berth has a line" {
  set_time_limit(120s)
  var queued = 0, short_with_own_line = 0
  for seed in 0..3000 {
    play_turns(u64(seed), (world, moment) => {
      if moment is not :settled { return }

      // New books show what one second of this moment is charged to.
      var books = Books.new(world)
      books.catch_up(world, 1)
      lines = berths_with_lines(world)
      for ship, ledger in books.ledgers {
        own = world.voyages[ship].plan.berth
        is_short = ledger.lost.of(:too_few_trucks) > 0
        is_queued = ledger.lost.of(:quay_queue) > 0
        if lines.any(berth => berth != own) { expect not is_short } else { expect not is_queued }
        if is_queued { queued += 1 }
        if is_short and lines.has(own) { short_with_own_line += 1 }
      }
    })
  }

  expect queued > 100 and short_with_own_line > 10
}
