// Blame where ships share trucks. Lifts and drives take as long as in a small port.

import ../engine/orders { Order }
import ../engine/requests { Request }
import ../engine/samples { first_truck, machine, quay_crane, with_outage, yard, yard_crane }
import ../engine/scenario { Block, Point, Scenario, Ship }
import ../terminal { Run }
import ./helpers/dispatchers { first_come, keeping }
import ./helpers/playing { finished, week }
import ./helpers/ports { random_port }
import ./helpers/reports { blame_of, seconds_of }
import ./helpers/small_ports { named, port_for, ship_at }

// Beside the usual block is a full one, which has containers 7 to 9 and a crane of its own.
fn two_blocks(ships: [Ship], trucks: Size = 2) -> Scenario {
  var port = port_for(ships, trucks)
  port.layout.blocks.push(Block { position: yard, height: 1, stacks: [[7], [8], [9]] })
  port.machines.push(machine("yard 1", :yard_crane(1, 40)))
  port
}

// The full block's crane is broken from the start, so a truck that's sent there is stuck from 100.
fn with_trap(port: Scenario) -> Scenario { with_outage(port, named(port, "yard 1"), 0, 5000) }

// Keeps the first truck to the first ship, and the others to the second.
fn dedicated(take request: Request) -> Order {
  own = if request.machine == first_truck { 0 } else { 1 }
  if edit request.view is :empty_truck(view) { view.ships.retain(each => each.ship == own) }
  first_come(request)
}

test "a ship that's short of trucks is held up by another ship's truck that's stuck" {
  // Its second import has no truck from 60 to 160. From 100, that fleet of two has one stuck.
  ships = [ship_at(0, [1, 2], []), ship_at(1, [], [7])]
  expect blame_of(finished(with_trap(two_blocks(ships))))
    == "too_few_trucks 70, truck_travel 40, yard_crane_breakdown 30"
}

test "the more of the fleet is stuck, the more of the wait is the yard's" {
  // Two trucks of three are stuck from 100, and the third is on its way to the yard until 160.
  ships = [ship_at(0, [1, 2], []), ship_at(1, [], [7, 8])]
  expect blame_of(finished(with_trap(two_blocks(ships, 3)), dedicated))
    == "too_few_trucks 60, truck_travel 40, yard_crane_breakdown 40"
}

test "a truck that's stuck under another berth's broken crane is a crane breakdown" {
  // It stands there from the start, so the ship is 30 seconds behind when it begins to wait at 60.
  port = port_for([ship_at(0, [1, 2], []), ship_at(1, [3], [])])
  expect blame_of(finished(with_outage(port, named(port, "quay 1"), 0, 5000)))
    == "quay_crane_breakdown 80, truck_travel 40, too_few_trucks 20"
}

test "a truck that's stuck at a berth with no crane is a shortage of cranes" {
  var port = port_for([ship_at(0, [1, 2], []), ship_at(1, [3], [])])
  _ = port.machines.remove(named(port, "quay 1"))
  var run = Run.new(port)
  expect run.play_until(week, first_come) is :gridlock(_)
  expect blame_of(run) == "too_few_quay_cranes 80, truck_travel 40, too_few_trucks 20"
}

test "a truck that's left idle doesn't thin out the share that's stuck" {
  port = with_trap(two_blocks([ship_at(0, [1, 2], []), ship_at(1, [], [7])], 3))
  spare = named(port, "truck 3")
  expect blame_of(finished(port, request => keeping(spare, 5000, request)))
    == "told_to_wait 70, truck_travel 40, yard_crane_breakdown 30"
}

test "a ship whose containers all have trucks isn't held up by the rest of the fleet" {
  var port = with_trap(two_blocks([ship_at(0, [], [1]), ship_at(1, [], [7])]))
  port.layout.blocks[0].stacks[0].push(1)
  expect blame_of(finished(port)) == "truck_travel 200, yard_lift 40"
}

test "a ship whose own truck is stuck blames that in full, however well the others do" {
  // The truck has the first import, and is to come back for the second. The other ship's truck is
  // on its round all the while. Until 160 none is stuck, so its yard lift from 100 counts for half.
  var port = two_blocks([ship_at(0, [1, 2], []), ship_at(1, [], [7, 8, 9])])
  port = with_outage(port, yard_crane, 160, 500)
  expect blame_of(finished(port, dedicated))
    == "yard_crane_breakdown 500, too_few_trucks 80, truck_travel 40, yard_lift 20"
}

test "a truck that has gone on to another ship is no longer the first one's own" {
  // It leaves at 160 and is stuck at once, while the other truck is on its round until 240.
  var port = with_trap(two_blocks([ship_at(0, [1, 2], []), ship_at(1, [], [3, 7])]))
  port.layout.blocks[0].stacks[0].push(3)
  var run = Run.new(port)
  outcome = run.play_until(230, request => {
    if request.machine == first_truck and request.now == 160 {
      :fetch(7)
    } else {
      dedicated(request)
    }
  })

  expect outcome == :paused and seconds_of(run.report()[0], :yard_crane_breakdown) == 35
}

// The first ship's only crane is broken until 5,000, and the other ship's truck is stuck until
// 4,000. That's far more lag than a round trip, and then the first ship waits 560 seconds or more
// for the one truck that it's given.
fn long_lag() -> Scenario {
  port = two_blocks([ship_at(0, [1, 2, 3, 4, 5], []), ship_at(1, [], [7])])
  with_outage(with_outage(port, quay_crane, 0, 5000), named(port, "yard 1"), 0, 4000)
}

fn lag_felt(port: Scenario) -> Int {
  seconds_of(finished(port, dedicated).report()[0], :yard_crane_breakdown)
}

test "a holdup that no crane felt is blamed for one round trip at most" {
  expect lag_felt(long_lag()) == 200
}

test "that round trip is the slowest truck's, from the ship's own berth to the farthest block" {
  var slow_truck = long_lag(), far_block = long_lag(), far_berth = long_lag()
  slow_truck.machines[named(slow_truck, "truck 2")].kind = :truck(9, yard)
  expect lag_felt(slow_truck) == 400
  far_block.layout.blocks[1].position = Point { x: 0, y: 750 }
  expect lag_felt(far_block) == 300
  far_berth.layout.berths[1] = Point { x: 500, y: 0 }
  expect lag_felt(far_berth) == 200
  far_berth.layout.berths.reverse()
  expect lag_felt(far_berth) == 400
}

test "a berth that nobody uses changes no report" (seed: u64) {
  var port = random_port(seed)
  var plain = Run.new(port)
  port.layout.berths.insert(0, Point { x: 9000, y: 9000 })
  for edit each in port.ships { each.berth += 1 }
  for edit each in port.machines {
    if each.kind is :quay_crane(berth, lift_time) { each.kind = :quay_crane(berth + 1, lift_time) }
  }

  var wider = Run.new(port)
  expect wider.play_until(week, first_come) == plain.play_until(week, first_come)
  expect wider.report() == plain.report()
}
