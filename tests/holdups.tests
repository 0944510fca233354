// Which cause is named when a berth, a block or the gate has several machines, or none that helps.

import ../engine/samples {
  drop_off, first_truck, gate_lane, machine, pick_up, quay_crane, ship, small_port, with_outage,
  yard_crane,
}
import ../engine/scenario { Kind, Scenario, Ship }
import ./helpers/dispatchers { first_come, keeping }
import ./helpers/playing { finished, paused_at }
import ./helpers/reports { blame_of, causes }
import ./helpers/small_ports { with_trucks }

// A small port's next machine has this position.
const second = 4

fn with_second(take port: Scenario, kind: Kind) -> Scenario {
  port.machines.push(machine("second", kind))
  port
}

test "one broken crane of two is blamed for half the work, and an empty spot for the rest" {
  var port = small_port([Ship { ..ship([1, 2, 3], []), max_cranes: 3 }])
  port = with_outage(with_second(port, :quay_crane(0, 60)), second, 0, 500)
  expect blame_of(paused_at(54, with_trucks(port, 3)))
    == "quay_crane_breakdown 27, too_few_quay_cranes 9"
}

test "a truck that's left standing under a free crane is the dispatcher's doing" {
  // One crane holds an import, and from 240 the only truck waits for the other with an export.
  port = small_port([Ship { ..ship([1], [2]), max_cranes: 2 }], [[2], []])
  blamed = blame_of(paused_at(1000, with_second(port, :quay_crane(0, 60)), request => {
    if request.now == 0 and request.machine == quay_crane { return :unload(1) }
    if request.now == 0 and request.machine == first_truck { return :fetch(2) }
    keeping(second, 5000, request)
  }))

  expect blamed == "told_to_wait 760, too_few_trucks 170, yard_lift 40"
}

test "a queue at one yard crane is blamed on why the other isn't helping" {
  // The ship's truck stands behind a road truck for 30 seconds.
  port = with_second(small_port([ship([], [1], 40)], [[1], [2]], [pick_up(2)]), :yard_crane(0, 40))
  expect blame_of(finished(port)) == "truck_travel 200, yard_lift 40"
  expect blame_of(finished(with_outage(port, second, 0, 5000)))
    == "truck_travel 200, yard_lift 40, yard_crane_breakdown 30"
  expect blame_of(finished(port, request => keeping(second, 5000, request)))
    == "truck_travel 200, yard_lift 40, told_to_wait 30"
}

test "digging is blamed even if only one of the cranes digs" {
  port = with_second(small_port([ship([], [1])], [[1, 2, 3], []]), :yard_crane(0, 40))
  expect blame_of(finished(port, request => keeping(second, 5000, request)))
    == "truck_travel 200, digging 80, yard_lift 40"
}

test "a full block is only blamed if its crane could serve none of the trucks there" {
  // There's no room to dig for the road truck. The ship's export is on top, or else buried too.
  for (wanted, expected) in [(3, "told_to_wait 900"), (2, "yard_full 900")] {
    port = small_port([ship([], [wanted])], [[1, 2, 3], [4, 5, 6]], [pick_up(1)])
    expect blame_of(paused_at(1000, port, request => keeping(yard_crane, 5000, request)))
      == "{expected}, truck_travel 100"
  }
}

test "an export that the gate can't let in for lack of room is a yard delay" {
  port = small_port([ship([], [1])], [[4, 5, 6]], [drop_off(1), pick_up(6, 2000)])
  expect blame_of(paused_at(1000, port)) == "yard_full 1000"
}

test "an export that a free lane could let in is the dispatcher's doing" {
  var port = with_second(small_port([ship([], [1])], [[]], [drop_off(1)]), :gate_lane(30))
  port = with_outage(port, gate_lane, 0, 5000)
  expect blame_of(paused_at(1000, port, request => keeping(second, 5000, request)))
    == "told_to_wait 1000"
}

test "blame stops at a full yard, even if a broken lane keeps it full" {
  // The truck has the first import from 60, and the road truck that would make room can't get in.
  port = small_port([ship([1, 2], [])], [[4, 5, 6]], [pick_up(6)])
  expect blame_of(paused_at(1000, with_outage(port, gate_lane, 0, 5000))) == "yard_full 940"
}

test "slots that the rules keep back are the dispatcher's doing" {
  port = small_port([ship([1, 2], [])], [[4, 5]], [pick_up(5)])
  blamed = blame_of(paused_at(1000, with_outage(port, gate_lane, 0, 5000), request => {
    is_last_slot = request.view is :loaded_truck(view) and view.blocks[0].room == 1
    if is_last_slot { :wait } else { first_come(request) }
  }))

  expect blamed == "told_to_wait 940"
}

test "a holdup is blamed even if another would have kept the ship anyway" {
  // The export is at the gate from the start, and can't get in until 5,000.
  port = with_outage(small_port([ship([1], [2])], [[], []], [drop_off(2)]), gate_lane, 0, 5000)
  report = finished(with_outage(port, quay_crane, 10, 500)).report()[0]
  expect report.departed == finished(port).report()[0].departed
  expect causes(report).contains("quay_crane_breakdown 500,")
}
