// Each case is small enough to work out by hand. In a small port, a quay lift takes 60 seconds, a
// yard lift 40, the gate 30 and a drive 100.

import ../engine/samples {
  drop_off, first_truck, gate_lane, machine, pick_up, quay_crane, ship, small_port, with_outage,
  yard_crane,
}
import ../engine/scenario { Ship }
import ../terminal { Run }
import ./helpers/dispatchers { first_come, keeping }
import ./helpers/playing { finished, week }
import ./helpers/reports { blame_of, causes }
import ./helpers/small_ports { with_trucks }

test "a ship that never waits has no delay" {
  report = finished(small_port([ship([1], [], 500)])).report()[0]
  expect report.berthed == 500 and report.departed == 560
  expect report.time_in_port == 60 and report.lifting == 60
  expect report.delay == 0 and report.causes.is_empty()
}

test "a crane that waits for the only truck to come back is short of trucks" {
  // The truck is in use on its way to the yard, and is this ship's again on its way back.
  port = small_port([ship([1, 2], [])])
  expect blame_of(finished(port)) == "too_few_trucks 100, truck_travel 40"
  expect blame_of(finished(with_trucks(port, 2))) == ""
}

test "an empty crane spot is blamed while the cranes keep lifting" {
  var port = with_trucks(small_port([Ship { ..ship([1, 2, 3, 4], []), max_cranes: 2 }]), 4)
  expect blame_of(finished(port)) == "too_few_quay_cranes 90"
  port.machines.push(machine("second", :quay_crane(0, 60)))
  expect blame_of(finished(port)) == ""
}

test "a berth's only crane is blamed for the whole of its breakdown" {
  port = with_trucks(small_port([Ship { ..ship([1, 2], []), max_cranes: 2 }]), 2)
  expect blame_of(finished(with_outage(port, quay_crane, 10, 500)))
    == "quay_crane_breakdown 500, too_few_quay_cranes 30"
}

test "a machine that's held back is the dispatcher's doing" {
  for held in [quay_crane, first_truck] {
    run = finished(small_port([ship([1], [])]), request => keeping(held, 500, request))
    expect blame_of(run) == "told_to_wait 500"
  }
}

test "a ship waits for the one ahead of it" {
  reports = finished(with_trucks(small_port([ship([1], []), ship([2], [], 10)]), 2)).report()
  expect causes(reports[1]) == "berth_taken 50" and reports[1].time_in_port == 110
}

test "a report in the middle of a run covers the time so far" {
  var run = Run.new(
    small_port([ship([], [1]), ship([], [], 100), ship([], [], 900)], [[]], [drop_off(1, 5000)])
  )
  expect run.play_until(700, first_come) == :paused
  expect run.report().map(each => each.time_in_port) == [700, 600, 0]
  expect blame_of(run) == "late_cargo 700" and run.report()[0].departed is none
}

test "a crane waiting on a truck stuck at the yard is a yard delay" {
  export_port = small_port([ship([], [1])], [[1]])
  expect blame_of(finished(export_port)) == "truck_travel 200, yard_lift 40"
  expect blame_of(finished(with_outage(export_port, yard_crane, 100, 5000)))
    == "yard_crane_breakdown 5000, truck_travel 200, yard_lift 40"

  // Here the truck is stuck with the last import, and nobody has yet sent it for the next.
  import_port = small_port([ship([1, 2], [])])
  expect blame_of(finished(with_outage(import_port, yard_crane, 160, 5000)))
    == "yard_crane_breakdown 5000, too_few_trucks 100, truck_travel 40"
}

test "digging is blamed for each container on top" {
  expect blame_of(finished(small_port([ship([], [1])], [[1, 2, 3], []])))
    == "truck_travel 200, digging 80, yard_lift 40"
}

test "a truck behind a road truck at the yard is a yard delay" {
  // The road truck reaches the block at 130, and the ship's truck at 140.
  port = small_port([ship([], [1], 40)], [[1], [2]], [pick_up(2)])
  expect blame_of(finished(port)) == "truck_travel 200, yard_lift 40, yard_queue 30"
}

test "a holdup is still to blame when the crane only feels it later" {
  // One truck of three stands at the yard from 160 to 175, while the crane is still lifting. It's
  // driving back by the time that the crane waits for it, at 240.
  port = with_trucks(small_port([ship([1, 2, 3, 4], [])]), 3)
  expect blame_of(finished(port)) == "truck_travel 20"
  expect blame_of(finished(with_outage(port, yard_crane, 160, 15)))
    == "truck_travel 30, yard_crane_breakdown 5"
}

test "a yard breakdown that no crane waits for isn't blamed" {
  port = with_trucks(small_port([ship([1, 2, 3], [])]), 3)
  expect blame_of(finished(with_outage(port, yard_crane, 0, 5000))) == ""
}

test "a truck that breaks down on its way is blamed for the repair" {
  expect blame_of(finished(with_outage(small_port([ship([], [1])], [[1]]), first_truck, 50, 500)))
    == "truck_breakdown 500, truck_travel 200, yard_lift 40"
}

test "a truck with nowhere to put its import is a yard delay" {
  // The yard is full until 2130, when the crane starts on the road truck.
  port =
    small_port([ship([1, 2], [])], [[4, 5, 6], [7, 8, 9]], [pick_up(9, 2000), pick_up(6, 2000)])
  expect blame_of(finished(port)).starts_with("yard_full 2070, ")
}

test "an export that's held at the gate is a gate delay" {
  port = small_port([ship([], [1])], [[]], [drop_off(1)])
  expect blame_of(finished(with_outage(port, gate_lane, 0, 1000)))
    == "gate 1130, truck_travel 200, yard_lift 80"
}

test "a crane and a truck that wait for each other aren't a shortage of trucks" {
  var run = Run.new(small_port([ship([1], [2])], [[2], []], [drop_off(3, 5000)]))
  outcome = run.play_until(week, request => {
    if request.now == 0 and request.machine == quay_crane { return :unload(1) }
    if request.now == 0 and request.machine == first_truck { return :fetch(2) }
    first_come(request)
  })

  expect outcome is :gridlock(_) and blame_of(run).starts_with("gridlock 4930, ")
}

test "a wait for the berth is blamed on what delayed the ship ahead" {
  // The ships are listed out of order. The one that comes first takes 60 seconds and is 500 late.
  ships = [ship([2], [], 10), ship([1], []), ship([3], [], 600)]
  port = with_outage(with_trucks(small_port(ships), 3), quay_crane, 10, 500)
  expect finished(port).report().map(causes) == [
    "quay_crane_breakdown 500, berth_taken 50",
    "quay_crane_breakdown 500",
    "quay_crane_breakdown 20",
  ]
}

test "a breakdown isn't blamed if the ship would have had to wait for its cargo anyway" {
  port = small_port([ship([1], [2])], [[], []], [drop_off(2, 5000)])
  expected = "late_cargo 4940, gate 130, truck_travel 100, yard_lift 80"
  expect blame_of(finished(port)) == expected
  expect blame_of(finished(with_outage(port, quay_crane, 10, 500))) == expected
}

test "a wait for the berth isn't blamed if the ship would have had to wait for its cargo anyway" {
  port = small_port([ship([1], []), ship([], [2], 10)], [[], []], [drop_off(2, 5000)])
  expect blame_of(finished(with_outage(port, quay_crane, 10, 500)), ship: 1)
    == "late_cargo 4990, gate 130, truck_travel 100, yard_lift 80"
}
