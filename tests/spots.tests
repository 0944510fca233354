// While every crane is lifting, a ship's empty spots only call for another crane if that one would
// have a truck.

import ../engine/inventory { Container }
import ../engine/samples { machine }
import ../engine/scenario { Scenario, Ship }
import ./blame { play }
import ./connections { roomy_port, sailing, ship_at }
import ./dispatchers { first_come }
import ./sharing { named }

// The berth has one crane, and two would fit on the ship.
fn one_crane_of_two(unload: [Container], load: [Container], trucks: Size) -> Scenario {
  var port = roomy_port([Ship { ..ship_at(0, unload, load), max_cranes: 2 }], trucks)
  for stack, container in load { port.layout.blocks[0].stacks[stack].push(container) }
  port
}

test "an empty spot is a wait for a truck until there's one to spare for it" {
  sailings = [1, 2, 3].map(trucks => {
    sailing(play(one_crane_of_two([1, 2, 3], [], trucks), first_come)[0])
  })

  expect sailings == [
    "460: too_few_trucks 300, truck_travel 40",
    "260: too_few_trucks 70, truck_travel 40, too_few_quay_cranes 30",
    "180: too_few_quay_cranes 60",
  ]
}

test "a truck that's parked is one to spare" {
  port = one_crane_of_two([1, 2, 3], [], 2)
  reports = play(port, request => {
    is_spare = request.machine == named(port, "truck 2")
    if is_spare { :wait_until(1_000_000_000) } else { first_come(request) }
  })

  expect sailing(reports[0]) == "460: told_to_wait 240, too_few_quay_cranes 60, truck_travel 40"
}

test "an empty spot is a wait for a truck while an export in the yard has none" {
  expect sailing(play(one_crane_of_two([], [1, 2, 3], 1), first_come)[0])
    == "780: too_few_trucks 370, truck_travel 140, yard_lift 120, too_few_quay_cranes 30"
}
