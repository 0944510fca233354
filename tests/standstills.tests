// When all the work stops for one breakdown, that breakdown is the real holdup.

import ../engine/samples {
  first_truck, machine, quay_crane, ship, small_port, with_outage, yard_crane,
}
import ../engine/scenario { Kind, Point, Ship }
import ../engine/tally { Cause }
import ../terminal { Run }
import ./blame { causes, play, week, with_trucks }
import ./connections { seconds_of }
import ./dispatchers { first_come }
import ./ports { random_port }

test "a truck that stands under a waiting crane takes no blame from one that's stuck at the yard" {
  // The crane holds its second import from 120. One truck took the first to the yard, and is stuck
  // there from 160 to 5,150. The other stands under the crane with an export from 240.
  var port = with_trucks(small_port([ship([1, 2], [3])], [[3], []]), 2)
  port = with_outage(port, yard_crane, 150, 5000)
  reports = play(port, request => match request.view {
    :quay_crane(_) if request.now == 60 => :unload(2)
    :empty_truck(view) if request.now == 0 and view.ships[0].trucks == 1 => :fetch(3)
    else => first_come(request)
  })

  expect causes(reports[0])
    == "yard_crane_breakdown 4950, truck_travel 100, too_few_trucks 70, yard_lift 10"
}

test "a truck that's kept under a broken crane isn't a shortage of trucks" {
  // The first crane breaks with the only truck's import on its hook, and the second has no truck.
  var port = small_port([Ship { ..ship([1, 2], []), max_cranes: 2 }])
  port.machines.push(machine("second", :quay_crane(0, 60)))
  expect causes(play(port, first_come)[0]) == "too_few_trucks 130, truck_travel 40"
  expect causes(play(with_outage(port, quay_crane, 10, 5000), first_come)[0])
    == "quay_crane_breakdown 5000, too_few_trucks 130, truck_travel 40"
}

test "that crane isn't to blame once every container has a truck" {
  // The sound crane lifts until 60, and then waits for a truck that has 1,000 seconds to drive. The
  // other truck stands there with an export from 240.
  var port = small_port([Ship { ..ship([1], [2]), max_cranes: 2 }], [[2], []])
  port.machines[first_truck].kind = :truck(18, Point { x: 5000, y: 0 })
  port = with_trucks(port, 2)
  port.machines.push(machine("second", :quay_crane(0, 60)))
  var run = Run.new(with_outage(port, quay_crane, 0, 5000))
  expect run.play_until(999, first_come) == :paused
  expect causes(run.report()[0]) == "truck_travel 919, quay_crane_breakdown 30, yard_lift 20"
}

table cause_of_breakdown(kind: Kind) -> Cause {
  :quay_crane(_, _) => :quay_crane_breakdown
  :yard_crane(_, _) => :yard_crane_breakdown
  :truck(_, _)      => :truck_breakdown
  :gate_lane(_)     => :gate
}

// All the rest of a drawn port's work takes far less than this.
const standstill = 100_000_000

test "every ship that waits out a long breakdown blames it for nearly all of its stay" {
  var waited = 0
  for seed in 0..300 {
    // No other machine breaks, and the yard has room to store and to dig.
    var port = random_port(u64(seed))
    for edit each in port.machines { each.breakdowns = :scheduled([]) }
    for edit block in port.layout.blocks { block.stacks.grow_by(30, []) }
    for broken, machine in port.machines {
      var run = Run.new(with_outage(port, broken, 300, standstill))
      if run.play_until(2 * standstill, first_come) is not :finished { continue }
      for report in run.report().filter(each => each.time_in_port > standstill / 2) {
        expect seconds_of(report, cause_of_breakdown(machine.kind)) > standstill * 999 / 1000
        waited += 1
      }
    }
  }

  expect waited > 400
}
