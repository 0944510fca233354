// When all the work stops for one breakdown, that breakdown is the real holdup.

import ../engine/orders { Order }
import ../engine/requests { Request }
import ../engine/samples {
  drop_off, first_truck, gate_lane, machine, pick_up, quay_crane, ship, small_port, with_outage,
  yard_crane,
}
import ../engine/scenario { Point, Scenario, Ship }
import ../terminal { Run }
import ./helpers/dispatchers { first_come }
import ./helpers/playing { finished, paused_at }
import ./helpers/ports { all_sound, random_port }
import ./helpers/reports { blame_of, cause_of_breakdown, causes, seconds_of }
import ./helpers/small_ports { with_trucks }

// The crane holds its second import from 120. One truck took the first to the yard, and is stuck
// there from 160 to 5,150. The other stands under the crane with an export from 240.
fn crossed_port() -> Scenario {
  port = with_trucks(small_port([ship([1, 2], [3])], [[3], []]), 2)
  with_outage(port, yard_crane, 150, 5000)
}

fn crossed_orders(request: Request) -> Order {
  match request.view {
    :quay_crane(_) if request.now == 60 and request.machine == quay_crane => :unload(2)
    :empty_truck(view) if request.now == 0 and view.ships[0].trucks == 1 => :fetch(3)
    else => first_come(request)
  }
}

test "a truck that stands under a waiting crane takes no blame from one that's stuck at the yard" {
  expect blame_of(finished(crossed_port(), crossed_orders))
    == "yard_crane_breakdown 4950, truck_travel 100, too_few_trucks 70, yard_lift 10"
}

test "a spare crane that has no spot on the ship isn't blamed for being broken" {
  var port = crossed_port()
  port.machines.push(machine("spare", :quay_crane(0, 60)))
  spare = port.machines.size - 1
  expect finished(with_outage(port, spare, 0, 9000), crossed_orders).report()
    == finished(port, crossed_orders).report()
}

test "a crane that breaks while its truck is stuck at the yard is still a yard delay" {
  port = with_outage(small_port([ship([], [1])], [[1]]), yard_crane, 100, 5000)
  expect blame_of(finished(with_outage(port, quay_crane, 200, 4000)))
    == "yard_crane_breakdown 5000, truck_travel 200, yard_lift 40"
}

test "a yard crane that has no room to dig isn't blamed for being broken" {
  port = small_port([ship([], [2])], [[1, 2, 3], [4, 5, 6]], [pick_up(6, 5000)])
  expect finished(with_outage(port, yard_crane, 0, 5000)).report() == finished(port).report()
}

test "a truck that has nowhere to go isn't blamed for being broken" {
  port = small_port([ship([1, 2], [])], [[4, 5, 6]], [pick_up(6, 5000), pick_up(5, 5000)])
  expect finished(with_outage(port, first_truck, 100, 4000)).report() == finished(port).report()
}

test "a crane isn't blamed for being broken while the port has no trucks" {
  var port = small_port([ship([1], [])], [[]], [drop_off(2, 5000)])
  _ = port.machines.remove(first_truck)
  expect blame_of(paused_at(1000, with_outage(port, quay_crane, 100, 500))) == "too_few_trucks 1000"
}

test "a machine that was told to wait isn't blamed for breaking while it does" {
  // Container 2 is still to come, which keeps the run going.
  by_truck = small_port([ship([1], [])], [[]], [drop_off(2, 5000)])
  by_lane = small_port([ship([], [1])], [[]], [drop_off(1), drop_off(2, 5000)])
  for (port, id) in [(by_truck, first_truck), (by_lane, gate_lane)] {
    expect blame_of(paused_at(1000, with_outage(port, id, 100, 500), _ => :wait))
      == "told_to_wait 1000"
  }
}

test "a truck's breakdown that was made up before the cargo came isn't blamed after it" {
  // There are trucks to spare, so the crane never waits for the broken one.
  imports = [1, 2, 3, 4, 5, 6, 7, 8]
  port = with_trucks(small_port([ship(imports, [9])], [[], [], []], [drop_off(9, 5000)]), 6)
  expect finished(with_outage(port, first_truck, 100, 500)).report() == finished(port).report()
}

test "a truck that's kept under a broken crane isn't a shortage of trucks" {
  // The first crane breaks with the only truck's import on its hook, and the second has no truck.
  var port = small_port([Ship { ..ship([1, 2], []), max_cranes: 2 }])
  port.machines.push(machine("second", :quay_crane(0, 60)))
  expect blame_of(finished(port)) == "too_few_trucks 130, truck_travel 40"
  expect blame_of(finished(with_outage(port, quay_crane, 10, 5000)))
    == "quay_crane_breakdown 5000, too_few_trucks 130, truck_travel 40"
}

test "that crane isn't to blame once every container has a truck" {
  // The sound crane lifts until 60, and then waits for a truck that has 1,000 seconds to drive. The
  // other truck stands there with an export from 240.
  var port = small_port([Ship { ..ship([1], [2]), max_cranes: 2 }], [[2], []])
  port.machines[first_truck].kind = :truck(18, Point { x: 5000, y: 0 })
  port = with_trucks(port, 2)
  port.machines.push(machine("second", :quay_crane(0, 60)))
  var run = Run.new(with_outage(port, quay_crane, 0, 5000))
  expect run.play_until(999, first_come) == :paused
  expect blame_of(run) == "truck_travel 919, quay_crane_breakdown 30, yard_lift 20"
}

// All the rest of a drawn port's work takes far less than this.
const standstill = 100_000_000

test "every ship that waits out a long breakdown blames it for nearly all of its stay" {
  var waited = 0
  for seed in 0..300 {
    // No other machine breaks, and the yard has room to store and to dig.
    var port = all_sound(random_port(u64(seed)))
    for edit block in port.layout.blocks { block.stacks.grow_by(30, []) }
    for broken, machine in port.machines {
      var run = Run.new(with_outage(port, broken, 300, standstill))
      if run.play_until(2 * standstill, first_come) is not :finished { continue }
      for report in run.report().filter(each => each.time_in_port > standstill / 2) {
        expect seconds_of(report, cause_of_breakdown(machine.kind)) > standstill * 999 / 1000
        waited += 1
      }
    }
  }

  expect waited > 400
}

fn blame_after_idle_outage(port: Scenario, broken: Size) -> List<Text> {
  var run = Run.new(with_outage(port, broken, standstill / 10, standstill / 2))
  _ = run.play_until(2 * standstill, first_come)
  run.report().map(causes)
}

test "a machine that breaks and is repaired within a standstill changes no blame" {
  set_time_limit(120s)
  var blamed = 0
  for seed in 0..100 {
    var port = all_sound(random_port(u64(seed)))

    // A crane at a berth that no ship uses has the same outage, so that the rounding is the same.
    count = port.machines.size
    port.machines.push(machine("unused", :quay_crane(port.layout.berths.size, 60)))
    port.layout.berths.push(Point { x: 0, y: 0 })
    for first in 0..count {
      stopped = with_outage(port, first, 300, standstill)
      expected = blame_after_idle_outage(stopped, count)
      blamed += expected.count(each => each.contains("breakdown"))
      for second in 0..count {
        if second != first { expect blame_after_idle_outage(stopped, second) == expected }
      }
    }
  }

  expect blamed > 100
}
