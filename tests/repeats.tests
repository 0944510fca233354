// A holdup that a ship has been charged for isn't passed on to it again with a container.

import ../engine/samples { drop_off, first_truck, with_outage }
import ../engine/scenario { Scenario }
import ../terminal { Run }
import ./blame { week }
import ./connections { roomy_port, seconds_of, ship_at }
import ./dispatchers { first_come }

// The first ship waits ten hours for the second to arrive. Then the only truck breaks for ten.
fn late_connection(berth: Size) -> Scenario {
  var port = roomy_port([ship_at(berth, [], [1, 2]), ship_at(1 - berth, [1], [], 36_000)], 1)
  port.gate_arrivals = [drop_off(2, 35_900)]
  with_outage(port, first_truck, 36_000, 36_000)
}

test "a breakdown that holds up both ships is charged once, and the wait before it is late cargo" {
  var run = Run.new(late_connection(each(0, 1)))
  for (until, broken_for) in [(54_000, 18_000), (week, 36_000)] {
    _ = run.play_until(until, first_come)
    report = run.report()[0]
    expect (seconds_of(report, :late_cargo) - 36_000).abs() <= 100
    expect (seconds_of(report, :truck_breakdown) - broken_for).abs() <= 100
  }

  expect run.report()[0].departed == 72_640
}
