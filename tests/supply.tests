// A ship can't load faster than its exports reach the yard, so what paces them is the real holdup.

import ../engine/inventory { Container }
import ../engine/samples { drop_off, gate_lane, quay_crane }
import ../engine/scenario { Scenario, Ship, Span, Time }
import ./blame { causes, play }
import ./connections { port_for, ship_at }
import ./dispatchers { first_come }

fn exports(count: Size) -> List<Container> { List.filled_by(count, each => Int(each)) }

// In each of these ports, the last ship gets an export every `gap` seconds, and trucks are plenty.
fn by_road(count: Size, gap: Span) -> Scenario {
  var port = port_for([ship_at(0, [], exports(count))], 2 * count)
  port.gate_arrivals = exports(count).map(each => drop_off(each, Time(each * gap)))
  port
}

fn by_slow_gate(count: Size, gap: Span) -> Scenario {
  var port = port_for([ship_at(0, [], exports(count))], 2 * count)
  port.gate_arrivals = exports(count).map(each => drop_off(each))
  port.machines[gate_lane].kind = :gate_lane(gap)
  port
}

// The ship that brings them has one crane, and a spot for another.
fn by_feeder(count: Size, gap: Span) -> Scenario {
  feeder = Ship { ..ship_at(0, exports(count), []), max_cranes: 2 }
  var port = port_for([feeder, ship_at(1, [], exports(count))], 2 * count)
  port.machines[quay_crane].kind = :quay_crane(0, gap)
  port
}

test "exports that trickle in by road are late cargo, though a truck is always on its way" {
  // The last comes at 1,800, and by then the crane has lifted for 420 seconds.
  expect causes(play(by_road(10, 200), first_come)[0])
    == "late_cargo 1380, truck_travel 210, yard_lift 80"
}

test "exports that trickle through a slow gate are a gate delay" {
  // The last leaves the queue at 1,800, and by then the crane has lifted for 380 seconds.
  expect causes(play(by_slow_gate(10, 200), first_come)[0])
    == "gate 1420, truck_travel 300, yard_lift 120"
}

test "exports that trickle off another ship take over that ship's delay" {
  // The last comes off at 2,000, and by then the second ship's crane has lifted for 440 seconds.
  expect play(by_feeder(10, 200), first_come).map(causes) == [
    "too_few_quay_cranes 900",
    "too_few_quay_cranes 900, late_cargo 660, truck_travel 200, yard_lift 80",
  ]
}
