// A ship can't load faster than its exports reach the yard, so what paces them is the real holdup.

import random
import ../engine/inventory { Container }
import ../engine/samples {
  drop_off, first_truck, gate_lane, machine, pick_up, quay_crane, with_outage, yard_crane,
}
import ../engine/scenario { Scenario, Ship, Span, Time }
import ../engine/tally { Area }
import ./helpers/playing { finished, paused_at }
import ./helpers/reports { blame_of, causes }
import ./helpers/small_ports { port_for, ship_at }

fn exports(count: Size) -> List<Container> { List.filled_by(count, each => Int(each)) }

// In each of these ports, the last ship gets an export every `gap` seconds, and trucks are plenty.
fn by_road(count: Size, gap: Span) -> Scenario {
  var port = port_for([ship_at(0, [], exports(count))], 2 * count)
  port.gate_arrivals = exports(count).map(each => drop_off(each, Time(each * gap)))
  port
}

fn by_slow_gate(count: Size, gap: Span) -> Scenario {
  var port = port_for([ship_at(0, [], exports(count))], 2 * count)
  port.gate_arrivals = exports(count).map(each => drop_off(each))
  port.machines[gate_lane].kind = :gate_lane(gap)
  port
}

// The ship that brings them has one crane, and a spot for another.
fn by_feeder(count: Size, gap: Span) -> Scenario {
  feeder = Ship { ..ship_at(0, exports(count), []), max_cranes: 2 }
  var port = port_for([feeder, ship_at(1, [], exports(count))], 2 * count)
  port.machines[quay_crane].kind = :quay_crane(0, gap)
  port
}

test "exports that trickle in by road are late cargo, though a truck is always on its way" {
  // The last comes at 1,800, and by then the crane has lifted for 420 seconds.
  expect blame_of(finished(by_road(10, 200))) == "late_cargo 1380, truck_travel 210, yard_lift 80"
}

test "exports that trickle through a slow gate are a gate delay" {
  // The last leaves the queue at 1,800, and by then the crane has lifted for 380 seconds.
  expect blame_of(finished(by_slow_gate(10, 200))) == "gate 1420, truck_travel 300, yard_lift 120"
}

test "exports that trickle off another ship take over that ship's delay" {
  // The last comes off at 2,000, and by then the second ship's crane has lifted for 440 seconds.
  expect finished(by_feeder(10, 200)).report().map(causes) == [
    "too_few_quay_cranes 900",
    "too_few_quay_cranes 900, late_cargo 660, truck_travel 200, yard_lift 80",
  ]
}

// Gives the last ship more cranes, and the port more road trucks to share its block with.
fn busier(take port: Scenario, edit rng: random.Rng, lasting: Int) -> Scenario {
  edit last = port.ships[port.ships.size - 1]
  last.max_cranes = rng.between(1, 3)
  for at in 1..last.max_cranes {
    port.machines.push(machine("extra {at}", :quay_crane(last.berth, 60)))
  }

  port.layout.blocks[0].stacks.grow_by(100, [])
  for other in 0..rng.below(lasting / 1000) {
    port.gate_arrivals.push(drop_off(-1 - other, Time(rng.below(lasting))))
  }

  port
}

test "what paces a ship's exports takes the blame, and trucks that keep up don't" (seed: u64) {
  var rng = random.new(seed)
  count = Size(rng.between(30, 50))
  gap = Span(rng.between(150, 600))
  cases: List<(Scenario, List<Area>)> = [
    (by_road(count, gap), [:cargo]),
    (by_slow_gate(count, gap), [:gate]),
    (by_feeder(count, gap), [:quay_cranes, :cargo]),
  ]

  for (port, pacing) in cases {
    report =
      finished(busier(port, edit rng, count * gap)).report().last() else panic("it has ships")
    paced = report.causes.filter(each => pacing.has(each.area)).sum(each => each.seconds)
    on_trucks = report.causes.filter(each => each.area is :trucks).sum(each => each.seconds)
    expect paced > report.delay / 2

    // However many exports there are, trucks only count while the last is in a lane or on a drive.
    expect on_trucks <= gap + 3 * 100
  }
}

test "the gate's queue outranks one at the yard, but not a breakdown there" {
  // The yard crane stores the first export from 300 to 1,300. The second waits for it from 500, and
  // the last leaves the gate's queue at 800.
  var port = by_slow_gate(5, 200)
  port.machines[yard_crane].kind = :yard_crane(0, 1000)
  expect blame_of(paused_at(900, port)) == "gate 800, yard_queue 100"
  expect blame_of(paused_at(900, with_outage(port, yard_crane, 600, 5000)))
    == "gate 600, yard_crane_breakdown 300"
}

test "the gate's queue outranks digging at the yard" {
  // The yard crane digs for the first road truck from 220 to 380. The first export waits at the
  // block from 340, while the last is still in the gate's queue.
  var port = port_for([ship_at(0, [], [1, 2, 3, 4])], 3)
  port.layout.blocks[0].height = 5
  port.layout.blocks[0].stacks[0] = [9, 8, 7, 6, 5]
  port.machines[gate_lane].kind = :gate_lane(120)
  port.gate_arrivals = [pick_up(9), drop_off(1), drop_off(2), drop_off(3), drop_off(4)]
  expect blame_of(paused_at(380, port)) == "gate 380"
}

test "late cargo doesn't hide an export whose truck is stuck" {
  // One export is in the yard, and its truck sets off at once. The other comes at 2,000.
  var port = by_road(2, 2000)
  port.layout.blocks[0].stacks[0].push(port.gate_arrivals.remove(0).container)
  expect blame_of(paused_at(2000, with_outage(port, first_truck, 50, 5000)))
    == "truck_breakdown 1950, late_cargo 50"
  expect blame_of(paused_at(2000, with_outage(port, yard_crane, 50, 5000)))
    == "yard_crane_breakdown 1900, late_cargo 100"
}
