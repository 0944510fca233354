// A ship that waits for a container off another ship is delayed by whatever delayed that one.

import random
import ../engine/samples { drop_off, quay_crane, ship, with_outage, yard_crane }
import ../engine/scenario { Scenario, Ship, Time }
import ../engine/tally { Cause }
import ../terminal { Run }
import ./helpers/dispatchers { first_come }
import ./helpers/playing { finished, paused_at, week }
import ./helpers/ports { random_port }
import ./helpers/reports { blame_of, causes, sailings, seconds_of }
import ./helpers/small_ports { port_for, ship_at }

// The first ship unloads a container, and the second loads it.
fn connection(first_arrives: Time = 0, second_arrives: Time = 0) -> Scenario {
  port_for([ship_at(0, [1], [], first_arrives), ship_at(1, [], [1], second_arrives)])
}

test "a wait for a ship that isn't delayed is late cargo" {
  expect sailings(finished(connection()))[1] == "400: truck_travel 200, yard_lift 80, late_cargo 60"
}

test "a wait for a container goes to what delayed the ship that brings it" {
  expect sailings(finished(with_outage(connection(), quay_crane, 10, 5000))) == [
    "5060: quay_crane_breakdown 5000",
    "5400: quay_crane_breakdown 5000, truck_travel 200, yard_lift 80, late_cargo 60",
  ]
}

test "while the container is aboard, the other ship's delay so far is passed on" {
  port = with_outage(connection(), quay_crane, 10, 5000)
  var run = Run.new(port)
  expect run.play_until(3000, first_come) == :paused
  expect blame_of(run, ship: 1) == "quay_crane_breakdown 2990, late_cargo 10"
  expect run.play_until(week, first_come) == :finished and run.report() == finished(port).report()
}

test "no more is passed on than the ship waited" {
  expect sailings(finished(with_outage(connection(second_arrives: 4000), quay_crane, 10, 5000)))[1]
    == "5400: quay_crane_breakdown 1060, truck_travel 200, yard_lift 80"
}

test "the wait for the other ship to arrive is still late cargo" {
  expect sailings(finished(with_outage(connection(first_arrives: 2000), quay_crane, 2010, 500)))[1]
    == "2900: late_cargo 2060, quay_crane_breakdown 500, truck_travel 200, yard_lift 80"
}

test "the other ship's waits for trucks and the yard are passed on" {
  port = port_for([ship_at(0, [1, 2], []), ship_at(1, [], [2])], 1)
  expect sailings(finished(with_outage(port, yard_crane, 160, 5000))) == [
    "5260: yard_crane_breakdown 5000, too_few_trucks 100, truck_travel 40",
    "5600: yard_crane_breakdown 5000, truck_travel 240, late_cargo 120, too_few_trucks 100, "
      + "yard_lift 80",
  ]
}

test "the other ship's wait for its berth is passed on" {
  ships = [ship_at(0, [1], []), ship_at(0, [2], []), ship_at(1, [], [2])]
  expect sailings(finished(with_outage(port_for(ships, 3), quay_crane, 10, 5000)))[2]
    == "5460: quay_crane_breakdown 5000, truck_travel 200, yard_lift 80, berth_taken 60, "
      + "late_cargo 60"
}

test "that wait goes to the ship just ahead of it, however long the line" {
  // The second ship has the breakdown. The third also waits 40 seconds for a truck from the yard.
  ships = [ship_at(0, [1], []), ship_at(0, [2], []), ship_at(0, [3], []), ship_at(1, [], [3])]
  expect sailings(finished(with_outage(port_for(ships, 4), quay_crane, 70, 5000)))[3]
    == "5560: quay_crane_breakdown 5000, truck_travel 240, berth_taken 120, yard_lift 80, "
      + "late_cargo 60"
}

test "what delays the other ship after the container came off isn't passed on" {
  port = port_for([ship_at(0, [1, 2], []), ship_at(1, [], [1])])
  expect sailings(finished(with_outage(port, quay_crane, 70, 5000)))
    == ["5120: quay_crane_breakdown 5000", "400: truck_travel 200, yard_lift 80, late_cargo 60"]
}

test "a breakdown is passed on even if it makes no difference to the ship that had it" {
  var port = port_for([ship_at(0, [1], [2]), ship_at(1, [], [1])])
  port.gate_arrivals = [drop_off(2, 9000)]
  reports = finished(with_outage(port, quay_crane, 10, 5000)).report()
  expect seconds_of(reports[0], :quay_crane_breakdown) == 0
  expect seconds_of(reports[1], :quay_crane_breakdown) == 5000
}

test "of two ships, the one whose container comes last decides" {
  port =
    port_for([ship_at(0, [1], []), ship_at(1, [2], [], each(1000, 9000)), ship_at(2, [], [1, 2])])
  reports = finished(with_outage(port, quay_crane, 10, 5000)).report()
  is_broken_last = port.ships[1].arrives == 1000
  expect seconds_of(reports[2], :quay_crane_breakdown) == if is_broken_last { 5000 } else { 0 }
}

// The last ship loads a container off each of the others. Their cranes take 900 seconds a lift,
// and break at 1,010 and 1,500, so the delay that's passed on shows which ship decided.
fn two_suppliers(first_arrives: Time, second_arrives: Time) -> Scenario {
  var port = port_for([
    ship_at(0, [1], [], first_arrives),
    ship_at(1, [2], [], second_arrives),
    ship_at(2, [], each([1, 2], [2, 1])),
  ])

  second_crane = port.machines.find_where(each => each.name == "quay 1") else panic("it has one")
  port.machines[quay_crane].kind = :quay_crane(0, 900)
  port.machines[second_crane].kind = :quay_crane(1, 900)
  with_outage(with_outage(port, quay_crane, 1010, 9000), second_crane, 1500, 5000)
}

const first_decides = "quay_crane_breakdown 1990, late_cargo 1010"
const second_decides = "quay_crane_breakdown 1500, late_cargo 1500"

test "of two ships whose containers are still to come, the one that arrives last decides" {
  expect blame_of(paused_at(3000, two_suppliers(1000, 999)), ship: 2) == first_decides
  expect blame_of(paused_at(3000, two_suppliers(999, 1000)), ship: 2) == second_decides
}

test "of two that arrive together, the one that's listed last decides" {
  expect blame_of(paused_at(3000, two_suppliers(1000, 1000)), ship: 2) == second_decides
}

test "a ship that hasn't arrived decides, and has no delay to pass on" {
  expect blame_of(paused_at(3000, two_suppliers(1000, 4000)), ship: 2) == "late_cargo 3000"
}

test "a ship that arrived last stops deciding once its container has come" {
  // The second ship's container comes off at 6,900.
  port = two_suppliers(999, 1000)
  expect blame_of(paused_at(6899, port), ship: 2) == "quay_crane_breakdown 5000, late_cargo 1899"
  expect blame_of(paused_at(6900, port), ship: 2) == "quay_crane_breakdown 5890, late_cargo 1010"
}

test "a container that's still to come by road decides over two ships" {
  // Another comes by road at once, and takes 60 seconds to load.
  cases = [(3000, "quay_crane_breakdown 1990, late_cargo 950"), (3001, "late_cargo 2940")]
  for (arrives, expected) in cases {
    var port = two_suppliers(1000, 999)
    port.ships[2].load += [3, 4]
    port.gate_arrivals = [drop_off(3, 0), drop_off(4, Time(arrives))]
    expect blame_of(paused_at(3000, port), ship: 2) == expected
  }
}

// The second ship also loads a container that comes by road. The first one's comes off at 5,060.
fn connection_and_road(arrives: Time) -> Scenario {
  var port = with_outage(connection(), quay_crane, 10, 5000)
  port.ships[1].load.push(2)
  port.gate_arrivals = [drop_off(2, arrives)]
  port
}

test "if the last container comes by road, the whole wait is late cargo" {
  for (arrives, passed_on) in [(1000, 5000), (5059, 5000), (5060, 0), (9000, 0)] {
    report = finished(connection_and_road(arrives)).report()[1]
    expect seconds_of(report, :quay_crane_breakdown) == passed_on
  }
}

test "nothing is passed on while a container is still to come by road" {
  var run = Run.new(connection_and_road(4000))
  expect run.play_until(3000, first_come) == :paused
  expect blame_of(run, ship: 1) == "late_cargo 3000"
  expect run.play_until(4000, first_come) == :paused
  expect blame_of(run, ship: 1) == "quay_crane_breakdown 3990, late_cargo 10"
}

test "late cargo that's taken over from the ship ahead isn't put down to another ship" {
  // The last ship's container is in the yard long before it gets its berth.
  var port = port_for([ship_at(0, [1], []), ship_at(1, [], [2]), ship_at(1, [], [1])])
  port.gate_arrivals = [drop_off(2, 9000)]
  report = finished(with_outage(port, quay_crane, 10, 5000)).report()[2]
  expect seconds_of(report, :late_cargo) == 9000 and seconds_of(report, :quay_crane_breakdown) == 0
}

test "ships that swap containers aren't a ring" {
  // With a spot for a second crane, each waits for the other's container while it lifts its own.
  var port = port_for([ship_at(0, [1], [2]), ship_at(1, [2], [1])])
  for edit each in port.ships { each.max_cranes = 2 }
  var run = Run.new(with_outage(port, quay_crane, 10, 5000))
  for until in [5, 30, 3000, week] {
    _ = run.play_until(until, first_come)
    first = run.report()[1].causes[0]
    expect if until < 3000 { first.seconds < 30 } else { first.cause == :quay_crane_breakdown }
  }

  expect run.report().all(report => report.departed is not none)
}

test "a ship that waits for the one behind it is still reported" {
  var run = Run.new(port_for([ship_at(0, [2], [1]), ship_at(0, [1], [], 1000)]))
  expect run.play_until(week, first_come) is :gridlock(_)
  expect run.report().map(causes) == ["late_cargo 940", ""]
}

test "a ring across two berths is still reported" {
  var port =
    port_for([ship_at(0, [], [1]), ship_at(1, [], [2]), ship_at(0, [2], []), ship_at(1, [1], [])])
  port.gate_arrivals = [drop_off(3, 830)]
  var run = Run.new(port)
  expect run.play_until(week, first_come) is :gridlock(_)
  expect run.report().all(report => causes(report) == "late_cargo 1000")
}

test "a ship's wait for a container of its own isn't passed back to it" {
  port = port_for([Ship { ..ship_at(0, [1], [1]), max_cranes: 2 }])
  report = finished(with_outage(port, quay_crane, 10, 5000)).report()[0]
  expect seconds_of(report, :late_cargo) == 30
}

// Draws ships that all depend on one at the first berth. Each either queues behind an earlier one,
// or has a berth of its own and loads what an earlier one unloads.
fn random_relay(seed: u64) -> Scenario {
  var rng = random.new(seed), berths = 1
  var ships: List<Ship> = [ship_at(0, [0], [])]
  for container in 1..rng.between(2, 8) {
    earlier = ships[rng.below(ships.size)]
    is_spoken_for = ships.any(each => each.load == earlier.unload)
    if earlier.load.is_empty() and not is_spoken_for and rng.chance(0.7) {
      ships.push(ship_at(berths, [container], earlier.unload))
      berths += 1
    } else {
      // It comes later than the ships ahead of it, so that the scenario's order doesn't matter.
      ships.push(ship_at(earlier.berth, [container], [], container))
    }
  }

  rng.shuffle(edit ships)
  port_for(ships, 2 * ships.size)
}

test "a breakdown is blamed for the time that it costs, however many ships it comes by" (
  seed: u64,
) {
  port = random_relay(seed)
  shorter = finished(with_outage(port, quay_crane, 10, 50_000)).report()
  longer = finished(with_outage(port, quay_crane, 10, 90_000)).report()
  for at, report in longer {
    expect report.delay == shorter[at].delay + 40_000
    for cause in Cause.all {
      expected = if cause is :quay_crane_breakdown { 40_000 } else { 0 }
      expect seconds_of(report, cause) - seconds_of(shorter[at], cause) == expected
    }
  }
}

test "if all that's from outside is on time, no holdup of ours shows as late cargo" (
  seed: u64,
  starts: u8,
) {
  var port = random_port(seed)
  for edit each in port.ships { each.arrives = 0 }
  for edit each in port.gate_arrivals { each.arrives = 0 }

  // Cargo still has to be lifted off, and no drawn crane takes more than 90 seconds.
  all_lifts = 90 * port.ships.sum(each => each.unload.size + each.load.size)
  for broken in 0..port.machines.size {
    var run = Run.new(with_outage(port, broken, starts, 20_000))
    _ = run.play_until(week, first_come)
    for report in run.report() {
      if report.departed is not none { expect seconds_of(report, :late_cargo) <= all_lifts }
    }
  }
}
