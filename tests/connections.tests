// A ship that waits for a container off another ship is delayed by whatever delayed that one.

import random
import ../engine/inventory { Container }
import ../engine/report { ShipReport }
import ../engine/samples { machine, quay, quay_crane, ship, small_port, with_outage, yard_crane }
import ../engine/scenario { Scenario, Ship, Time }
import ../engine/tally { Cause }
import ../terminal { Run }
import ./blame { causes, play, week, with_trucks }
import ./dispatchers { first_come }
import ./ports { random_port }

fn ship_at(berth: Size, unload: [Container], load: [Container], arrives: Time = 0) -> Ship {
  Ship { ..ship(unload, load, arrives), berth }
}

// A small port with as many berths as its ships use, all at one spot and each with a crane.
fn port_for(ships: [Ship], trucks: Size = 2) -> Scenario {
  var port = small_port(ships, [[], [], [], []])
  for berth in 1..=(ships.map(each => each.berth).max() else 0) {
    port.layout.berths.push(quay)
    port.machines.push(machine("quay {berth}", :quay_crane(berth, 60)))
  }

  with_trucks(port, trucks)
}

// The first ship unloads a container, and the second loads it.
fn connection(first_arrives: Time = 0, second_arrives: Time = 0) -> Scenario {
  port_for([ship_at(0, [1], [], first_arrives), ship_at(1, [], [1], second_arrives)])
}

fn sailing(report: ShipReport) -> Text { "{report.departed else -1}: {causes(report)}" }

fn sailings(port: Scenario) -> List<Text> { play(port, first_come).map(sailing) }

test "a wait for a ship that isn't delayed is late cargo" {
  expect sailings(connection())[1] == "400: truck_travel 200, yard_lift 80, late_cargo 60"
}

test "a wait for a container goes to what delayed the ship that brings it" {
  expect sailings(with_outage(connection(), quay_crane, 10, 5000)) == [
    "5060: quay_crane_breakdown 5000",
    "5400: quay_crane_breakdown 5000, truck_travel 200, yard_lift 80, late_cargo 60",
  ]
}

test "while the container is aboard, the other ship's delay so far is passed on" {
  port = with_outage(connection(), quay_crane, 10, 5000)
  var run = Run.new(port)
  expect run.play_until(3000, first_come) == :paused
  expect causes(run.report()[1]) == "quay_crane_breakdown 2990, late_cargo 10"
  expect run.play_until(week, first_come) == :finished and run.report() == play(port, first_come)
}

test "no more is passed on than the ship waited" {
  expect sailings(with_outage(connection(second_arrives: 4000), quay_crane, 10, 5000))[1]
    == "5400: quay_crane_breakdown 1060, truck_travel 200, yard_lift 80"
}

test "the wait for the other ship to arrive is still late cargo" {
  expect sailings(with_outage(connection(first_arrives: 2000), quay_crane, 2010, 500))[1]
    == "2900: late_cargo 2060, quay_crane_breakdown 500, truck_travel 200, yard_lift 80"
}

test "the other ship's waits for trucks and the yard are passed on" {
  port = port_for([ship_at(0, [1, 2], []), ship_at(1, [], [2])], 1)
  expect sailings(with_outage(port, yard_crane, 160, 5000)) == [
    "5260: yard_crane_breakdown 5000, too_few_trucks 100, truck_travel 40",
    "5600: yard_crane_breakdown 5000, truck_travel 240, late_cargo 120, too_few_trucks 100, "
      + "yard_lift 80",
  ]
}

fn seconds_of(report: ShipReport, cause: Cause) -> Int {
  report.causes.filter(each => each.cause == cause).sum(each => each.seconds)
}

// Draws ships that all depend on one at the first berth. Each either queues behind an earlier one,
// or has a berth of its own and loads what an earlier one unloads.
fn random_relay(seed: u64) -> Scenario {
  var rng = random.new(seed), berths = 1
  var ships: List<Ship> = [ship_at(0, [0], [])]
  for container in 1..rng.between(2, 8) {
    earlier = ships[rng.below(ships.size)]
    is_spoken_for = ships.any(each => each.load == earlier.unload)
    if earlier.load.is_empty() and not is_spoken_for and rng.chance(0.7) {
      ships.push(ship_at(berths, [container], earlier.unload))
      berths += 1
    } else {
      // It comes a second after the one ahead, so that the scenario's order doesn't matter.
      ships.push(ship_at(earlier.berth, [container], [], container))
    }
  }

  rng.shuffle(edit ships)
  port_for(ships, 2 * ships.size)
}

test "a breakdown is blamed for the time that it costs, however many ships it comes by" (
  seed: u64,
) {
  port = random_relay(seed)
  shorter = play(with_outage(port, quay_crane, 10, 50_000), first_come)
  longer = play(with_outage(port, quay_crane, 10, 90_000), first_come)
  for at, report in longer {
    expect report.delay == shorter[at].delay + 40_000
    for cause in Cause.all {
      expected = if cause is :quay_crane_breakdown { 40_000 } else { 0 }
      expect seconds_of(report, cause) - seconds_of(shorter[at], cause) == expected
    }
  }
}

test "if all that's from outside is on time, no holdup of ours shows as late cargo" (
  seed: u64,
  starts: u8,
) {
  var port = random_port(seed)
  for edit each in port.ships { each.arrives = 0 }
  for edit each in port.gate_arrivals { each.arrives = 0 }

  // Cargo still has to be lifted off, and no drawn crane takes more than 90 seconds.
  all_lifts = 90 * port.ships.sum(each => each.unload.size + each.load.size)
  for broken in 0..port.machines.size {
    var run = Run.new(with_outage(port, broken, starts, 20_000))
    _ = run.play_until(week, first_come)
    for report in run.report() {
      if report.departed is not none { expect seconds_of(report, :late_cargo) <= all_lifts }
    }
  }
}
