// A holdup that a ship has been charged for isn't passed on to it again with a container.

import random
import ../engine/samples { drop_off, first_truck, quay_crane, with_outage }
import ../engine/scenario { Scenario, Ship, Time }
import ../terminal { Run }
import ./helpers/dispatchers { first_come }
import ./helpers/playing { finished, week }
import ./helpers/ports { with_cut_offs }
import ./helpers/reports { cause_of_breakdown, causes, seconds_of }
import ./helpers/small_ports { named, roomy_port, ship_at }

// The first ship waits ten hours for the second to arrive. Then the only truck breaks for ten.
fn late_connection(berth: Size) -> Scenario {
  var port = roomy_port([ship_at(berth, [], [1, 2]), ship_at(1 - berth, [1], [], 36_000)], 1)
  port.gate_arrivals = [drop_off(2, 35_900)]
  with_outage(port, first_truck, 36_000, 36_000)
}

test "a breakdown that holds up both ships is charged once, and the wait before it is late cargo" {
  var run = Run.new(late_connection(each(0, 1)))
  for (until, broken_for) in [(54_000, 18_000), (week, 36_000)] {
    _ = run.play_until(until, first_come)
    report = run.report()[0]
    expect (seconds_of(report, :late_cargo) - 36_000).abs() <= 100
    expect (seconds_of(report, :truck_breakdown) - broken_for).abs() <= 100
  }

  expect run.report()[0].departed == 72_640
}

test "a breakdown that the ship's crane only feels after the container came off is charged once" {
  // The crane lifts 2 from 5,410 to 5,810. The truck is repaired at 5,610, takes 1 at 5,670, and
  // brings 3 at 5,950.
  var port = roomy_port([ship_at(1, [], [1, 2, 3]), ship_at(0, [1], [], 5410)], 1)
  port.gate_arrivals = [drop_off(2, 5000), drop_off(3, 5000)]
  port.machines[named(port, "quay 1")].kind = :quay_crane(1, 400)
  report = finished(with_outage(port, first_truck, 5410, 200)).report()[0]
  expect seconds_of(report, :truck_breakdown) == 200
}

// The second ship's crane is broken for 1,000 seconds, and lands the first one's container at
// 5,060. Its other export gets to the gate at 3,000, and to the yard at 3,170. Returns the first
// ship's seconds of crane breakdown and of late cargo, if one more machine breaks for 5,000
// seconds.
fn with_second_outage(name: Str, starts: Time) -> (Int, Int) {
  var port = roomy_port([ship_at(1, [], [1, 2]), ship_at(0, [1], [], 4000)], 2)
  port.gate_arrivals = [drop_off(2, 3000)]
  port = with_outage(with_outage(port, quay_crane, 4010, 1000), named(port, name), starts, 5000)
  report = finished(port).report()[0]
  (seconds_of(report, :quay_crane_breakdown), seconds_of(report, :late_cargo))
}

test "a ship's own holdup of another kind takes nothing from what's passed on" {
  expect with_second_outage("lane", 3000) == (1000, 3000 - 1000)
}

test "two holdups of one kind count as one, unless the ship's own came after the container" {
  // Its own crane is missed once an export is in the yard, which is from 3,170 or from 5,200.
  expect with_second_outage("quay 1", 3000) == (4830, 3170)
  expect with_second_outage("quay 1", 5060) == (4860 + 1000, 5000 - 1000)
}

test "late cargo that's taken over from the ship ahead takes nothing from what's passed on" {
  // C waits behind B until 300, and then loses 250 seconds to its wait for A's import.
  a = Ship { ..ship_at(0, [1], [8]), max_cranes: 2 }
  b = Ship { ..ship_at(1, [], [9]), cut_off: 300 }
  c = Ship { ..ship_at(1, [2], [1]), max_cranes: 2 }
  var port = roomy_port([a, b, c], 2)
  port.gate_arrivals = [drop_off(8, 5000), drop_off(9, 5000)]
  port.machines[quay_crane].kind = :quay_crane(0, 600)
  port.machines[named(port, "quay 1")].kind = :quay_crane(1, 600)

  var run = Run.new(with_outage(port, quay_crane, 100, 200))
  expect run.play_until(800, first_come) == :paused and run.report()[1].departed == 300
  expect run.report().map(causes) == [
    "late_cargo 300, quay_crane_breakdown 200",
    "late_cargo 300",
    "late_cargo 450, quay_crane_breakdown 100",
  ]
}

// Draws ships that share a few trucks, and load what comes by road or off the others. Each comes
// after the ships that it supplies, so they wait for it.
fn random_hub(seed: u64) -> Scenario {
  var rng = random.new(seed)
  var ships = List.filled_by(rng.between(2, 5), at => Ship {
    ..ship_at(rng.below(3), [], [], at * 400 + rng.below(400)),
    max_cranes: rng.between(1, 2),
  })

  var by_road = List<Int>()
  for container in 0..rng.between(4, 16) {
    taker = rng.below(ships.size)
    from = rng.between(taker, ships.size - 1)
    if ships[from].berth != ships[taker].berth {
      ships[from].unload.push(container)
      ships[taker].load.push(container)
    } else if rng.chance(0.5) {
      ships[from].unload.push(container)
    } else {
      by_road.push(container)
      ships[taker].load.push(container)
    }
  }

  var port = roomy_port(ships, rng.between(1, 3))
  port.seed = seed
  port.layout.blocks[0].stacks.truncate(20)
  port.gate_arrivals = by_road.map(each => drop_off(each, rng.below(2000)))
  for edit each in port.machines {
    if each.kind is :quay_crane(berth, _) { each.kind = :quay_crane(berth, rng.between(1, 8) * 60) }
  }

  if rng.chance(0.3) { with_cut_offs(port) } else { port }
}

test "no ship blames a breakdown for longer than it has lasted, by whatever ways it's reached" {
  set_time_limit(120s)
  var blamed = 0
  for seed in 0..1000 {
    port = random_hub(u64(seed))
    var rng = random.stream(u64(seed), 6)
    for broken, machine in port.machines {
      // The gate is also blamed for its ordinary work.
      if machine.kind is :gate_lane(_) { continue }
      starts = rng.below(2000)
      lasts = if rng.chance(0.5) { 200 } else { 5000 }
      var run = Run.new(with_outage(port, broken, starts, lasts))
      for until in [starts + lasts / 2, week] {
        _ = run.play_until(until, first_come)
        for report in run.report() {
          seconds = seconds_of(report, cause_of_breakdown(machine.kind))

          // Rounding may add a second.
          expect seconds <= min(lasts, until - starts) + 1
          if seconds > lasts / 2 { blamed += 1 }
        }
      }
    }
  }

  expect blamed > 1000
}
