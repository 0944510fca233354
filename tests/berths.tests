// A wait for a berth goes to what held up the ships ahead, however many there are.

import ../engine/samples { quay_crane, with_outage }
import ../engine/scenario { Time }
import ../terminal { Run }
import ./helpers/dispatchers { first_come }
import ./helpers/playing { finished, week }
import ./helpers/ports { random_port }
import ./helpers/reports { sailing, seconds_of }
import ./helpers/small_ports { roomy_port, ship_at }

// The first ship takes ten hours, and its crane breaks for one. The other two have a lift each.
fn last_two_sailings(last_arrives: Time) -> List<Text> {
  ships = [
    ship_at(0, List.filled_by(600, each => Int(each)), []),
    ship_at(0, [600], [], 1),
    ship_at(0, [601], [], last_arrives),
  ]

  finished(with_outage(roomy_port(ships, 5), quay_crane, 100, 3600)).report()[1..].map(sailing)
}

test "a ship in between doesn't hide a breakdown" {
  expect last_two_sailings(36_100) == [
    "39700: berth_taken 35999, quay_crane_breakdown 3600, truck_travel 40",
    "39800: quay_crane_breakdown 3560, truck_travel 80",
  ]
}

test "only the part of a wait that no holdup ahead explains is berth taken" {
  expect last_two_sailings(30_000)[1]
    == "39800: berth_taken 6060, quay_crane_breakdown 3600, truck_travel 80"
}

test "berth taken is just the wait that a ship would have had if none were ever held up" {
  var shortened = 0
  for seed in 0..1000 {
    // Every export starts in the yard, so that no ship waits for cargo, and all share a berth.
    var port = random_port(u64(seed))
    in_yard = port.layout.blocks.flat_map(block => block.stacks.flat_map(stack => stack))
    for at in 0..port.ships.size {
      edit ship = port.ships[at]
      ship.load.retain(each => in_yard.has(each))
      ship.berth = 0
      ship.arrives = at * (seed % 40) * 10
    }

    var run = Run.new(port), free_at = 0
    if run.play_until(week, first_come) is not :finished { continue }
    for report in run.report() {
      berthed = max(free_at, report.arrives)
      expect seconds_of(report, :berth_taken) == berthed - report.arrives
      free_at = berthed + report.lifting
      if report.berthed != berthed { shortened += 1 }
    }
  }

  expect shortened > 300
}
