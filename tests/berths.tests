// A wait for a berth goes to what held up the ships ahead, however many there are.

import ../engine/samples { quay_crane, with_outage }
import ../engine/scenario { Time }
import ./blame { play }
import ./connections { roomy_port, sailing, ship_at }
import ./dispatchers { first_come }

// The first ship takes ten hours, and its crane breaks for one. The other two have a lift each.
fn last_two_sailings(last_arrives: Time) -> List<Text> {
  ships = [
    ship_at(0, List.filled_by(600, each => Int(each)), []),
    ship_at(0, [600], [], 1),
    ship_at(0, [601], [], last_arrives),
  ]

  play(with_outage(roomy_port(ships, 5), quay_crane, 100, 3600), first_come)[1..].map(sailing)
}

test "a ship in between doesn't hide a breakdown" {
  expect last_two_sailings(36_100) == [
    "39700: berth_taken 35999, quay_crane_breakdown 3600, truck_travel 40",
    "39800: quay_crane_breakdown 3560, truck_travel 80",
  ]
}

test "only the part of a wait that no holdup ahead explains is berth taken" {
  expect last_two_sailings(30_000)[1]
    == "39800: berth_taken 6060, quay_crane_breakdown 3600, truck_travel 80"
}
