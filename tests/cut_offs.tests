// A ship sails without the exports that miss its cut-off. Each case is worked out by hand.

import ../engine/inventory { Container }
import ../engine/requests { Connection }
import ../engine/samples { drop_off, first_truck, quay_crane, with_outage }
import ../engine/scenario { Scenario, Ship, Time }
import ../engine/world { Rolled }
import ../terminal { Refused, Run }
import ./helpers/cut_off_ports { behind_it, closing, late_by_road, ship_a, ship_b, ship_c }
import ./helpers/dispatchers { first_come }
import ./helpers/playing { finished, paused_at, week }
import ./helpers/reports { causes, has_no_rolls, sailing, sailings, seconds_of }
import ./helpers/small_ports { named, port_for }

fn refusal(port: Scenario) -> Text? {
  _ = Run.new(port) catch reason { return "{reason}" }
  none
}

test "a next ship has to arrive after the cut-off" {
  var port = late_by_road()
  port.ships[0].cut_off = 6000
  expect refusal(port) == "the cut-off of A isn't before its next ship arrives"
  port.ships[0].cut_off = 5999
  expect refusal(port) is none
}

test "a next ship's own cut-off has to be later" {
  var port = late_by_road()
  port.ships[1].cut_off = 1000
  expect refusal(port) == "the cut-off of A isn't before its next ship's cut-off"
  port.ships[1].cut_off = 1001
  expect refusal(port) is none
}

test "a next ship has to be in the scenario" {
  var port = late_by_road()
  port.ships[0].next_ship = 2
  expect refusal(port) == "A rolls to ship 2, which isn't in the scenario"
}

test "a next ship takes a cut-off" {
  var port = late_by_road()
  port.ships[0].cut_off = none
  expect refusal(port) == "A has a next ship, but no cut-off"
}

test "a ship can't be its own next ship" {
  var port = late_by_road()
  port.ships[1] = closing(ship_c(), 2000, 1)
  expect refusal(port) == "C is its own next ship"
}

fn by_road(container: Container) -> Rolled { Rolled { container, brought_by: none } }

fn by_ship(container: Container, ship: Size) -> Rolled { Rolled { container, brought_by: ship } }

test "a ship sails at its cut-off, and the next ship takes the export that was late" {
  before = paused_at(999, late_by_road()).report()
  expect causes(before[0]) == "late_cargo 939" and before.all(has_no_rolls)
  expect paused_at(1000, late_by_road()).report()[1].rolled_to == [2]

  run = finished(late_by_road())
  reports = run.report()
  expect reports.map(sailing) == ["1000: late_cargo 940", "6300: truck_travel 200, yard_lift 40"]
  expect run.contents(:ship(0)) == [1] and run.contents(:ship(1)) == [2]
  expect reports[0].rolled_from == [by_road(2)] and reports[0].rolled_to.is_empty()
  expect reports[1].rolled_from.is_empty() and reports[1].rolled_to == [2]
}

test "a ship waits for an export that gets to the gate a second before its cut-off" {
  run = finished(late_by_road(999))
  expect sailing(run.report()[0])
    == "1469: late_cargo 939, truck_travel 200, gate 130, yard_lift 80"
  expect run.contents(:ship(0)) == [1, 2] and run.report().all(has_no_rolls)
}

test "getting to the gate in the cut-off's own second is too late" {
  expect finished(late_by_road(1000)).report() == finished(late_by_road()).report()
}

test "being handed to a truck in the cut-off's own second is too late" {
  // A's crane hands it over at 60.
  cut_off: Time = each(0, 30, 60, 61)
  run = finished(port_for([ship_a([1], []), closing(ship_b([], [1]), cut_off, 2), ship_c()]))
  expect run.place_of(1) == :ship(if cut_off == 61 { 1 } else { 2 })
}

fn rolled_twice() -> Scenario {
  var port = late_by_road()
  port.ships[1].cut_off = 4000
  port
}

test "a container may be rolled again, and with no next ship it stays in the yard" {
  run = finished(rolled_twice())
  report = run.report()[1]
  expect report.rolled_to == [2] and report.rolled_from == [by_road(2)]
  expect report.departed == 6000 and run.contents(:ship(1)).is_empty()
  expect run.place_of(2) is :stack(_, _)
}

test "a container that was rolled to no ship isn't an export" {
  var run = Run.new(rolled_twice())
  expect run.play_until(week, request => {
    if request.machine != first_truck { return first_come(request) }
    if request.now < 5500 { :wait_until(5500) } else { :fetch(2) }
  }) fails Refused { now: 5500, reason: :not_an_export, .. }

  expect run.place_of(2) is :stack(_, _)
}

test "a cut-off that would roll nothing doesn't keep a finished run going" {
  var port = late_by_road()
  port.ships = [closing(ship_a([], [1, 2]), 500_000)]
  run = finished(port)
  expect run.report()[0].departed == 5470 and run.now() == 5470
  expect run.contents(:ship(0)) == [1, 2]
}

test "a cut-off that would roll something puts off a gridlock" {
  var port = behind_it()
  port.ships[0].cut_off = 2000
  run = finished(port)
  expect sailings(run) == ["2000: late_cargo 2000", "2060: late_cargo 2000"]
  expect run.now() == 2200 and run.place_of(1) is :stack(_, _)
}

test "a cut-off that would roll nothing doesn't put off a gridlock" {
  var port = behind_it()
  if each(false, true) { port.ships[1].cut_off = 2000 }
  var run = Run.new(port)
  expect run.play_until(week, first_come) is :gridlock(_) and run.now() == 0
}

test "a ship still lands its imports after its cut-off" {
  var port = with_outage(late_by_road(), quay_crane, 10, 2000)
  port.ships[0].unload = [3, 4]
  run = finished(port)
  expect run.contents(:ship(0)) == [1] and run.report()[0].rolled_from == [by_road(2)]
  expect run.place_of(3) is :stack(_, _) and run.place_of(4) is :stack(_, _)
}

test "a container may be rolled to the ship that's bringing it" {
  run = finished(port_for([closing(ship_a([], [1]), 1000, 1), Ship { ..ship_c(), unload: [1] }]))
  expect run.report().map(each => each.departed) == [1000, 6400] and run.place_of(1) == :ship(1)
}

test "rolled containers are listed by number, whichever ships they were rolled from" {
  var port =
    port_for([closing(ship_a([], [5, 1, 3]), 10, 2), closing(ship_b([3], [4, 2]), 20, 2), ship_c()])
  port.gate_arrivals = [5, 4, 2, 1].map(container => drop_off(container, 3000))
  reports = finished(port).report()
  expect reports[0].rolled_from == [by_road(1), by_ship(3, 1), by_road(5)]
  expect reports[2].rolled_to == [1, 2, 3, 4, 5]
}

// B is to load A's import, but A's crane is down until 5,010. B's next ship is C.
fn missed_connection() -> Scenario {
  port = port_for([ship_a([1], []), closing(ship_b([], [1]), 3000, 2), ship_c()])
  with_outage(port, quay_crane, 10, 5000)
}

test "a wait for a container that's rolled goes to the other ship's delay up to the cut-off" {
  run = finished(missed_connection())
  expect sailings(run) == [
    "5060: quay_crane_breakdown 5000",
    "3000: quay_crane_breakdown 2990, late_cargo 10",
    "6200: truck_travel 100, yard_lift 40",
  ]

  expect paused_at(3000, missed_connection()).report()[1] == run.report()[1]
  expect run.report()[1].rolled_from == [by_ship(1, 0)] and run.place_of(1) == :ship(2)
}

test "the road decides that wait if one of its containers is rolled too" {
  for (arrives, passed_on) in [(2999, 2990), (3000, 0), (4000, 0), (9000, 0)] {
    var port = missed_connection()
    port.ships[1].load.push(2)
    port.gate_arrivals = [drop_off(2, arrives)]
    expect seconds_of(finished(port).report()[1], :quay_crane_breakdown) == passed_on
  }
}

test "a container that came in time doesn't take over the wait for one that's rolled" {
  var port = missed_connection()
  port.ships[1] = closing(ship_b([], [1, 2]), 5900, 2)
  port.gate_arrivals = [drop_off(2, 9000)]
  expect sailing(finished(port).report()[1]) == "5900: late_cargo 5840"
}

test "the next ship blames its wait for a rolled container as it would for its own" {
  // C's own export comes off B at 60, long before another is rolled to it.
  var port = missed_connection()
  port.ships[1].unload = [2]
  port.ships[2] = Ship { ..ship_c(), arrives: 4000, load: [2] }
  report = finished(port).report()[2]
  expect report.causes[0].cause == :quay_crane_breakdown

  port.ships[1].load = []
  port.ships[2].load = [2, 1]
  expect sailing(finished(port).report()[2]) == sailing(report)
}

test "ships that roll each other's containers in one second keep the blame that they had" {
  // With a spot for a second crane, each waits for the other's container while it lifts its own.
  var port = port_for([ship_a([1], [2]), ship_b([2], [1])])
  for edit each in port.ships { each.max_cranes = 2 }
  port.machines[quay_crane].kind = :quay_crane(0, 2000)
  port.machines[named(port, "quay 1")].kind = :quay_crane(1, 2000)
  port = with_outage(port, quay_crane, 600, 5000)
  without = paused_at(1000, port).report().map(causes)
  for edit each in port.ships { each.cut_off = 1000 }
  expect paused_at(1000, port).report().map(causes) == without
}

test "a crane is shown the cut-offs that its imports are now booked for, soonest first" {
  var run = Run.new(port_for([
    Ship { ..ship_a([1, 2, 3, 4], []), arrives: 1000 },
    closing(ship_b([], [2]), 500, 3),
    closing(Ship { ..ship_c(), load: [4, 3] }, 5000),
    closing(Ship { ..ship_c(), name: "D", arrives: 9000 }, 8000),
  ]))

  var shown = List<Connection>()
  outcome = run.play_until(week, request => {
    if request.now == 1000 and request.view is :quay_crane(view) and view.ship == 0 {
      shown = view.connections
    }

    first_come(request)
  })

  expect shown.map(each => (each.container, each.cut_off)) == [(3, 5000), (4, 5000), (2, 8000)]
  expect outcome == :finished and run.contents(:ship(3)) == [2]
}
