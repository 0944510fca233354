// A cut-off is moved between plays. Each case is worked out by hand.

import ../engine/orders { Order }
import ../engine/requests { Connection, Request }
import ../engine/samples { first_truck, quay_crane, with_outage, yard_crane }
import ../engine/scenario { Scenario }
import ../terminal { Refused, Run }
import ./helpers/cut_off_ports { behind_it, closing, late_by_road, ship_a, ship_b, ship_c }
import ./helpers/dispatchers { first_come }
import ./helpers/playing { finish, finished, paused_at, week }
import ./helpers/reports { blame_of, causes, has_no_rolls, sailing }
import ./helpers/small_ports { port_for }

fn refusal(edit run: Run, ship: Size, time: Int) -> Text? {
  run.move_cut_off(ship, time) catch reason { return "{reason}" }
  none
}

const c_loads_one = "6300: truck_travel 200, yard_lift 40"

test "a ship that's held in a copy gets its late export, and sails without it in the original" {
  var run = paused_at(999, late_by_road()), held = run.fork()
  held.move_cut_off(0, 5001)
  expect sailing(finish(edit held)[0])
    == "5470: late_cargo 4940, truck_travel 200, gate 130, yard_lift 80"
  expect held.contents(:ship(0)) == [1, 2] and held.report().all(has_no_rolls)
  expect finish(edit run).map(sailing) == ["1000: late_cargo 940", c_loads_one]
    and run.place_of(2) == :ship(1)
}

test "coming in the new cut-off's own second is too late" {
  var run = paused_at(999, late_by_road())
  run.move_cut_off(0, 5000)
  expect finish(edit run).map(sailing) == ["5000: late_cargo 4940", c_loads_one]
  expect run.contents(:ship(0)) == [1] and run.contents(:ship(1)) == [2]
}

test "a cut-off may be moved again, and only its last time counts" {
  var run = paused_at(300, late_by_road())
  run.move_cut_off(0, 4000)
  expect run.play_until(2000, first_come) == :paused and run.report().all(has_no_rolls)
  run.move_cut_off(0, 2500)
  expect finish(edit run).map(sailing) == ["2500: late_cargo 2440", c_loads_one]
    and run.place_of(2) == :ship(1)
}

test "a cut-off may be brought forward to the next second" {
  var run = paused_at(300, late_by_road())
  run.move_cut_off(0, 301)
  expect finish(edit run).map(sailing) == ["301: late_cargo 241", c_loads_one]
    and run.place_of(2) == :ship(1)
}

test "a first cut-off clears a gridlock, and rolls to no ship" {
  var run = Run.new(behind_it())
  expect run.play_until(week, first_come) is :gridlock(_) and run.now() == 0
  run.move_cut_off(0, 2000)
  expect finish(edit run).map(sailing) == ["2000: late_cargo 2000", "2060: late_cargo 2000"]
  expect run.now() == 2200 and run.place_of(1) is :stack(_, _)
}

test "a move needs a ship of the scenario, and a time that the run may yet reach" {
  var run = paused_at(999, late_by_road())
  expect refusal(edit run, 0, 999) == "the new cut-off of A isn't in the future"
  expect refusal(edit run, 0, -1) == "the new cut-off of A isn't in the future"
  expect refusal(edit run, 1, 1_000_000_001) == "the new cut-off of C is after 1,000,000,000"
  expect refusal(edit run, 2, 3000) == "ship 2 isn't in the scenario"

  var other = run.fork()
  expect refusal(edit other, 1, 1_000_000_000) is none
  _ = finish(edit run)
  expect run.report() == finished(late_by_road()).report()
}

test "a cut-off that has been reached can't be moved" {
  var port = late_by_road()
  port.ships[1].cut_off = 2000
  var run = paused_at(2000, port)
  expect refusal(edit run, 1, each(2000, 3000)) == "C has reached its cut-off"
  _ = finish(edit run)
  expect run.report()[1].departed == 6000 and run.contents(:ship(1)).is_empty()
  expect run.place_of(2) is :stack(_, _)
}

test "a cut-off is reached even if it rolls nothing" {
  var port = late_by_road(0)
  port.ships[1].cut_off = 2000
  var run = paused_at(each(2000, 2500), port)
  expect refusal(edit run, 1, 3000) == "C has reached its cut-off"
}

test "a ship can't be held until its next ship arrives" {
  var run = paused_at(999, late_by_road(9000))
  expect refusal(edit run, 0, 6000) == "the new cut-off of A isn't before its next ship arrives"
  run.move_cut_off(0, 5999)
  expect sailing(finish(edit run)[0]) == "5999: late_cargo 5939" and run.place_of(2) == :ship(1)
}

test "a ship can't be held until its next ship's cut-off, unless that's moved first" {
  var run = paused_at(999, late_by_road())
  run.move_cut_off(1, 2000)
  expect refusal(edit run, 0, 2000) == "the new cut-off of A isn't before its next ship's cut-off"
  run.move_cut_off(1, 2001)
  run.move_cut_off(0, 2000)
  expect sailing(finish(edit run)[0]) == "2000: late_cargo 1940" and run.place_of(2) is :stack(_, _)
}

test "a ship's cut-off stays after that of each ship that rolls to it" {
  var port = late_by_road()
  port.ships.push(closing(ship_b([], []), 3000, 1))
  port.ships[2].arrives = 4000
  var run = paused_at(300, port)
  expect refusal(edit run, 1, 1000)
    == "the new cut-off of C isn't after that of A, which rolls to it"
  expect refusal(edit run, 1, 3000)
    == "the new cut-off of C isn't after that of B, which rolls to it"
  expect refusal(edit run, 1, 3001) is none
}

test "the cut-off of a ship that has sailed can't be moved, and doesn't limit its next ship's" {
  var run = paused_at(800, late_by_road(0))
  expect refusal(edit run, 0, each(900, 1000)) == "A has sailed"
  run.move_cut_off(1, 900)
  _ = finish(edit run)
  expect run.report() == finished(late_by_road(0)).report()
}

// A unloads 1, and B loads it. No ship has a cut-off.
fn connection() -> Scenario { port_for([ship_a([1], []), ship_b([], [1]), ship_c()]) }

fn only_connections(request: Request) -> Order {
  if request.view is :quay_crane(view) and view.berth == 0 and view.connections.is_empty() {
    return :wait
  }

  first_come(request)
}

test "a crane that was told to wait is asked again, and is shown the new cut-off" {
  var run = Run.new(connection()), shown = List<(Int, List<Connection>)>()
  expect run.play_until(500, only_connections) == :paused
  run.move_cut_off(1, 3000)
  outcome = run.play_until(600, request => {
    if request.machine == quay_crane and request.view is :quay_crane(view) {
      shown.push((request.now, view.connections))
    }

    only_connections(request)
  })

  expect outcome == :paused and shown[0] == (500, [Connection { container: 1, cut_off: 3000 }])
  expect refusal(edit run, 0, 3000) == "A has sailed"
  expect sailing(finish(edit run)[0]) == "560: told_to_wait 500"
  expect run.report()[1].departed == 900 and run.place_of(1) == :ship(1)
}

// Lists the machines that are asked before time moves on, and tells them to wait.
fn asked_now(edit run: Run) -> List<Size> {
  var asked = List<Size>()
  _ = run.play_until(run.now(), request => {
    asked.push(request.machine)
    :wait
  })

  asked
}

test "only a move to another time is news, and only to machines with work and no time to wait for" {
  var run = Run.new(connection())
  asleep_until = each(2000, 1_000_000_000)
  expect run.play_until(500, request => {
    if request.machine <= first_truck { :wait } else { :wait_until(asleep_until) }
  }) == :paused

  run.move_cut_off(1, 3000)
  expect asked_now(edit run) == [quay_crane, first_truck]
  run.move_cut_off(1, 3000)
  expect run.move_cut_off(1, 500) fails _
  expect asked_now(edit run).is_empty()
  run.move_cut_off(1, 2999)
  expect asked_now(edit run) == [quay_crane, first_truck]
}

test "a machine that broke after it was told to wait is only missed from the move on" {
  var run = Run.new(with_outage(late_by_road(), yard_crane, 200, 5000))
  expect run.play_until(500, request => {
    if request.machine == yard_crane { :wait } else { first_come(request) }
  }) == :paused

  before = run.report()
  run.move_cut_off(0, 4000)
  expect run.report() == before and causes(before[0]) == "told_to_wait 400, late_cargo 100"
  expect run.play_until(800, first_come) == :paused
  expect blame_of(run) == "told_to_wait 400, yard_crane_breakdown 300, late_cargo 100"
}

test "a crane that's asked again may be given a wrong order, and then told to wait until a time" {
  var run = Run.new(connection())
  expect run.play_until(500, only_connections) == :paused
  before = run.report()
  run.move_cut_off(1, 3000)
  expect run.play_until(600, _ => :unload(9)) fails Refused { now: 500, machine: quay_crane, .. }
  expect run.play_until(500, _ => :wait_until(700)) == :paused and run.report() == before
  expect sailing(finish(edit run)[0]) == "760: told_to_wait 700"
}
