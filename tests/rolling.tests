// Holds drawn ports to the plain model of rolling in helpers/rolling_model.tests.

import ../engine/clock
import ../engine/samples { with_outage }
import ../engine/world { Rolled, World }
import ../terminal { Run }
import ./helpers/dispatchers { first_come }
import ./helpers/playing { week }
import ./helpers/ports { container_count, random_port, with_cut_offs }
import ./helpers/reports { causes }
import ./helpers/rolling_model { Model }
import ./helpers/turns { play_turns_in }

fn audit(model: Model, world: World) {
  containers = List.filled_by(container_count, container => Int(container))
  bookings = containers.map(container => model.booking(world, container))
  expect containers.map(each => world.booked_ship(each)) == bookings.map(each => each.ship)
  for ship, voyage in world.voyages {
    rolled_from = containers.filter(each => bookings[each].missed.has(ship))
    expect voyage.rolled_from.sorted_by(each => each.container) == rolled_from.map(container => {
      brought_by = world.voyages.find_where(each => each.plan.unload.has(container))
      Rolled { container, brought_by }
    })

    expect voyage.rolled_to.sorted() == containers.filter(each => {
      bookings[each].missed.any(from => world.voyages[from].plan.next_ship == ship)
    })

    // A ship at its berth sails just when it has exactly its exports, and its cranes are done.
    exports = containers.filter(each => bookings[each].ship == ship)
    is_loaded = world.inventory.contents(:ship(ship)).sorted() == exports
    if voyage.departed is not none { expect is_loaded }
    if world.is_alongside(ship) and voyage.to_unload.is_empty() {
      expect not is_loaded or world.busy_cranes(voyage.plan.berth) > 0
    }

    late = exports.filter(each => not model.came_before(world, each, world.now + 1))
    expect voyage.to_come.keys().sorted() == late
    if voyage.plan.cut_off is some(cut_off) and not late.is_empty() {
      expect cut_off > world.now and not clock.is_stalled(world)
      expect clock.next_event(world) is some(next) and next <= cut_off
    }
  }
}

test "whatever the orders, just the late exports are rolled, and ships sail with the rest" {
  is_moving = each(false, true)
  var by_sea = 0, by_road = 0, twice = 0
  for seed in 0..300 {
    var model = Model.new(), last: World? = none
    play_turns_in(with_cut_offs(random_port(u64(seed))), (world, moment) => {
      if moment is not :advanced { return }
      model.take_note(world)
      audit(model, world)
      last = world
    }, is_moving)

    for voyage in (last else panic("the port was played")).voyages {
      by_sea += voyage.rolled_from.count(each => each.brought_by is not none)
      by_road += voyage.rolled_from.count(each => each.brought_by is none)
      twice += voyage.rolled_from.count(each => voyage.rolled_to.has(each.container))
    }
  }

  expect by_sea > 100 and by_road > 100 and twice > 20
}

test "cut-offs that roll nothing change nothing, whether the run finishes or not" {
  var dropped = 0
  for seed in 0..500 {
    var port = with_cut_offs(random_port(u64(seed))), run = Run.new(port)
    outcome = run.play_until(week, first_come)
    for ship, report in run.report() {
      if port.ships[ship].cut_off is none or not report.rolled_from.is_empty() { continue }
      port.ships[ship].cut_off = none
      port.ships[ship].next_ship = none
      dropped += 1
    }

    var without = Run.new(port)
    expect without.play_until(week, first_come) == outcome
    expect without.now() == run.now() and without.report() == run.report()
  }

  expect dropped > 100
}

test "a ship that sails at its cut-off keeps the blame that it would have had then without one" {
  var compared = 0
  for seed in 0..3000 {
    // A long breakdown makes connections late, and the cut-off falls in the middle of it.
    var port = random_port(u64(seed))
    broken = port.machines.find_where(each => each.kind is :quay_crane(_, _)) else continue
    port = with_outage(port, broken, 30, 20_000)
    var without = Run.new(port)
    if without.play_until(10_000, first_come) is not :paused { continue }
    for ship, expected in without.report() {
      var closed = copy port
      closed.ships[ship].cut_off = 10_000
      var run = Run.new(closed)
      _ = run.play_until(week, first_come)
      report = run.report()[ship]
      if report.departed != 10_000 { continue }
      expect causes(report) == causes(expected)
      if causes(report).contains("breakdown") { compared += 1 }
    }
  }

  expect compared > 10
}
