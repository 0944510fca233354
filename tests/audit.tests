// Plays drawn ports under a dispatcher that gives sensible, perverse and impossible orders, and
// audits each run from outside, by the scenario and what a caller can see.

import random
import ../engine/inventory { Container, Place }
import ../engine/orders { Order }
import ../engine/scenario { Scenario }
import ../terminal { Outcome, Run }
import ./helpers/dispatchers { first_come }
import ./helpers/playing { day, try_move }
import ./helpers/ports { container_count, either_port, first_ports }

fn random_order(edit rng: random.Rng) -> Order {
  container = rng.below(container_count + 1)
  number = rng.below(4)
  match rng.below(11) {
    0 => :unload(container)
    1 => :load(container)
    2 => :fetch(container)
    3 => :collect(number)
    4 => :deliver(number)
    5 => :store(container, number)
    6 => :shift(container, number)
    7 => :retrieve(container)
    8 => :admit_drop_off(container, number)
    9 => :admit_pick_up(container)
    else => :wait_until(rng.below(2000))
  }
}

fn all_places(port: Scenario) -> List<Place> {
  var places = List<Place>()
  for ship in 0..port.ships.size { places.push(:ship(ship)) }
  for machine in 0..port.machines.size { places.push(:machine(machine)) }
  for visit in 0..port.gate_arrivals.size { places.push(:road_truck(visit)) }
  for block, plan in port.layout.blocks {
    for stack in 0..plan.stacks.size { places.push(:stack(block, stack)) }
  }

  places
}

fn audit_containers(run: Run, port: Scenario) {
  var found = List<Container>()
  for place in all_places(port) {
    here = run.contents(place)
    found.extend(here)
    expect here.all(container => run.place_of(container) == place)
    match place {
      :stack(block, _) => expect here.size <= port.layout.blocks[block].height
      :machine(_) => expect here.size <= 1
      :road_truck(visit) => expect here.all(each => each == port.gate_arrivals[visit].container)
      :ship(_) => {}
    }
  }

  expect found.sorted() == List.filled_by(container_count, container => Int(container))
}

fn audit_ships(run: Run, port: Scenario) {
  reports = run.report()
  for ship, report in reports {
    plan = port.ships[ship]
    expect report.time_in_port == max(0, (report.departed else run.now()) - plan.arrives)
    expect report.lifting + report.causes.sum(each => each.seconds) == report.time_in_port
    aboard = run.contents(:ship(ship))
    rolled_from = report.rolled_from.map(each => each.container)
    if plan.cut_off is none { expect rolled_from.is_empty() }
    if port.ships.all(each => each.next_ship != ship) { expect report.rolled_to.is_empty() }
    if report.departed is not none {
      expect (aboard + rolled_from).sorted() == (plan.load + report.rolled_to).sorted()
    }

    berthed = report.berthed else {
      expect aboard == plan.unload
      continue
    }

    expect berthed >= plan.arrives
    for other, rival in reports {
      if other == ship or port.ships[other].berth != plan.berth { continue }
      rival_berthed = rival.berthed else continue
      expect (rival.departed is some(left) and left <= berthed)
        or (report.departed is some(gone) and gone <= rival_berthed)
    }
  }

  // No kind of breakdown is blamed unless there has been one.
  if run.breakdowns().is_empty() {
    expect reports.all(
      report => report.causes.all(each => not each.cause.name.ends_with("breakdown"))
    )
  }
}

fn audit_ending(run: Run, port: Scenario, outcome: Outcome) {
  match outcome {
    :paused => {}
    :gridlock(stuck) => expect not stuck.is_empty()
    :finished => {
      expect run.report().all(report => report.departed is not none)
      for visit, arrival in port.gate_arrivals {
        expect run.contents(:road_truck(visit)).size
          == if arrival.errand is :pick_up { 1 } else { 0 }
      }
    }
  }
}

// Plays for a few minutes. Three orders in four are drawn blindly, and most of those are refused.
fn play_wildly(edit run: Run, edit rng: random.Rng) -> Outcome {
  until = run.now() + 150
  loop {
    return run.play_until(until, request => {
      if rng.below(4) == 0 { first_come(request) } else { random_order(edit rng) }
    }) catch _ {
      continue
    }
  }
}

test "no orders can lose a container, overfill a stack or unbalance a report" (seed: u64) {
  port = either_port(seed)
  var run = Run.new(port), rng = random.stream(seed, 1)
  for _ in 0..60 {
    outcome = play_wildly(edit run, edit rng)
    audit_containers(run, port)
    audit_ships(run, port)
    audit_ending(run, port, outcome)
    if outcome is not :paused { break }
  }
}

test "no moves of cut-offs can strand cargo or unbalance a report, even after a gridlock" {
  var after_gridlock = 0
  for drawn in first_ports(400) {
    var port = copy drawn, run = Run.new(port), rng = random.stream(port.seed, 1)
    var outcome: Outcome = :paused
    for _ in 0..60 {
      ship = rng.below(port.ships.size)
      time = run.now() + rng.between(1, 600)
      before = run.report()
      if try_move(edit run, ship, time) {
        port.ships[ship].cut_off = time
        if outcome is :gridlock(_) { after_gridlock += 1 }
      }

      expect run.report() == before

      // Wild orders alone seldom get as far as a gridlock.
      outcome = if rng.chance(0.5) {
        play_wildly(edit run, edit rng)
      } else {
        run.play_until(run.now() + 600, first_come)
      }

      audit_containers(run, port)
      audit_ships(run, port)
      audit_ending(run, port, outcome)
      if outcome is :finished { break }
    }
  }

  expect after_gridlock > 100
}

test "a sensible dispatcher finishes most ports, and the rest end in gridlock" {
  var finished = 0
  for port in first_ports(200) {
    var run = Run.new(port)
    outcome = run.play_until(day, first_come)
    expect outcome is not :paused
    audit_containers(run, port)
    audit_ships(run, port)
    audit_ending(run, port, outcome)
    if outcome is :finished { finished += 1 }
  }

  expect finished > 100
}
