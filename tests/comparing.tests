// Two runs differ only by the planner's choices.

import random
import ../engine/orders { Order }
import ../engine/requests { Request }
import ../engine/samples { machine, truck }
import ../engine/scenario { Machine, Outage }
import ../terminal { Outcome, Run }
import ./helpers/dispatchers { first_come }
import ./helpers/playing { day, try_move }
import ./helpers/ports { all_sound, container_count, either_port, random_port, with_cut_offs }

// All that a caller can see of a run.
fn snapshot(run: Run) -> Text {
  places = List.filled_by(container_count, container => run.place_of(container))
  "{run.now()} {run.report()} {run.breakdowns()} {places.filter_map(place => place)}"
}

// Lists a machine's breakdowns in the first 3,000 seconds.
fn bad_luck(run: Run, id: Size) -> List<(Int, Int)> {
  own = run.breakdowns().filter(each => each.machine == id and each.from <= 3000)
  own.map(each => (each.from, each.to))
}

// Keeps a run going for at least 3,000 seconds, with no work done.
fn dawdle(request: Request) -> Order {
  if request.now < 3000 { :wait_until(3000) } else { :wait }
}

test "pauses, reports and refusals change nothing" (seed: u64, pauses: [u8]) {
  port = either_port(seed)
  var straight = Run.new(port), paused = Run.new(port)
  outcome = straight.play_until(day, first_come)
  var result: Outcome = :paused
  for pause in pauses {
    var asked = 0
    result = paused.play_until(paused.now() + pause, request => {
      asked += 1
      if asked == 5 { :unload(-1) } else { first_come(request) }
    }) catch _ {
      :paused
    }

    _ = paused.report()
    if result is not :paused { break }
  }

  // Playing on after a gridlock is more than a pause, since it asks every machine again.
  if result is :paused { result = paused.play_until(day, first_come) }
  expect result == outcome
  expect snapshot(paused) == snapshot(straight)
}

// Has a machine for each reason that a drawn port can refuse one.
fn unusable_machines() -> List<Machine> {
  outage = Outage { starts: 10, lasts: 5 }
  [
    truck("machine 0"),
    machine("extra", :quay_crane(9, 60)),
    machine("extra", :yard_crane(9, 40)),
    Machine { ..truck("extra"), breakdowns: :scheduled([outage, outage]) },
  ]
}

// A slip here only moves a second or two in a few ports, so the ports are fixed and many.
test "a machine that's refused changes nothing" {
  for seed in 0..300 {
    var straight = Run.new(random_port(u64(seed))), tried = straight.fork()
    outcome = straight.play_until(day, first_come)
    var result: Outcome = :paused
    while result is :paused {
      for extra in unusable_machines() { expect tried.add_machine(extra) fails _ }
      result = tried.play_until(tried.now() + 13, first_come)
    }

    expect result == outcome and snapshot(tried) == snapshot(straight)
  }
}

test "a machine that's added leaves the blame for the time before it alone" (seed: u64, added: u8) {
  var run = Run.new(either_port(seed))
  _ = run.play_until(Int(added) * 7, first_come)
  before = run.report()
  _ = run.add_machine(truck("extra"))
  expect run.report() == before
}

test "a move that's refused, or is to the time that a cut-off has, changes nothing" {
  var unmoved = 0
  for seed in 0..300 {
    port = with_cut_offs(random_port(u64(seed)))
    var straight = Run.new(port), tried = straight.fork()
    outcome = straight.play_until(day, first_come)
    var result: Outcome = :paused
    while result is :paused {
      expect tried.move_cut_off(port.ships.size, day) fails _
      for ship, plan in port.ships {
        for time in [tried.now(), 1_000_000_001] { expect tried.move_cut_off(ship, time) fails _ }
        same = plan.cut_off else continue
        tried.move_cut_off(ship, same) catch :has_sailed(_) | :already_reached(_) { continue }
        unmoved += 1
      }

      result = tried.play_until(tried.now() + 37, first_come)
    }

    expect result == outcome and snapshot(tried) == snapshot(straight)
  }

  expect unmoved > 1000
}

// These rules give the same order when they're asked again. No machine breaks down, since a move
// is news to a broken one too.
test "a moved cut-off gives just the run that it would have in the scenario" {
  var compared = 0, changed = 0
  for seed in 0..600 {
    var port = all_sound(with_cut_offs(random_port(u64(seed)))), rng = random.stream(u64(seed), 5)
    var moved = Run.new(port), unmoved = moved.fork(), outcome: Outcome = :paused
    while outcome is :paused and moved.now() < 1500 {
      ship = rng.below(port.ships.size)
      time = moved.now() + rng.between(1, 1000)
      if try_move(edit moved, ship, time) { port.ships[ship].cut_off = time }
      outcome = moved.play_until(moved.now() + 137, first_come)
    }

    if outcome is :paused { outcome = moved.play_until(day, first_come) }

    // A scenario can't know that a ship will have sailed before its next ship's cut-off.
    var edited = Run.new(port) catch :next_cut_off_too_early(_) { continue }
    expect edited.play_until(day, first_come) == outcome and snapshot(edited) == snapshot(moved)
    _ = unmoved.play_until(day, first_come)
    compared += 1
    if snapshot(unmoved) != snapshot(moved) { changed += 1 }
  }

  expect compared > 550 and changed > 300
}

test "a copy plays out as the original would, and never touches it" (seed: u64, midweek: u8) {
  var run = Run.new(either_port(seed))
  _ = run.play_until(Int(midweek) * 10, first_come)
  before = snapshot(run)

  var same = run.fork(), other = run.fork()
  _ = other.add_machine(truck("extra"))
  for ship in 0..other.report().size { _ = try_move(edit other, ship, other.now() + 1) }
  _ = other.play_until(day, first_come)
  outcome = same.play_until(day, first_come)
  expect snapshot(run) == before
  expect run.play_until(day, first_come) == outcome and snapshot(run) == snapshot(same)
}

test "a machine's bad luck is the same whatever the orders and the other machines" (seed: u64) {
  // The last ship comes late, so that both runs last long enough to compare.
  var port = random_port(seed)
  port.ships[port.ships.size - 1].arrives = 3000
  var busy = Run.new(port)
  _ = busy.play_until(day, first_come)

  count = port.machines.size
  port.machines.push(Machine { ..truck("extra"), breakdowns: :random(100, 100) })
  port.machines.reverse()
  var idle = Run.new(port)
  _ = idle.play_until(day, dawdle)
  for id in 0..count { expect bad_luck(busy, id) == bad_luck(idle, count - id) }
}

test "a machine that's bought midweek has the luck that it would have had" (seed: u64, bought: u8) {
  extra = Machine { ..truck("extra"), breakdowns: :random(100, 100) }
  var port = random_port(seed)
  var late = Run.new(port)
  _ = late.play_until(bought, dawdle)
  bought_at = late.now()
  id = late.add_machine(extra)
  port.machines.push(extra)
  var early = Run.new(port)
  _ = late.play_until(day, dawdle)
  _ = early.play_until(day, dawdle)
  expect bad_luck(late, id) == bad_luck(early, id).filter(((_, to)) => to > bought_at)
}
