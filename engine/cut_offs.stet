// Rolls the exports that haven't come by a ship's cut-off, and lets a cut-off be moved.

import ./inventory { Container }
import ./scenario { latest_time }
import ./setup
import ./world { CutOff, Rolled, Voyage, World }

// Lists the cut-offs of the next second in which any would roll something, unless that's after
// `limit`. No other is an event, so it can't keep a run going or make the books catch up.
pub fn next_to_roll(world: World, limit: Int?) -> List<CutOff> {
  var found = List<CutOff>(), latest = limit
  for cut_off in reverse world.cut_offs {
    if latest is some(time) and cut_off.time > time { break }
    if world.voyages[cut_off.ship].to_come.is_empty() { continue }
    found.push(cut_off)
    latest = cut_off.time
  }

  found
}

spec fn has_come(world: World, container: Container) -> Bool {
  every voyage in world.voyages { not voyage.to_come.has(container) }
}

// Call this before anything else happens in a second, since cargo that comes in it is too late.
pub fn roll_due(edit world: World) {
  // However many cut-offs are due, a container that has come keeps its booking.
  claim every container: Container {
    if has_come(old world, container) {
      world.takers.get(container) == (old world).takers.get(container)
    }
  }

  while world.cut_offs.last() is some(cut_off) and cut_off.time <= world.now {
    invariant every container: Container {
      if has_come(old world, container) {
        has_come(world, container)
          and world.takers.get(container) == (old world).takers.get(container)
      }
    }

    _ = world.cut_offs.pop()
    roll_late_exports(edit world, cut_off.ship)
  }
}

fn roll_late_exports(edit world: World, ship: Size) {
  spec before = (old world).voyages[ship]
  spec next_ship = before.plan.next_ship

  // Each export that hasn't come is booked on the next ship or on none, and no other is rebooked.
  claim every container: Container {
    if before.to_come.has(container) {
      world.booked_ship(container) == next_ship
    } else {
      world.takers.get(container) == (old world).takers.get(container)
    }
  }

  // The ship stops waiting for them, and only the next ship starts.
  claim world.voyages.size == (old world).voyages.size
  claim every at, voyage in world.voyages {
    every container: Container {
      voyage.to_come.has(container)
        == ((at != ship and (old world).voyages[at].to_come.has(container))
          or (at == next_ship and before.to_come.has(container)))
    }
  }

  late = replace(edit world.voyages[ship].to_come, Map())
  for container, brought_by in late {
    invariant world.voyages[ship].plan.next_ship == next_ship
    invariant every at, voyage in world.voyages {
      every each: Container {
        voyage.to_come.has(each)
          == ((at != ship and (old world).voyages[at].to_come.has(each))
            or (at == next_ship and late.has(each) and not _rest.has(each)))
      }
    }

    roll(edit world, ship, container, brought_by)
  }
}

fn roll(edit world: World, ship: Size, container: Container, brought_by: Size?) {
  world.changes += 1
  edit from = world.voyages[ship]
  _ = from.to_reach_yard.swap_remove(container)
  from.moves_left -= 1
  from.rolled_from.push(Rolled { container, brought_by })

  next = from.plan.next_ship else {
    _ = world.takers.swap_remove(container)
    return
  }

  world.takers[container] = :ship(next)
  edit to = world.voyages[next]
  to.to_come[container] = brought_by
  to.to_reach_yard.add(container)
  to.moves_left += 1
  to.rolled_to.push(container)
}

// Why a ship can't be given a new cut-off.
pub type CutOffError =
  | no_such_ship(ship: Size)
  | has_sailed(ship: Text)
  | already_reached(ship: Text)
  | time_has_passed(ship: Text)
  | past_latest_time(ship: Text)
  | next_ship_too_early(ship: Text)
  | next_cut_off_too_early(ship: Text)
  // The ship is the next ship of `previous`, whose cut-off has to come first.
  | previous_cut_off_too_late(ship: Text, previous: Text)

pub CutOffError is Shown {
  fn text(self) -> Text {
    match self {
      :no_such_ship(ship) => "ship {ship} isn't in the scenario"
      :has_sailed(ship) => "{ship} has sailed"
      :already_reached(ship) => "{ship} has reached its cut-off"
      :time_has_passed(ship) => "the new cut-off of {ship} isn't in the future"
      :past_latest_time(ship) => "the new cut-off of {ship} is after {latest_time.with_commas()}"
      :next_ship_too_early(ship) => "the new cut-off of {ship} isn't before its next ship arrives"
      :next_cut_off_too_early(ship) => {
        "the new cut-off of {ship} isn't before its next ship's cut-off"
      }
      :previous_cut_off_too_late(ship, previous) => {
        "the new cut-off of {ship} isn't after that of {previous}, which rolls to it"
      }
    }
  }
}

pub spec fn can_move(world: World, ship: Size, time: Int) -> Bool {
  voyage = world.voyages.get(ship) else return false
  voyage.departed is none
    and (if voyage.plan.cut_off is some(current) { world.now < current })
    and world.now < time <= 1_000_000_000
    and (if voyage.plan.next_ship is some(at) {
      world.voyages.get(at) is some(next) and can_take_cargo(next, time)
    })
    and (every other in world.voyages {
      if other.departed is none
          and other.plan.next_ship == ship
          and other.plan.cut_off is some(its) {
        its < time
      }
    })
}

// Cargo that's rolled at this time finds the ship still to arrive, and short of its own cut-off.
spec fn can_take_cargo(voyage: Voyage, time: Int) -> Bool {
  time < voyage.plan.arrives and if voyage.plan.cut_off is some(its) { time < its }
}

// Whatever a ship that hasn't sailed may yet roll, its next ship can take.
spec fn strands_nothing(world: World) -> Bool {
  every voyage in world.voyages {
    if voyage.departed is none and voyage.plan.next_ship is some(at) {
      voyage.plan.cut_off is some(time)
        and world.voyages.get(at) is some(next)
        and can_take_cargo(next, time)
    }
  }
}

pub fn move(edit world: World, ship: Size, time: Int) fails CutOffError {
  spec is_news = succeeds and (old world).voyages[ship].plan.cut_off != time
  claim succeeds == can_move(old world, ship, time)
  claim if not is_news { identical(world, old world) }
  claim if strands_nothing(old world) { strands_nothing(world) }

  // The ship has the new time, and keeps its next ship. No other ship changes.
  claim world.voyages.size == (old world).voyages.size
  claim every at, voyage in world.voyages {
    spec before = (old world).voyages[at]
    if succeeds and at == ship {
      voyage.plan.cut_off == time and voyage.plan.next_ship == before.plan.next_ship
    } else {
      identical(voyage, before)
    }
  }

  // The clock is left with just the new time for this ship, and with the others' as they were.
  claim if is_news {
    every each: CutOff {
      world.cut_offs.has(each)
        == if each.ship == ship { each.time == time } else { (old world).cut_offs.has(each) }
    }
  }

  claim if is_news {
    every at in 1..world.cut_offs.size { world.cut_offs[at - 1].time >= world.cut_offs[at].time }
  }

  check_move(world, ship, time)
  if world.voyages[ship].plan.cut_off == time { return }
  world.changes += 1
  world.voyages[ship].plan.cut_off = time
  world.cut_offs.retain(each => each.ship != ship)
  world.cut_offs.push(CutOff { ship, time })
  world.cut_offs.sort_by(each => -each.time)
}

// Says whether `move` would change anything.
pub fn would_move(world: World, ship: Size, time: Int) -> Bool {
  check_move(world, ship, time) catch _ { return false }
  world.voyages[ship].plan.cut_off != time
}

fn check_move(world: World, ship: Size, time: Int) fails CutOffError {
  voyage = world.voyages.get(ship) else fail :no_such_ship(ship)
  plan = voyage.plan
  if voyage.departed is not none { fail :has_sailed(plan.name) }
  if plan.cut_off is some(current) and current <= world.now { fail :already_reached(plan.name) }
  if time <= world.now { fail :time_has_passed(plan.name) }
  if time > latest_time { fail :past_latest_time(plan.name) }

  if plan.next_ship is some(at)
      and setup.too_early_for(world.voyages[at].plan, time) is some(what) {
    match what {
      :arrival => fail :next_ship_too_early(plan.name)
      :cut_off => fail :next_cut_off_too_early(plan.name)
    }
  }

  for previous in world.voyages {
    if previous.plan.next_ship != ship or previous.departed is not none { continue }
    if previous.plan.cut_off is some(its) and its >= time {
      fail :previous_cut_off_too_late(plan.name, previous.plan.name)
    }
  }
}
