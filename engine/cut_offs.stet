// Rolls the exports that haven't come by a ship's cut-off.

import ./inventory { Container }
import ./world { Rolled, World }

// Returns the first cut-off that would roll something, if it's before `limit`. Any other isn't an
// event, so it can neither keep a run going nor change how the books are rounded.
pub fn next_to_roll(world: World, limit: Int?) -> Int? {
  for cut_off in reverse world.cut_offs {
    if limit is some(time) and cut_off.time >= time { break }
    if not world.voyages[cut_off.ship].to_come.is_empty() { return cut_off.time }
  }

  none
}

// Lists the ships that `roll_due` is about to roll something from.
pub fn about_to_roll(world: World) -> List<Size> {
  var ships = List<Size>()
  for cut_off in reverse world.cut_offs {
    if cut_off.time > world.now { break }
    if not world.voyages[cut_off.ship].to_come.is_empty() { ships.push(cut_off.ship) }
  }

  ships
}

// Call this before anything else happens in a second, since cargo that comes in it is too late.
pub fn roll_due(edit world: World) {
  while world.cut_offs.last() is some(cut_off) and cut_off.time <= world.now {
    _ = world.cut_offs.pop()
    roll_late_exports(edit world, cut_off.ship)
  }
}

fn roll_late_exports(edit world: World, ship: Size) {
  late = replace(edit world.voyages[ship].to_come, Map())
  for container, brought_by in late { roll(edit world, ship, container, brought_by) }
}

fn roll(edit world: World, ship: Size, container: Container, brought_by: Size?) {
  world.changes += 1
  edit from = world.voyages[ship]
  _ = from.missing.swap_remove(container)
  from.moves_left -= 1
  from.rolled_from.push(Rolled { container, brought_by })

  next = from.plan.next_ship else {
    _ = world.takers.swap_remove(container)
    return
  }

  world.takers[container] = :ship(next)
  edit to = world.voyages[next]
  to.to_come[container] = brought_by
  to.missing.add(container)
  to.moves_left += 1
  to.rolled_to.push(container)
}
