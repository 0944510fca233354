// Accounts for each second that a ship spends at its berth.
//
// A ship with spots for four cranes, and three of them lifting, counts three quarters of a second
// as lifting. The other quarter is lost, and is charged to whatever keeps the last spot from
// working.

import ./tally { Amount, Cause, Tally, portion }
import ./world { World }

// Time is kept in ticks. Every number up to 16 divides this, so most shares of a second are exact.
pub const ticks_per_second = 720_720

pub data Ledger { lifting: Amount = 0, lost: Tally = Tally.new() }

spec fn Ledger.ticks(self) -> Int { @lifting + @lost.amounts.sum() }

// Has a ledger for each ship.
pub type Books { pub readonly ledgers: List<Ledger>, kept_until: Int = 0 }

pub fn Books.new(world: World) -> Books { Books { ledgers: world.voyages.map(_ => Ledger {}) } }

// Accounts for the time up to `time`, all through which the world has been as it is now.
pub fn Books.catch_up(edit self, world: World, time: Int) {
  ticks = (time - @kept_until) * ticks_per_second
  @kept_until = time
  if ticks == 0 { return }
  for berth in world.berths {
    ship = berth.ship else continue
    record(edit @ledgers[ship], world, ship, ticks)
  }
}

// What a berth's spots are waiting for, if they aren't all lifting.
type Wait = truck | cargo | order | repair | more_cranes

fn record(edit ledger: Ledger, world: World, ship: Size, ticks: Amount) {
  // No time goes unexplained, and none is counted twice.
  claim ledger.ticks() == (old ledger).ticks() + ticks

  voyage = world.voyages[ship]
  berth = voyage.plan.berth
  spots = voyage.crane_spots()
  lifting = world.cranes_lifting(berth)
  useful = portion(ticks, lifting, spots)
  ledger.lifting += useful
  lost = ticks - useful
  if lost == 0 { return }

  match find_wait(world, ship) {
    :truck => ledger.lost.add(truck_shortage(world, ship), lost)
    :cargo => ledger.lost.add(:late_cargo, lost)
    :order => ledger.lost.add(:told_to_wait, lost)
    :more_cranes => ledger.lost.add(:too_few_quay_cranes, lost)
    :repair => {
      // A berth's only crane stops all the work when it breaks, however many spots are empty.
      manned = min(world.berths[berth].cranes.size, spots)
      broken = min(portion(ticks, manned - lifting, manned), lost)
      ledger.lost.add(:quay_crane_breakdown, broken)
      ledger.lost.add(:too_few_quay_cranes, lost - broken)
    }
  }
}

// While a sound crane is waiting for something, a repaired or a new one would only wait beside it.
// So what it's waiting for takes the blame for every spot that isn't lifting.
fn find_wait(world: World, ship: Size) -> Wait {
  voyage = world.voyages[ship]
  berth = voyage.plan.berth
  cranes = world.berths[berth].cranes
  if cranes.any(id => not world.workers[id].is_down and world.workers[id].task is :holding(_)) {
    return :truck
  }

  if world.has_crane_spot(berth) {
    busy = world.busy_cranes(berth)
    is_all_in_hand = voyage.moves_left - voyage.missing.size == busy
    if is_all_in_hand and busy == world.cranes_lifting(berth) { return :cargo }
    has_free_crane = cranes.any(id => not world.workers[id].is_down and world.workers[id].is_free())
    if has_free_crane and not is_all_in_hand {
      return if has_truck_to_serve(world, ship) { :order } else { :truck }
    }
  }

  if cranes.any(id => world.workers[id].is_down) { :repair } else { :more_cranes }
}

// A dispatcher may sensibly leave an import aboard until there's a truck for it. So a free crane
// only counts as wasted while a truck stands there that no other crane is serving.
fn has_truck_to_serve(world: World, ship: Size) -> Bool {
  berth = world.voyages[ship].plan.berth
  trucks = world.berths[berth].trucks
  empty = trucks.count(id => world.workers[id].task is :collecting(_))
  trucks.size > empty or empty > world.cranes_unloading(berth)
}

fn truck_shortage(world: World, ship: Size) -> Cause {
  if not world.voyages[ship].needs_trucks() { return :truck_travel }
  has_spare = world.workers.any(worker => {
    worker.machine.kind is :truck(_, _) and worker.task is :idle and not worker.is_down
  })

  if has_spare { :told_to_wait } else { :too_few_trucks }
}
