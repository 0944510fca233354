// Accounts for each second that a ship spends at its berth.
//
// A ship with spots for four cranes, and three of them lifting, counts three quarters of a second
// as lifting. The other quarter is lost, and is charged to whatever keeps the last spot from
// working.
//
// A crane that waits for a truck feels a holdup late: by then the truck may have left the yard's
// queue, and be driving. So time that trucks spend stuck builds up as the ship's lag, and a wait is
// charged to that first. One stuck truck out of five adds a fifth of a second each second.

import ./holdups
import ./requests
import ./scenario { drive_time }
import ./tally { Amount, Cause, Tally, portion }
import ./world { World }

// Time is kept in ticks. Every number up to 16 divides this, so most shares of a second are exact.
pub const ticks_per_second = 720_720

// A ship's time at its berth, in ticks.
pub data Ledger {
  lifting: Amount = 0,
  lost: Tally = Tally.new(),
  // How far behind the ship's trucks are and why, less what its cranes have already waited.
  lag: Tally = Tally.new(),
  // It has waited for cargo that hadn't come, with all that had come aboard or on the move.
  has_run_dry: Bool = false,
}

// Returns the whole seconds that have been lost to each cause, or may yet be for lag, rounded up.
pub fn Ledger.seconds_lost_or_lagging(self) -> Tally {
  var seconds = Tally.new()
  for cause in Cause.all {
    seconds.add(cause, (@lost.of(cause) + @lag.of(cause)).ceil_div(ticks_per_second))
  }

  seconds
}

spec fn Ledger.ticks(self) -> Int { @lifting + @lost.amounts.sum() }

spec fn Ledger.shortage(self) -> Int { @lost.of(:too_few_trucks) }

spec fn is_line_elsewhere(world: World, ship: Size) -> Bool {
  any at, berth in world.berths {
    world.voyages.get(ship)?.plan.berth != at and 1 <= world.cranes_lifting(at) < berth.trucks.size
  }
}

// Has a ledger for each ship.
pub type Books { pub readonly ledgers: List<Ledger>, pub readonly kept_until: Int = 0 }
  claim every ledger in @ledgers { ledger.lag.of(:too_few_trucks) == 0 }

pub fn Books.new(world: World) -> Books { Books { ledgers: world.voyages.map(_ => Ledger {}) } }

// Accounts for the time up to `time`, all through which the world has been as it is now.
// bookkeeping.stet says when to call this.
pub fn Books.catch_up(edit self, world: World, time: Int) {
  // No ship is told that it needs more trucks while some stand in line at another berth.
  claim every ship, ledger in @ledgers {
    if is_line_elsewhere(world, ship) { ledger.shortage() <= (old @ledgers)[ship].shortage() }
  }

  ticks = (time - @kept_until) * ticks_per_second
  @kept_until = time
  if ticks == 0 or world.berths.all(berth => berth.ship is none) { return }
  trucks = holdups.survey_trucks(world)
  for berth in world.berths {
    ship = berth.ship else continue
    record(edit @ledgers[ship], world, ship, trucks, ticks)
  }
}

// What a berth's spots are waiting for, if they aren't all lifting.
type Wait = truck | cargo | order | repair | more_cranes

// Some time at a ship's berth, all through which the world is as it is now.
data Spell {
  ship: Size,
  ticks: Amount,
  // The share of those ticks that didn't go to lifting, and what it was lost to if there is any.
  lost: Amount,
  wait: Wait?,
  // The trucks that the ship depends on, counted by what's holding each one up.
  crew: Tally,
}

fn Spell.of(world: World, ship: Size, trucks: [Cause?], ticks: Amount) -> Spell {
  voyage = world.voyages[ship]
  lost = ticks - portion(ticks, world.cranes_lifting(voyage.plan.berth), voyage.crane_spots())
  wait: Wait? = if lost > 0 { find_wait(world, ship) } else { none }
  Spell { ship, ticks, lost, wait, crew: crew_of(world, ship, trucks, wait == :truck) }
}

// Nothing was charged to too few trucks during a line, or kept as lag that could be charged in one.
spec fn heeds_lines(before: Ledger, after: Ledger, world: World, ship: Size) -> Bool {
  if before.lag.of(:too_few_trucks) > 0 { return true }
  after.lag.of(:too_few_trucks) == 0
    and (after.shortage() <= before.shortage() or not is_line_elsewhere(world, ship))
}

fn record(edit ledger: Ledger, world: World, ship: Size, trucks: [Cause?], ticks: Amount) {
  // No time goes unexplained, and none is counted twice.
  claim ledger.ticks() == (old ledger).ticks() + ticks
  claim if not trucks.has(:too_few_trucks) { heeds_lines(old ledger, ledger, world, ship) }

  spell = Spell.of(world, ship, trucks, ticks)
  ledger.lifting += ticks - spell.lost
  build_lag(edit ledger, spell)
  charge(edit ledger, world, trucks, spell)
  cap_lag(edit ledger, world, ship)
}

fn build_lag(edit ledger: Ledger, spell: Spell) {
  stuck = stuck_in(spell.crew)
  if stuck.total() == 0 { return }
  ledger.lag.add_all(stuck.scaled_to(portion(spell.ticks, stuck.total(), spell.crew.total())))
}

// Lag that no crane has felt within a round trip was absorbed by spare trucks.
fn cap_lag(edit ledger: Ledger, world: World, ship: Size) {
  longest = longest_round_trip(world, world.voyages[ship].plan.berth) * ticks_per_second
  if ledger.lag.total() > longest { ledger.lag = ledger.lag.scaled_to(longest) }
}

// Charges what a spell lost to the causes behind its wait.
fn charge(edit ledger: Ledger, world: World, trucks: [Cause?], spell: Spell) {
  ship = spell.ship
  wait = spell.wait else return
  match wait {
    :repair if not would_wait_after_repair(world, spell) => charge_repair(edit ledger, world, spell)
    :truck | :repair => charge_trucks(edit ledger, world, trucks, spell)
    :cargo => {
      cause = holdups.cargo_holdup(world, ship, trucks) else holdups.cargo_leg(world, ship)
      charge_cargo(edit ledger, world, spell, cause, spell.lost)
    }
    :order => ledger.lost.add(:told_to_wait, spell.lost)
    :more_cranes => ledger.lost.add(:too_few_quay_cranes, spell.lost)
  }
}

// A berth's only crane stops all the work when it breaks, however many spots are empty.
fn charge_repair(edit ledger: Ledger, world: World, spell: Spell) {
  voyage = world.voyages[spell.ship]
  manned = min(world.berths[voyage.plan.berth].cranes.size, voyage.crane_spots())
  stopped = manned - world.cranes_lifting(voyage.plan.berth)
  broken = min(portion(spell.ticks, stopped, manned), spell.lost)
  ledger.lost.add(:quay_crane_breakdown, broken)
  ledger.lost.add(:too_few_quay_cranes, spell.lost - broken)
}

// Charges a wait for trucks to the holdups that made them late. The rest goes to what's keeping the
// cargo away if that's why no more of them are on their way, and otherwise to their round itself.
fn charge_trucks(edit ledger: Ledger, world: World, trucks: [Cause?], spell: Spell) {
  claim ledger.ticks() == (old ledger).ticks() + spell.lost
  claim if not trucks.has(:too_few_trucks) { heeds_lines(old ledger, ledger, world, spell.ship) }

  late = ledger.lag.withdraw(spell.lost)
  ledger.lost.add_all(late)

  // More trucks are no use to a ship that's keeping up. It's waiting for what isn't in the yard.
  rest = spell.lost - late.total()
  ship = spell.ship
  if is_keeping_up(world, ship) and holdups.cargo_holdup(world, ship, trucks) is some(cause) {
    charge_cargo(edit ledger, world, spell, cause, rest)
    return
  }

  crew = spell.crew
  on_round = crew.of(:yard_lift) + crew.of(:truck_travel)
  at_yard = if on_round == 0 { 0 } else { portion(rest, crew.of(:yard_lift), on_round) }
  ledger.lost.add(:yard_lift, at_yard)
  ledger.lost.add(truck_shortage(world, ship), rest - at_yard)
}

// A ship runs dry if it waits for cargo that hasn't come, and none that has come is held up.
fn charge_cargo(edit ledger: Ledger, world: World, spell: Spell, cause: Cause, ticks: Amount) {
  ledger.lost.add(cause, ticks)
  if cause is :late_cargo
      and is_keeping_up(world, spell.ship)
      and stuck_in(spell.crew).total() == 0 {
    run_dry(edit ledger)
  }
}

// Nothing that slowed the ship before it caught up with its cargo has made it any later: without
// that, it would only have waited longer for the rest.
fn run_dry(edit ledger: Ledger) {
  claim ledger.ticks() == (old ledger).ticks()

  so_far = ledger.lost.total()
  ledger.lost = Tally.only(:late_cargo, so_far)
  ledger.lag = Tally.new()
  ledger.has_run_dry = true
}

// Says whether a ship has landed all its imports, and has a truck for every export in the yard.
fn is_keeping_up(world: World, ship: Size) -> Bool {
  voyage = world.voyages[ship]
  voyage.to_unload.is_empty()
    and world.cranes_unloading(voyage.plan.berth) == 0
    and voyage.to_fetch.is_empty()
}

// While a sound crane is waiting for something, a repaired or a new one would only wait beside it.
// So what it's waiting for takes the blame for every spot that isn't lifting.
fn find_wait(world: World, ship: Size) -> Wait {
  voyage = world.voyages[ship]
  berth = voyage.plan.berth
  cranes = world.berths[berth].cranes
  if cranes.any(id => not world.workers[id].is_down and world.workers[id].task is :holding(_)) {
    return :truck
  }

  if world.has_crane_spot(berth) {
    busy = world.busy_cranes(berth)
    is_all_in_hand = voyage.moves_left - voyage.to_reach_yard.size == busy
    if is_all_in_hand and busy == world.cranes_lifting(berth) { return :cargo }
    has_free_crane =
      cranes.any(id => not world.is_out_of_action(id) and world.workers[id].is_free())
    if has_free_crane and not is_all_in_hand {
      return if has_truck_to_serve(world, ship) { :order } else { :truck }
    }
  }

  if cranes.any(id => world.is_out_of_action(id)) { return :repair }
  if not cranes.is_empty() and would_lack_truck(world, ship) { :truck } else { :more_cranes }
}

// Says whether one more crane would only wait for a truck, since the ship needs more of them and
// has none to spare at its berth or on the way there.
fn would_lack_truck(world: World, ship: Size) -> Bool {
  voyage = world.voyages[ship]
  if not voyage.needs_trucks() or is_any_truck_held_back(world) { return false }
  at_hand =
    world.workers.count(each => each.task is :collecting(its) | :bringing(_, its) and its == ship)
  at_hand <= world.cranes_unloading(voyage.plan.berth)
}

// While a ship needs trucks, one that's idle and isn't missed for a breakdown was told to wait.
fn is_any_truck_held_back(world: World) -> Bool {
  for id, worker in world.workers {
    if worker.is_truck() and worker.task is :idle and not requests.is_missed(world, id) {
      return true
    }
  }

  false
}

// A dispatcher may sensibly leave an import aboard until there's a truck for it. So a free crane
// only counts as wasted while a truck stands there that no other crane is serving.
fn has_truck_to_serve(world: World, ship: Size) -> Bool {
  berth = world.voyages[ship].plan.berth
  trucks = world.berths[berth].trucks
  empty = trucks.count(id => world.workers[id].task is :collecting(_))
  trucks.size > empty or empty > world.cranes_unloading(berth)
}

// Counts the trucks that a ship depends on, by what's holding each one up. `is_waiting` says that
// one of its cranes is waiting for a truck.
fn crew_of(world: World, ship: Size, trucks: [Cause?], is_waiting: Bool) -> Tally {
  claim if not trucks.has(:too_few_trucks) { result.of(:too_few_trucks) == 0 }

  needs_trucks = world.voyages[ship].needs_trucks()
  var own = Tally.new(), fleet = Tally.new()
  for id, holdup in trucks {
    found = holdup else continue
    truck = world.workers[id]
    is_its = truck.task.is_for_ship(ship)

    // A truck that's already under the ship's cranes can't be what they're waiting for, unless one
    // crane keeps it from going round for the container that another is waiting to move.
    is_there = is_its and truck.due is none and truck.task is not :fetching(_, _, _)
    is_wanted_elsewhere = is_waiting and needs_trucks
    is_harmless = is_there and not is_wanted_elsewhere and found != :gridlock
    cause: Cause = if is_harmless { :truck_travel } else { found }
    will_return = needs_trucks and truck.last_ship == ship and truck.task is not :idle
    if is_its or will_return { own.add(cause, 1) }
    fleet.add(cause, 1)
  }

  // A dispatcher may keep trucks to one ship or pool them. While there are containers without a
  // truck, either group could be the holdup, so it's the one that's worse off.
  is_fleet_worse = stuck_in(fleet).total() * own.total() >= stuck_in(own).total() * fleet.total()
  if needs_trucks and is_fleet_worse { fleet } else { own }
}

fn stuck_in(crew: Tally) -> Tally { crew.without(:truck_travel).without(:yard_lift) }

// Says whether every truck that could come is held up, so that a repaired crane would only wait.
fn would_wait_after_repair(world: World, spell: Spell) -> Bool {
  if spell.crew.total() == 0 { return truck_shortage(world, spell.ship) is :too_few_trucks }
  stuck_in(spell.crew).total() == spell.crew.total()
}

fn truck_shortage(world: World, ship: Size) -> Cause {
  claim result != if is_line_elsewhere(world, ship) { :too_few_trucks } else { :quay_queue }

  if not world.voyages[ship].needs_trucks() { return :truck_travel }
  if is_any_truck_held_back(world) { return :told_to_wait }
  for berth in 0..world.berths.size {
    if berth != world.voyages[ship].plan.berth and has_line(world, berth) { return :quay_queue }
  }

  :too_few_trucks
}

// Says whether a berth has cranes lifting, and more trucks than that standing under its cranes.
fn has_line(world: World, berth: Size) -> Bool {
  0 < world.cranes_lifting(berth) < world.berths[berth].trucks.size
}

// The longest that a holdup can take to be felt at a berth.
fn longest_round_trip(world: World, berth: Size) -> Int {
  speeds = world.workers.filter_map(worker => {
    if worker.machine.kind is :truck(speed, _) { speed } else { none }
  })

  slowest = speeds.min() else return 0
  drives = world.layout.blocks.map(block => {
    drive_time(world.layout.berths[berth], block.position, slowest)
  })

  2 * (drives.max() else return 0)
}
