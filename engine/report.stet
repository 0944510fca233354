// Turns the books into each ship's delay, in whole seconds.

import ./blame { Books, Ledger, ticks_per_second }
import ./cut_offs
import ./inventory { Container }
import ./tally { Amount, Area, Cause, Tally, portion }
import ./world { Rolled, Voyage, World }

// A ship's time in port so far. That's all 0 for a ship that hasn't come yet.
pub data ShipReport {
  name: Text,
  arrives: Int,
  berthed: Int?,
  departed: Int?,
  // Seconds from its arrival until it sailed, or until now. It's `lifting` plus `delay`.
  time_in_port: Int,
  // About how long its lifts would have taken with a crane in every spot, and no waiting.
  lifting: Int,
  delay: Int,
  // The parts of the delay, with the largest first.
  causes: List<Delay>,
  // The exports that missed its cut-off, in order of their numbers.
  rolled_from: List<Rolled>,
  // The containers that were rolled to it, in order of their numbers, even if it rolled them again.
  rolled_to: List<Container>,
}

pub spec fn ShipReport.adds_up(self) -> Bool {
  @causes.sum(each => each.seconds) == @delay
    and @lifting + @delay == @time_in_port
    and every each in @causes { each.seconds > 0 }
}

pub data Delay { cause: Cause, area: Area, seconds: Int }

// How things stood when a ship's last export came off another ship or was rolled, or else now.
data Supply {
  // The delay of the ship that brings it.
  delay: Tally = Tally.new(),
  // What the waiting ship had lost at its berth, whether or not its cranes had felt it yet.
  own_losses: Tally = Tally.new(),
}

// Delays that one ship passes on to another, kept from the moment that each stops counting.
pub type History {
  // The delay of each ship that has sailed.
  sailed: Map<Size, Tally>,
  // For each of the world's supplied ships, its supply at the last landing.
  supplied: Map<Size, Supply>,
  // For each ship that has rolled something, its supply at the cut-off.
  rolled: Map<Size, Supply>,
}

pub fn History.new() -> History { History { sailed: Map(), supplied: Map(), rolled: Map() } }

// Keeps the supply of each ship that rolls something at the books' time, while that's still to
// come.
pub fn History.note_cut_offs(edit self, world: World, books: Books) {
  // All are worked out before any is kept, or ships in a ring would get their own delays back.
  ships = cut_offs.about_to_roll(world, books.kept_until)
  supplies = ships.map(ship => @supply_of(world, books, ship, []))
  for at, ship in ships { @rolled[ship] = supplies[at] }
}

// Keeps the delay of each ship that has just sailed, and the supply of each that was just supplied.
pub fn History.note_sailings_and_landings(edit self, world: World, books: Books) {
  for ship in world.sailed[@sailed.size..] { @sailed[ship] = @delay_of(world, books, ship, []) }
  for ship in world.supplied[@supplied.size..] {
    @supplied[ship] = @supply_of(world, books, ship, [])
  }
}

pub fn ship_reports(world: World, books: Books, history: History) -> List<ShipReport> {
  require books.kept_until == world.now
  claim result.size == world.voyages.size
  claim every each in result { each.adds_up() }

  // Ships take a berth in the order they arrive, so each is reported after the one ahead of it.
  ships = List.filled_by(world.voyages.size, ship => Size(ship))
  var reports = List<(Size, ShipReport)>()
  var delays_ahead = world.berths.map(_ => Tally.new())
  for ship in ships.sorted_by(each => world.voyages[each].plan.arrives) {
    berth = world.voyages[ship].plan.berth
    report = history.report(world, books, ship, delays_ahead[berth], [])
    delays_ahead[berth] = tally_of(report.causes)
    reports.push((ship, report))
  }

  reports.sorted_by(((ship, _)) => ship).map(((_, report)) => report)
}

// `followed` lists the berths whose waits for cargo have been followed to get to this ship.
fn History.report(
  self,
  world: World,
  books: Books,
  ship: Size,
  delay_ahead: Tally,
  followed: [Size],
) -> ShipReport {
  claim result.adds_up()

  voyage = world.voyages[ship]
  ledger = books.ledgers[ship]
  supply = if ledger.lost.of(:late_cargo) > 0 {
    @supply_of(world, books, ship, followed)
  } else {
    Supply {}
  }

  report_on(voyage, Stay.of(voyage, books.kept_until), ledger, delay_ahead, supply)
}

// Returns a ship's delay so far, by working down the line from the last ship to sail.
fn History.delay_of(self, world: World, books: Books, ship: Size, followed: [Size]) -> Tally {
  var line = List<Size>(), next: Size? = ship, delay = Tally.new()
  while next is some(each) {
    if @sailed.get(each) is some(known) {
      delay = known
      break
    }

    line.push(each)
    next = world.voyages[each].ahead
  }

  for each in reverse line {
    delay = tally_of(@report(world, books, each, delay, followed).causes)
  }

  delay
}

fn History.supply_of(self, world: World, books: Books, ship: Size, followed: [Size]) -> Supply {
  if @rolled.get(ship) is some(known) { return known }
  if @supplied.get(ship) is some(known) { return known }
  supplier = world.last_supplier(ship) else return Supply {}

  // A wait that leads back to one of these berths has gone round a ring, and stays late cargo.
  berths = followed + [world.voyages[ship].plan.berth]
  if berths.has(world.voyages[supplier].plan.berth) { return Supply {} }
  Supply {
    delay: @delay_of(world, books, supplier, berths),
    own_losses: books.ledgers[ship].seconds_lost_or_lagging(),
  }
}

// Had the other ship not been delayed, a wait for it would have ended that much sooner. So its
// causes are passed on, and only the rest of the wait has a cause of its own.
fn pass_on(waited: Amount, other_delay: Tally, rest: Cause) -> Tally {
  claim result.amounts.sum() == waited

  inherited = min(waited, other_delay.total())
  var blame = other_delay.scaled_to(inherited)
  blame.add(rest, waited - inherited)
  blame
}

fn tally_of(delays: [Delay]) -> Tally {
  var tally = Tally.new()
  for delay in delays { tally.add(delay.cause, delay.seconds) }
  tally
}

// The seconds that a ship has waited for its berth, and been at it.
data Stay { anchored: Amount, alongside: Amount }

fn Stay.of(voyage: Voyage, now: Int) -> Stay {
  berthed = voyage.berthed
    else return Stay { anchored: max(0, now - voyage.plan.arrives), alongside: 0 }
  Stay { anchored: berthed - voyage.plan.arrives, alongside: (voyage.departed else now) - berthed }
}

fn report_on(
  voyage: Voyage,
  stay: Stay,
  ledger: Ledger,
  delay_ahead: Tally,
  supply: Supply,
) -> ShipReport {
  require ledger.lifting + ledger.lost.total() == stay.alongside * ticks_per_second
  claim result.time_in_port == stay.anchored + stay.alongside
  claim result.lifting + result.delay == result.time_in_port
  claim result.causes.sum(each => each.seconds) == result.delay
  claim every each in result.causes { each.seconds > 0 }

  lifting = portion(ledger.lifting, 1, ticks_per_second)
  alongside = ledger.lost.scaled_to(stay.alongside - lifting)

  // A ship that ran out of cargo would have gained nothing by getting its berth sooner.
  for_berth = if ledger.has_run_dry { 0 } else { stay.anchored }
  for_cargo = alongside.of(:late_cargo) + stay.anchored - for_berth
  var lost = alongside.without(:late_cargo)

  // The ship ahead's own wait for a taken berth is no holdup, and would thin out those that were.
  inherited = pass_on(for_berth, (copy delay_ahead).without(:berth_taken), :berth_taken)

  // What this ship has put down to a cause may be the very holdup that delayed its supplier. So of
  // each cause, only the supplier's time beyond that is passed on.
  var charged = lost.shared_with(supply.own_losses)
  charged.add_all(inherited.without(:late_cargo))
  lost.add_all(inherited)
  lost.add_all(pass_on(for_cargo, supply.delay.beyond(charged), :late_cargo))
  ShipReport {
    name: voyage.plan.name,
    arrives: voyage.plan.arrives,
    berthed: voyage.berthed,
    departed: voyage.departed,
    time_in_port: stay.anchored + stay.alongside,
    lifting,
    delay: lost.total(),
    causes: largest_first(lost),
    rolled_from: voyage.rolled_from.sorted_by(each => each.container),
    rolled_to: voyage.rolled_to.sorted(),
  }
}

fn largest_first(lost: Tally) -> List<Delay> {
  claim result.sum(each => each.seconds) == lost.amounts.sum()
  claim every each in result { each.seconds > 0 }

  var delays = List<Delay>()
  for at, seconds in lost.amounts {
    cause = Cause.all[at]
    if seconds > 0 { delays.push(Delay { cause, area: cause.area, seconds }) }
  }

  delays.sort_by(each => -each.seconds)
  delays
}
