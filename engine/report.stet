// Turns the books into each ship's delay, in whole seconds.

import ./blame { Books, Ledger, ticks_per_second }
import ./cut_offs
import ./inventory { Container }
import ./tally { Amount, Area, Cause, Tally, portion }
import ./world { Rolled, Voyage, World }

// A ship's time in port so far. That's all 0 for a ship that hasn't come yet.
pub data ShipReport {
  name: Text,
  arrives: Int,
  berthed: Int?,
  departed: Int?,
  // Seconds from its arrival until it sailed, or until now. It's `lifting` plus `delay`.
  time_in_port: Int,
  // About how long its lifts would have taken with a crane in every spot, and no waiting.
  lifting: Int,
  delay: Int,
  // The parts of the delay, with the largest first.
  causes: List<Delay>,
  // The exports that missed its cut-off, in order of their numbers.
  rolled_from: List<Rolled>,
  // The containers that were rolled to it, in order of their numbers, even if it rolled them again.
  rolled_to: List<Container>,
}

pub spec fn ShipReport.adds_up(self) -> Bool {
  @causes.sum(each => each.seconds) == @delay
    and @lifting + @delay == @time_in_port
    and every each in @causes { each.seconds > 0 }
}

pub data Delay { cause: Cause, area: Area, seconds: Int }

// How things stood when a ship's last export came off another ship or was rolled, or else now.
data Supply {
  // The delay of the ship that brings it.
  delay: Tally = Tally.new(),
  // What the waiting ship had lost at its berth, whether or not its cranes had felt it yet.
  own_losses: Tally = Tally.new(),
}

// Delays that one ship passes on to another, kept from the moment that each stops counting.
pub type History {
  // The delay of each ship that has sailed.
  sailed: Map<Size, Tally>,
  // For each of the world's supplied ships, its supply at the last landing.
  supplied: Map<Size, Supply>,
  // For each ship that has rolled something, its supply at the cut-off.
  rolled: Map<Size, Supply>,
}

pub fn History.new() -> History { History { sailed: Map(), supplied: Map(), rolled: Map() } }

// Keeps the supply of each ship that's about to roll something, at the time that the books are at.
pub fn History.note_cut_offs(edit self, world: World, books: Books) {
  // All are worked out before any is kept, or ships in a ring would get their own delays back.
  ships = cut_offs.next_to_roll(world, books.kept_until).map(cut_off => cut_off.ship)
  supplies = ships.map(ship => @supply_of(world, books, ship, []))
  for at, ship in ships { @rolled[ship] = supplies[at] }
}

// Keeps the delay of each ship that has just sailed, and the supply of each that was just supplied.
pub fn History.note_sailings_and_landings(edit self, world: World, books: Books) {
  for ship in world.sailed[@sailed.size..] { @sailed[ship] = @delay_of(world, books, ship, []) }
  for ship in world.supplied[@supplied.size..] {
    @supplied[ship] = @supply_of(world, books, ship, [])
  }
}

pub fn ship_reports(world: World, books: Books, history: History) -> List<ShipReport> {
  require books.kept_until == world.now
  claim result.size == world.voyages.size
  claim every each in result { each.adds_up() }

  // Ships take a berth in the order they arrive, so each is reported after the one ahead of it.
  ships = List.filled_by(world.voyages.size, ship => Size(ship))
  var reports = List<(Size, ShipReport)>(), delays = world.voyages.map(_ => Tally.new())
  for ship in ships.sorted_by(each => world.voyages[each].plan.arrives) {
    voyage = world.voyages[ship]
    delay_ahead = if voyage.ahead is some(ahead) { delays[ahead] } else { Tally.new() }
    time = history.time_in_port(world, books, ship, delay_ahead, [])
    reports.push((ship, report_on(voyage, time)))
    delays[ship] = time.delay
  }

  reports.sorted_by(((ship, _)) => ship).map(((_, report)) => report)
}

fn report_on(voyage: Voyage, time: TimeInPort) -> ShipReport {
  claim result.time_in_port == time.seconds
  claim if time.adds_up() { result.lifting + result.delay == result.time_in_port }
  claim result.causes.sum(each => each.seconds) == result.delay
  claim every each in result.causes { each.seconds > 0 }

  ShipReport {
    name: voyage.plan.name,
    arrives: voyage.plan.arrives,
    berthed: voyage.berthed,
    departed: voyage.departed,
    time_in_port: time.seconds,
    lifting: time.lifting,
    delay: time.delay.total(),
    causes: largest_first(time.delay),
    rolled_from: voyage.rolled_from.sorted_by(each => each.container),
    rolled_to: voyage.rolled_to.sorted(),
  }
}

fn largest_first(lost: Tally) -> List<Delay> {
  claim result.sum(each => each.seconds) == lost.amounts.sum()
  claim every each in result { each.seconds > 0 }

  var delays = List<Delay>()
  for at, seconds in lost.amounts {
    cause = Cause.all[at]
    if seconds > 0 { delays.push(Delay { cause, area: cause.area, seconds }) }
  }

  delays.sort_by(each => -each.seconds)
  delays
}

// Returns a ship's delay so far, by working down the line from the last ship to sail.
fn History.delay_of(self, world: World, books: Books, ship: Size, followed: [Size]) -> Tally {
  var line = List<Size>(), next: Size? = ship, delay = Tally.new()
  while next is some(each) {
    if @sailed.get(each) is some(known) {
      delay = known
      break
    }

    line.push(each)
    next = world.voyages[each].ahead
  }

  for each in reverse line {
    delay = @time_in_port(world, books, each, delay, followed).delay
  }

  delay
}

// `followed` lists the berths whose waits for cargo have been followed to get to this ship.
fn History.time_in_port(
  self,
  world: World,
  books: Books,
  ship: Size,
  delay_ahead: Tally,
  followed: [Size],
) -> TimeInPort {
  claim result.adds_up()

  ledger = books.ledgers[ship]
  supply = if ledger.lost.of(:late_cargo) > 0 {
    @supply_of(world, books, ship, followed)
  } else {
    Supply {}
  }

  explain(Stay.of(world.voyages[ship], books.kept_until), ledger, delay_ahead, supply)
}

fn History.supply_of(self, world: World, books: Books, ship: Size, followed: [Size]) -> Supply {
  if @rolled.get(ship) is some(known) { return known }
  if @supplied.get(ship) is some(known) { return known }
  supplier = last_supplier(world, ship) else return Supply {}

  // A wait that leads back to one of these berths has gone round a ring, and stays late cargo.
  berths = followed + [world.voyages[ship].plan.berth]
  if berths.has(world.voyages[supplier].plan.berth) { return Supply {} }
  Supply {
    delay: @delay_of(world, books, supplier, berths),
    own_losses: books.ledgers[ship].seconds_lost_or_lagging(),
  }
}

// Returns the ship that brings the last of a ship's exports to come, unless that comes by road.
// Nobody knows the order of those that are still to come. So the road is taken to be last, as it is
// in a tie, and otherwise the ship that arrives last.
fn last_supplier(world: World, ship: Size) -> Size? {
  spec sources = world.voyages[ship].to_come.values()
  claim if not sources.is_empty() { (result is none) == sources.has(none) }
  claim if not sources.is_empty() and result is some(last) {
    sources.has(last) and every source in sources {
      source is some(other)
        and world.voyages[other].plan.arrives <= world.voyages[last].plan.arrives
    }
  }

  voyage = world.voyages[ship]
  if voyage.to_come.is_empty() {
    landing = try voyage.last_landing
    if voyage.last_by_road is some(time) and time >= landing.time { return none }
    return landing.from
  }

  bringers = voyage.to_come.values()
  if bringers.has(none) { return none }
  try bringers.filter_map(from => from).max_by(from => (world.voyages[from].plan.arrives, from))
}

// The seconds that a ship has waited for its berth, and been at it.
data Stay { anchored: Amount, alongside: Amount }

fn Stay.of(voyage: Voyage, now: Int) -> Stay {
  berthed = voyage.berthed
    else return Stay { anchored: max(0, now - voyage.plan.arrives), alongside: 0 }
  Stay { anchored: berthed - voyage.plan.arrives, alongside: (voyage.departed else now) - berthed }
}

// A ship's whole seconds in port, and what they went to.
data TimeInPort { seconds: Amount, lifting: Amount, delay: Tally }

spec fn TimeInPort.adds_up(self) -> Bool { @lifting + @delay.amounts.sum() == @seconds }

// Works out a ship's delay from its own ledger, the ship ahead and the one that supplies it.
fn explain(stay: Stay, ledger: Ledger, delay_ahead: Tally, supply: Supply) -> TimeInPort {
  claim result.seconds == stay.anchored + stay.alongside and result.adds_up()

  at_berth = in_seconds(ledger, stay.alongside)
  waits = Waits.of(stay, at_berth.delay, ledger.has_run_dry)
  from_ahead = blame_wait_for_berth(waits.for_berth, delay_ahead)
  charged = already_charged(at_berth.delay, from_ahead, supply)
  from_supplier = pass_on(waits.for_cargo, supply.delay.beyond(charged), :late_cargo)

  var delay = at_berth.delay.without(:late_cargo)
  delay.add_all(from_ahead)
  delay.add_all(from_supplier)
  TimeInPort { seconds: stay.anchored + stay.alongside, lifting: at_berth.lifting, delay }
}

// Rounds the ticks of a ship's time at its berth, so that they add up to just those seconds.
fn in_seconds(ledger: Ledger, seconds: Amount) -> TimeInPort {
  require ledger.lifting + ledger.lost.total() == seconds * ticks_per_second

  lifting = portion(ledger.lifting, 1, ticks_per_second)
  TimeInPort { seconds, lifting, delay: ledger.lost.scaled_to(seconds - lifting) }
}

// The seconds of a ship's delay that another ship may explain.
data Waits { for_berth: Amount, for_cargo: Amount }

// A ship that ran dry would have gained nothing by getting its berth sooner, so it was waiting for
// its cargo all along.
fn Waits.of(stay: Stay, at_berth: Tally, has_run_dry: Bool) -> Waits {
  for_cargo = at_berth.of(:late_cargo)
  if has_run_dry {
    return Waits { for_berth: 0, for_cargo: for_cargo + stay.anchored }
  }

  Waits { for_berth: stay.anchored, for_cargo }
}

// The ship ahead's own wait for a taken berth is no holdup, and would thin out those that were.
fn blame_wait_for_berth(waited: Amount, delay_ahead: Tally) -> Tally {
  pass_on(waited, (copy delay_ahead).without(:berth_taken), :berth_taken)
}

// What a ship has put down to a cause may be the very holdup that delayed its supplier. So of each
// cause, only the supplier's time beyond this is passed on.
fn already_charged(at_berth: Tally, from_ahead: Tally, supply: Supply) -> Tally {
  var charged = at_berth.shared_with(supply.own_losses)
  charged.add_all(from_ahead)

  // Late cargo is no holdup that two ships could share, even if it came from the ship ahead. Taking
  // it off the supplier's delay would only swell the share of that ship's other causes.
  charged.without(:late_cargo)
}

// Had the other ship not been delayed, a wait for it would have ended that much sooner. So its
// causes are passed on, and only the rest of the wait has a cause of its own.
fn pass_on(waited: Amount, other_delay: Tally, rest: Cause) -> Tally {
  claim result.amounts.sum() == waited

  inherited = min(waited, other_delay.total())
  var blame = other_delay.scaled_to(inherited)
  blame.add(rest, waited - inherited)
  blame
}
