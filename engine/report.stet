// Turns the books into each ship's delay, in whole seconds.

import ./blame { Books, Ledger, ticks_per_second }
import ./tally { Amount, Area, Cause, Tally, portion }
import ./world { Voyage, World }

// A ship's time in port so far. It's all 0 for a ship that hasn't come yet.
pub data ShipReport {
  name: Text,
  arrives: Int,
  berthed: Int?,
  departed: Int?,
  // Seconds from its arrival until it sailed, or until now. It's `lifting` plus `delay`.
  time_in_port: Int,
  // The seconds that its lifts would have taken with a crane in every spot, and no waiting.
  lifting: Int,
  delay: Int,
  // The parts of the delay, with the largest first.
  causes: List<Delay>,
}

pub data Delay { cause: Cause, area: Area, seconds: Int }

pub fn ship_reports(world: World, books: Books) -> List<ShipReport> {
  // Ships take a berth in the order they arrive, so each is reported after the one ahead of it.
  ships = List.filled_by(world.voyages.size, ship => Size(ship))
  var reports = List<(Size, ShipReport)>()
  var delays_ahead = world.berths.map(_ => Tally.new())
  for ship in ships.sorted_by(each => world.voyages[each].plan.arrives) {
    voyage = world.voyages[ship]
    ledger = books.ledgers[ship]
    stay = Stay.of(voyage, world.now)
    anchored = if ledger.has_run_dry {
      Tally.only(:late_cargo, stay.anchored)
    } else {
      blame_anchorage(stay.anchored, delays_ahead[voyage.plan.berth])
    }

    report = report_on(voyage, stay, ledger, anchored)
    delays_ahead[voyage.plan.berth] = tally_of(report.causes)
    reports.push((ship, report))
  }

  reports.sorted_by(((ship, _)) => ship).map(((_, report)) => report)
}

// Had the ship ahead not been delayed, the berth would have been free that much sooner. So its
// causes are passed on, and only the rest of the wait is for want of a berth.
fn blame_anchorage(waited: Amount, delay_ahead: Tally) -> Tally {
  claim result.amounts.sum() == waited

  inherited = min(waited, delay_ahead.total())
  var blame = delay_ahead.scaled_to(inherited)
  blame.add(:berth_taken, waited - inherited)
  blame
}

fn tally_of(delays: [Delay]) -> Tally {
  var tally = Tally.new()
  for delay in delays { tally.add(delay.cause, delay.seconds) }
  tally
}

// The seconds that a ship has waited for its berth, and been at it.
data Stay { anchored: Amount, alongside: Amount }

fn Stay.of(voyage: Voyage, now: Int) -> Stay {
  berthed = voyage.berthed
    else return Stay { anchored: max(0, now - voyage.plan.arrives), alongside: 0 }
  Stay { anchored: berthed - voyage.plan.arrives, alongside: (voyage.departed else now) - berthed }
}

fn report_on(voyage: Voyage, stay: Stay, ledger: Ledger, anchored: Tally) -> ShipReport {
  require anchored.total() == stay.anchored
  require ledger.lifting + ledger.lost.total() == stay.alongside * ticks_per_second
  claim result.time_in_port == stay.anchored + stay.alongside
  claim result.lifting + result.delay == result.time_in_port
  claim result.causes.sum(each => each.seconds) == result.delay
  claim every each in result.causes { each.seconds > 0 }

  lifting = portion(ledger.lifting, 1, ticks_per_second)
  var lost = ledger.lost.scaled_to(stay.alongside - lifting)
  lost.add_all(anchored)
  ShipReport {
    name: voyage.plan.name,
    arrives: voyage.plan.arrives,
    berthed: voyage.berthed,
    departed: voyage.departed,
    time_in_port: stay.anchored + stay.alongside,
    lifting,
    delay: lost.total(),
    causes: largest_first(lost),
  }
}

fn largest_first(lost: Tally) -> List<Delay> {
  claim result.sum(each => each.seconds) == lost.amounts.sum()
  claim every each in result { each.seconds > 0 }

  var delays = List<Delay>()
  for at, seconds in lost.amounts {
    cause = Cause.all[at]
    if seconds > 0 { delays.push(Delay { cause, area: cause.area, seconds }) }
  }

  delays.sort_by(each => -each.seconds)
  delays
}
