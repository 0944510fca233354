// When machines break down. It depends on the seed and the machine's own description, and on
// nothing that happens in a run, which is what makes two runs comparable.

import fnv
import random
import ./scenario { Breakdowns, Machine }

// A machine is out of action from `from` until just before `to`.
pub data Downtime { from: Int, to: Int }

// Gives out one machine's downtimes in order.
pub type Calendar { breakdowns: Breakdowns, rng: random.Rng, given: Size = 0, repaired: Int = 0 }

// The generator is chosen by name and not by position, so that adding, removing or reordering other
// machines leaves this one's luck alone.
pub fn Calendar.new(seed: u64, machine: Machine) -> Calendar {
  rng = random.stream(seed, Int.wrap(fnv.hash_64(machine.name)))
  Calendar { breakdowns: machine.breakdowns, rng }
}

pub fn Calendar.next(edit self) -> Downtime? {
  downtime = match @breakdowns {
    :scheduled(outages) => {
      outage = try outages.get(@given)
      Downtime { from: outage.starts, to: outage.starts + outage.lasts }
    }
    :random(mean_uptime, mean_repair) => {
      from = @repaired + draw(edit @rng, mean_uptime)
      Downtime { from, to: from + draw(edit @rng, mean_repair) }
    }
  }

  @given += 1
  @repaired = downtime.to
  downtime
}

// Draws from an exponential distribution, in whole seconds and never 0.
fn draw(edit rng: random.Rng, mean: Int) -> Int {
  seconds = -F64(mean) * (1.0 - rng.float()).ln()
  max(1, seconds.round().to_int() else panic("a draw is under 37 times its mean"))
}
