// The causes of delay, and amounts of time sorted by cause.

// The part of the terminal that a cause belongs to.
pub type Area = berth | quay_cranes | trucks | yard | gate | cargo | dispatch

pub table Cause        | area: Area {
  // The ship ahead needed the berth for its own lifts.
  berth_taken          | :berth
  // More cranes would have fitted on the ship, and the berth had none, or one more wouldn't have
  // been short of a truck.
  too_few_quay_cranes  | :quay_cranes
  quay_crane_breakdown | :quay_cranes
  // Containers were ready to move, and every truck was in use.
  too_few_trucks       | :trucks
  // Every container that was ready had a truck, which was still on the road.
  truck_travel         | :trucks
  truck_breakdown      | :trucks
  // A yard crane was lifting the very container that was wanted.
  yard_lift            | :yard
  // Yard cranes were serving other trucks, or the block had none.
  yard_queue           | :yard
  // Yard cranes were shifting containers out of the way.
  digging              | :yard
  // There was no slot to put a container in, or to dig with.
  yard_full            | :yard
  yard_crane_breakdown | :yard
  // An export had come to the terminal, but hadn't got from the gate to its block.
  gate                 | :gate
  // An export hadn't come by road or off another ship, and no delay of that ship explains it.
  late_cargo           | :cargo
  // A machine could have helped, and was told to wait.
  told_to_wait         | :dispatch
  // Every truck was at the quay, under cranes that were holding other containers.
  gridlock             | :dispatch
  // Containers were ready to move, and trucks were standing in line at another berth.
  quay_queue           | :dispatch
}

pub type Amount = Int where it >= 0

// Divides a whole in proportion to some weights. Rounding never loses or invents a unit.
pub fn split(whole: Amount, weights: [Amount]) -> List<Amount> {
  require whole == 0 or weights.any(weight => weight > 0)
  claim result.size == weights.size and result.sum() == whole
  claim every at in 0..weights.size {
    if weights[at] == 0 { result[at] == 0 }
  }

  var shares = List<Amount>(), whole_left: Amount = whole, weight_left = weights.sum()
  for at, weight in weights {
    invariant shares.size == at and shares.sum() + whole_left == whole
    invariant weight_left == weights[at..].sum() and (weight_left > 0 or whole_left == 0)
    invariant every done in 0..at {
      if weights[done] == 0 { shares[done] == 0 }
    }

    share = if weight == 0 { 0 } else { portion(whole_left, weight, weight_left) }
    shares.push(share)
    whole_left -= share
    weight_left -= weight
  }

  shares
}

// Returns `part / of` of a whole, to the nearest unit.
pub fn portion(whole: Amount, part: Amount, of: Amount) -> Amount {
  require part <= of and of > 0
  claim result <= whole
  claim if part == of { result == whole }

  Int((2 * i128(whole) * part + of) / (2 * i128(of)))
}

// An amount for each cause, in the order of `Cause.all`.
pub type Tally { pub readonly amounts: List<Amount> }
  claim @amounts.size == Cause.all.size

pub fn Tally.new() -> Tally { Tally { amounts: List.filled(Cause.all.size, Amount(0)) } }

pub fn Tally.only(cause: Cause, amount: Amount) -> Tally {
  claim result.amounts.sum() == amount

  var tally = Tally.new()
  tally.add(cause, amount)
  tally
}

pub fn Tally.of(self, cause: Cause) -> Amount { @amounts[Int(cause)] }

pub fn Tally.total(self) -> Amount { @amounts.sum() }

pub fn Tally.add(edit self, cause: Cause, amount: Amount) {
  claim @amounts.sum() == (old @amounts).sum() + amount

  @amounts[Int(cause)] += amount
}

pub fn Tally.add_all(edit self, other: Tally) {
  claim @amounts.sum() == (old @amounts).sum() + other.amounts.sum()
  claim every at, amount in @amounts { amount == (old @amounts)[at] + other.amounts[at] }

  for at, amount in other.amounts { @amounts[at] += amount }
}

pub fn Tally.without(take self, cause: Cause) -> Tally {
  @amounts[Int(cause)] = 0
  self
}

// Returns what the two have in common, which is the smaller amount of each cause.
pub fn Tally.shared_with(self, other: Tally) -> Tally {
  Tally { amounts: List.filled_by(@amounts.size, at => min(@amounts[at], other.amounts[at])) }
}

// Returns how much more of each cause this has than the other, if any.
pub fn Tally.beyond(self, other: Tally) -> Tally {
  Tally { amounts: List.filled_by(@amounts.size, at => max(0, @amounts[at] - other.amounts[at])) }
}

// Returns a tally with the same proportions and another total.
pub fn Tally.scaled_to(self, total: Amount) -> Tally {
  claim result.amounts.sum() == total
  claim every at, amount in @amounts {
    if amount == 0 { result.amounts[at] == 0 }
  }

  Tally { amounts: split(total, @amounts) }
}

// Takes out as much as there is, up to a limit, from every cause in proportion.
pub fn Tally.withdraw(edit self, limit: Amount) -> Tally {
  claim result.amounts.sum() <= limit

  taken = @scaled_to(min(limit, @total()))
  for at, amount in taken.amounts { @amounts[at] -= amount }
  taken
}
