expect split(10, [1, 0, 1, 1]) == [3, 0, 4, 3]
expect split(0, [0, 0]) == [0, 0]

test "each share is close to its exact part, and no more than its weight if the whole isn't" (
  whole: u32,
  small: [u32],
) {
  weights: List<Amount> = small.map(weight => Amount(weight)) + [1]
  total = weights.sum()
  for at, share in split(whole, weights) {
    exact = F64(whole) * F64(weights[at]) / F64(total)
    expect (F64(share) - exact).abs() <= F64(at + 1) / 2.0 + 0.001
    if whole <= total { expect share <= weights[at] }
  }
}

test "a withdrawal keeps the proportions, and stops at what there is" {
  var tally = Tally.new()
  tally.add(:digging, 30)
  tally.add(:gate, 10)
  first = tally.withdraw(20)
  expect first.of(:digging) == 15 and first.of(:gate) == 5 and tally.total() == 20
  expect tally.withdraw(99).total() == 20 and tally.total() == 0
}
