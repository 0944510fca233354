const corner: Place = :stack(0, 0)

test "a stack buries its containers, and a ship doesn't" {
  var inventory = Inventory.new()
  for container in 1..=3 { expect inventory.add(container, corner) }
  for container in 4..=5 { expect inventory.add(container, :ship(0)) }
  expect [1, 2, 3, 4].map(each => inventory.buried_under(each)) == [2, 1, 0, 0]

  inventory.move(4, corner)
  expect inventory.contents(corner) == [1, 2, 3, 4] and inventory.contents(:ship(0)) == [5]
}

test "a container can't be added twice" {
  var inventory = Inventory.new()
  expect inventory.add(1, corner)
  expect not inventory.add(1, :ship(0))
  expect inventory.place_of(1) == corner and inventory.contents(:ship(0)).is_empty()
}
