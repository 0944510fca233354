import ../engine/orders { Order }
import ../engine/requests { Request }
import ../engine/samples { drop_off, first_truck, pick_up, ship, small_port, truck }
import ../terminal { Run }
import ./dispatchers { first_come }

const week = 7 * 24 * 3600

fn complaints(edit run: Run, dispatch: fn(Request) -> Order) -> List<Text> {
  :gridlock(stuck) = run.play_until(week, dispatch) else return []
  stuck.map(each => "{each}")
}

// The crane lifts the import while the only truck goes for the export.
fn cross_purposes(request: Request) -> Order {
  if request.now > 0 { return first_come(request) }
  match request.view {
    :quay_crane(_) => :unload(1)
    :empty_truck(_) => :fetch(2)
    else => :wait
  }
}

test "a crane and a truck that wait for each other are reported, and another truck frees them" {
  var run = Run.new(small_port([ship([1], [2]), ship([], [], 10)], [[2], []]))
  expect complaints(edit run, cross_purposes) == [
    "Ada is waiting for a quay crane",
    "Ada is waiting for its berth",
    "quay is waiting for an empty truck",
    "truck is waiting for a quay crane",
  ]

  expect run.play_until(week, first_come) is :gridlock([_, _, crane, driver])
    and crane.since == 60
    and driver.since == 240
    and driver.who == :machine(first_truck)

  _ = run.add_machine(truck("spare"))
  expect run.play_until(week, first_come) == :finished
}

test "a block with no room to dig is reported" {
  var run = Run.new(small_port([], [[1, 2, 3], [4, 5, 6]], [pick_up(1), drop_off(7), pick_up(7)]))
  expect complaints(edit run, first_come) == [
    "the road truck for container 1 is waiting for room in the yard",
    "the road truck for container 7 is waiting for room in the yard",
    "the road truck for container 7 is waiting for container 7",
  ]
}

test "a ship that needs a container from the ship behind it is reported" {
  var run = Run.new(small_port([ship([], [1]), ship([1], [], 10)]))
  expect complaints(edit run, first_come)
    == ["Ada is waiting for container 1", "Ada is waiting for its berth"]
}

test "a dispatcher that leaves work undone is reported, and a better one can take over" {
  var run = Run.new(small_port([ship([1], [])]))
  expect complaints(edit run, _ => :wait) == [
    "Ada is waiting for a truck",
    "quay is waiting for an order",
    "truck is waiting for an order",
  ]
  expect run.play_until(week, first_come) == :finished
}
