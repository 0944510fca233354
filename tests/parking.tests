// A machine that's waiting until 1,000,000,000 is parked, and never puts off a gridlock.

import ../engine/orders { Order }
import ../engine/requests { Request }
import ../engine/samples { quay_crane, ship, small_port, with_outage, yard_crane }
import ../engine/scenario { Scenario }
import ../terminal { Run }
import ./blame { causes, week, with_trucks }
import ./dispatchers { first_come }
import ./gridlock { complaints }

const end_of_time = 1_000_000_000

fn keeping(id: Size, until: Int, request: Request) -> Order {
  if request.machine == id and request.now < until {
    :wait_until(until)
  } else {
    first_come(request)
  }
}

// There's no yard crane, so the first truck is stuck at the block from 160.
fn locking_port() -> Scenario {
  var port = small_port([ship([1, 2], [])])
  _ = port.machines.remove(yard_crane)
  with_trucks(port, 2)
}

// That port's second truck.
const spare = 3

fn expect_gridlock_at_160(edit run: Run, dispatch: fn(Request) -> Order) {
  expect complaints(edit run, dispatch) == [
    "Ada is waiting for a truck",
    "quay is waiting for an order",
    "truck is waiting for a yard crane",
    "truck 2 is waiting for an order",
  ]

  expect run.now() == 160
}

test "a parked truck doesn't hide a gridlock, and stays parked" {
  var run = Run.new(locking_port())
  expect_gridlock_at_160(edit run, request => keeping(spare, end_of_time, request))
  expect causes(run.report()[0]) == "told_to_wait 100"
  expect_gridlock_at_160(edit run, first_come)
}

test "a parked truck doesn't hide a gridlock while it's broken" {
  var run = Run.new(with_outage(locking_port(), spare, 10, 2 * week))
  expect_gridlock_at_160(edit run, request => keeping(spare, end_of_time, request))
}

test "a wait until any earlier time puts off a gridlock" {
  var run = Run.new(locking_port())
  expect run.play_until(week, request => keeping(spare, end_of_time - 1, request)) == :paused
  expect run.now() == week
}

test "a parked machine is asked again if a run lasts until its time" {
  var run = Run.new(with_outage(locking_port(), quay_crane, 10, end_of_time))
  var times = List<Int>()
  outcome = run.play_until(end_of_time, request => {
    if request.machine == spare { times.push(request.now) }
    keeping(spare, end_of_time, request)
  })

  expect outcome == :paused and times == [0, end_of_time]
}
