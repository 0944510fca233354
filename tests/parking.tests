// A machine that's waiting until 1,000,000,000 is parked, and never puts off a gridlock. Parked or
// not, one that's waiting until a time isn't blamed for being broken.

import random
import ../engine/orders { Order }
import ../engine/report { ShipReport }
import ../engine/requests { Request }
import ../engine/samples {
  first_truck, gate_lane, quay, quay_crane, ship, small_port, with_outage, yard_crane,
}
import ../engine/scenario { Block, Outage, Point, Scenario }
import ../terminal { Refused, Run }
import ./helpers/dispatchers { end_of_time, first_come, keeping }
import ./helpers/playing { complaints, finish, finished, week }
import ./helpers/ports { all_sound, random_port }
import ./helpers/reports { blame_of, causes, sailing }
import ./helpers/small_ports { named, roomy_port, with_another_berth, with_trucks }

// There's no yard crane, so the first truck is stuck at the block from 160.
fn locking_port() -> Scenario {
  var port = small_port([ship([1, 2], [])])
  _ = port.machines.remove(yard_crane)
  with_trucks(port, 2)
}

// That port's second truck.
const spare = 3

fn expect_gridlock_at_160(edit run: Run, dispatch: fn(Request) -> Order) {
  expect complaints(edit run, dispatch) == [
    "Ada is waiting for a truck",
    "quay is waiting for an order",
    "truck is waiting for a yard crane",
    "truck 2 is waiting for an order",
  ]

  expect run.now() == 160
}

test "a parked truck doesn't hide a gridlock, and stays parked" {
  var run = Run.new(locking_port())
  expect_gridlock_at_160(edit run, request => keeping(spare, end_of_time, request))
  expect blame_of(run) == "told_to_wait 100"
  expect_gridlock_at_160(edit run, first_come)
}

test "a parked truck doesn't hide a gridlock while it's broken" {
  var run = Run.new(with_outage(locking_port(), spare, 10, 2 * week))
  expect_gridlock_at_160(edit run, request => keeping(spare, end_of_time, request))
}

test "a wait until any earlier time puts off a gridlock" {
  var run = Run.new(locking_port())
  expect run.play_until(week, request => keeping(spare, end_of_time - 1, request)) == :paused
  expect run.now() == week
}

test "rules that poll in place of waiting never see a gridlock" {
  var port = with_another_berth(roomy_port([ship([1, 2], [])], 1))
  _ = port.machines.remove(yard_crane)
  var waiting = Run.new(port), polling = Run.new(port)
  expect waiting.play_until(86_400, first_come) is :gridlock(_) and waiting.now() == 160

  outcome = polling.play_until(86_400, request => {
    order = first_come(request)
    if order is :wait { :wait_until(request.now + 600) } else { order }
  })

  expect outcome == :paused and polling.now() == 86_400
}

test "a parked machine is asked again if a run lasts until its time" {
  var run = Run.new(with_outage(locking_port(), quay_crane, 10, end_of_time))
  var times = List<Int>()
  outcome = run.play_until(end_of_time, request => {
    if request.machine == spare { times.push(request.now) }
    keeping(spare, end_of_time, request)
  })

  expect outcome == :paused and times == [0, end_of_time]
}

// Gives each machine in `retired` nothing but one order, from its time on.
fn retiring(retired: Map<Size, Int>, order: Order, request: Request) -> Order {
  is_retired = retired.get(request.machine) is some(time) and time <= request.now
  if is_retired { order } else { first_come(request) }
}

test "whichever machines are parked, broken or not, a run ends as it does after plain waits" {
  var gridlocks = 0, finished = 0
  for seed in 0..500 {
    var port = random_port(u64(seed)), rng = random.stream(u64(seed), 3), retired = Map<Size, Int>()
    for _ in 0..rng.between(1, 4) {
      id = rng.below(port.machines.size)
      retired[id] = rng.below(4) * 400
      port.machines[id].breakdowns = :scheduled([])
    }

    var plain = Run.new(port), parked = Run.new(port), timed = Run.new(port)
    expected = plain.play_until(week, request => retiring(retired, :wait, request))
    var parked_at = Map<Size, Int>()
    outcome = parked.play_until(week, request => {
      expect not parked_at.has(request.machine)
      order = retiring(retired, :wait_until(end_of_time), request)
      if order is :wait_until(_) { parked_at[request.machine] = request.now }
      order
    })

    expect outcome == expected and parked.now() == plain.now()
    expect parked.report() == plain.report()
    if parked_at.is_empty() { continue }
    if expected is :gridlock(_) { gridlocks += 1 }
    if expected is :finished { finished += 1 }

    expect timed.play_until(week, request => retiring(retired, :wait_until(week + 1), request))
      == if expected is :finished { :finished } else { :paused }

    for id, time in parked_at { port = with_outage(port, id, time + 1, 2 * week) }
    var broken = Run.new(port)
    expect broken.play_until(week, request => retiring(retired, :wait_until(end_of_time), request))
      == expected
    expect broken.now() == plain.now()
  }

  expect gridlocks > 100 and finished > 50
}

test "a parked truck's breakdown takes no blame" {
  var run = Run.new(with_outage(locking_port(), spare, 10, 5000))
  expect_gridlock_at_160(edit run, request => keeping(spare, end_of_time, request))
  expect blame_of(run) == "told_to_wait 100"
}

test "a breakdown that outlasts a wait is only blamed from the wait's end" {
  port = with_outage(small_port([ship([1], [])]), quay_crane, 10, 5490)
  expect blame_of(finished(port, request => keeping(quay_crane, 5000, request)))
    == "told_to_wait 5000, quay_crane_breakdown 500"
}

test "a truck's breakdown that outlasts its wait is blamed from then on, since it has work" {
  port = with_outage(with_another_berth(roomy_port([ship([1], [])], 1)), first_truck, 10, 5490)
  expect sailing(finished(port, request => keeping(first_truck, 5000, request)).report()[0])
    == "5560: told_to_wait 5000, truck_breakdown 500"
}

// The truck has the first import from 600, stands until 1,200, and is broken from 1,201 to 1,801.
// The far block is unused, but lets a holdup be felt for 1,200 seconds.
fn lagging_port() -> Scenario {
  var port = small_port([ship([1, 2], [])])
  port.layout.gate = quay
  port.layout.blocks = [
    Block { position: Point { x: 0, y: 50 }, height: 5, stacks: [[]] },
    Block { position: Point { x: 0, y: 3000 }, height: 5, stacks: [[]] },
  ]

  port.machines[quay_crane].kind = :quay_crane(0, 600)
  with_outage(port, first_truck, 1201, 600)
}

fn lagging_orders(lane_wakes: Int, request: Request) -> Order {
  match request.view {
    :quay_crane(view) => :unload(view.to_unload.first() else return :wait)
    :loaded_truck(_) => if request.now < 1200 { :wait_until(1200) } else { :deliver(0) }
    else => keeping(gate_lane, lane_wakes, request)
  }
}

test "a waiting lane's breakdown moves no blame between other causes" {
  // The lane is parked, or is repaired within its wait, or has no work when its wait ends.
  wakes = each(end_of_time, 1700, 1500)
  sound = finished(lagging_port(), request => lagging_orders(wakes, request)).report()
  expect sound[0].departed == 1820 and sound[0].delay == 620
  broken = with_outage(lagging_port(), gate_lane, 1400, 200)
  expect finished(broken, request => lagging_orders(wakes, request)).report().map(causes)
    == sound.map(causes)
  if wakes == end_of_time {
    expect causes(sound[0]) == "truck_breakdown 310, told_to_wait 310"
  }
}

test "a wrong order for that lane after its repair moves no blame" {
  port = with_outage(lagging_port(), gate_lane, 1400, 200)
  var run = Run.new(port)
  expect run.play_until(week, request => {
    if request.now == 1600 { :unload(9) } else { lagging_orders(1500, request) }
  }) fails Refused { now: 1600, machine: gate_lane, .. }

  expect finish(edit run, request => lagging_orders(1500, request))
    == finished(port, request => lagging_orders(1500, request)).report()
}

fn with_crane_waiting(crane: Size, request: Request) -> Order {
  if request.machine != crane { return lagging_orders(end_of_time, request) }
  if request.now == 0 { :wait_until(1500) } else { :wait }
}

test "a crane's breakdown that outlasts its wait moves no blame while its berth has no ship" {
  port = with_another_berth(lagging_port())
  crane = named(port, "quay 1")
  sound = finished(port, request => with_crane_waiting(crane, request)).report()
  expect sound[0].departed == 1820
  broken = with_outage(port, crane, 1400, 200)
  expect finished(broken, request => with_crane_waiting(crane, request)).report() == sound
}

test "whichever machine breaks while it waits until a time, the blame is as if it were sound" {
  set_time_limit(120s)
  others_break = each(false, true)
  var compared = 0
  for seed in 0..100 {
    var port = random_port(u64(seed))
    if not others_break { port = all_sound(port) }
    from = seed % 3 * 400
    until = if seed % 2 == 0 { 5000 } else { end_of_time }
    for id in 0..port.machines.size {
      var sound = copy port
      sound.machines[id].breakdowns = :scheduled([])
      expected = play_with_wait(sound, id, from, until)
      began = expected.began else continue

      // It breaks once for all the rest of its wait, or again and again.
      once = [Outage { starts: began + 1, lasts: until - began - 1 }]
      often = List.filled_by(40, at => Outage { starts: began + 1 + at * 53, lasts: 29 })
      for outages in [once[..], often] {
        var broken = copy sound
        broken.machines[id].breakdowns = :scheduled(outages)
        expect play_with_wait(broken, id, from, until) == expected
      }

      compared += 1
    }
  }

  expect compared > 500
}

data Waited { began: Int?, reports: List<ShipReport> }

// Tells one machine to wait, if it's asked in the 1,000 seconds after `from`.
fn play_with_wait(port: Scenario, id: Size, from: Int, until: Int) -> Waited {
  var run = Run.new(port), began: Int? = none
  _ = run.play_until(week, request => {
    if request.machine != id or not (from <= request.now < from + 1000) {
      return first_come(request)
    }

    began = request.now
    :wait_until(until)
  })

  Waited { began, reports: run.report() }
}
