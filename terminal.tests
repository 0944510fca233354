import ./engine/samples {
  drop_off, first_truck, machine, pick_up, quay_crane, ship, small_port, with_outage, yard_crane,
}
import ./engine/scenario { Point, Ship }
import ./tests/helpers/dispatchers { first_come }
import ./tests/helpers/playing { finished, week }

test "a ship is unloaded into the yard" {
  var run = Run.new(small_port([ship([1, 2], [])]))
  expect run.play_until(100, first_come) == :paused and run.now() == 100
  expect run.place_of(1) == :machine(first_truck) and run.place_of(2) == :ship(0)

  // Each import takes a lift of 60 and a drive of 100, with a drive back between them.
  expect run.play_until(week, first_come) == :finished and run.now() == 60 + 200 + 100 + 40
  expect run.contents(:stack(0, 0)) == [1] and run.contents(:stack(0, 1)) == [2]
}

test "after a refusal, the same machine is asked again" {
  var run = Run.new(small_port([ship([1], [])]))
  expect run.play_until(week, _ => :unload(5)) fails Refused {
    now: 0,
    machine: quay_crane,
    name: "quay",
    order: :unload(5),
    reason: :no_such_container,
  }

  var asked = List<Size>()
  outcome = run.play_until(week, request => {
    asked.push(request.machine)
    first_come(request)
  })

  expect outcome == :finished and asked[0] == quay_crane
}

test "a machine that's told to wait until a time is asked then, and not before" {
  var run = Run.new(small_port([ship([1], [])])), times = List<Int>()
  outcome = run.play_until(week, request => {
    if request.machine != first_truck { return first_come(request) }
    times.push(request.now)
    if request.now == 0 { :wait_until(500) } else { first_come(request) }
  })

  expect outcome == :finished and times[..2] == [0, 500]
}

test "a dispatcher that only waits is reported, and isn't asked forever" {
  var run = Run.new(small_port([ship([1], [])]))
  expect run.play_until(week, _ => :wait) is :gridlock(_)
}

test "a container changes ships by way of the yard" {
  var run = Run.new(small_port([ship([1], []), ship([], [1, 2], 1000)], [[2, 3], []]))
  expect run.play_until(week, first_come) == :finished
  expect run.contents(:ship(1)) == [2, 1] and run.contents(:ship(0)).is_empty()
}

test "an export comes by road, and its ship waits for it" {
  var run = Run.new(small_port([ship([], [1])], [[]], [drop_off(1, 1000)]))
  expect run.play_until(week, first_come) == :finished and run.place_of(1) == :ship(0)

  // The gate, the road, storing, the truck's drive, retrieving, its drive back, and loading.
  expect run.now() == 1000 + 30 + 100 + 40 + 100 + 40 + 100 + 60
}

test "a road truck that's early for its import doesn't block the gate" {
  var run = Run.new(small_port([ship([1], [], 1000)], [[2]], [pick_up(1), pick_up(2, 10)]))
  expect run.play_until(999, first_come) == :paused and run.place_of(2) == :road_truck(1)
  expect run.play_until(week, first_come) == :finished and run.place_of(1) == :road_truck(0)
}

test "a breakdown only costs time if the machine is needed" {
  // The truck drives until 100, the yard crane lifts until 140, the truck drives until 240, and
  // the quay crane lifts until 300.
  port = small_port([ship([], [1])], [[1]])
  expect finished(port).now() == 300
  expect finished(with_outage(port, first_truck, 50, 500)).now() == 800
  expect finished(with_outage(port, first_truck, 120, 500)).now() == 780
  expect finished(with_outage(port, first_truck, 240, 500)).now() == 300
  expect finished(with_outage(port, yard_crane, 0, 500)).now() == 700
  expect finished(with_outage(port, yard_crane, 0, 100)).now() == 300
  expect finished(with_outage(port, quay_crane, 299, 500)).now() == 800
}

test "a crane that breaks with a container on its hook hands it over after the repair" {
  port = small_port([ship([1], [])])
  expect finished(with_outage(port, quay_crane, 60, 500)).now() == finished(port).now() + 500
}

test "breakdowns alone don't keep a stuck run going" {
  var port = small_port([ship([1], [])])
  for edit each in port.machines { each.breakdowns = :random(10, 1000) }
  var run = Run.new(port)
  expect run.play_until(week, _ => :wait) is :gridlock(_)
}

test "a new machine is news to the machines that were told to wait" {
  // The truck is held back while the berth has no crane, and the second ship keeps the run alive.
  var port = small_port([ship([1], []), ship([], [], 9000)])
  crane = port.machines.remove(quay_crane)
  var run = Run.new(port)
  expect run.play_until(100, _ => :wait) == :paused
  _ = run.add_machine(crane)
  expect run.play_until(week, first_come) == :finished and run.report()[0].departed == 160
}

test "a machine that's added just as its repair ends is sound" {
  var port = with_outage(small_port([ship([1], []), ship([], [], 9000)]), quay_crane, 50, 50)
  crane = port.machines.remove(quay_crane)
  var run = Run.new(port)
  expect run.play_until(100, first_come) == :paused
  _ = run.add_machine(crane)
  expect run.play_until(week, first_come) == :finished and run.report()[0].departed == 160
  expect run.breakdowns().is_empty()
}

test "a hand-over after a repair is news to a crane that was told to wait" {
  var port =
    with_outage(small_port([Ship { ..ship([1, 2], []), max_cranes: 2 }]), quay_crane, 60, 500)
  second = port.machines.size
  port.machines.push(machine("second", :quay_crane(0, 60)))

  // From the repair on, every machine only waits, so no order brings news.
  var run = Run.new(port), times = List<Int>()
  _ = run.play_until(week, request => {
    if request.machine == second { times.push(request.now) }
    if request.now < 560 and request.machine != second { first_come(request) } else { :wait }
  })

  expect times.last() == 560
}

test "an empty scenario is finished from the start" { expect finished(small_port([])).now() == 0 }

test "the largest times and distances don't overflow" {
  var port = small_port([Ship { ..ship([1, 2], []), max_cranes: 1_000_000_000 }])
  port.layout.blocks[0].position = Point { x: i32.min_value(), y: i32.max_value() }
  port.layout.blocks[0].height = 1_000_000_000
  port.machines[first_truck].kind = :truck(1, port.layout.berths[0])
  var run = Run.new(with_outage(port, first_truck, 70, 1_000_000_000))
  expect run.play_until(1_000_000_000, first_come) == :paused
  expect run.report()[0].time_in_port == 1_000_000_000
  expect run.report()[0].causes[0].cause == :truck_breakdown
}
