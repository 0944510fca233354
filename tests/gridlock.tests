import ../engine/gridlock { Stuck }
import ../engine/inventory { Place }
import ../engine/orders { Order }
import ../engine/requests { Request, View }
import ../engine/samples {
  drop_off, first_truck, gate_lane, pick_up, ship, small_port, truck, with_outage,
}
import ../engine/scenario { Scenario }
import ../terminal { Run }
import ./helpers/dispatchers { first_come }
import ./helpers/playing { complaints, week }
import ./helpers/ports { all_sound, first_ports, random_port }
import ./helpers/turns { offered }

// The crane lifts the import while the only truck goes for the export.
fn cross_purposes(request: Request) -> Order {
  if request.now > 0 { return first_come(request) }
  match request.view {
    :quay_crane(_) => :unload(1)
    :empty_truck(_) => :fetch(2)
    else => :wait
  }
}

test "a crane and a truck that wait for each other are reported, and another truck frees them" {
  var run = Run.new(small_port([ship([1], [2]), ship([], [], 10)], [[2], []]))
  expect complaints(edit run, cross_purposes) == [
    "Ada is waiting for a quay crane",
    "Ada is waiting for its berth",
    "quay is waiting for an empty truck",
    "truck is waiting for a quay crane",
  ]

  expect run.play_until(week, first_come) is :gridlock([_, _, crane, driver])
    and crane.since == 60
    and driver.since == 240
    and driver.who == :machine(first_truck)

  _ = run.add_machine(truck("spare"))
  expect run.play_until(week, first_come) == :finished
}

test "a block with no room to dig is reported" {
  var run = Run.new(small_port([], [[1, 2, 3], [4, 5, 6]], [pick_up(1), drop_off(7), pick_up(7)]))
  expect complaints(edit run, first_come) == [
    "the road truck for container 1 is waiting for room in the yard",
    "the road truck for container 7 is waiting for room in the yard",
    "the road truck for container 7 is waiting for container 7",
  ]
}

test "a ship that needs a container from the ship behind it is reported" {
  var run = Run.new(small_port([ship([], [1]), ship([1], [], 10)]))
  expect complaints(edit run, first_come)
    == ["Ada is waiting for container 1", "Ada is waiting for its berth"]
}

test "a machine that's out of service, with nothing to do, doesn't hide a gridlock" {
  port = small_port([ship([], [1]), ship([1], [], 10)])
  var run = Run.new(with_outage(port, gate_lane, 0, 2 * week))
  expect complaints(edit run, first_come)
    == ["Ada is waiting for container 1", "Ada is waiting for its berth"]
  expect run.now() == 10
}

test "a dispatcher that leaves work undone is reported, and a better one can take over" {
  var run = Run.new(small_port([ship([1], [])]))
  expect complaints(edit run, _ => :wait) == [
    "Ada is waiting for a truck",
    "quay is waiting for an order",
    "truck is waiting for an order",
  ]
  expect run.play_until(week, first_come) == :finished
}

test "a road truck waits for a lane, unless it would have nowhere to put its container" {
  for (height, need) in [(2, "a gate lane"), (1, "room in the yard")] {
    var port = small_port([], [[1]], [pick_up(1), drop_off(2)])
    port.layout.blocks[0].height = height
    _ = port.machines.remove(gate_lane)
    var run = Run.new(port)
    expect complaints(edit run, first_come) == [
      "the road truck for container 1 is waiting for a gate lane",
      "the road truck for container 2 is waiting for {need}",
    ]
  }
}

// Lists the ships and road trucks that haven't been served, and the machines that hold something.
fn unfinished(run: Run, port: Scenario) -> List<Place> {
  var places = List<Place>()
  for ship, report in run.report() {
    if report.departed is none { places.push(:ship(ship)) }
  }

  for id in 0..port.machines.size {
    if not run.contents(:machine(id)).is_empty() { places.push(:machine(id)) }
  }

  for visit, arrival in port.gate_arrivals {
    is_empty = run.contents(:road_truck(visit)).is_empty()
    if is_empty == (arrival.errand is :pick_up) { places.push(:road_truck(visit)) }
  }

  places
}

fn audit_need(run: Run, port: Scenario, stuck: Stuck) {
  expect stuck.since <= run.now()
  if stuck.who is :ship(ship) {
    report = run.report()[ship]
    expect (stuck.needs is :berth) == (report.berthed is none)
    if stuck.needs is :container(wanted) {
      expect (port.ships[ship].load + report.rolled_to).has(wanted)
      expect report.rolled_from.all(each => each.container != wanted)
    }
  }

  if stuck.needs is :container(wanted) {
    expect run.place_of(wanted) is not :stack(_, _) and run.place_of(wanted) is not none
    if stuck.who is :road_truck(visit) { expect port.gate_arrivals[visit].container == wanted }
  }

  // The dispatcher lets in every truck that it can, so a lane is only missed where there's none.
  if stuck.needs is :gate_lane {
    expect port.machines.all(each => each.kind is not :gate_lane(_))
  }
}

test "a gridlock names all who are stuck and nobody else, and hides no job" {
  var gridlocks = 0
  for drawn in first_ports(300) {
    // With no breakdowns, every free machine is asked again as soon as the run is played on.
    port = all_sound(drawn)
    var run = Run.new(port)
    :gridlock(stuck) = run.play_until(week, first_come) else continue
    gridlocks += 1

    left = unfinished(run, port)
    expect left.all(place => stuck.count(each => each.who == place) == 1)
    expect stuck.all(each => each.who is :machine(_) or left.has(each.who))
    for each in stuck { audit_need(run, port, each) }

    stopped = run.now()
    outcome = run.play_until(week, request => {
      if offered(request.view).any(job => job is not :shift(_, _)) {
        expect stuck.any(each => each.who == :machine(request.machine) and each.needs is :order)
      }

      :wait
    })

    expect outcome == :gridlock(stuck) and run.now() == stopped
  }

  expect gridlocks > 50
}

// A yard crane can nearly always shift something, but that's only of use if a truck is waiting.
fn has_job(view: View) -> Bool {
  if view is :yard_crane(yard) and yard.queue.is_empty() { return false }
  not offered(view).is_empty()
}

test "a stuck run waits for a repair just when that machine has a job to come back to" {
  var gridlocks = 0, waits = 0
  for seed in 0..100 {
    port = all_sound(random_port(u64(seed)))
    for broken in 0..port.machines.size {
      var run = Run.new(with_outage(port, broken, 0, week))
      match run.play_until(week - 1, first_come) {
        :finished => {}
        :gridlock(stuck) => {
          expect stuck.all(each => each.who != :machine(broken))
          gridlocks += 1
        }
        :paused => _ = run.play_until(week, request => {
          expect request.machine == broken and has_job(request.view)
          waits += 1
          :wait
        })
      }
    }
  }

  expect gridlocks > 50 and waits > 50
}
