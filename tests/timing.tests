// Holds drawn ports to the clock, whatever their orders.

import ../engine/inventory { Place }
import ../engine/luck { Calendar }
import ../engine/scenario { Point }
import ../engine/world { Task, Worker, World }
import ./helpers/turns { play_turns }

// A lift, a check or a drive that's under way.
data Job { task: Task, began: Int, takes: Int }

fn seconds_between(from: Point, to: Point, speed: Int) -> Int {
  meters = Int((from.x - to.x).abs() + (from.y - to.y).abs())
  (18 * meters + 5 * speed - 1) / (5 * speed)
}

fn seconds_for(worker: Worker, from: Point) -> Int {
  match worker.machine.kind {
    :quay_crane(_, seconds) | :yard_crane(_, seconds) | :gate_lane(seconds) => seconds
    :truck(speed, _) => seconds_between(from, worker.position, speed)
  }
}

fn seconds_up(world: World, id: Size, from: Int) -> Int {
  own = world.breakdowns.filter(each => each.machine == id)
  world.now - from - own.sum(each => max(0, min(each.to, world.now) - max(each.from, from)))
}

test "every lift and drive takes its own time, not counting breakdowns" (seed: u64) {
  var jobs = Map<Size, Job>(), positions = Map<Size, Point>()
  play_turns(seed, (world, _) => {
    for id, worker in world.workers {
      if jobs.get(id) is some(job) and (worker.due is none or worker.task != job.task) {
        expect seconds_up(world, id, job.began) == job.takes
        _ = jobs.swap_remove(id)
      }

      if worker.due is not none and not jobs.has(id) {
        jobs[id] = Job {
          task: worker.task,
          began: world.now,
          takes: seconds_for(worker, positions[id]),
        }
      }

      positions[id] = worker.position
    }
  })
}

test "a truck drives to the block or the berth that its errand needs" (seed: u64) {
  var on_road = Set<Place>()
  play_turns(seed, (world, _) => {
    layout = world.layout
    for worker in world.workers {
      if worker.task is :delivering(_, block) | :fetching(_, block, _) {
        expect worker.position == layout.blocks[block].position
      }

      if worker.task is :collecting(ship) | :bringing(_, ship) {
        expect worker.position == layout.berths[world.voyages[ship].plan.berth]
      }
    }

    for drive in world.drives.filter(each => not on_road.has(each.call.truck)) {
      to = layout.blocks[drive.block].position
      expect drive.due == world.now + seconds_between(layout.gate, to, layout.road_speed)
      on_road.add(drive.call.truck)
    }
  })
}

test "ships and road trucks come, and machines break, just when they're due" (seed: u64) {
  play_turns(seed, (world, moment) => {
    if moment is not :advanced { return }
    for visit in world.visits {
      expect visit.has_arrived == (visit.plan.arrives <= world.now)
    }

    for ship, voyage in world.voyages {
      is_anchored = world.berths[voyage.plan.berth].anchored.has(ship)
      expect (is_anchored or voyage.berthed is not none) == (voyage.plan.arrives <= world.now)
      if is_anchored { expect world.berths[voyage.plan.berth].ship is not none }
    }

    for id, worker in world.workers {
      var calendar = Calendar.new(seed, worker.machine), due = List<(Int, Int)>()
      while calendar.next() is some(next) and next.from <= world.now {
        due.push((next.from, next.to))
      }

      own = world.breakdowns.filter(each => each.machine == id)
      expect own.map(each => (each.from, each.to)) == due
      expect worker.is_down == due.any(((_, to)) => to > world.now)
    }
  })
}

test "a machine is asked as soon as it's free, even if there's no work for it" (seed: u64) {
  var is_owed = Map<Size, Bool>()
  play_turns(seed, (world, moment) => {
    if moment is :asking(request) { is_owed[request.machine] = false }
    for id, worker in world.workers {
      if not worker.is_free() or worker.asleep_until > world.now {
        is_owed[id] = true
      } else if moment is :settled and not worker.is_down {
        expect is_owed.get(id) == false
      }
    }
  })
}
