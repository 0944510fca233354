// At every turn of a drawn port, a machine can do just what it's shown, and is shown all it can do.

import ../engine/orders { Order }
import ../engine/requests { View }
import ../engine/world { World }
import ./helpers/ports { container_count, either_port, first_ports }
import ./helpers/turns { offered, play_turns_in }

// Lists every job with every number that a drawn port has, and one more.
fn all_jobs() -> List<Order> {
  var jobs = List<Order>()
  for at in 0..=4 { jobs += [:collect(at), :deliver(at)] }
  for each in 0..=container_count {
    jobs += [:unload(each), :load(each), :fetch(each), :retrieve(each), :admit_pick_up(each)]
    for block in 0..=3 { jobs.push(:admit_drop_off(each, block)) }
    for stack in 0..=12 { jobs += [:store(each, stack), :shift(each, stack)] }
  }

  jobs
}

fn accepted(world: World, id: Size, jobs: [Order]) -> Set<Order> {
  var trial = copy world, found = Set<Order>()
  for job in jobs {
    orders.give(edit trial, id, job) catch _ { continue }
    found.add(job)
    trial = world
  }

  found
}

test "a job is accepted if the view offers it, and is refused if not" {
  jobs = all_jobs()
  for port in first_ports(25) {
    play_turns_in(port, (world, moment) => {
      :asking(request) = moment else return
      expect accepted(world, request.machine, jobs) == Set.of(offered(request.view))
    })
  }
}

test "time never moves on while a machine has a job that it hasn't been shown" (seed: u64) {
  var shown = Map<Size, View>()
  play_turns_in(either_port(seed), (world, moment) => {
    if moment is :asking(request) {
      worker = world.workers[request.machine]
      expect worker.is_free() and not worker.is_down and worker.asleep_until <= request.now
      shown[request.machine] = request.view
    }

    if moment is not :settled { return }
    for id, worker in world.workers {
      if not worker.is_free() or worker.is_down or worker.asleep_until > world.now { continue }
      view = requests.request_for(world, id).view

      // A yard crane can nearly always shift something, so that's no reason to ask it again.
      if offered(view).any(job => job is not :shift(_, _)) { expect shown.get(id) == view }
    }
  }, is_moving: each(false, true))
}
