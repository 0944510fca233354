// The steps that orders and the clock both take, such as starting and stopping a machine's task.

part of world

// Gives a machine a task that lasts until something else ends it.
pub fn World.stand(edit self, id: Size, task: Task) {
  claim if (old self).stacks_fit() and task is not (:storing(_, _) | :shifting(_, _)) {
    @stacks_fit()
  }

  // A crane that stops gives up the slot that it was bound for.
  claim if task is not (:storing(_, _) | :shifting(_, _)) {
    every block in 0..@layout.blocks.size {
      every stack: Size {
        @spare_slots(block, stack)
          == (old self).spare_slots(block, stack)
            + Int((old @workers)[id].is_bound_for(block, stack))
      }
    }
  }

  edit worker = @workers[id]
  worker.task = task
  if worker.due is not none { worker.stopped = @now }
  worker.due = none
}

// Starts a crane or a gate lane on one cycle of its work.
pub fn World.start(edit self, id: Size, task: Task) {
  claim if (old self).stacks_fit() {
    if task is :storing(_, stack) | :shifting(_, stack) {
      if (old @workers)[id].machine.kind is :yard_crane(block, _)
          and (old self).spare_slots(block, stack) > 0 {
        @stacks_fit()
      }
    } else {
      @stacks_fit()
    }
  }

  match @workers[id].machine.kind {
    :quay_crane(_, span) | :yard_crane(_, span) | :gate_lane(span) => @begin(id, task, span)
    :truck(_, _) => panic("a truck drives")
  }
}

pub fn World.drive(edit self, id: Size, task: Task, to: Point) {
  claim if (old self).stacks_fit() and task is not (:storing(_, _) | :shifting(_, _)) {
    @stacks_fit()
  }

  :truck(speed, _) = @workers[id].machine.kind else panic("only a truck drives")
  from = replace(edit @workers[id].position, to)
  @begin(id, task, drive_time(from, to, speed))
}

fn World.begin(edit self, id: Size, task: Task, seconds: Int) {
  edit worker = @workers[id]
  worker.task = task

  // A yard crane can load a truck that has broken down, which then sets off once it's repaired.
  starts = if worker.is_down and worker.downtime is some(current) { current.to } else { @now }
  worker.due = starts + seconds
}

// A breakdown pauses a lift or a drive, which goes on after the repair.
pub fn World.break_down_if_due(edit self, id: Size) {
  claim if (old self).stacks_fit() { @stacks_fit() }

  edit worker = @workers[id]
  Downtime { from, to } = worker.downtime else return
  if worker.is_down or from > @now { return }
  worker.is_down = true
  if worker.due is some(due) { worker.due = due + to - from }
  @breakdowns.push(Breakdown { machine: id, from, to })
}

// Moves a container to the top of another place, and keeps the depth of each export right.
pub fn World.move_container(edit self, container: Container, to: Place) {
  from = @inventory.place_of(container) else panic("the container exists")
  @inventory.move(container, to)
  if from is :stack(_, _) { @recount_buried(from) }
  if to is :stack(_, _) { @recount_buried(to) }
}

fn World.recount_buried(edit self, stack: Place) {
  pile = @inventory.contents(stack)
  for level, container in pile {
    ship = @booked_ship(container) else continue
    edit waiting = @voyages[ship].to_fetch.get(container) else continue
    waiting.buried_under = pile.size - 1 - level
  }
}

// Removes an item that's known to be there, and keeps the others in order.
pub fn remove<T: Equal>(edit items: List<T>, item: T) {
  _ = items.remove(items.find(item) else panic("the item is in the list"))
}
