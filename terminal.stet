// Plays out a container terminal's week under the caller's dispatch rules, and explains the delays.

import ./engine/bookkeeping { Bookkeeper }
import ./engine/clock
import ./engine/cut_offs { CutOffError }
import ./engine/gridlock { Stuck }
import ./engine/inventory { Container, Place }
import ./engine/orders { Order, Refusal }
import ./engine/report { ShipReport }
import ./engine/requests { Request }
import ./engine/scenario { Machine, Scenario, Time }
import ./engine/setup { SetupError }
import ./engine/world { Breakdown, World }

// One playing of a scenario.
pub type Run { world: World, bookkeeper: Bookkeeper }
  claim @world.stacks_fit()
  claim every method { identical(@world.layout, (old self).world.layout) }

  // No container is ever lost, and none appears.
  claim every method {
    @world.inventory.has_same_containers((old self).world.inventory)
  }

pub type Outcome =
  // The time that was asked for has come, and there's more to do.
  | paused
  // Every ship has sailed, and every truck has been served.
  | finished
  // There's work left, but nothing more will happen. Playing on asks every free machine again,
  // unless it's parked, so other orders, another machine or a cut-off may clear it.
  | gridlock(List<Stuck>)

// A dispatcher gave an impossible order. Nothing came of it, and the run can go on.
pub data Refused { now: Int, machine: Size, name: Text, order: Order, reason: Refusal }

pub Refused is Shown {
  fn text(self) -> Text { "at {@now} s, {@name} refused {@order}: {@reason}" }
}

export fn Run.new(scenario: Scenario) -> Run fails SetupError {
  claim if succeeds { result.world.layout == scenario.layout }

  var world = World.new(scenario)
  clock.advance(edit world, 0)
  Run { bookkeeper: Bookkeeper.new(world), world }
}

// Plays until a time, or until the work is done or stuck. `dispatch` is called whenever a machine
// needs its next job. After a refusal, call this again, and the same machine is asked again.
export fn Run.play_until(edit self, until: Time, dispatch: fn(Request) -> Order) -> Outcome
    fails Refused {
  require until >= @now(), "a run can't go back in time"

  loop {
    while requests.next_to_ask(@world) is some(machine) {
      order = dispatch(requests.request_for(@world, machine))
      @give(machine, order)
    }

    if @world.is_finished() { return :finished }
    if clock.is_stalled(@world) {
      for edit worker in @world.workers { worker.declined_at = none }
      return :gridlock(gridlock.find_stuck(@world))
    }

    next = clock.next_event(@world) else panic("a run that isn't stalled has an event to come")
    if next > until {
      clock.pause_at(edit @world, until)
      return :paused
    }

    @bookkeeper.before(@world, :event(next))
    clock.advance(edit @world, next)
    @bookkeeper.after_event(@world)
  }
}

fn Run.give(edit self, machine: Size, order: Order) fails Refused {
  @bookkeeper.before(@world, :order(machine, order))
  orders.give(edit @world, machine, order) catch reason {
    name = @world.workers[machine].machine.name
    fail Refused { now: @world.now, machine, name, order, reason }
  }
}

// Returns a copy that goes its own way from here, with the same arrivals and breakdowns to come.
export fn Run.fork(self) -> Run { self }

// Adds a machine from now on, and returns its position among the machines.
export fn Run.add_machine(edit self, machine: Machine) -> Size fails SetupError {
  claim if fails { identical(self, old self) }
  claim if succeeds {
    result == (old @world).workers.size and @world.workers[result].machine == machine
  }

  @bookkeeper.before(@world, :new_machine(machine))
  @world.add_machine(machine)
}

// Gives a ship a new cut-off, earlier or later, or its first. It keeps any next ship that it has.
export fn Run.move_cut_off(edit self, ship: Size, time: Int) fails CutOffError {
  claim succeeds == cut_offs.can_move(old @world, ship, time)
  claim if fails or (old @world).voyages[ship].plan.cut_off == time { identical(self, old self) }

  @bookkeeper.before(@world, :moved_cut_off(ship, time))
  cut_offs.move(edit @world, ship, time)
}

// Returns each ship's delay so far, in the order of the scenario's ships.
export fn Run.report(self) -> List<ShipReport> {
  claim every each in result { each.adds_up() }
  claim result.size == @world.voyages.size

  @bookkeeper.ship_reports(@world)
}

// Lists the breakdowns that have begun so far, in the order that the run met them.
export fn Run.breakdowns(self) -> List<Breakdown> { @world.breakdowns }

// Returns the seconds that have been played.
export fn Run.now(self) -> Int { @world.now }

// Returns where a container is, or none if the scenario doesn't have it.
export fn Run.place_of(self, container: Container) -> Place? {
  @world.inventory.place_of(container)
}

// Lists the containers at a place. A stack's are listed from the bottom up.
export fn Run.contents(self, place: Place) -> List<Container> {
  // Whatever the orders, a stack is never higher than its block allows.
  claim if place is :stack(block, _) and @world.layout.blocks.get(block) is some(plan) {
    result.size <= plan.height
  }

  @world.inventory.contents(place)
}
