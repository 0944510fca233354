// Decides when the books catch up with the world.
//
// Each time that they do, shares are rounded, and lag is shared out and capped. So an extra
// catch-up would move blame, even if nothing had happened. The rule is that they catch up just
// before each change that's noticed, and at no other time. In between they may be behind the clock.
// A pause leaves them there, and a report is made from a copy.

import ./blame { Books }
import ./clock
import ./cut_offs
import ./orders { Order }
import ./report { History, ShipReport }
import ./requests
import ./scenario { Machine }
import ./world { World }

// What's about to happen to the world. Any of these but an event happens now, and may be refused.
pub type Change =
  | event(time: Int)
  | order(machine: Size, order: Order)
  | new_machine(Machine)
  | moved_cut_off(ship: Size, time: Int)

pub type Bookkeeper { books: Books, history: History }

pub fn Bookkeeper.new(world: World) -> Bookkeeper {
  Bookkeeper { books: Books.new(world), history: History.new() }
}

// Call this before every change, so that the time up to it is booked as the world was before it.
pub fn Bookkeeper.before(edit self, world: World, change: Change) {
  time = if change is :event(due) { due } else { world.now }
  if @books.kept_until < time and is_noticed(world, change) { @books.catch_up(world, time) }
  if change is :event(_) { @history.note_cut_offs(world, @books) }
}

// A ship only sails or lands a container in a noticed event, so the books are then up to date.
pub fn Bookkeeper.after_event(edit self, world: World) {
  @history.note_sailings_and_landings(world, @books)
}

pub fn Bookkeeper.ship_reports(self, world: World) -> List<ShipReport> {
  var to_date = copy @books
  to_date.catch_up(world, world.now)
  report.ship_reports(world, to_date, @history)
}

// Says whether a change could alter what the time after it is charged to. A refused one can't.
fn is_noticed(world: World, change: Change) -> Bool {
  match change {
    :event(time) => is_event_noticed(world, time)
    :order(id, order) => order is not :wait and orders.is_possible(world, id, order)
    :new_machine(machine) => world.can_add(machine)
    // A move only matters to the books as news, which may make a broken machine missed.
    :moved_cut_off(ship, time) => {
      cut_offs.would_move(world, ship, time) and requests.would_any_be_missed_after_news(world)
    }
  }
}

// An event is noticed unless it's only the start or the end of breakdowns that aren't.
fn is_event_noticed(world: World, time: Int) -> Bool {
  if clock.next_work_event(world) == time { return true }
  for id, worker in world.workers {
    if worker.asleep_until == time { return true }
    if clock.breaks_or_mends_at(worker) == time and is_breakdown_noticed(world, id) { return true }
  }

  false
}

// A breakdown that begins while a machine waits until a time isn't noticed until that wait is over
// and the machine is wanted. A quay crane is wanted whenever there's a ship at its berth.
fn is_breakdown_noticed(world: World, id: Size) -> Bool {
  worker = world.workers[id]
  began_in_wait = worker.downtime is some(downtime) and downtime.from < worker.asleep_until
  if not began_in_wait { return true }
  if worker.machine.kind is :quay_crane(berth, _) {
    return world.is_out_of_action(id) and world.berths[berth].ship is not none
  }

  requests.is_missed(world, id)
}
