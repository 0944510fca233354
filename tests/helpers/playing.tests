// Plays runs for the tests. Each is under the plain dispatcher, unless it's given another.

import ../../engine/orders { Order }
import ../../engine/report { ShipReport }
import ../../engine/requests { Request }
import ../../engine/scenario { Scenario }
import ../../terminal { Run }
import ./dispatchers { first_come }

pub const day = 24 * 3600
pub const week = 7 * day

// Plays the rest of a run, which has to finish within a week.
pub fn finish(edit run: Run, dispatch: fn(Request) -> Order = first_come) -> List<ShipReport> {
  expect run.play_until(week, dispatch) == :finished
  run.report()
}

// Returns a run that has been played from start to finish.
pub fn finished(port: Scenario, dispatch: fn(Request) -> Order = first_come) -> Run {
  var run = Run.new(port)
  _ = finish(edit run, dispatch)
  run
}

// Returns a run that has been played until a time, and has more to do.
pub fn paused_at(time: Int, port: Scenario, dispatch: fn(Request) -> Order = first_come) -> Run {
  var run = Run.new(port)
  expect run.play_until(time, dispatch) == :paused
  run
}

// Plays on, and says who is stuck if that ends in a gridlock.
pub fn complaints(edit run: Run, dispatch: fn(Request) -> Order) -> List<Text> {
  :gridlock(stuck) = run.play_until(week, dispatch) else return []
  stuck.map(each => "{each}")
}

pub fn try_move(edit run: Run, ship: Size, time: Int) -> Bool {
  run.move_cut_off(ship, time) catch _ { return false }
  true
}
