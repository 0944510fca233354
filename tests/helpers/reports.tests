// Puts reports in forms that a test can compare at a glance.

import ../../engine/report { ShipReport }
import ../../engine/scenario { Kind }
import ../../engine/tally { Cause }
import ../../terminal { Run }

pub fn causes(report: ShipReport) -> Text {
  report.causes.map(each => "{each.cause.name} {each.seconds}").join(", ")
}

// The causes of one ship's delay so far, which is the first ship's unless another is named.
pub fn blame_of(run: Run, ship: Size = 0) -> Text { causes(run.report()[ship]) }

// Says when a ship sailed, and what delayed it.
pub fn sailing(report: ShipReport) -> Text { "{report.departed else -1}: {causes(report)}" }

pub fn sailings(run: Run) -> List<Text> { run.report().map(sailing) }

pub fn seconds_of(report: ShipReport, cause: Cause) -> Int {
  report.causes.filter(each => each.cause == cause).sum(each => each.seconds)
}

pub fn has_no_rolls(report: ShipReport) -> Bool {
  report.rolled_from.is_empty() and report.rolled_to.is_empty()
}

pub table cause_of_breakdown(kind: Kind) -> Cause {
  :quay_crane(_, _) => :quay_crane_breakdown
  :yard_crane(_, _) => :yard_crane_breakdown
  :truck(_, _)      => :truck_breakdown
  :gate_lane(_)     => :gate
}
