// What the planner hands over. Berths, blocks, stacks, machines, ships and gate arrivals are named
// by their positions in these lists.

import ./inventory { Container }

// This limit, about 31 years, keeps sums of times from overflowing.
pub const latest_time = 1_000_000_000

// Seconds since the run began.
pub type Time = Int where 0 <= it <= latest_time

// How many seconds something takes.
pub type Span = Int where 1 <= it <= 1_000_000_000

// Kilometers an hour.
pub type Speed = Int where 1 <= it <= 1_000_000_000

pub type Positive = Int where 1 <= it <= 1_000_000_000

// A position in meters.
pub data Point { x: i32, y: i32 }

// A block of the yard.
pub data Block {
  position: Point,
  // The most containers that a stack can hold.
  height: Positive,
  // What each stack holds at the start, from the bottom up. Include the empty ones.
  stacks: List<List<Container>>,
}

pub data Layout {
  berths: List<Point>,
  blocks: List<Block>,
  gate: Point,
  // How fast road trucks drive from the gate to a block.
  road_speed: Speed,
}

pub type Kind =
  | quay_crane(berth: Size, lift_time: Span)
  | yard_crane(block: Size, lift_time: Span)
  // One of the terminal's own trucks, which carry containers between the quay and the yard.
  | truck(speed: Speed, start: Point)
  | gate_lane(check_time: Span)

pub data Outage { starts: Time, lasts: Span }

// When a machine is out of action. It goes by the clock, whether or not the machine is in use.
pub type Breakdowns =
  // In order, and without overlaps. An empty list is a machine that never breaks down.
  | scheduled(List<Outage>)
  | random(mean_uptime: Span, mean_repair: Span)

pub data Machine {
  // No two machines may share a name. Its random breakdowns follow from this and the seed.
  name: Text,
  kind: Kind,
  breakdowns: Breakdowns,
}

pub data Ship {
  name: Text,
  berth: Size,
  arrives: Time,
  // How many quay cranes can work on it at once.
  max_cranes: Positive,
  // The containers that it brings.
  unload: List<Container>,
  // The containers that it won't sail without, unless they miss its cut-off.
  load: List<Container>,
  // Exports that haven't come before this time are rolled. It may be before the ship arrives.
  cut_off: Time? = none,
  // The ship that they're rolled to. With none, they stay in the yard.
  next_ship: Size? = none,
}

pub type Errand = drop_off | pick_up

// A road truck that comes to the gate to drop off or pick up one container.
pub data GateArrival { arrives: Time, errand: Errand, container: Container }

pub data Scenario {
  layout: Layout,
  machines: List<Machine>,
  ships: List<Ship>,
  gate_arrivals: List<GateArrival>,
  // Runs with the same seed have the same bad luck.
  seed: u64,
}

// Returns the seconds that a drive takes, rounded up. Roads follow the axes, and never jam.
pub fn drive_time(from: Point, to: Point, speed: Speed) -> Int {
  meters = (Int(from.x) - to.x).abs() + (Int(from.y) - to.y).abs()
  (meters * 3600).ceil_div(speed * 1000)
}
