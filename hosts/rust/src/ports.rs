//! Sample ports, each with a week of ships and the road trucks that serve them.
use crate::{DAY, HOUR};
use stet_terminal::*;

const STACKS_PER_BLOCK: usize = 160;
const STACK_HEIGHT: i64 = 5;
const SHIPS_PER_BERTH: i64 = 6;
/// How many containers each ship unloads, and how many it loads.
const CALL_SIZE: usize = 400;
/// At a hub, this many of a ship's imports go on by another ship.
const CONNECTIONS: usize = 200;
/// And this many of its road exports come 20 hours after it.
const LATE_EXPORTS: usize = 2;

#[derive(Clone, Copy)]
pub struct Port {
    pub berths: usize,
    pub cranes_per_berth: usize,
    pub trucks_per_berth: usize,
    pub blocks_per_berth: usize,
    pub yard_lift_time: i64,
    /// Its ships have cut-offs, connections and a few late road exports.
    pub is_hub: bool,
}

/// Its cranes spend much of their time waiting for trucks.
pub const LONGHAUL: Port = Port {
    berths: 2,
    cranes_per_berth: 3,
    trucks_per_berth: 4,
    blocks_per_berth: 4,
    yard_lift_time: 50,
    is_hub: false,
};

/// It has plenty of trucks, and two cranes for ships that could take four.
pub const TWO_CRANES: Port = Port { cranes_per_berth: 2, trucks_per_berth: 10, ..LONGHAUL };

/// Its trucks queue at slow yard cranes, so neither purchase helps much.
pub const SLOW_YARD: Port = Port { trucks_per_berth: 12, yard_lift_time: 170, ..LONGHAUL };

/// Its ships leave late cargo behind, and more trucks get more connections off in time.
pub const HUB: Port = Port { is_hub: true, ..LONGHAUL };

/// It has room for ships that unload and load thousands.
pub const LARGE: Port =
    Port { berths: 6, cranes_per_berth: 6, trucks_per_berth: 20, blocks_per_berth: 12, ..LONGHAUL };

pub const SAMPLES: [(&str, Port); 4] =
    [("longhaul", LONGHAUL), ("two-cranes", TWO_CRANES), ("slow-yard", SLOW_YARD), ("hub", HUB)];

pub fn quay_crane(name: &str, berth: usize) -> Machine {
    machine(name, Kind::QuayCrane { berth, lift_time: 110 })
}

pub fn truck(name: &str) -> Machine {
    machine(name, Kind::Truck { speed: 20, start: Point { x: 0, y: 0 } })
}

fn machine(name: &str, kind: Kind) -> Machine {
    let breakdowns = Breakdowns::Random { mean_uptime: 40 * HOUR, mean_repair: HOUR / 2 };
    Machine { name: name.into(), kind, breakdowns }
}

impl Port {
    /// The seed decides both the week's traffic and its breakdowns.
    pub fn week(&self, seed: u64) -> Scenario {
        self.week_of(SHIPS_PER_BERTH, CALL_SIZE, seed)
    }

    /// The same with other ships, each of which unloads `call_size` containers and loads as many.
    pub fn week_of(&self, ships_per_berth: i64, call_size: usize, seed: u64) -> Scenario {
        let mut scenario = Scenario {
            layout: self.layout(),
            machines: self.machines(),
            ships: vec![],
            gate_arrivals: vec![],
            seed,
        };
        let mut traffic = Traffic { state: seed, containers: 0, call_size };
        for call in 0..ships_per_berth {
            for berth in 0..self.berths {
                let arrives = call * 26 * HOUR + traffic.below(10 * HOUR);
                traffic.add_ship(&mut scenario, berth, arrives);
            }
        }
        if self.is_hub {
            delay_road_exports(&mut scenario, LATE_EXPORTS);
            add_connections(&mut scenario, call_size);
            add_cut_offs(&mut scenario, HOUR);
        }
        scenario
    }

    fn layout(&self) -> Layout {
        let block = |at: usize| Block {
            position: Point {
                x: (at / self.blocks_per_berth * 400) as i32,
                y: (400 + at % self.blocks_per_berth * 100) as i32,
            },
            height: STACK_HEIGHT,
            stacks: vec![vec![]; STACKS_PER_BLOCK],
        };
        Layout {
            berths: (0..self.berths).map(|at| Point { x: at as i32 * 400, y: 0 }).collect(),
            blocks: (0..self.berths * self.blocks_per_berth).map(block).collect(),
            gate: Point { x: 200, y: 1200 },
            road_speed: 25,
        }
    }

    fn machines(&self) -> Vec<Machine> {
        let mut machines = vec![];
        for berth in 0..self.berths {
            for at in 0..self.cranes_per_berth {
                machines.push(quay_crane(&format!("quay crane {berth}.{at}"), berth));
            }
            machines.push(machine(&format!("lane {berth}"), Kind::GateLane { check_time: 45 }));
        }
        for block in 0..self.berths * self.blocks_per_berth {
            let kind = Kind::YardCrane { block, lift_time: self.yard_lift_time };
            machines.push(machine(&format!("yard crane {block}"), kind));
        }
        let trucks = 0..self.berths * self.trucks_per_berth;
        machines.extend(trucks.map(|at| truck(&format!("truck {at}"))));
        machines
    }
}

/// Makes a few of each ship's road exports come 20 hours after the ship.
pub fn delay_road_exports(scenario: &mut Scenario, count: usize) {
    for ship in &scenario.ships {
        let exports =
            scenario.gate_arrivals.iter_mut().filter(|a| ship.load.contains(&a.container));
        exports.take(count).for_each(|arrival| arrival.arrives = ship.arrives + 20 * HOUR);
    }
}

/// Books the last of each ship's imports on the ship that arrives next, in place of a road truck.
fn add_connections(scenario: &mut Scenario, call_size: usize) {
    let mut ships: Vec<&mut Ship> = scenario.ships.iter_mut().collect();
    ships.sort_by_key(|ship| ship.arrives);
    for at in 1..ships.len() {
        let containers = ships[at - 1].unload[call_size - CONNECTIONS..].to_vec();
        scenario.gate_arrivals.retain(|arrival| !containers.contains(&arrival.container));
        ships[at].load.extend(containers);
    }
}

/// Gives each ship a cut-off. Its next ship is the one that's listed next for its berth, if any.
pub fn add_cut_offs(scenario: &mut Scenario, after: i64) {
    let ships = &mut scenario.ships;
    for at in 0..ships.len() {
        ships[at].cut_off = Some(ships[at].arrives + after);
        ships[at].next_ship = (at + 1..ships.len()).find(|&n| ships[n].berth == ships[at].berth);
    }
}

struct Traffic {
    state: u64,
    containers: i64,
    call_size: usize,
}

impl Traffic {
    /// A linear congruential generator, which is plenty for sample data.
    fn below(&mut self, limit: i64) -> i64 {
        self.state = self.state.wrapping_mul(6364136223846793005).wrapping_add(1442695040888963407);
        (self.state >> 33) as i64 % limit
    }

    fn new_containers(&mut self) -> Vec<i64> {
        let first = self.containers;
        self.containers += self.call_size as i64;
        (first..self.containers).collect()
    }

    /// Exports come in the two days before their ship, and imports go in the days after it.
    fn add_ship(&mut self, scenario: &mut Scenario, berth: usize, arrives: i64) {
        let (unload, load) = (self.new_containers(), self.new_containers());
        for &container in &load {
            let arrives = arrives - 4 * HOUR - self.below(2 * DAY);
            if arrives < 0 {
                self.put_in_yard(&mut scenario.layout, container);
            } else {
                let errand = Errand::DropOff;
                scenario.gate_arrivals.push(GateArrival { arrives, errand, container });
            }
        }
        for &container in &unload {
            let arrives = arrives + 12 * HOUR + self.below(2 * DAY);
            if arrives < 7 * DAY {
                let errand = Errand::PickUp;
                scenario.gate_arrivals.push(GateArrival { arrives, errand, container });
            }
        }
        let name = format!("Ship {}", scenario.ships.len() + 1);
        scenario.ships.push(Ship {
            name,
            berth,
            arrives,
            max_cranes: 4,
            unload,
            load,
            cut_off: None,
            next_ship: None,
        });
    }

    fn put_in_yard(&mut self, layout: &mut Layout, container: i64) {
        loop {
            let block = self.below(layout.blocks.len() as i64) as usize;
            let stack = self.below(STACKS_PER_BLOCK as i64) as usize;
            let stack = &mut layout.blocks[block].stacks[stack];
            if (stack.len() as i64) < STACK_HEIGHT {
                return stack.push(container);
            }
        }
    }
}
