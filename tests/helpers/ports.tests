// Draws small, crowded terminals whose machines often break down.

import random
import ../../engine/inventory { Container }
import ../../engine/samples { drop_off, pick_up }
import ../../engine/scenario { Block, GateArrival, Kind, Layout, Machine, Point, Scenario, Ship }

// The containers of a drawn port are numbered from 0 to just under this.
pub const container_count = 24

pub fn random_port(seed: u64) -> Scenario {
  var rng = random.new(seed)
  var layout = Layout {
    berths: List.filled_by(rng.between(1, 2), _ => random_point(edit rng)),
    blocks: List.filled_by(rng.between(1, 3), _ => Block {
      position: random_point(edit rng),
      height: rng.between(1, 4),
      stacks: List.filled(rng.between(1, 12), List<Container>()),
    }),
    gate: random_point(edit rng),
    road_speed: 20,
  }

  var ships = List.filled_by(rng.between(1, 4), number => Ship {
    name: "ship {number}",
    berth: rng.below(layout.berths.size),
    arrives: rng.below(4) * 500,
    max_cranes: rng.between(1, 3),
    unload: [],
    load: [],
  })

  var gate_arrivals = List<GateArrival>()
  for container in 0..container_count {
    edit block = layout.blocks[rng.below(layout.blocks.size)]
    stack = rng.below(block.stacks.size)
    source = rng.below(3)
    var first_taker = 0
    if source == 0 and block.stacks[stack].size < block.height {
      block.stacks[stack].push(container)
    } else if source == 1 {
      gate_arrivals.push(drop_off(container, rng.below(20) * 100))
    } else {
      first_taker = rng.below(ships.size)
      ships[first_taker].unload.push(container)
    }

    match rng.below(3) {
      0 => ships[rng.between(first_taker, ships.size - 1)].load.push(container)
      1 => gate_arrivals.push(pick_up(container, rng.below(20) * 100))
      else => {}
    }
  }

  Scenario { machines: random_machines(edit rng, layout), layout, ships, gate_arrivals, seed }
}

// Gives most ships a cut-off, and most of those a next ship if any can be one. The times are round,
// so that a cut-off often shares its second with an arrival or another cut-off.
pub fn with_cut_offs(take port: Scenario) -> Scenario {
  var rng = random.stream(port.seed, 4)
  for edit ship in port.ships {
    if rng.chance(0.8) { ship.cut_off = rng.below(20) * 100 }
  }

  for ship in 0..port.ships.size {
    cut_off = port.ships[ship].cut_off else continue
    later = List.filled_by(port.ships.size, at => Size(at)).filter(at => {
      other = port.ships[at]
      other.arrives > cut_off and not (other.cut_off is some(its) and its <= cut_off)
    })

    if rng.chance(0.8) { port.ships[ship].next_ship = rng.choice(later) }
  }

  port
}

// Takes away every machine's breakdowns.
pub fn all_sound(take port: Scenario) -> Scenario {
  for edit each in port.machines { each.breakdowns = :scheduled([]) }
  port
}

// A test that calls this is run on the port as it's drawn, and again with cut-offs.
pub fn either_port(seed: u64) -> Scenario {
  if each(false, true) { with_cut_offs(random_port(seed)) } else { random_port(seed) }
}

// The same for the ports of the first few seeds.
pub fn first_ports(seeds: Size) -> List<Scenario> {
  ports = List.filled_by(seeds, seed => random_port(u64(seed)))
  if each(false, true) { ports.map(port => with_cut_offs(port)) } else { ports }
}

// Places often coincide, so that some drives take no time.
fn random_point(edit rng: random.Rng) -> Point {
  Point { x: i32(rng.below(2) * 300), y: i32(rng.below(2) * 200) }
}

fn random_machines(edit rng: random.Rng, layout: Layout) -> List<Machine> {
  var kinds = List<Kind>()
  for berth in 0..layout.berths.size {
    for _ in 0..random_count(edit rng, 3) { kinds.push(:quay_crane(berth, rng.between(1, 9) * 10)) }
  }

  for block in 0..layout.blocks.size {
    for _ in 0..random_count(edit rng, 2) { kinds.push(:yard_crane(block, rng.between(1, 9) * 10)) }
  }

  for _ in 0..random_count(edit rng, 5) {
    kinds.push(:truck(rng.between(9, 30), random_point(edit rng)))
  }

  for _ in 0..random_count(edit rng, 2) { kinds.push(:gate_lane(rng.between(1, 60))) }
  rng.shuffle(edit kinds)
  List.filled_by(kinds.size, at => Machine {
    name: "machine {at}",
    kind: kinds[at],
    breakdowns: if rng.chance(0.5) { :random(900, 150) } else { :scheduled([]) },
  })
}

// Now and then a berth, a block or the whole port goes without a kind of machine.
fn random_count(edit rng: random.Rng, most: Int) -> Int {
  if rng.chance(0.03) { 0 } else { rng.between(1, most) }
}
