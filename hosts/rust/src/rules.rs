//! Sample dispatch rules. Each decision is a small function of what the library shows a machine.
use std::collections::HashMap;
use stet_terminal::*;

pub enum Rules {
    /// Fetches exports in the order they're listed, and puts a container on the lowest stack.
    Simple,
    /// Fetches what's easiest to reach, and avoids burying a container that leaves sooner.
    Careful { leaves: HashMap<i64, i64> },
}

impl Rules {
    pub fn careful(scenario: &Scenario) -> Rules {
        let by_sea =
            scenario.ships.iter().flat_map(|ship| ship.load.iter().map(|&c| (c, ship.arrives)));
        let by_road = scenario.gate_arrivals.iter().filter(|each| each.errand == Errand::PickUp);
        let by_road = by_road.map(|each| (each.container, each.arrives));
        Rules::Careful { leaves: by_sea.chain(by_road).collect() }
    }

    /// Plays a run under these rules.
    pub fn play(&self, run: &mut Run, until: i64) -> Result<Outcome, stet::Error<Refused>> {
        run.play_until(until, |request| Ok(self.order(&request)))
    }

    pub fn order(&self, request: &Request) -> Order {
        let order = match &request.view {
            View::QuayCrane(quay) => work_ship(quay),
            View::EmptyTruck(truck) => self.find_errand(truck),
            View::LoadedTruck(truck) => {
                pick_block(&truck.blocks).map(|block| Order::Deliver { block })
            }
            View::YardCrane(yard) => self.serve_queue(yard),
            View::GateLane(gate) => admit(gate),
        };
        order.unwrap_or(Order::Wait)
    }

    /// Goes to the ship with the fewest trucks for each crane, and takes its imports first.
    fn find_errand(&self, truck: &EmptyTruckView) -> Option<Order> {
        let needy = truck.ships.iter().filter(|s| s.to_collect > 0 || !s.to_fetch.is_empty());
        let ship = needy.min_by_key(|ship| ship.trucks * 100 / ship.cranes.max(1))?;
        if ship.to_collect > 0 {
            return Some(Order::Collect { ship: ship.ship });
        }
        let export = match self {
            Rules::Simple => ship.to_fetch.first(),
            Rules::Careful { .. } => ship.to_fetch.iter().min_by_key(|export| export.buried_under),
        };
        Some(Order::Fetch(export?.container))
    }

    /// Serves trucks in order. Digging for two at once could swap a container back and forth, so
    /// it only digs for the first.
    fn serve_queue(&self, yard: &YardView) -> Option<Order> {
        let first_pick_up = yard.queue.iter().position(|truck| truck.errand == Errand::PickUp);
        yard.queue.iter().enumerate().find_map(|(at, truck)| {
            let container = truck.container;
            if truck.errand == Errand::DropOff {
                return Some(Order::Store { container, stack: self.pick_stack(yard, container)? });
            }
            let stack = yard.stacks.iter().find(|stack| stack.containers.contains(&container))?;
            match *stack.containers.last()? {
                top if top == container => Some(Order::Retrieve(container)),
                _ if Some(at) != first_pick_up => None,
                top => Some(Order::Shift { container: top, stack: self.pick_stack(yard, top)? }),
            }
        })
    }

    fn pick_stack(&self, yard: &YardView, container: i64) -> Option<usize> {
        let stacks = yard.stacks.iter().enumerate();
        let open = stacks.filter(|(_, s)| s.room > 0 && !s.containers.contains(&container));
        let best = match self {
            Rules::Simple => open.min_by_key(|(_, stack)| stack.containers.len()),
            Rules::Careful { leaves } => {
                let leaves = |container: &i64| leaves.get(container).copied().unwrap_or(i64::MAX);
                let own = leaves(&container);
                // The best stack buries nothing that leaves sooner, and keeps a ship's load together.
                open.min_by_key(|(_, stack)| {
                    let soonest = stack.containers.iter().map(leaves).min().unwrap_or(i64::MAX);
                    (soonest < own, soonest != own, stack.containers.len())
                })
            }
        };
        best.map(|(at, _)| at)
    }
}

/// A crane that lifts an import with no truck coming may hold it forever, so this one doesn't.
/// Of the imports, it starts with those that have a cut-off to catch.
fn work_ship(quay: &QuayView) -> Option<Order> {
    if let Some(&container) = quay.to_load.first() {
        return Some(Order::Load(container));
    }
    let urgent = quay.connections.first().map(|each| &each.container);
    let container = *urgent.or(quay.to_unload.first())?;
    (quay.empty_trucks > quay.cranes_unloading).then_some(Order::Unload(container))
}

/// Takes the block with the fewest trucks, and leaves each one a few slots to dig with.
fn pick_block(blocks: &[BlockView]) -> Option<usize> {
    const DIGGING_ROOM: usize = 5;
    let open = blocks.iter().filter(|block| block.room > DIGGING_ROOM);
    open.min_by_key(|block| (block.trucks, std::cmp::Reverse(block.room))).map(|block| block.block)
}

fn admit(gate: &GateView) -> Option<Order> {
    let block = pick_block(&gate.blocks);
    gate.queue.iter().find_map(|truck| match truck.errand {
        Errand::PickUp => Some(Order::AdmitPickUp(truck.container)),
        Errand::DropOff => Some(Order::AdmitDropOff { container: truck.container, block: block? }),
    })
}
