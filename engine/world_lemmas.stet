// Shows that `stack_room` counts every crane that's bound for a stack.

part of world

spec fn is_bound_below(workers: [Worker], id: Int, limit: Int, block: Int, stack: Int) -> Bool {
  0 <= id < limit and id < workers.size and workers[id].is_bound_for(block, stack)
}

// If a list has every crane that's bound for a stack, counting along the list misses none.
proof fn listed_are_counted(workers: [Worker], cranes: [Size], block: Int, stack: Int, limit: Int) {
  require 0 <= limit <= workers.size
  require every id, worker in workers {
    if worker.is_bound_for(block, stack) { cranes.has(id) }
  }

  claim workers[..limit].count(worker => worker.is_bound_for(block, stack))
    <= cranes.count(id => is_bound_below(workers, id, limit, block, stack))

  if limit > 0 { listed_are_counted(workers, cranes, block, stack, limit - 1) }
}
