// Where every container is. Nothing else in the library can move one.

// A container's number, which the caller chooses.
pub type Container = Int

// Something that holds containers. Each number is a position in one of the scenario's lists.
pub type Place =
  // Aboard a ship, even one that hasn't come yet or has sailed.
  | ship(Size)
  | stack(block: Size, stack: Size)
  // On a crane's hook, or on one of the terminal's trucks.
  | machine(Size)
  // On the truck of a gate arrival, even one that hasn't come yet or has left.
  | road_truck(Size)

pub type Inventory { places: Map<Container, Place>, piles: Map<Place, List<Container>> }
  // A container is listed once at its own place, and nowhere else.
  claim every container: Container, place: Place {
    pile_at(@piles, place).count(each => each == container)
      == if @places.get(container) == place { 1 } else { 0 }
  }

fn pile_at(piles: Map<Place, List<Container>>, place: Place) -> [Container] {
  piles.get(place) else []
}

pub fn Inventory.new() -> Inventory { Inventory { places: Map(), piles: Map() } }

pub fn Inventory.place_of(self, container: Container) -> Place? { @places.get(container) }

pub spec fn Inventory.has_same_containers(self, other: Inventory) -> Bool {
  every container: Container { @places.has(container) == other.places.has(container) }
}

// Lists what's at a place, in the order that it was put there, so a stack's top comes last.
pub fn Inventory.contents(self, place: Place) -> [Container] { pile_at(@piles, place) }

// Counts the containers on top of one. Only a yard stack buries anything.
pub fn Inventory.buried_under(self, container: Container) -> Size {
  claim if @place_of(container) is :stack(block, stack) {
    @contents(:stack(block, stack)).reversed().get(result) == container
  } else {
    result == 0
  }

  place = @place_of(container) else return 0
  if place is not :stack(_, _) { return 0 }
  pile = @contents(place)
  level = pile.find(container) else panic("a container is listed at its place")
  pile.size - 1 - level
}

// Says whether a container exists, and has nothing on top of it.
pub fn Inventory.is_reachable(self, container: Container) -> Bool {
  place = @place_of(container) else return false
  place is not :stack(_, _) or @contents(place).last() == container
}

// Adds a container, unless it's already somewhere.
pub fn Inventory.add(edit self, container: Container, place: Place) -> Bool {
  claim result == ((old self).place_of(container) is none)
  claim if result { @place_of(container) == place } else { identical(self, old self) }
  claim every each: Place {
    @contents(each)
      == (old self).contents(each) + if result and each == place { [container] } else { [] }
  }

  claim every other: Container {
    other == container or @place_of(other) == (old self).place_of(other)
  }

  if @places.has(container) { return false }
  @places[container] = place
  @piles.get_or_insert(place, []).push(container)
  true
}

// Moves a container to the top of another place.
pub fn Inventory.move(edit self, container: Container, to: Place) {
  require @is_reachable(container)
  claim @place_of(container) == to and @contents(to).last() == container
  claim every other: Container {
    other == container or @place_of(other) == (old self).place_of(other)
  }

  // It leaves a stack from the top, and everything else stays in its order.
  spec source = (old self).place_of(container)
  claim every place: Place {
    place == source or place == to or @contents(place) == (old self).contents(place)
  }

  claim if to != source { @contents(to) == (old self).contents(to) + [container] }
  claim if source is some(place) and place is :stack(_, _) {
    (old self).contents(place) == @contents(place) + if to == place { [] } else { [container] }
  }

  from = @places.get(container) else panic("the container exists")
  edit pile = @piles.get(from) else panic("a container is listed at its place")
  level = pile.find(container) else panic("a container is listed at its place")
  _ = pile.remove(level)
  @places[container] = to
  @piles.get_or_insert(to, []).push(container)
}
