// Gives each different value in some lookalikes a number, so that two are unchanged just if their
// numbers are equal, whatever order their entries came in. Pairing then works on each value once,
// however often it's repeated.

import /core/numbering { unnumbered }
import /core/values { Part, Shape, Step }
import ./ordering

pub type Id = Size

// A way down from the lookalikes, with no numbers in its keys. Only values that are in one place
// are ever compared, so they have one type and one tolerance.
pub type Place = Size

pub type Node =
  | single(read Part)
  | group(Group)
  | bag(Bag)  // The entries of a group that go by one key, if there are several.

// The slots are in the order of their places. `size` counts each of a bag's items.
pub data Group { shape: Place, size: Size, slots: List<Slot> }
pub data Slot { place: Place, id: Id, size: Size }

// If every item is ranked, they're in order from low to high.
pub data Bag { size: Size, items: List<Item>, is_ranked: Bool }
pub data Item { id: Id, count: Size }

// Counts each of `ids`, in which equal ones are together.
pub fn items_of(ids: [Id]) -> List<Item> {
  ids.chunks_by(id => id).map(same => Item { id: same[0], count: same.size })
}

pub type Catalog {
  pub readonly nodes: List<Node> = [],
  keys: Map<List<u8>, Bool> = Map(),  // What tells each node from the others.
  named_places: Map<List<u8>, Place> = Map(),
  numbered_places: List<List<Place>> = [[]],  // For each place, those of the positions under it.
  scratch: List<u8> = [],
}

pub fn Catalog.new() -> Catalog { Catalog {} }

// Returns the number of each lookalike's value.
pub fn Catalog.add(edit self, parts: [read Part]) -> List<Id> {
  from parts

  var ids = List<Id>()
  @nodes.reserve(parts.size)
  @keys.reserve(parts.size)
  for part in parts { ids.push(@add_at(0, part)) }
  ids
}

// True of a single value, unless it has a default. Of the ranked values in one place, any that's
// between two that match is a match for both.
pub fn Catalog.is_ranked(self, id: Id) -> Bool {
  @nodes[id] is :single(part) and part.tolerance is not :defaulted(_)
}

// Orders two ranked values that are in one place.
pub fn Catalog.is_lower(self, a: Id, b: Id) -> Bool { @keys.key_at(a)[..] < @keys.key_at(b)[..] }

fn Catalog.add_at(edit self, place: Place, part: Part) -> Id {
  from part

  if part.value is :group(shape, parts) { return @add_group(place, shape, parts) }

  // Accepted spellings all match each other, so nothing else may come between them.
  is_accepted =
    part.tolerance is :spellings(accepted) and part.value is :text(text) and accepted.has(text)
  @start_key(place, u8(Int(is_accepted)))
  ordering.add_single(part.value, edit @scratch)
  id = @id_of_key()
  if id == @nodes.size { @nodes.push(:single(part)) }
  id
}

fn Catalog.add_group(edit self, outer: Place, shape: Shape, parts: Map<Step, Part>) -> Id {
  from parts

  inside = if shape is :case(name) { @place_named(outer, name) } else { outer }
  var entries = List<Slot>()
  entries.reserve(parts.size)
  for step, part in parts {
    // Two records, cases or lists of one type have their parts in the same order.
    place = if step is :key(key) {
      @place_named(inside, unnumbered(key))
    } else {
      @place_at(inside, entries.size)
    }

    // allow(may-not-terminate): each call goes a level down the tree.
    entries.push(Slot { place, id: @add_at(place, part), size: 1 })
  }

  slots = if shape.is_unordered() { @with_bags(entries) } else { entries }
  @start_key(inside, 2)
  for slot in slots { @scratch.put_be32(u32(slot.id)) }
  id = @id_of_key()
  if id == @nodes.size {
    @nodes.push(:group(Group { shape: inside, size: parts.size, slots }))
  }

  id
}

fn Catalog.with_bags(edit self, entries: [Slot]) -> List<Slot> {
  sorted = entries.sorted_by(entry => (entry.place, entry.id))
  sorted.chunks_by(entry => entry.place).map(alike => Slot {
    place: alike[0].place,
    id: if alike is [only] { only.id } else { @add_bag(alike) },
    size: alike.size,
  })
}

fn Catalog.add_bag(edit self, alike: [Slot]) -> Id {
  var items = items_of(alike.map(entry => entry.id))
  @start_key(alike[0].place, 3)
  for item in items {
    @scratch.put_be32(u32(item.id))
    @scratch.put_be32(u32(item.count))
  }

  id = @id_of_key()
  if id < @nodes.size { return id }

  is_ranked = items.all(item => @is_ranked(item.id))
  if is_ranked { items.sort_with((a, b) => @is_lower(a.id, b.id)) }
  @nodes.push(:bag(Bag { size: alike.size, items, is_ranked }))
  id
}

fn Catalog.place_named(edit self, outer: Place, name: [u8]) -> Place {
  @start_key(outer, 0)
  @scratch.extend(name)
  place = @named_places.get_or_insert(@scratch, @numbered_places.size)
  if place == @numbered_places.size { @numbered_places.push([]) }
  place
}

fn Catalog.place_at(edit self, outer: Place, position: Size) -> Place {
  if position == @numbered_places[outer].size {
    @numbered_places[outer].push(@numbered_places.size)
    @numbered_places.push([])
  }

  @numbered_places[outer][position]
}

fn Catalog.start_key(edit self, place: Place, tag: u8) {
  @scratch.clear()
  @scratch.put_be32(u32(place))
  @scratch.push(tag)
}

// The number of the key that's in `scratch`. If that's new, the caller has to add its node.
fn Catalog.id_of_key(edit self) -> Id { @keys.position_or_insert(@scratch, false) }
