// Gives each different value in some lookalikes a number, so that two are unchanged just if their
// numbers are equal, whatever order their entries came in. Pairing then works on each value once,
// however often it's repeated.

import ./ordering
import ./values { Part, Shape, Step, unnumbered }

pub type Id = Size

// A way down from the lookalikes, with no numbers in its keys. Only values that are in one place
// are ever compared, so they have one type and one tolerance.
pub type Place = Size

pub type Node =
  | single(Part)
  | group(Group)
  | bag(Bag)  // The entries of a group that go by one key, if there are several.

// The slots are in the order of their places. `size` counts each of a bag's items.
pub data Group { shape: Place, size: Size, slots: List<Slot> }
pub data Slot { place: Place, id: Id, size: Size }

// If every item is ranked, they're in order from low to high.
pub data Bag { size: Size, items: List<Item>, is_ranked: Bool }
pub data Item { id: Id, count: Size }

// Counts each of `ids`, in which equal ones are together.
pub fn items_of(ids: [Id]) -> List<Item> {
  ids.chunks_by(id => id).map(same => Item { id: same[0], count: same.size })
}

pub type Catalog {
  pub readonly nodes: List<Node> = [],
  keys: Set<List<u8>> = Set(),  // What tells each node from the others.
  places: Set<List<u8>> = Set(),
  scratch: List<u8> = [],
}

pub fn Catalog.new() -> Catalog { Catalog {} }

// Returns the number of a lookalike's value.
pub fn Catalog.add(edit self, part: Part) -> Id { @add_at(0, part) }

// True of a single value, unless it has a default. Of the ranked values in one place, any that's
// between two that match is a match for both.
pub fn Catalog.is_ranked(self, id: Id) -> Bool {
  @nodes[id] is :single(part) and part.tolerance is not :defaulted(_)
}

// Orders two ranked values that are in one place.
pub fn Catalog.is_lower(self, a: Id, b: Id) -> Bool { @keys.key_at(a)[..] < @keys.key_at(b)[..] }

fn Catalog.add_at(edit self, place: Place, part: Part) -> Id {
  if part.value is :group(shape, parts) { return @add_group(place, shape, parts) }

  // Accepted spellings all match each other, so nothing else may come between them.
  is_accepted =
    part.tolerance is :spellings(accepted) and part.value is :text(text) and accepted.has(text)
  @start_key(place, u8(Int(is_accepted)))
  ordering.add_single(part.value, edit @scratch)
  @find_key() else @push(:single(part))
}

fn Catalog.add_group(edit self, outer: Place, shape: Shape, parts: Map<Step, Part>) -> Id {
  inside = if shape is :case(name) { @place_under(outer, name) } else { outer }
  var entries = List<Slot>()
  for step, part in parts {
    // Two records, cases or lists of one type have their parts in the same order.
    place = if step is :key(key) {
      @place_under(inside, unnumbered(key))
    } else {
      @place_under(inside, u32(entries.size).be_bytes())
    }

    // allow(may-not-terminate): each call goes a level down the tree.
    entries.push(Slot { place, id: @add_at(place, part), size: 1 })
  }

  slots = if shape.is_unordered() { @with_bags(entries) } else { entries }
  @start_key(inside, 2)
  for slot in slots { @scratch.put_be32(u32(slot.id)) }
  @find_key() else @push(:group(Group { shape: inside, size: parts.size, slots }))
}

fn Catalog.with_bags(edit self, entries: [Slot]) -> List<Slot> {
  sorted = entries.sorted_by(entry => (entry.place, entry.id))
  sorted.chunks_by(entry => entry.place).map(alike => Slot {
    place: alike[0].place,
    id: if alike is [only] { only.id } else { @add_bag(alike) },
    size: alike.size,
  })
}

fn Catalog.add_bag(edit self, alike: [Slot]) -> Id {
  var items = items_of(alike.map(entry => entry.id))
  @start_key(alike[0].place, 3)
  for item in items {
    @scratch.put_be32(u32(item.id))
    @scratch.put_be32(u32(item.count))
  }

  if @find_key() is some(id) { return id }

  is_ranked = items.all(item => @is_ranked(item.id))
  if is_ranked { items.sort_with((a, b) => @is_lower(a.id, b.id)) }
  @push(:bag(Bag { size: alike.size, items, is_ranked }))
}

fn Catalog.place_under(edit self, outer: Place, step: [u8]) -> Place {
  @start_key(outer, 0)
  @scratch.extend(step)
  if @places.position(@scratch) is some(position) { return position + 1 }
  @places.add(@scratch)
  @places.size
}

fn Catalog.start_key(edit self, place: Place, tag: u8) {
  @scratch.clear()
  @scratch.put_be32(u32(place))
  @scratch.push(tag)
}

fn Catalog.find_key(self) -> Id? { try @keys.position(@scratch) }

fn Catalog.push(edit self, take node: Node) -> Id {
  @keys.add(@scratch)
  @nodes.push(node)
  @nodes.size - 1
}
