// Gives each different value in some lookalikes an id, so that two are unchanged just if their ids
// are equal, whatever order their entries came in. Pairing then works on each value once, however
// often it's repeated.

import ../numbering { unnumbered }
import ../values { Part, Shape, Step }
import ./ordering

pub type Id = Size

// Stands for one way down from the lookalikes, with no numbers in its keys. Only values that are on
// one trail are ever compared, so they have one type and one tolerance.
pub type Trail = Size

pub type Node =
  | single(read Part)
  | group(Group)
  | bag(Bag)  // The entries of a group that go by one key, if there are several.

// A case's name is part of its trail, so two groups have one shape if they have one trail. The
// slots are in the order of their trails. `size` counts each of a bag's items.
pub data Group { trail: Trail, size: Size, slots: List<Slot> }
pub data Slot { trail: Trail, id: Id, size: Size }

// If every item is ranked, they're in order from low to high.
pub data Bag { size: Size, items: List<Item>, is_ranked: Bool }
pub data Item { id: Id, count: Size }

// Counts each of `ids`, in which equal ones are together.
pub fn items_of(ids: [Id]) -> List<Item> {
  ids.chunks_by(id => id).map(same => Item { id: same[0], count: same.size })
}

// A node's signature is the bytes that tell it from the others: its trail, its Kind, and then what
// it holds. `is_lower` relies on that order, and on the order of these cases.
type Kind =
  | single
  | accepted_spelling  // These all match each other, so no other text may sort between them.
  | group
  | bag

pub type Catalog {
  pub readonly nodes: List<Node> = [],
  ids: Map<List<u8>, Id> = Map(),  // By signature, and in the same order as `nodes`.
  named_trails: Map<List<u8>, Trail> = Map(),
  numbered_trails: List<List<Trail>> = [[]],  // For each trail, those of the positions under it.
  scratch: List<u8> = [],  // Bytes to look up are written here, to save making a list for each.
}

pub fn Catalog.new() -> Catalog { Catalog {} }

// Returns the id of each lookalike's value.
pub fn Catalog.add(edit self, parts: [read Part]) -> List<Id> {
  from parts

  var ids = List<Id>()
  @nodes.reserve(parts.size)
  @ids.reserve(parts.size)
  for part in parts { ids.push(@add_at(0, part)) }
  ids
}

// True of a single value, unless it has a default. Of the ranked values on one trail, any that's
// between two that match is a match for both.
pub fn Catalog.is_ranked(self, id: Id) -> Bool {
  @nodes[id] is :single(part) and part.tolerance is not :defaulted(_)
}

// Orders two ranked values that are on one trail. Their signatures begin alike, so the Kind
// decides, and then the bytes from ordering.stet, which sort as the values do.
pub fn Catalog.is_lower(self, a: Id, b: Id) -> Bool { @ids.key_at(a)[..] < @ids.key_at(b)[..] }

fn Catalog.add_at(edit self, trail: Trail, part: Part) -> Id {
  from part

  if part.value is :group(shape, parts) { return @add_group(trail, shape, parts) }

  is_accepted =
    part.tolerance is :spellings(accepted) and part.value is :text(text) and accepted.has(text)
  @start_signature(trail, if is_accepted { :accepted_spelling } else { :single })
  ordering.add_head(part.value, edit @scratch)
  id = @id_of_signature()
  if id == @nodes.size { @nodes.push(:single(part)) }
  id
}

fn Catalog.add_group(edit self, outer: Trail, shape: Shape, parts: Map<Step, Part>) -> Id {
  from parts

  inside = if shape is :case(name) { @trail_named(outer, name) } else { outer }
  var entries = List<Slot>()
  entries.reserve(parts.size)
  for step, part in parts {
    // Two records, cases or lists of one type have their parts in the same order.
    trail = if step is :key(key) {
      @trail_named(inside, unnumbered(key))
    } else {
      @trail_at(inside, entries.size)
    }

    // allow(may-not-terminate): each call goes a level down the tree.
    entries.push(Slot { trail, id: @add_at(trail, part), size: 1 })
  }

  slots = if shape.is_unordered() { @with_bags(entries) } else { entries }
  @start_signature(inside, :group)
  for slot in slots { @scratch.put_be32(u32(slot.id)) }
  id = @id_of_signature()
  if id == @nodes.size {
    @nodes.push(:group(Group { trail: inside, size: parts.size, slots }))
  }

  id
}

fn Catalog.with_bags(edit self, entries: [Slot]) -> List<Slot> {
  sorted = entries.sorted_by(entry => (entry.trail, entry.id))
  sorted.chunks_by(entry => entry.trail).map(alike => Slot {
    trail: alike[0].trail,
    id: if alike is [only] { only.id } else { @add_bag(alike) },
    size: alike.size,
  })
}

fn Catalog.add_bag(edit self, alike: [Slot]) -> Id {
  var items = items_of(alike.map(entry => entry.id))
  @start_signature(alike[0].trail, :bag)
  for item in items {
    @scratch.put_be32(u32(item.id))
    @scratch.put_be32(u32(item.count))
  }

  id = @id_of_signature()
  if id < @nodes.size { return id }

  is_ranked = items.all(item => @is_ranked(item.id))
  if is_ranked { items.sort_with((a, b) => @is_lower(a.id, b.id)) }
  @nodes.push(:bag(Bag { size: alike.size, items, is_ranked }))
  id
}

fn Catalog.trail_named(edit self, outer: Trail, name: [u8]) -> Trail {
  @scratch.clear()
  @scratch.put_be32(u32(outer))
  @scratch.extend(name)
  trail = @named_trails.get_or_insert(@scratch, @numbered_trails.size)
  if trail == @numbered_trails.size { @numbered_trails.push([]) }
  trail
}

fn Catalog.trail_at(edit self, outer: Trail, position: Size) -> Trail {
  if position == @numbered_trails[outer].size {
    @numbered_trails[outer].push(@numbered_trails.size)
    @numbered_trails.push([])
  }

  @numbered_trails[outer][position]
}

fn Catalog.start_signature(edit self, trail: Trail, kind: Kind) {
  @scratch.clear()
  @scratch.put_be32(u32(trail))
  @scratch.push(u8(Int(kind)))
}

// The id of the signature that's in `scratch`. If that's new, the caller has to add its node.
fn Catalog.id_of_signature(edit self) -> Id { @ids.get_or_insert(@scratch, @nodes.size) }
