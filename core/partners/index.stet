// Counts the drifts between one value and each of many others at once. It goes through just the
// others that share each of the one's trails, and weighs each different value there only once.

import ./catalog { Catalog, Id, Trail }
import ./distances

// Laying the values out takes about as long as this many passes over them, and often there's just
// one.
const plain_passes = 32

// With no more values than this, it saves nothing.
const too_few = 8

pub type Index { ids: List<Id>, use_count: Size = 0, layout: Layout = :plain }

type Layout =
  | plain
  | ranked(List<u32>)  // The positions of the values, from low to high.
  | split(Split)

// The values that are groups, taken apart.
data Split {
  trails: List<u32>,  // For each value, its trail and its size, if it's a group.
  sizes: List<u32>,
  bags: List<u32>,  // The positions of those that are bags.
  postings: Map<Trail, Postings>,
}

// The groups that have something on one trail, and an index of the different values that they have
// there. A posting gives a group's position, and that of its value in `inside`.
data Postings { entries: List<Posting>, inside: Index }
data Posting { position: u32, inside_at: u32, size: u32 }

const no_trail = u32.max_value()

pub fn Index.new(take ids: List<Id>) -> Index { Index { ids } }

// Returns the drifts between one value and each of those in the index.
pub fn Index.drifts_from(edit self, catalog: Catalog, id: Id) -> List<u32> {
  @use_count += 1
  if @use_count == plain_passes and @ids.size > too_few { @layout = layout_of(catalog, @ids) }

  if @layout is :ranked(order) and catalog.is_ranked(id) {
    // allow(may-not-terminate): each call that leads back here goes a level down the value.
    return ranked_drifts(catalog, id, @ids, order)
  }

  if edit @layout is :split(split) and catalog.nodes[id] is :group(_) {
    return split.drifts_from(catalog, id, @ids)
  }

  @ids.map(other => u32(distances.drifts(catalog, id, other)))
}

fn layout_of(catalog: Catalog, ids: [Id]) -> Layout {
  if ids.all(id => catalog.is_ranked(id)) {
    var order = List.filled_by(ids.size, position => u32(position))
    order.sort_with((a, b) => catalog.is_lower(ids[a], ids[b]))
    return :ranked(order)
  }

  var split = Split {
    trails: List.filled(ids.size, no_trail),
    sizes: List.filled(ids.size, 0),
    bags: [],
    postings: Map(),
  }

  var inside_positions = Map<Id, u32>()
  for position, id in ids {
    if catalog.nodes[id] is :bag(_) { split.bags.push(u32(position)) }
    :group(group) = catalog.nodes[id] else continue
    (split.trails[position], split.sizes[position]) = (u32(group.trail), u32(group.size))
    for slot in group.slots {
      edit postings =
        split.postings.get_or_insert(slot.trail, Postings { entries: [], inside: Index.new([]) })
      inside_at = inside_positions.get_or_insert(slot.id, u32(postings.inside.ids.size))
      if inside_at == postings.inside.ids.size { postings.inside.ids.push(slot.id) }
      postings.entries.push(Posting { position: u32(position), inside_at, size: u32(slot.size) })
    }
  }

  :split(split)
}

// The singles that match one are side by side.
fn ranked_drifts(catalog: Catalog, id: Id, ids: [Id], order: [u32]) -> List<u32> {
  start = order.partition_point(
    at => catalog.is_lower(ids[at], id) and distances.drifts(catalog, id, ids[at]) > 0
  )
  count = order[start..].partition_point(at => distances.drifts(catalog, id, ids[at]) == 0)
  var drifts = List.filled(ids.size, u32(1))
  for at in order[start..start + count] { drifts[at] = 0 }
  drifts
}

// Each entry of two groups is a drift, unless the other has something on its trail.
fn Split.drifts_from(edit self, catalog: Catalog, id: Id, ids: [Id]) -> List<u32> {
  :group(group) = catalog.nodes[id] else panic("only a group is split")
  (trail, size) = (u32(group.trail), u32(group.size))
  var drifts =
    List<u32>.filled_by(ids.size, at => if @trails[at] == trail { size + @sizes[at] } else { 1 })
  for at in @bags { drifts[at] = u32(distances.drifts(catalog, id, ids[at])) }

  // Where all of the others have one value, it adds the same to each.
  var for_each = 0
  for slot in group.slots {
    edit postings = @postings.get(slot.trail) else continue
    inside = postings.inside.drifts_from(catalog, slot.id)
    if inside is [only] and postings.entries.size == ids.size {
      for_each += Int(only) - postings.entries[0].size - slot.size
      continue
    }

    for posting in postings.entries {
      edit count = drifts[posting.position]
      count = count + inside[posting.inside_at] - posting.size - u32(slot.size)
    }
  }

  for edit count in drifts { count = u32(count + for_each) }
  drifts
}
