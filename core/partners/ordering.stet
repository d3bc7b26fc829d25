// Sorts values from low to high, whatever the order of the unordered groups inside them.

import ../numbering { unnumbered }
import ../values { Part, Shape, Step, Value }

// The positions of `parts`, from that of the lowest value. Equal ones stay in order.
pub fn low_to_high(parts: [read Part]) -> List<Int> {
  var positions = List.filled_by(parts.size, position => position)
  if parts.size > 1 {
    keys = parts.map(part => sort_key(part.value))
    positions.sort_by(position => keys[position][..])
  }

  positions
}

// Bytes that sort as the values do. No value's bytes begin with another's, so they can be joined.
fn sort_key(value: Value) -> List<u8> {
  var key = List<u8>(), own_orders = List<u8>()
  add_value(value, edit key, edit own_orders)

  // Two values that differ only in the order of a Map, say, still print differently. This decides
  // between them, and comes last so that it decides nothing else.
  key.append(own_orders)
  key
}

fn add_value(value: Value, edit key: List<u8>, edit own_orders: List<u8>) {
  add_head(value, edit key)
  if value is :group(shape, parts) { add_parts(shape, parts, edit key, edit own_orders) }
}

// Adds the bytes that come before any parts. For a value that isn't a group that's all of them, and
// they're equal just if it's unchanged.
pub inline fn add_head(value: Value, edit key: List<u8>) {
  // Two values that are sorted together have one type, so all that are present can share a first
  // byte.
  key.push(if value is :missing | :absent { 0 } else if value is :holds_absent(_) { 1 } else { 2 })
  match value {
    :missing | :absent => {}
    :holds_absent(depth) => add_number(depth, edit key)
    :integer(n) => add_number(n, edit key)
    :decimal(units, _) => add_number(units, edit key)
    :float(x) => add_float(x, edit key)
    :float32(x) => add_float(F64(x), edit key)
    :text(text) => add_text(text, edit key)
    :flag(is_set) => key.push(if is_set { 1 } else { 0 })
    :duration(duration) => add_number(duration.micros(), edit key)
    :moment(moment) => add_number(moment.micros(), edit key)
    :group(shape, _) => if shape is :case(name) { add_text(name, edit key) }
  }
}

// The first byte has the number's sign and length, and the rest are as many of its bytes as it
// needs.
fn add_number(n: i128, edit key: List<u8>) {
  var length = 0
  while length < 16 and n >> (8 * length) is not -1 | 0 { length += 1 }

  key.push(u8(if n < 0 { 16 - length } else { 17 + length }))
  for at in reverse 0..length { key.push(u8.wrap(n >> (8 * at))) }
}

// -0.0 matches 0.0 and prints as it does, so it has to sort as it does too.
fn add_float(x: F64, edit key: List<u8>) {
  key.put_be64((if x == 0.0 { 0.0 } else { x }).ordered_bits())
}

// UTF-8 has no byte 255, so adding 1 to each leaves 0 free to mark the end.
fn add_text(text: [u8], edit key: List<u8>) {
  for byte in text { key.push(byte + 1) }
  key.push(0)
}

// Each part has a 1 before it and the last has a 0 after it, so a list sorts before a longer one
// that begins the same way.
fn add_parts(shape: Shape, parts: Map<Step, Part>, edit key: List<u8>, edit own_orders: List<u8>) {
  if shape.is_unordered() {
    var entries = List<(List<u8>, Int)>()
    for step, part in parts {
      var entry: List<u8> = [1]
      if shape is :map and step is :key(name) { add_text(unnumbered(name), edit entry) }
      add_value(part.value, edit entry, edit own_orders)
      entries.push((entry, entries.size))
    }

    entries.sort()
    for (entry, position) in entries {
      key.extend(entry)
      add_number(position, edit own_orders)
    }
  } else {
    for _, part in parts {
      key.push(1)
      add_value(part.value, edit key, edit own_orders)
    }
  }

  key.push(0)
}
