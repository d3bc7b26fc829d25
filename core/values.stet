// Settings as plain data. Every record is turned into these types before it's compared, so that one
// comparison, and one proof of it, serves records of every shape.

// How far a field may stray from its baseline.
pub type Tolerance = exact | within(u64) | spellings(List<Text>)

pub type Value =
  | missing  // There's nothing at this place, as past the end of a list.
  | absent  // An optional that's none. One that's present is just the value that it holds.
  | holds_absent(Size)  // A present optional with none inside it, below this many `some`s.
  | integer(i128)
  | decimal(units: Int, places: Places)  // 1.50 is 150 units with 2 places.
  | float(F64)
  | text(Text)
  | flag(Bool)
  | duration(Duration)
  | moment(Moment)
  | group(Shape, Map<Step, Part>)

pub type Places = Int where 0 <= it <= 18

pub type Shape = record | list

// The way from a group to one of its parts.
pub type Step = field(Text) | index(Size)

pub data Part { value: Value, tolerance: Tolerance }
