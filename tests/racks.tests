// Maps whose keys differ only in a skipped field, for the tests of lookalikes and their models.

import tolerance { Settings }

pub type Level = Int where 0 <= it <= 3

pub data Slot { bank: Bool, serial: Int }
Slot is Settings { skip serial }

pub data Load { watts: Level, volts: Level = 0 }
Load is Settings { watts as :within(1) }

pub data Rack<T> { loads: Map<Slot, T> }

// Each entry is a bank and its load, and gets a serial number of its own.
pub fn rack<T: Copy>(entries: [(Bool, T)], first_serial: Int = 0) -> Rack<T> {
  var loads = Map<Slot, T>()
  for index, (bank, load) in entries { loads[Slot { bank, serial: first_serial + index }] = load }
  Rack<T> { loads }
}

pub fn one_bank<T: Copy>(loads: [T]) -> Rack<T> { rack<T>(loads.map(load => (true, load))) }

pub fn reversed<T: Copy>(original: Rack<T>) -> Rack<T> {
  Rack<T> { loads: Map.of_pairs(original.loads.map((slot, load) => (slot, load)).reversed()) }
}
