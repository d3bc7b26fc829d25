// Numbers, Bools and times, with and without a margin.

import tolerance { Settings, Value, compare }

data Exact<T> { value: T }
data Loose<T> { value: T }
Loose<T: Settings> is Settings { value as :within(1) }
data Wide<T> { value: T }
Wide<T: Settings> is Settings { value as :within(128) }

fn is_same<T: Settings + Copy>(a: T, b: T) -> Bool {
  compare(Exact<T> { value: a }, Exact<T> { value: b }).is_empty()
}

fn is_close<T: Settings + Copy>(a: T, b: T) -> Bool {
  compare(Loose<T> { value: a }, Loose<T> { value: b }).is_empty()
}

fn is_near<T: Settings + Copy>(a: T, b: T) -> Bool {
  compare(Wide<T> { value: a }, Wide<T> { value: b }).is_empty()
}

test "integers of every width keep their margin at the ends of their range" {
  expect is_close<u8>(255, 254) and not is_close<u8>(255, 0)
  expect is_close<u16>(0, 1) and not is_close<u16>(0, 65535)
  expect is_close<u32>(0, 1) and not is_close<u32>(0, u32.max_value())
  expect is_close(u64.max_value(), u64.max_value() - 1) and not is_close<u64>(0, u64.max_value())
  expect is_close<i8>(-128, -127) and not is_close<i8>(-128, 127)
  expect is_close<i16>(0, -1) and not is_close<i16>(1, -1)
  expect is_close<i32>(0, -1) and not is_close<i32>(1, -1)
  expect not is_close(Int.min_value(), Int.max_value())
  expect not is_close(i128.min_value(), i128.max_value())
}

type Volts = Decimal(2)
type Fine = Decimal(18)

test "a Decimal's margin is in whole units, and not in its last place" {
  expect is_close<Volts>(3.30, 4.30) and not is_close<Volts>(3.30, 4.31)
  expect is_close<Volts>(0.50, -0.50) and not is_close<Volts>(0.50, -0.51)
  expect is_close<Fine>(8, 9) and not is_close<Fine>(8, 9.000000000000000001)
  expect not is_same<Volts>(3.30, 3.31)
}

test "floats that are written a margin apart are within it" {
  for hundredths in -2000..2000 {
    low = F64(hundredths) / 100.0
    (edge, beyond) = (F64(hundredths + 100) / 100.0, F64(hundredths + 101) / 100.0)
    expect is_close(low, edge) and is_close(edge, low) and is_close(F32(low), F32(edge))
    expect not is_close(low, beyond) and not is_close(beyond, low)
    expect not is_close(F32(low), F32(beyond))
  }
}

test "a float's margin can be wider than 1" {
  for tenths in -2000..2000 {
    low = F64(tenths) / 10.0
    (edge, beyond) = (F64(tenths + 1280) / 10.0, F64(tenths + 1281) / 10.0)
    expect is_near(low, edge) and is_near(edge, low) and is_near(low, low + 2.0)
    expect not is_near(low, beyond) and not is_near(beyond, low)
    expect is_near(F32(low), F32(edge)) and not is_near(F32(low), F32(beyond))
  }
}

test "floats that are whole numbers get no allowance for rounding" {
  expect is_close(4000000000000000.0, 4000000000000001.0)
  expect not is_close(4000000000000000.0, 4000000000000002.0)
  expect not is_close(9007199254740992.0, 9007199254740994.0)
  expect not is_close(1e300, (1e300).nextafter(0.0))
}

test "an F32 is compared as it's held, and not as it prints" {
  // These print as 63.003906 and 64.00391.
  expect is_close<F32>(63.00390625, 64.00390625)

  // These print as 1073741800, 1073742000 and 1073742100.
  expect is_near<F32>(1073741824.0, 1073741952.0) and not is_near<F32>(1073741824.0, 1073742080.0)
  expect not is_close<F32>(16777216.0, 16777218.0)
}

test "the next float past a margin is a drift" {
  expect not is_close(1.2, (2.2).nextafter(3.0))
  expect not is_close(F32(1.2), F32(2.2).nextafter(3.0))
  expect not is_close(0.0, (1.0).nextafter(2.0))
  expect not is_close(4000000000000000.0, 4000000000000001.5)
}

test "a float's margin isn't noticeably wider than it's declared" {
  expect not is_close(1.2, 2.200000000001)
  expect not is_close(F64.max_value(), -F64.max_value())
  expect not is_same(1.0, 1.0 + F64.epsilon())
}

test "NaN and the infinities match only themselves" {
  floats = [0.0 / 0.0, F64.infinity(), -F64.infinity(), 1.0]
  (i, j) = (each(0..4), each(0..4))
  expect is_same(floats[i], floats[j]) == (i == j)
  expect is_close(floats[i], floats[j]) == (i == j)
  expect is_close(F32(floats[i]), F32(floats[j])) == (i == j)
}

test "floats are exactly the same only when they're equal" (a: F32, b: F32) {
  expect is_same(a, b) == (a == b or (a.is_nan() and b.is_nan()))
  expect is_same(0.0, -0.0)
}

test "other single values match only when they're equal" {
  expect is_same<Str>("a", "a") and not is_same<Str>("a", "A")
  expect is_same<Char>('é', 'é') and not is_same<Char>('é', 'e')
  expect is_same(1m, 60s) and not is_same(1s, 1s + 1us)
  expect is_same(Moment.epoch(), Moment.epoch())
    and not is_same(Moment.epoch(), Moment.epoch() + 1us)
}

// An exact field drifts if it changes at all, and the drift has `value_of` each side.
fn expect_exact<T: Settings + Copy + Equal>(a: T, b: T, value_of: fn(T) -> Value) {
  report = compare(Exact<T> { value: a }, Exact<T> { value: b })
  expected: List<(Value, Value)> = if a == b { [] } else { [(value_of(a), value_of(b))] }
  expect report.map(drift => (drift.baseline, drift.reported)) == expected
}

data Scalars {
  signed: (i8, i16, i32, Int, i128),
  unsigned: (u8, u16, u32, u64),
  volts: Volts,
  flag: Bool,
  timeout: Duration,
  since: Moment,
}

test "a drift has each side's value just as it was" (a: Scalars, b: Scalars) {
  expect_exact(a.signed.0, b.signed.0, n => :integer(n))
  expect_exact(a.signed.1, b.signed.1, n => :integer(n))
  expect_exact(a.signed.2, b.signed.2, n => :integer(n))
  expect_exact(a.signed.3, b.signed.3, n => :integer(n))
  expect_exact(a.signed.4, b.signed.4, n => :integer(n))
  expect_exact(a.unsigned.0, b.unsigned.0, n => :integer(n))
  expect_exact(a.unsigned.1, b.unsigned.1, n => :integer(n))
  expect_exact(a.unsigned.2, b.unsigned.2, n => :integer(n))
  expect_exact(a.unsigned.3, b.unsigned.3, n => :integer(n))
  expect_exact(a.volts, b.volts, volts => :decimal(volts.units, 2))
  expect_exact(a.flag, b.flag, flag => :flag(flag))
  expect_exact(a.timeout, b.timeout, timeout => :duration(timeout))
  expect_exact(a.since, b.since, since => :moment(since))
}

test "a drift has each side's float just as it was" (wide: F64, narrow: F32) {
  if not wide.is_nan() { expect_exact(0.1, wide, x => :float(x)) }
  if not narrow.is_nan() { expect_exact<F32>(0.1, narrow, x => :float32(x)) }
}
