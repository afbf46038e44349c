fn round_up(millimeters: F64) -> F64 { Round.at_least(millimeters).times(1) }

expect [1.0, 1.01, 0.031, 501.0, 1000.0].map(round_up) == [1.0, 2.0, 0.05, 1000.0, 1000.0]

test distance_text {
  9.899999999, 0.3 => "9.9"
  100.0, 50.0      => "100"
  0.0375, 0.0125   => "0.0375"
}

test "labels on both sides of the core" {
  labeled = along(61, 30, 0.01, 10).filter(tick => tick.has_label)
  expect labeled.map(tick => "{tick.millimeters} at {tick.pixel}").join(", ")
    == "-0.3 at 0, -0.2 at 10, -0.1 at 20, 0 at 30, 0.1 at 40, 0.2 at 50, 0.3 at 60"
}

type Exponent = Int where -9 <= it <= 4

test "ticks are where they say they are, and reach both ends" (
  before: u8,
  after: u16,
  digits: u16,
  exponent: Exponent,
) {
  pitch = F64.from_decimal(Int(digits) + 1, exponent)
  size = Int(before) + Int(after) + 1
  ticks = along(size, before, pitch, 50)
  expect ticks.any(tick => tick.pixel == before and tick.millimeters == 0.0 and tick.has_label)
  expect ticks[0].pixel < 32 and ticks[ticks.size - 1].pixel >= size - 32
  for i, tick in ticks {
    expect 0 <= tick.pixel < size
    expect (F64(tick.pixel - Int(before)) - tick.millimeters / pitch).abs() <= 0.5
    if i > 0 { expect 9 <= tick.pixel - ticks[i - 1].pixel <= 32 }
  }
}
