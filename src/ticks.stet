// Chooses round distances to mark along a side of a picture.

// A round number of millimeters: 1, 2 or 5 times a power of ten.
pub data Round { digit: Int, exponent: Int }

pub fn Round.at_least(millimeters: F64) -> Round {
  var exponent = (millimeters.log10().floor().to_int() else panic("a length is above zero")) - 1
  loop {
    for digit in [1, 2, 5] {
      if F64.from_decimal(digit, exponent) >= millimeters { return Round { digit, exponent } }
    }

    exponent += 1
  }
}

// Going through decimal makes 3 times 0.1 print as 0.3.
pub fn Round.times(self, count: Int) -> F64 { F64.from_decimal(count * @digit, @exponent) }

pub data Tick { pixel: Int, millimeters: F64, has_label: Bool }

// Returns the distance from one tick to the next, and how many of those there are to a label.
pub fn interval(pitch: F64, label_gap: Size) -> (Round, Int) {
  labeled = Round.at_least(F64(label_gap) * pitch)
  match labeled.digit {
    1 => (Round { digit: 2, exponent: labeled.exponent - 1 }, 5)
    2 => (Round { digit: 5, exponent: labeled.exponent - 1 }, 4)
    else => (Round { digit: 1, exponent: labeled.exponent }, 5)
  }
}

// Marks a side that's `size` pixels long, with distances from the pixel `zero`. Each tick is on the
// pixel that's nearest to its distance, and labels are at least `label_gap` pixels apart.
pub fn along(size: Size, zero: Size, pitch: F64, label_gap: Size) -> List<Tick> {
  (step, per_label) = interval(pitch, label_gap)
  most = 1 + ((F64(size) * pitch / step.times(1)).to_int() else panic("ticks are pixels apart"))
  var ticks = List<Tick>()
  for count in -most..=most {
    millimeters = step.times(count)
    if (millimeters / pitch).round().to_int(-zero, size - zero - 1) is some(offset) {
      ticks.push(Tick { pixel: zero + offset, millimeters, has_label: count % per_label == 0 })
    }
  }

  ticks
}

// Writes a distance to about a thousandth of a pixel.
pub fn distance_text(millimeters: F64, pitch: F64) -> Text {
  places = (3.0 - pitch.log10().floor()).to_int_clamped(1, 15)
  millimeters.to_fixed(places).without_trailing_zeros()
}
