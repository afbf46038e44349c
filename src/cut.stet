// Samples a whole picture, on all cores.
import cores
import ./bricks { Bricks, reads_agree_with }
import ./overlap { Suspects }
import ./plan { Plan, Row, View }
import ./sampler { Sample }
import ./scan { Scan }
import ./stepping { Count, Line, Span }

// Rows are sampled in strips of at most this many voxels, and this many pixels. One row of a strip
// crosses under 30 bricks, so they're all still loaded for the next row, however wide the picture.
const max_strip = 256
pub const bricks_per_core = 64

// The bricks where two bands meet are read twice, so a thinner band isn't worth a core.
const min_band_rows = 48

// The samples of a picture, a row at a time from the top left.
pub data Cut { width: Size, height: Size, samples: List<Sample> }
  where samples.size == width * height

// Whether a sample is what the scan has at the row's pixel `i`.
pub spec fn is_pixel_of(sample: Sample, row: Row, i: Count, scan: Scan, file: [u8]) -> Bool {
  Line.from_voxels(row.start.over(scan.spacing), row.step.over(scan.spacing)) is some(line)
    and sample.is_from(line, i, scan, file)
}

// `read` has to fill its buffer from the given offset in the scan's file, or fail.
pub fn make<E: Copy>(
  scan: Scan,
  plan: Plan,
  view: View,
  read: concurrent fn(Int, edit [u8]) fails E,
) -> Cut {
  spec size = plan.row_size()
  spec count = plan.row_count(view)
  claim if succeeds {
    (result.width, result.height) == if view is :lengthwise { (count, size) } else { (size, count) }
  }

  // Every pixel is what the scan has at its place, or is missing if that's outside the scan.
  claim every file: List<u8> {
    if succeeds and reads_agree_with(file) {
      every r in 0..count {
        every i in 0..size {
          at = if view is :lengthwise { i * count + r } else { r * size + i }
          is_pixel_of(result.samples[at], plan.row(view, r), i, scan, file)
        }
      }
    }
  }

  rows = List.filled_by(plan.row_count(view), index => plan.row(view, index))
  band_rows = max(rows.size.ceil_div(cores.count()), min_band_rows)
  parts = List.filled_by(rows.size.ceil_div(band_rows), b => {
    rows[b * band_rows..min((b + 1) * band_rows, rows.size)]
  })

  prove every b in 0..parts.size {
    identical(parts[b], rows[b * band_rows..min((b + 1) * band_rows, rows.size)])
  }

  bands = cores.map(parts, band => sample_band(scan, plan, band, read))
  prove every file: List<u8> {
    if reads_agree_with(file) {
      every b in 0..bands.size { has_rows(bands[b], parts[b], size, scan, file) }
    }
  }

  by_rows = Cut { width: plan.row_size(), height: rows.size, samples: bands.flatten() }
  prove every file: List<u8> {
    if reads_agree_with(file) { has_rows(by_rows.samples, rows, size, scan, file) }
  } by {
    if reads_agree_with(file) {
      bands_join_up(bands, parts, rows, band_rows, size, scan, file)
    }
  }

  if view is :lengthwise { by_rows.transposed() } else { by_rows }
}

fn sample_band<E>(
  scan: Scan,
  plan: Plan,
  rows: [Row],
  read: fn(Int, edit [u8]) fails E,
) -> List<Sample> {
  claim every file: List<u8> {
    if succeeds and reads_agree_with(file) { has_rows(result, rows, plan.row_size(), scan, file) }
  }

  lines = rows.map(row => line_in_voxels(scan, row))
  width = plan.row_size()
  strip_size = (F64(max_strip) * scan.finest_spacing() / plan.pitch).to_int_clamped(1, max_strip)
  var loaded = Bricks.new(scan, bricks_per_core)
  var samples = List.filled(rows.size * width, Sample.missing)
  for first in 0..width by strip_size {
    span = Span { first, end: min(first + strip_size, width) }
    for i, line in lines {
      invariant every file: List<u8> {
        if reads_agree_with(file) {
          loaded.agree_with(file) and every r in 0..rows.size {
            every k in 0..if r < i { span.end } else { first } {
              samples[r * width + k].is_from(lines[r], k, scan, file)
            }
          }
        }
      }

      sampler.sample_line(line, span, edit loaded, read, edit samples[i * width..(i + 1) * width])
    }
  }

  mark_repeats(plan, rows, edit samples)
  samples
}

fn mark_repeats(plan: Plan, rows: [Row], edit samples: [Sample]) {
  // Hatching changes no density.
  claim every i in 0..samples.size { samples[i].level() == (old samples)[i].level() }

  var start = 0
  for at_station in rows.chunks_by(row => row.station) {
    suspects = Suspects.new(plan, at_station[0].station)
    for row in at_station {
      suspects.mark_row(plan, row, index => samples[start + index].mark_repeated())
      start += plan.row_size()
    }
  }
}

pub fn line_in_voxels(scan: Scan, row: Row) -> Line {
  Line.from_voxels(row.start.over(scan.spacing), row.step.over(scan.spacing))
    else fail plan.Problem.too_far
}

fn Cut.transposed(self) -> Cut {
  claim result.width == @height and result.height == @width
  claim every y in 0..@height { @has_moved(y, @width, result.samples) }

  var samples = List.filled(@samples.size, Sample.missing)

  // A few rows at a time, so that those being read stay in the processor's cache.
  for top in 0..@height by 32 {
    for x in 0..@width {
      invariant every row in 0..min(top + 32, @height) {
        @has_moved(row, if row < top { @width } else { x }, samples)
      }

      for y in top..min(top + 32, @height) { samples[x * @height + y] = @samples[y * @width + x] }
    }
  }

  Cut { width: @height, height: @width, samples }
}

// Whether the first `count` samples of the row `y` are in that column of `turned`.
spec fn Cut.has_moved(self, y: Int, count: Int, turned: [Sample]) -> Bool {
  every x in 0..count { turned.get(x * @height + y) == @samples.get(y * @width + x) }
}

// Whether the samples are those of these rows, one row after another.
spec fn has_rows(samples: [Sample], rows: [Row], width: Count, scan: Scan, file: [u8]) -> Bool {
  samples.size == rows.size * width and every r in 0..rows.size {
    every i in 0..width { is_pixel_of(samples[r * width + i], rows[r], i, scan, file) }
  }
}

proof fn bands_join_up(
  bands: [List<Sample>],
  parts: [[Row]],
  rows: [Row],
  band_rows: Int,
  width: Count,
  scan: Scan,
  file: [u8],
) {
  require band_rows > 0, bands.size == parts.size == rows.size.ceil_div(band_rows)
  require every b in 0..parts.size {
    identical(parts[b], rows[b * band_rows..min((b + 1) * band_rows, rows.size)])
  }

  require every b in 0..parts.size { has_rows(bands[b], parts[b], width, scan, file) }

  spec joined = bands.flat_map(list => list)

  require joined.size == rows.size * width

  claim has_rows(joined, rows, width, scan, file)

  prove every r in 0..rows.size {
    every i in 0..width { is_pixel_of(joined[r * width + i], rows[r], i, scan, file) }
  } by {
    (b, within) = (r / band_rows, r % band_rows)
    joined_at(bands, band_rows * width, b, within * width + i)
  }
}

// Where a band's sample is once the bands are joined, if those before it all have the same size.
proof fn joined_at(bands: [List<Sample>], band_size: Int, band: Int, at: Int) {
  require 0 <= band < bands.size, 0 <= at < bands[band].size
  require every earlier in 0..band { bands[earlier].size == band_size }
  claim bands.flat_map(list => list).get(band * band_size + at) == bands[band][at]

  prove bands == [bands[0]] + bands[1..]

  if band > 0 { joined_at(bands[1..], band_size, band - 1, at) }
}
