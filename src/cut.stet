// Samples whole pictures, on all processors.
import cores as processors
import ./blocks { bricks_per_block }
import ./bricks { Bricks, reads_agree_with }
import ./overlap { Suspects }
import ./plan { Plan, Row }
import ./sampler { Sample }
import ./scan { Scan }
import ./stepping { Count, Line, Span }

// The bricks where two bands meet are read twice, so a band is only worth a processor if it's this
// many rows or this many voxels thick.
const min_band = 48

// Sections that are cut together are in memory together. So unless there's only one, there are at
// most `max_batch`, and their rows add up to at most this many voxels, and this many pixels.
const max_batch_length = 1 << 23
const max_batch = 128

// The samples of a picture, a row at a time from the top left.
pub data Cut { width: Size, height: Size, samples: List<Sample> }
  where samples.size == width * height

// Whether a sample is what the scan has at the row's pixel `i`.
pub spec fn is_pixel_of(sample: Sample, row: Row, i: Count, scan: Scan, file: [u8]) -> Bool {
  Line.from_voxels(row.start.over(scan.spacing), row.step.over(scan.spacing)) is some(line)
    and sample.is_from(line, i, scan, file)
}

// `read` has to fill its buffer from the given offset in the scan's file, or fail.
pub fn lengthwise<E: Copy>(
  scan: Scan,
  plan: Plan,
  read: concurrent fn(Int, edit [u8]) fails E,
) -> Cut {
  spec width = plan.station_count()
  spec height = plan.row_size()
  claim if succeeds { result.width == width and result.height == height }

  // Every pixel is what the scan has at its place, or is missing if that's outside the scan.
  claim every file: List<u8> {
    if succeeds and reads_agree_with(file) {
      every x in 0..width {
        every y in 0..height {
          is_pixel_of(result.samples[y * width + x], plan.row(:lengthwise, x), y, scan, file)
        }
      }
    }
  }

  sample_rows(scan, plan, [plan.rows(:lengthwise)], read)[0].transposed()
}

// Cuts a cross-section at each station. They're cut together, so that they share the bricks that
// are read. `read` is as for `lengthwise`.
pub fn sections<E: Copy>(
  scan: Scan,
  plan: Plan,
  stations: [Size],
  read: concurrent fn(Int, edit [u8]) fails E,
) -> List<Cut> {
  require stations.size > 0

  spec side = plan.row_size()
  claim if succeeds {
    result.size == stations.size
      and every cut in result { cut.width == side and cut.height == side }
  }

  // Every pixel is what the scan has at its place, or is missing if that's outside the scan.
  claim every file: List<u8> {
    if succeeds and reads_agree_with(file) {
      every s in 0..stations.size {
        every y in 0..side {
          every x in 0..side {
            is_pixel_of(
              result[s].samples[y * side + x],
              plan.row(:section(stations[s]), y),
              x,
              scan,
              file,
            )
          }
        }
      }
    }
  }

  sample_rows(scan, plan, stations.map(station => plan.rows(:section(station))), read)
}

// How many sections to give `sections` at a time.
pub fn sections_at_once(scan: Scan, plan: Plan) -> Size {
  pixels_per_section = plan.row_size() * plan.row_size()
  (scan.most_pixels(max_batch_length, plan.pitch) / pixels_per_section).clamp(1, max_batch)
}

// `rows` has a list for each picture, all of one length. A processor takes the same band of each.
fn sample_rows<E: Copy>(
  scan: Scan,
  plan: Plan,
  rows: [List<Row>],
  read: concurrent fn(Int, edit [u8]) fails E,
) -> List<Cut> {
  proved require rows.size > 0 and every own in rows { own.size == rows[0].size }

  spec size = plan.row_size()
  claim if succeeds {
    result.size == rows.size
      and every cut in result { cut.width == size and cut.height == rows[0].size }
  }

  claim every file: List<u8> {
    if succeeds and reads_agree_with(file) {
      every p in 0..rows.size { has_rows(result[p].samples, rows[p], size, scan, file) }
    }
  }

  height = rows[0].size
  band_rows = max(height.ceil_div(processors.count()), scan.most_pixels(min_band, plan.pitch))
  parts = List.filled_by(height.ceil_div(band_rows), b => {
    List.filled_by(rows.size, p => rows[p][b * band_rows..min((b + 1) * band_rows, height)])
  })

  prove every b in 0..parts.size { is_band(parts[b], rows, b, band_rows) }

  bands = processors.map(parts, band => sample_band(scan, plan, band, read))
  prove every file: List<u8> {
    if reads_agree_with(file) {
      every b in 0..bands.size {
        bands[b].size == rows.size
          and every p in 0..rows.size { has_rows(bands[b][p], parts[b][p], size, scan, file) }
      }
    }
  }

  cuts = List.filled_by(rows.size, p => {
    Cut { width: plan.row_size(), height, samples: bands.flat_map(band => band[p]) }
  })

  prove every file: List<u8> {
    every p in 0..rows.size {
      if reads_agree_with(file) { has_rows(cuts[p].samples, rows[p], size, scan, file) }
    }
  } by {
    if reads_agree_with(file) {
      bands_join_up(bands, parts, rows, p, band_rows, size, scan, file)
    }
  }

  cuts
}

// Takes some rows of each picture, and returns their samples for each.
fn sample_band<E>(
  scan: Scan,
  plan: Plan,
  pictures: [[Row]],
  read: fn(Int, edit [u8]) fails E,
) -> List<List<Sample>> {
  claim if succeeds { result.size == pictures.size }
  claim every file: List<u8> {
    if succeeds and reads_agree_with(file) {
      every p in 0..pictures.size {
        has_rows(result[p], pictures[p], plan.row_size(), scan, file)
      }
    }
  }

  lines = pictures.map(rows => rows.map(row => line_in_voxels(scan, row)))
  width = plan.row_size()
  var loaded = Bricks.new(scan, bricks_per_block)
  var samples = pictures.map(rows => List.filled(rows.size * width, Sample.missing))
  divided = blocks.divide(lines, width, scan.size)
  for b, block in divided {
    for r, run in block.runs {
      invariant every file: List<u8> {
        if reads_agree_with(file) {
          loaded.agree_with(file) and every p in 0..lines.size {
            every row in 0..lines[p].size {
              every i in 0..width {
                samples[p][row * width + i].is_from(lines[p][row], i, scan, file)
                  or blocks.is_to_come(divided, b, r, p, row, i)
              }
            }
          }
        }
      }

      span = Span { first: run.first, end: run.end }
      edit of_row = samples[run.picture][run.row * width..(run.row + 1) * width]
      line = lines[run.picture][run.row]
      sampler.sample_line(line, span, edit loaded, read, edit of_row, block.shelf)
    }
  }

  for picture, rows in pictures { hatch_rows(plan, rows, edit samples[picture]) }
  samples
}

fn hatch_rows(plan: Plan, rows: [Row], edit samples: [Sample]) {
  // Hatching changes no density.
  claim every i in 0..samples.size { samples[i].level() == (old samples)[i].level() }

  var start = 0
  for at_station in rows.chunks_by(row => row.station) {
    suspects = Suspects.new(plan, at_station[0].station)
    for row in at_station {
      suspects.mark_row(plan, row, index => samples[start + index].hatch())
      start += plan.row_size()
    }
  }
}

pub fn line_in_voxels(scan: Scan, row: Row) -> Line {
  Line.from_voxels(row.start.over(scan.spacing), row.step.over(scan.spacing))
    else fail plan.Problem.too_far
}

fn Cut.transposed(self) -> Cut {
  claim result.is_transpose_of(self)

  var samples = List.filled(@samples.size, Sample.missing)

  // A few rows at a time, so that those being read stay in the processor's cache.
  for top in 0..@height by 32 {
    for x in 0..@width {
      invariant every row in 0..min(top + 32, @height) {
        @has_moved(row, if row < top { @width } else { x }, samples)
      }

      for y in top..min(top + 32, @height) { samples[x * @height + y] = @samples[y * @width + x] }
    }
  }

  Cut { width: @height, height: @width, samples }
}

spec fn Cut.is_transpose_of(self, other: Cut) -> Bool {
  @width == other.height
    and @height == other.width
    and every y in 0..other.height { other.has_moved(y, other.width, @samples) }
}

// Whether the first `count` samples of the row `y` are in that column of `turned`.
spec fn Cut.has_moved(self, y: Int, count: Int, turned: [Sample]) -> Bool {
  every x in 0..count { turned.get(x * @height + y) == @samples.get(y * @width + x) }
}

// Whether the samples are those of these rows, one row after another.
spec fn has_rows(samples: [Sample], rows: [Row], width: Count, scan: Scan, file: [u8]) -> Bool {
  samples.size == rows.size * width and every r in 0..rows.size {
    every i in 0..width { is_pixel_of(samples[r * width + i], rows[r], i, scan, file) }
  }
}

// Whether `part` is the band `b` of each picture's rows.
spec fn is_band(part: [[Row]], rows: [List<Row>], b: Size, band_rows: Size) -> Bool {
  part.size == rows.size and every p in 0..rows.size {
    rows[p].slice(b * band_rows, min((b + 1) * band_rows, rows[p].size)) is some(own)
      and identical(part[p], own)
  }
}

proof fn bands_join_up(
  bands: [List<List<Sample>>],
  parts: [List<[Row]>],
  rows: [List<Row>],
  p: Size,
  band_rows: Size,
  width: Count,
  scan: Scan,
  file: [u8],
) {
  require p < rows.size, band_rows > 0, bands.size == parts.size == rows[p].size.ceil_div(band_rows)
  require every b in 0..parts.size { is_band(parts[b], rows, b, band_rows) }
  require every b in 0..parts.size {
    p < bands[b].size and has_rows(bands[b][p], parts[b][p], width, scan, file)
  }

  spec joined = bands.flat_map(band => band[p])

  require joined.size == rows[p].size * width

  claim has_rows(joined, rows[p], width, scan, file)

  prove every r in 0..rows[p].size {
    every i in 0..width {
      is_pixel_of(joined[r * width + i], rows[p][r], i, scan, file)
    }
  } by {
    (b, within) = (r / band_rows, r % band_rows)
    joined_at(bands, p, band_rows * width, b, within * width + i)
  }
}

// Where a band's sample is once the bands are joined, if those before it all have the same size.
proof fn joined_at(bands: [List<List<Sample>>], p: Size, band_size: Int, b: Int, at: Int) {
  require every band in bands { p < band.size }
  require 0 <= b < bands.size, 0 <= at < bands[b][p].size
  require every earlier in 0..b { bands[earlier][p].size == band_size }
  claim bands.flat_map(band => band[p]).get(b * band_size + at) == bands[b][p][at]

  prove bands == [bands[0]] + bands[1..]

  if b > 0 { joined_at(bands[1..], p, band_size, b - 1, at) }
}
