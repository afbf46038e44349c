// Measures the mean density of the core in every cross-section, without cutting the rest of it.
//
// A core is sampled along its section's own rows, and hatched by the section's own square. Shorter
// rows would round their positions differently, and a smaller square would show less twice.
import cores as processors
import ./blocks { bricks_per_block }
import ./bricks { Bricks }
import ./cut { line_in_voxels }
import ./layers { Layer }
import ./overlap { Suspects }
import ./plan { Plan, Reach }
import ./sampler { Sample }
import ./scan { Level, Scan }
import ./stepping { Span }

// The cores are sampled a tile at a time. A tile is one row of each of several sections, and has at
// most this many voxels, and this many pixels, on a side. So its bricks are all still loaded for
// the next row, however wide the core.
const max_tile = 64

// `reach` is the core's radius in pixels. There's a column for each station, with the core's
// mean level. The last two fields are none unless the user asked for them.
pub data Profile {
  reach: Reach,
  columns: List<Sample>,
  smoothed: Smoothed? = none,
  layers: List<Layer>? = none,
}

// The same columns, smoothed over `distance` millimeters each way.
pub data Smoothed { distance: F64, columns: List<Sample> }

// The columns that are graphed, and that the layers are found in.
pub fn Profile.shown_columns(self) -> [Sample] {
  if @smoothed is some(smoothed) { smoothed.columns } else { @columns }
}

// The part of one of a section's rows that's in the core.
data Chord { row: Size, span: Span }

// `read` is as for `cut.lengthwise`.
pub fn measure<E: Copy>(
  scan: Scan,
  plan: Plan,
  reach: Reach,
  read: concurrent fn(Int, edit [u8]) fails E,
) -> Profile {
  require reach <= plan.reach

  chords = chords_of_core(plan.reach, reach)
  tile = scan.most_pixels(max_tile, plan.pitch)
  stations: List<Size> = List.filled_by(plan.station_count(), station => station)
  parts = processors.map(stations.chunks(tile).list(), part => {
    measure_part(scan, plan, chords, part, tile, read)
  })

  Profile { reach, columns: parts.flatten() }
}

// `middle` is the index of a section's middle row, and of that row's middle pixel.
fn chords_of_core(middle: Reach, reach: Reach) -> List<Chord> {
  require reach <= middle

  // There's one for each row within reach, and it has just the pixels that are within reach.
  claim result.size == 2 * reach + 1
  claim every i in 0..result.size {
    Chord { row, span } = result[i]
    row == middle - reach + i and every x: Int {
      (span.first <= x < span.end)
        == ((x - middle) * (x - middle) + (row - middle) * (row - middle) <= reach * reach)
    }
  }

  List.filled_by(2 * reach + 1, i => {
    down = i - reach
    across = (reach * reach - down * down).isqrt()
    Chord { row: middle + down, span: Span { first: middle - across, end: middle + across + 1 } }
  })
}

fn measure_part<E>(
  scan: Scan,
  plan: Plan,
  chords: [Chord],
  stations: [Size],
  tile: Size,
  read: fn(Int, edit [u8]) fails E,
) -> List<Sample> {
  var loaded = Bricks.new(scan, bricks_per_block)
  var samples = List.filled(plan.row_size(), Sample.missing)

  // The sum of each core's levels, or none once it has a missing pixel.
  var totals: List<Int?> = List.filled(stations.size, some(0))
  widest = chords[chords.size / 2].span
  for left in widest.first..widest.end by tile {
    for chord in chords {
      (first, end) = (max(chord.span.first, left), min(chord.span.end, left + tile))
      if first >= end { continue }
      for i, station in stations {
        total = totals[i] else continue
        line = line_in_voxels(scan, plan.row(:section(station), chord.row))
        sampler.sample_line(line, Span { first, end }, edit loaded, read, edit samples)
        totals[i] = total_of(samples[first..end]).map(more => total + more)
      }
    }
  }

  pixels = chords.sum(chord => chord.span.end - chord.span.first)
  List.filled_by(stations.size, i => {
    total = totals[i] else return Sample.missing
    level = mean(total, pixels)
    if is_hatched(plan, chords, stations[i]) { :hatched(level) } else { :clear(level) }
  })
}

// Returns none if any sample is missing.
fn total_of(samples: [Sample]) -> Int? {
  var total = 0
  for sample in samples { total += try sample.level() }
  total
}

// The nearest level, or the higher of two that are equally near.
pub fn mean(total: Int, count: Int) -> Level {
  require total >= 0, count > 0
  claim -count < 2 * (result * count - total) <= count

  u16((total + count / 2) / count)
}

fn is_hatched(plan: Plan, chords: [Chord], station: Size) -> Bool {
  var suspects = Suspects.new(plan, station)
  suspects.narrow_to(plan, chords.size / 2)
  chords.any(chord => {
    var is_marked = false
    row = plan.row(:section(station), chord.row)
    suspects.mark_span(plan, row, chord.span, _ => is_marked = true)
    is_marked
  })
}
