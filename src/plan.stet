// Works out where in space each pixel of each picture is.
//
// Think of the straightened tusk as a stack of square cross-sections, one for each station. The
// lengthwise picture is the middle column of each of them, side by side.
import vectors { Vec3 }
import ./ticks
import ./track { Track }

// A picture is held in memory, so these stop a slip in an option from taking all of it.
const max_reach = 8191
const max_pixels = 1 << 28

// How many pixels a picture has on each side of the path.
pub type Reach = Int where 0 <= it <= max_reach

pub table Problem | message: Str {
  too_large       | "a picture would be too large, so raise --pixel or lower --radius"
  too_far         | "the cut goes too far outside the scan, or its pixels are too far apart"
}

// `pitch` is a pixel's size in millimeters, which is also the distance between stations.
pub data Plan { track: Track, pitch: F64, reach: Reach } where track.stations.size > 0

// A section holds the index of its station.
pub type View = lengthwise | section(Size)

// A line of pixels across the path at one station, in millimeters.
pub data Row { station: Size, start: Vec3<F64>, step: Vec3<F64> }

pub fn Plan.new(take track: Track, pitch: F64, radius: F64) -> Plan {
  reach = whole_pixels(radius, pitch)
  if track.stations.size * (2 * reach + 1) > max_pixels { fail Problem.too_large }
  Plan { track, pitch, reach }
}

// A distance of 0.3 with a pitch of 0.1 is three pixels, though the floats come to a little less.
fn pixels_within(distance: F64, pitch: F64) -> F64 { (distance / pitch + 1e-6).floor() }

pub fn whole_pixels(radius: F64, pitch: F64) -> Reach {
  pixels_within(radius, pitch).to_int(0, max_reach) else fail Problem.too_large
}

// A distance along the path in whole pixels, or none if that's longer than the path.
pub fn Plan.columns_within(self, distance: F64) -> Size? {
  pixels_within(distance, @pitch).to_int(0, @station_count() - 1)
}

pub fn Plan.station_count(self) -> Size { @track.stations.size }

pub fn Plan.row_size(self) -> Size { 2 * @reach + 1 }

pub fn Plan.row_count(self, view: View) -> Size {
  match view {
    :lengthwise => @station_count()
    :section(_) => @row_size()
  }
}

// The lengthwise picture's rows run down through each station, so they become its columns.
pub fn Plan.row(self, view: View, index: Size) -> Row {
  match view {
    :lengthwise => {
      at = @track.station(index)
      step = at.down.scale(@pitch)
      Row { station: index, start: at.center - step.scale(F64(@reach)), step }
    }
    :section(station) => {
      at = @track.station(station)
      middle = at.center + at.down.scale(F64(index - @reach) * @pitch)
      step = at.right.scale(@pitch)
      Row { station, start: middle - step.scale(F64(@reach)), step }
    }
  }
}

pub fn Plan.rows(self, view: View) -> List<Row> {
  List.filled_by(@row_count(view), index => @row(view, index))
}

pub fn Plan.distance_to(self, station: Int) -> F64 { F64(station) * @pitch }

pub fn Plan.distance_text(self, station: Int) -> Text {
  ticks.distance_text(@distance_to(station), @pitch)
}

// A round distance that gives about a dozen sections at most.
pub fn Plan.usual_interval(self) -> F64 {
  ticks.Round.at_least(@distance_to(@station_count()) / 12.0).times(1)
}

// Returns the station that's nearest to each multiple of `interval` millimeters.
pub fn Plan.section_stations(self, interval: F64) -> List<Size> {
  // Sections can't be closer together than stations are.
  stride = max(interval / @pitch, 1.0)
  var stations: List<Size> = [0]
  while (F64(stations.size) * stride).round().to_int(0, @station_count() - 1) is some(station) {
    stations.push(station)
  }

  stations
}
