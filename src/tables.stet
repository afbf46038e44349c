// Writes what was measured along the core as CSV files.
import ./layers { Layer }
import ./plan { Plan }
import ./profile { Profile }
import ./sampler { Sample }
import ./scan { Scan }

pub fn of_profile(profile: Profile, plan: Plan, scan: Scan) -> Text {
  var text = "mm,x,y,z,density,state{if profile.smoothed is none { "" } else { ",smoothed" }}\n"
  for station, column in profile.columns {
    text.add("{place(station, plan, scan)},{density_field(column, scan)},{state(column)}")
    if profile.smoothed is some(smoothed) {
      text.add(",{density_field(smoothed.columns[station], scan)}")
    }

    text.add("\n")
  }

  text
}

pub fn of_layers(layers: [Layer], plan: Plan, scan: Scan) -> Text {
  var text = "layer,mm,x,y,z,density,gap_mm\n"
  for i, layer in layers {
    density = scan.format.density(layer.level)
    gap = layer.gap.map(columns => plan.distance_text(columns)) else ""
    text.add("{i + 1},{place(layer.column, plan, scan)},{density},{gap}\n")
  }

  text
}

fn density_field(column: Sample, scan: Scan) -> Text {
  column.level().map(level => "{scan.format.density(level)}") else ""
}

table state(column: Sample) -> Str {
  :clear(_)   => "clear"
  :missing    => "missing"
  :hatched(_) => "hatched"
}

// The fields mm, x, y and z.
fn place(station: Size, plan: Plan, scan: Scan) -> Text {
  // Rounding first keeps a hair below zero from being written as -0.00.
  voxel = plan.track.station(station).center.over(scan.spacing).map(part => part.round_to(2))
  "{plan.distance_text(station)},{voxel.x.to_fixed(2)},{voxel.y.to_fixed(2)},{voxel.z.to_fixed(2)}"
}
