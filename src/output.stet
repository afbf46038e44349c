// Saves each command's folder. Nothing else in the program writes a file.
import error
import file_trees { TreeWriter }
import system
import ./cut { Cut }
import ./figure { Figure }
import ./input { ScanFile }
import ./nrrd_writer
import ./phantom
import ./profile { Profile }
import ./shading { Shades }
import ./straightened { Straightened }
import ./tables

pub fn save_sample(out: Path, width: phantom.Width) {
  save_folder(out, (edit folder) => {
    folder.add_file("tusk.nrrd", fill: add => phantom.write_scan(width, add))
    folder.add_file("core.txt", fill: add => add(phantom.core_points(width)))
  })
}

// Cuts the cross-sections from `source` as it goes, and returns how many have a hatched pixel.
pub fn save_cut(out: Path, tusk: Straightened, source: ScanFile) -> Size {
  shades = Shades.new(tusk.window, tusk.scan.format)
  var hatched_sections = 0
  save_folder(out, (edit folder) => {
    drawn = figure.lengthwise(tusk.lengthwise, tusk.plan, shades, tusk.section_stations)
    add_picture(edit folder, "lengthwise", drawn, tusk.lengthwise, tusk)
    if tusk.profile is some(profile) { add_profile(edit folder, profile, tusk, shades) }
    hatched_sections = add_sections(edit folder, source, tusk, shades)
  })

  hatched_sections
}

fn add_profile(edit folder: TreeWriter, profile: Profile, tusk: Straightened, shades: Shades) {
  Straightened { scan, plan, lengthwise, section_stations, .. } = tusk
  folder.add_file("profile.csv", fill: add => add(tables.of_profile(profile, plan, scan)))
  drawn = figure.with_profile(lengthwise, plan, shades, section_stations, profile, scan.format)
  folder.add_file("profile.png", fill: add => drawn.canvas.write_png(add))
  if profile.layers is some(layers) {
    folder.add_file("layers.csv", fill: add => add(tables.of_layers(layers, plan, scan)))
  }
}

// Only one batch of them is in memory at a time. Returns how many have a hatched pixel.
fn add_sections(
  edit folder: TreeWriter,
  source: ScanFile,
  tusk: Straightened,
  shades: Shades,
) -> Size {
  // The numbers all have the same width, so that the files sort in order.
  digits = max("{tusk.section_stations.size}".size, 2)
  var number = 0, hatched = 0
  for batch in tusk.section_stations.chunks(cut.sections_at_once(tusk.scan, tusk.plan)) {
    for i, section in source.cut_sections(tusk.plan, batch) {
      number += 1
      drawn = figure.section(section, tusk.plan, shades, number, batch[i])
      add_picture(edit folder, "section-{number.zero_pad(digits)}", drawn, section, tusk)
      if section.samples.any(sample => sample is :hatched(_)) { hatched += 1 }
    }
  }

  hatched
}

fn add_picture(edit folder: TreeWriter, name: Str, drawn: Figure, cut: Cut, tusk: Straightened) {
  (format, pitch) = (tusk.scan.format, tusk.plan.pitch)
  folder.add_file("{name}.png", fill: add => drawn.canvas.write_png(add))
  folder.add_file("{name}.nrrd", fill: add => nrrd_writer.write_densities(cut, format, pitch, add))
  folder.add_file("hatching-{name}.nrrd", fill: add => nrrd_writer.write_hatching(cut, pitch, add))
}

// The folder appears whole or not at all, and never takes the place of one that has files in it.
fn save_folder<E>(path: Path, fill: fn(edit TreeWriter) fails E | error.Error) {
  options = system.TreeOptions {
    max_total_bytes: Size.largest(),
    max_entries: Size.largest(),
    mode: 0o666,
    allow_empty_target: true,
  }

  file_trees.save_tree_with(path, options, fill)
}
