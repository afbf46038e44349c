// Words the summary that's printed after a cut.
import ./clicks { Clicks }
import ./cut { Cut }
import ./layers { Layer }
import ./plan { Plan }
import ./profile { Profile }
import ./straightened { Straightened }

// `hatched_sections` is how many of the saved cross-sections have a hatched pixel.
pub fn lines(tusk: Straightened, hatched_sections: Size) -> List<Text> {
  // A line that's none is left out.
  in_order: List<Text?> = [
    path_line(tusk.plan, tusk.section_stations.size),
    lengthwise_line(tusk.lengthwise),
    "densities: {tusk.window.black} is black and {tusk.window.white} is white",
    hatched_sections_line(hatched_sections, tusk.section_stations.size),
    tusk.profile.map(profile => profile_line(profile)),
    tusk.profile?.layers.map(layers => layers_line(layers, tusk.plan)),
    double_clicks_line(tusk.clicks),
    sharp_turns_line(tusk.clicks),
    coarse_pixels_line(tusk.plan.pitch, tusk.scan.finest_spacing()),
  ]

  in_order.filter_map(line => line)
}

fn path_line(plan: Plan, sections: Size) -> Text {
  length = plan.distance_text(plan.station_count() - 1)
  "{length} mm of path, with {sections.with_noun("cross-section", "cross-sections")}"
}

fn lengthwise_line(cut: Cut) -> Text {
  missing = cut.samples.count(sample => sample is :missing)
  hatched = cut.samples.count(sample => sample is :hatched(_))
  "lengthwise: {cut.width} by {cut.height} pixels, {missing} missing, {hatched} hatched"
}

fn hatched_sections_line(hatched: Size, sections: Size) -> Text? {
  if hatched == 0 { return none }
  "hatched cross-sections: {hatched} of {sections}"
}

fn profile_line(profile: Profile) -> Text {
  clear = profile.columns.count(column => column is :clear(_))
  missing = profile.columns.count(column => column is :missing)
  hatched = profile.columns.count(column => column is :hatched(_))
  "profile: {clear} clear, {missing} missing, {hatched} hatched"
}

fn layers_line(layers: [Layer], plan: Plan) -> Text {
  (some(first), some(last)) = (layers.first(), layers.last()) else return "layers: 0"
  (from, to) = (plan.distance_text(first.column), plan.distance_text(last.column))
  "layers: {layers.size}, from {from} to {to} mm"
}

fn double_clicks_line(clicks: Clicks) -> Text? {
  first = try clicks.skipped_lines.min()
  "double clicks: {clicks.skipped_lines.size} skipped, the first on line {first}"
}

fn sharp_turns_line(clicks: Clicks) -> Text? {
  turns = clicks.sharp_turn_lines()
  first = try turns.first()
  "sharp turns: {turns.size}, the first on line {first}"
}

// The spacing has been fitted to the pitch, so one that was only rounded isn't warned of.
fn coarse_pixels_line(pitch: F64, finest_spacing: F64) -> Text? {
  if pitch <= finest_spacing { return none }
  "coarse pixels: larger than the scan's finest spacing, so close layers can be miscounted"
}
