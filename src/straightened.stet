// What a cut has worked out by the time that it saves anything.
import ./clicks { Clicks }
import ./cut { Cut }
import ./plan { Plan }
import ./profile { Profile }
import ./scan { Scan }
import ./shading { Window }

// The cross-sections might not all fit in memory, so this only has their stations, and they're cut
// as they're saved. All the pictures have the same window, so that they can be compared.
pub data Straightened {
  scan: Scan,
  clicks: Clicks,
  plan: Plan,
  section_stations: List<Size>,
  window: Window,
  lengthwise: Cut,
  profile: Profile?,
}
