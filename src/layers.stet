// Finds the growth layers, which are the dips in a profile, in one pass along it.
import ./sampler { Sample }
import ./scan { Level }

// How far the density has to rise on both sides of a dip.
pub type Depth = Int where 1 <= it <= 65535

// `gap` is how many columns back the layer before is, or none for the first layer of a stretch.
pub data Layer { column: Size, level: Level, gap: Size? }

type Walk =
  // The highest level since the stretch began, or since the last layer.
  | on_ridge(Level)
  // The first of the lowest columns since the level fell by the depth, and its level.
  | in_dip(Size, Level)

pub fn find(columns: [Sample], depth: Depth) -> List<Layer> {
  var layers = List<Layer>(), walk = Walk.on_ridge(0), previous: Size? = none
  for at, column in columns {
    :found(level) = column else {
      (walk, previous) = (:on_ridge(0), none)
      continue
    }

    match walk {
      :on_ridge(peak) => {
        walk = if Int(level) + depth <= peak {
          :in_dip(at, level)
        } else {
          :on_ridge(max(peak, level))
        }
      }
      :in_dip(bottom, lowest) => {
        if level < lowest {
          walk = :in_dip(at, level)
        } else if level >= Int(lowest) + depth {
          layers.push(Layer {
            column: bottom,
            level: lowest,
            gap: previous.map(before => bottom - before),
          })

          (walk, previous) = (:on_ridge(level), bottom)
        }
      }
    }
  }

  layers
}
