// Finds the growth layers, which are the dips in a profile, in one pass along it.
import ./sampler { Sample }
import ./scan { Level }

// How far the density has to rise on both sides of a dip.
pub type Depth = Int where 1 <= it <= 65535

// `gap` is how many columns back the layer before is, or none for the first layer of a stretch.
pub data Layer { column: Size, level: Level, gap: Size? }

// Where the pass along the profile has got to.
type Phase =
  // The highest level since the stretch began, or since the last layer.
  | on_ridge(Level)
  // The first of the lowest columns since the level fell by the depth, and its level.
  | in_dip(Size, Level)

// A clear column's level. Any other counts as lower than them all, so no rise is seen across it.
spec fn height(columns: [Sample], at: Int) -> Int {
  if columns.get(at) is some(:clear(level)) { level } else { -1 }
}

spec fn are_clear(columns: [Sample], first: Int, last: Int) -> Bool {
  every at in first..=last { height(columns, at) >= 0 }
}

// Going back, it rises by the depth before any column is as low or lower. Going forward, it does so
// before any is lower.
spec fn is_layer(columns: [Sample], at: Int, depth: Depth) -> Bool {
  own = height(columns, at)
  own >= 0
    and (any back in 0..at {
      height(columns, back) >= own + depth and every k in back..at { height(columns, k) > own }
    })
    and (any ahead in at..columns.size {
      height(columns, ahead) >= own + depth and every k in at..ahead { height(columns, k) >= own }
    })
}

// Whether they're in order, and each has a gap just if it's in the same stretch as the one before.
spec fn have_true_gaps(layers: [Layer], columns: [Sample]) -> Bool {
  (layers.size == 0 or layers[0].gap is none) and every n in 1..layers.size {
    (before, own) = (layers[n - 1].column, layers[n].column)
    before < own and match layers[n].gap {
      some(gap) => gap == own - before and are_clear(columns, before, own)
      none => not are_clear(columns, before, own)
    }
  }
}

pub fn find(columns: [Sample], depth: Depth) -> List<Layer> {
  // It finds every column that the rule calls a layer, and no other.
  claim every layer in result { is_layer(columns, layer.column, depth) }
  claim every at in 0..columns.size {
    if is_layer(columns, at, depth) {
      any layer in result { layer.column == at }
    }
  }

  // No layer is found in, or measured across, a missing or hatched column.
  claim every layer in result { columns.get(layer.column) == Sample.clear(layer.level) }
  claim have_true_gaps(result, columns)

  var layers = List<Layer>(), phase = Phase.on_ridge(0), previous: Size? = none

  // Where the stretch began, where the ridge began, and where its peak is.
  spec var stretch = 0
  spec var ridge = 0
  spec var top = 0
  for at, column in columns {
    invariant 0 <= stretch <= at and height(columns, stretch - 1) < 0
    invariant every k in stretch..at { height(columns, k) >= 0 }
    invariant match phase {
      :on_ridge(peak) => stretch <= ridge <= at
        and height(columns, ridge - 1) < max(peak - depth + 1, 0)
        and (every k in ridge..at { height(columns, k) <= peak })
        and (peak == 0
          or (stretch <= top < at
            and height(columns, top) == peak
            and every k in top..at { height(columns, k) + depth > peak }))
      :in_dip(bottom, lowest) => stretch <= top < bottom < at
        and columns[bottom] == Sample.clear(lowest)
        and height(columns, top) >= lowest + depth
        and (every k in top..bottom { height(columns, k) > lowest })
        and (every k in bottom..at { lowest <= height(columns, k) < lowest + depth })
    }

    invariant every layer in layers {
      is_layer(columns, layer.column, depth)
        and columns.get(layer.column) == Sample.clear(layer.level)
        and layer.column < if phase is :in_dip(bottom, _) { bottom } else { at }
    }

    invariant every k in 0..at {
      if is_layer(columns, k, depth) {
        (phase is :in_dip(bottom, _) and bottom == k) or any layer in layers { layer.column == k }
      }
    }

    invariant previous
      == if layers.last() is some(last) and last.column >= stretch {
        some(last.column)
      } else {
        none
      }

    :clear(level) = column else {
      (phase, previous) = (:on_ridge(0), none)
      spec stretch = at + 1
      spec ridge = at + 1
      continue
    }

    match phase {
      :on_ridge(peak) => if Int(level) + depth <= peak {
        phase = :in_dip(at, level)
      } else if level > peak {
        phase = :on_ridge(level)
        spec top = at
      }
      :in_dip(bottom, lowest) => if level < lowest {
        phase = :in_dip(at, level)
      } else if level >= Int(lowest) + depth {
        gap = previous.map(before => bottom - before)
        layers.push(Layer { column: bottom, level: lowest, gap })
        (phase, previous) = (:on_ridge(level), bottom)
        spec ridge = bottom + 1
        spec top = at
      }
    }
  }

  layers
}

// No dip is counted twice: between any two layers, some column is at least the depth above both.
pub proof fn no_dip_is_counted_twice(columns: [Sample], depth: Depth) {
  spec layers = find(columns, depth)

  claim every b in 0..layers.size {
    every a in 0..b {
      any between in layers[a].column..layers[b].column {
        height(columns, between) >= max(layers[a].level, layers[b].level) + depth
      }
    }
  }
}
