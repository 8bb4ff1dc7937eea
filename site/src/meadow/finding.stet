// Finds the ants and the trails that a brush touches.
import ../rules/colony { Colony }
import ./brush { Brush }
import ./map { Path }

// `on` is a trail, and `distance` is from the end of the brush's stroke.
pub data FoundAnt { on: Size, index: Size, distance: F32 }
pub data FoundPlace { on: Size, from_nest: Int, distance: F32 }

// They're in order of trail, and then of index.
pub fn ants_under(brush: Brush, colony: Colony, paths: [Path]) -> List<FoundAnt> {
  var found = List<FoundAnt>()
  for on, trail in colony.trails {
    for index, worker in trail.ants {
      at = paths[on].spot_at(worker.at).at
      if brush.touches(at) {
        found.push(FoundAnt { on, index, distance: (at - brush.to).length() })
      }
    }
  }

  found
}

pub fn nearest_place(brush: Brush, paths: [Path]) -> FoundPlace? {
  var found = List<FoundPlace>()
  for on, path in paths {
    for stretch in brush.stretches_of(path) {
      from_nest = path.place_in(stretch, path.line_of(stretch).share_at(brush.to))
      distance = (path.spot_at(from_nest).at - brush.to).length()
      found.push(FoundPlace { on, from_nest, distance })
    }
  }

  found.min_by(place => place.distance)
}
