// Finds the ants and the trails that a brush touches.
import ../rules/colony { Colony }
import ./brush { Brush }
import ./map { Path }
import ./pose { Pose }

// `on` is a trail, and `distance` is from the end of the brush's stroke.
pub data FoundAnt { on: Size, index: Size, distance: F32 }
pub data FoundPlace { on: Size, from_nest: Int, distance: F32 }

// The ants whose bodies are drawn under the brush, in order of trail and then of index.
pub fn ants_under(brush: Brush, colony: Colony, paths: [Path]) -> List<FoundAnt> {
  var found = List<FoundAnt>()
  for on, trail in colony.trails {
    for index in 0..trail.ants.size {
      pose = Pose.of(trail, paths[on], index)
      if brush.touches_line(pose.spine(), half_width: pose.half_width()) {
        found.push(FoundAnt { on, index, distance: pose.spine().distance_to(brush.to) })
      }
    }
  }

  found
}

pub fn nearest_place(brush: Brush, paths: [Path]) -> FoundPlace? {
  var found = List<FoundPlace>()
  for on, path in paths {
    for stretch in brush.stretches_of(path) {
      from_nest = path.place_in(stretch, path.line_of(stretch).share_at(brush.to))
      distance = (path.spot_at(from_nest).at - brush.to).length()
      found.push(FoundPlace { on, from_nest, distance })
    }
  }

  found.min_by(place => place.distance)
}
