// The patch of the map that the pointer has swept over.
import shading { Vec2, saturate }
import ../rules/trail { Stretch, stretch_count }
import ./map { Path }

pub data Brush { from: Vec2, to: Vec2, radius: F32 }

pub fn Brush.dab(at: Vec2, radius: F32) -> Brush { Brush { from: at, to: at, radius } }

pub fn Brush.touches(self, at: Vec2) -> Bool {
  stroke = @to - @from
  along = saturate((at - @from).dot(stroke) / max(stroke.length_squared(), 0.001))
  (at - @from.mix(@to, along)).length() <= @radius
}

pub fn Brush.stretches_of(self, path: Path) -> List<Stretch> {
  var touched = List<Stretch>()
  for stretch in 0..stretch_count {
    if @touches(path.spots[stretch].at.mix(path.spots[stretch + 1].at, 0.5)) {
      touched.push(stretch)
    }
  }

  touched
}

// Whether it touches a trail, or the plant just beyond its end.
pub fn Brush.reaches(self, path: Path) -> Bool {
  path.spots.any(spot => @touches(spot.at)) or @touches(path.plant().at + path.plant().outward * 24)
}
