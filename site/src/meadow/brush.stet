// The patch of the map that the pointer has swept over.
import shading { Vec2 }
import ../rules/trail { Stretch, stretch_count }
import ./line { Line }
import ./map { Path }

const plant_length: F32 = 24

pub data Brush { from: Vec2, to: Vec2, radius: F32 }

pub fn Brush.dab(at: Vec2, radius: F32) -> Brush { Brush { from: at, to: at, radius } }

fn Brush.stroke(self) -> Line { Line { from: @from, to: @to } }

pub fn Brush.touches(self, at: Vec2) -> Bool { @stroke().distance_to(at) <= @radius }

pub fn Brush.touches_line(self, line: Line, half_width: F32 = 0) -> Bool {
  @stroke().gap_to(line) <= @radius + half_width
}

// Close up, a brush is narrower than a stretch is long, so any part of one counts.
pub fn Brush.stretches_of(self, path: Path) -> List<Stretch> {
  var touched = List<Stretch>()
  for stretch in 0..stretch_count {
    if @touches_line(path.line_of(stretch)) { touched.push(stretch) }
  }

  touched
}

pub fn Brush.touches_trail(self, path: Path) -> Bool { not @stretches_of(path).is_empty() }

// Whether it touches a trail, or the plant just beyond its end.
pub fn Brush.reaches(self, path: Path) -> Bool {
  end = path.plant()
  plant = Line { from: end.at, to: end.at + end.outward * plant_length }
  @touches_trail(path) or @touches_line(plant)
}
