// A straight line between two places on the map, which may be the same place.
import shading { Vec2, saturate }

pub data Line { from: Vec2, to: Vec2 }

// How far along it the point nearest to a place is, from 0.0 to 1.0.
pub fn Line.share_at(self, at: Vec2) -> F32 {
  span = @to - @from
  saturate((at - @from).dot(span) / max(span.length_squared(), 0.001))
}

pub fn Line.distance_to(self, at: Vec2) -> F32 { (at - @from.mix(@to, @share_at(at))).length() }

// Unless two lines cross, they're closest at an end of one of them.
pub fn Line.gap_to(self, other: Line) -> F32 {
  if @separates(other) and other.separates(self) { return 0 }
  min(@distance_to_an_end(other), other.distance_to_an_end(self))
}

fn Line.distance_to_an_end(self, other: Line) -> F32 {
  min(@distance_to(other.from), @distance_to(other.to))
}

// Whether the other's two ends are on opposite sides of it.
fn Line.separates(self, other: Line) -> Bool {
  span = @to - @from
  span.cross(other.from - @from) * span.cross(other.to - @from) < 0
}
