import shading { direction }
import ./finding
import ./map

type Lane = Int where 0 <= it < 250

// A stroke of up to 25 mm each way, through a place on a trail. Its radius is from 0.5 to 13 mm.
fn stroke_through(at: Vec2, heading: u8, half_length: u8, radius: u8) -> Brush {
  half = direction(F32(heading)) * (F32(half_length) / 10)
  Brush { from: at - half, to: at + half, radius: 0.5 + F32(radius) / 20 }
}

// How near the stroke comes to a stretch, to within 0.1 mm, by trying places all along both.
fn gap_between(brush: Brush, path: Path, stretch: Int) -> F32 {
  var gap: F32 = 10_000
  for step in 0..=100 {
    place = path.spots[stretch].at.mix(path.spots[stretch + 1].at, F32(step) / 100)
    if (place - brush.to).length() > 70 { continue }
    for along in 0..=500 {
      gap = min(gap, (brush.from.mix(brush.to, F32(along) / 500) - place).length())
    }
  }

  gap
}

test "a stroke of any width touches just the stretches that are under it" (
  on: Lane,
  out: u8,
  heading: u8,
  half_length: u8,
  radius: u8,
) {
  set_time_limit(2m)
  paths = map.all_paths()
  at = paths[on].spot_at(map.micrometers(paths[on].length) * Int(out) / 255).at
  brush = stroke_through(at, heading, half_length, radius)
  expect brush.reaches(paths[on])
  for path in [paths[on], paths[(on + 1) % 250]] {
    touched = brush.stretches_of(path)
    for stretch in 0..stretch_count {
      gap = gap_between(brush, path, stretch)
      if (gap - brush.radius).abs() > 0.1 { expect touched.has(stretch) == (gap < brush.radius) }
    }
  }
}

test "a tap of any width on a trail finds that very place" (on: Lane, out: u8, radius: u8) {
  paths = map.all_paths()
  from_nest = map.micrometers(paths[on].length) * Int(out) / 255
  brush = Brush.dab(paths[on].spot_at(from_nest).at, 0.5 + F32(radius) / 4)
  expect finding.nearest_place(brush, paths) is some(found)
    and found.on == on
    and (found.from_nest - from_nest).abs() < 100
}
