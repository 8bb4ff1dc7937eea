import ../meadow/brush { Brush }
import ../meadow/samples { first_trails, poppy_nest }

// How far from the nest a trail is level with a place beside it, to a tenth of a millimeter.
fn level_with(at: Vec2, path: Path, length: Int) -> Int {
  List.filled_by(length / 100, step => step * 100).min_by(from_nest => {
    spot = path.spot_at(from_nest)
    (at - spot.at).cross(spot.across.normalize_or_zero()).abs()
  }) else panic("a trail has some length")
}

// The dab covers just one stretch, so that an error of one stretch can't hide in a wider patch.
test "rough ground is drawn where it's spread, and ants feel it just there" {
  (on, ground) = each((3, Ground.gravel), (150, Ground.straw))
  stretch = each(12, 25, 39)
  var meadow = Meadow(1)
  path = copy meadow.paths[on]
  middle = path.spots[stretch].at.mix(path.spots[stretch + 1].at, 0.5)
  meadow.meddle(:cover(Brush.dab(middle, 0.5), ground))

  trail = meadow.colony.trails[on]
  half_stretch = path.length / stretch_count / 2
  for from_nest in 0..=trail.length by 100 {
    distance = (path.spot_at(from_nest).at - middle).length()
    if distance < half_stretch - 0.1 { expect trail.ground_at(from_nest) == ground }
    if distance > half_stretch + 0.1 { expect trail.ground_at(from_nest) == :bare }
  }

  pieces = all_pieces(meadow)
  expect not pieces.is_empty()
  for piece in pieces {
    expect piece.is_straw == (ground == :straw)
    expect trail.ground_at(level_with(piece.at, path, trail.length)) == ground
  }
}

test "gravel shows on a narrow stretch beside a small nest" {
  var meadow = Meadow(1)
  on = first_trails[poppy_nest]
  middle = meadow.paths[on].spot_at(meadow.paths[on].middle_of(1)).at
  meadow.meddle(:cover(Brush.dab(middle, 0.5), :gravel))
  expect meadow.colony.trails[on].ground[1] == :gravel and not all_pieces(meadow).is_empty()
}
