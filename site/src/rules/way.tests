// The ticks that the way takes, found a fortieth of a millimeter at a time. The trail is 200 mm
// long, so each stretch has 200 such steps.
fn ticks_home(ground: [Ground], from_mm: Int, caste: Caste, seed: Seed) -> F64 {
  var ticks = 0.0
  for step in 0..from_mm * 40 { ticks += 25.0 / F64(pace(caste, seed, ground[step / 200])) }
  ticks
}

fn straw_by_the_nest() -> List<Ground> {
  List.filled_by(40, stretch => if stretch < 10 { Ground.straw } else { Ground.bare })
}

fn rounded_ticks(from: Int, caste: Caste) -> Int {
  ground = straw_by_the_nest()
  time = time_over(Way { from, length: 200_000, ground }.distances(), caste, :millet)
  (time.top / time.bottom + 20) / 40
}

test "the way home takes its distance over the pace, on each ground" {
  expect (rounded_ticks(70_000, :tiny), rounded_ticks(70_000, :giant)) == (467, 519)
  expect (rounded_ticks(150_000, :tiny), rounded_ticks(150_000, :giant)) == (1000, 636)
}

// In 17 mm of straw a giant needs 166.7 ticks, which is 53.3 more than a tiny ant. It makes up just
// that in the next 10,247.19 micrometers of bare ground.
test "one micrometer decides who is the quicker" {
  ground = List.filled_by(40, stretch => if stretch < 4 { Ground.straw } else { Ground.bare })
  expect not Way { from: 27_247, length: 170_000, ground }.is_as_quick_for(:giant, :tiny, :millet)
  expect Way { from: 27_248, length: 170_000, ground }.is_as_quick_for(:giant, :tiny, :millet)
}

// 1513 / 102 + 912 / 684 is just (1513 + 912) / 150.
test "a tie between two sizes counts as quick enough" {
  ground = List.filled_by(40, stretch => if stretch < 1 { Ground.straw } else { Ground.bare })
  way = Way { from: 1513 + 912, length: 1513 * 40, ground }
  expect way.is_as_quick_for(:giant, :tiny, :millet) and way.is_as_quick_for(:tiny, :giant, :millet)
}

type Millimeters = Int where 0 <= it <= 200

test "on any ground, the quicker is the one that a plain sum finds" (
  ground: [Ground; 40],
  from_mm: Millimeters,
  taker: Caste,
  giver: Caste,
  seed: Seed,
) {
  way = Way { from: from_mm * 1000, length: 200_000, ground: ground[..] }
  lead = ticks_home(ground, from_mm, giver, seed) - ticks_home(ground, from_mm, taker, seed)
  expect way.is_as_quick_for(taker, giver, seed) == (lead > -0.000001)
}
