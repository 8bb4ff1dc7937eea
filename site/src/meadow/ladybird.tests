test "for an hour, the ladybird keeps to the meadow, and keeps crossing it" {
  var ladybird = Ladybird(), dice = random.new(each(1, 2, 3)), rests = 0
  for _ in 0..3600 * ticks_per_second {
    ladybird.step(edit dice)
    expect ladybird.at.x.abs() < 950 and ladybird.at.y.abs() < 600
    if ladybird.rest == rest_ticks { rests += 1 }
  }

  expect rests > 30
}
