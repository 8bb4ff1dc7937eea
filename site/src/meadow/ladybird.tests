import ./meadow { Meadow }

test "for an hour, the ladybird keeps to the meadow, and keeps crossing it" {
  var ladybird = Ladybird(), dice = random.new(each(1, 2, 3)), rests = 0
  for _ in 0..3600 * ticks_per_second {
    ladybird.step(edit dice)
    expect ladybird.at.x.abs() < 950 and ladybird.at.y.abs() < 600
    if ladybird.rest == rest_ticks { rests += 1 }
  }

  expect rests > 30
}

test "the ladybird makes carriers drop seeds where it walks, and they're all picked up again" {
  var meadow = Meadow(1)
  meadow.run_for(30)
  meadow.ladybird = Ladybird()
  var drops = 0
  for _ in 0..20 * ticks_per_second {
    counts = meadow.colony.trails.map(trail => trail.fallen.size)
    meadow.step()
    for on, trail in meadow.colony.trails {
      if trail.fallen.size <= counts[on] { continue }
      at = meadow.paths[on].spot_at(trail.fallen[trail.fallen.size - 1].at).at
      expect meadow.ladybird is some(seen) and (seen.at - at).length() < 27
      drops += 1
    }
  }

  meadow.ladybird = none
  meadow.run_for(30)
  expect drops > 10 and meadow.colony.ledger().on_ground == 0
}
