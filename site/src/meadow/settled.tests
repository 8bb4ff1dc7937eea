// Tests of when the meadow's relays count as settled. relay.tests judges one relay by itself.
import ../rules/pace { Ground, ticks_per_second }
import ./brush { Brush }
import ./map
import ./meadow { Meadow, Meddling }
import ./relay { Relay, Verdict }
import ./report { Report }
import ./samples {
  dab_on, first_trails, great_nest, great_trail_count, nest_of_equals, of_nest, places_on,
  poppy_nest, sunflower_nest, verdicts, whole_great_nest, whole_meadow,
}

// ## Left alone

test "every relay of mixed sizes settles, and few of those among equals do" {
  var meadow = Meadow(1)
  meadow.run_for(180)
  for on in 0..first_trails[nest_of_equals] { expect meadow.verdict(on) == :settled }
  expect of_nest(nest_of_equals, verdicts(meadow)).count(seen => seen == :settled) < 6
}

test "a mixed crop's ripening unsettles nothing" {
  var meadow = Meadow(1), ripenings = 0
  meadow.meddle(:sow(whole_great_nest, :mixed))
  for _ in 0..30 * ticks_per_second {
    (relay, ripe) = (copy meadow.relays[0], meadow.colony.trails[0].ripe)
    meadow.step()
    if meadow.colony.trails[0].ripe == ripe or relay == Relay() { continue }
    expect meadow.relays[0] == relay
    ripenings += 1
  }

  expect ripenings >= 2
}

// ## When the ground or the crop changes

// By now every relay of mixed sizes has settled.
fn settled_meadow() -> Meadow {
  var meadow = Meadow(1)
  meadow.run_for(150)
  expect of_nest(great_nest, verdicts(meadow)).all(seen => seen == :settled)
    and Report.of(meadow).settled == 214
  meadow
}

fn cover_great_nest(edit meadow: Meadow, ground: Ground) {
  for on in 0..great_trail_count {
    for stretch in 0..meadow.colony.trails[on].ground.size {
      middle = meadow.paths[on].spot_at(meadow.paths[on].middle_of(stretch)).at
      if meadow.colony.trails[on].ground[stretch] == ground { continue }
      meadow.meddle(:cover(Brush.dab(middle, 15), ground))
    }
  }
}

test "straw or gravel all over the Great Nest unsettles it at once, and on gravel it settles again" {
  set_time_limit(2m)
  ground = each(Ground.straw, Ground.gravel)
  var meadow = settled_meadow()
  cover_great_nest(edit meadow, ground)
  expect of_nest(great_nest, verdicts(meadow)).all(seen => seen == :shifting)
    and Report.of(meadow).settled == 130

  if ground == :gravel {
    meadow.run_for(180)
    expect of_nest(great_nest, verdicts(meadow)).all(seen => seen == :settled)
  }
}

test "straw all over the Sunflower Nest breaks its rings up" {
  var meadow = Meadow(1)
  meadow.run_for(60)
  meadow.meddle(:cover(Brush.dab(map.clearings[sunflower_nest].center, 200), :straw))
  meadow.run_for(400)
  expect of_nest(sunflower_nest, verdicts(meadow)).count(seen => seen == :settled) == 0
}

test "sweeping bare trails or sowing their own crop unsettles none, and a new crop just its own" {
  var meadow = settled_meadow()
  var expected = verdicts(meadow)
  meadow.meddle(:cover(whole_meadow, :bare))
  meadow.meddle(:sow(whole_great_nest, :only(:millet)))
  expect verdicts(meadow) == expected

  meadow.meddle(:sow(dab_on(2), :only(:sunflower)))
  expected[2] = :shifting
  expect verdicts(meadow) == expected
}

// ## When the ants or their habits change

test "a relay whose ants were all plucked and sent home isn't called settled" {
  var meadow = Meadow(1)
  meadow.run_for(120)
  expect meadow.verdict(3) == :settled
  meadow.meddle(:pluck_all(whole_meadow))
  meadow.meddle(:send_home)
  expect meadow.verdict(3) == :shifting
}

test "any tools that move a trail's ants unsettle its relay, and no other" {
  var meadow = Meadow(1)
  meadow.run_for(100)
  brush = Brush.dab(meadow.paths[3].spot_at(meadow.colony.trails[3].ants[2].at).at, 40)
  (plucks, next_door) = ([Meddling.pluck_nearest(brush), :pluck_all(brush)], dab_on(0, spot: 4))
  var turns: List<List<Meddling>> = [
    [:stamp],
    [:reverse_order(:trail(3))],
    [:reverse_order(:nest(poppy_nest))],
  ]
  for pluck in plucks {
    turns.extend([
      [pluck],
      [pluck, :send_home],
      [pluck, :release(brush)],
      [pluck, :release(next_door)],
    ])
  }

  for turn in turns {
    var after = copy meadow
    for meddling in turn { after.meddle(meddling) }
    for on, was in verdicts(meadow) {
      is_moved = places_on(after.colony.trails[on]) != places_on(meadow.colony.trails[on])
      expect after.verdict(on) == if is_moved and was == :settled { Verdict.shifting } else { was }
    }
  }
}

test "teaching starts a relay's judgment afresh only where a habit really changed" {
  var meadow = Meadow(1)
  meadow.run_for(120)
  var expected = verdicts(meadow)
  meadow.meddle(:teach(:of(:nest(great_nest)), :helper))
  expect expected[3] == :settled and verdicts(meadow) == expected

  meadow.meddle(:teach(:of(:trail(3)), :planner))
  expected[3] = :shifting
  expect verdicts(meadow) == expected

  meadow.run_for(20)
  expect meadow.verdict(3) == :settled
}

fn is_marked(meadow: Meadow, nest: Size) -> Bool {
  meadow.intakes[nest].readings().any(reading => reading.is_marked)
}

test "reversing the Great Nest unsettles and marks it alone, and it settles again in three minutes" {
  var meadow = Meadow(1)
  meadow.run_for(180)
  before = copy meadow
  expect of_nest(great_nest, verdicts(before)).all(seen => seen == :settled)

  meadow.meddle(:reverse_order(:nest(great_nest)))
  expect verdicts(meadow)
    == List.filled(great_trail_count, Verdict.shifting) + verdicts(before)[great_trail_count..]
  expect [0, 1, 2, 3, 4].filter(nest => is_marked(meadow, nest)) == [great_nest]

  // Each crew is listed from the smallest up, and now that's the order from the nest.
  for on, trail in of_nest(great_nest, meadow.colony.trails) {
    expect trail.ants.map(worker => worker.at)
      == before.colony.trails[on].ants.map(worker => worker.at).sorted()
  }

  // A tick later, each seed is in the jaws of the ant that arrived at its place.
  meadow.step()
  for on, trail in of_nest(great_nest, meadow.colony.trails) {
    for index in [0, 1, 3, 4] {
      if before.colony.trails[on].ants[4 - index].load is not none {
        expect trail.ants[index].load == some(:millet)
      }
    }
  }

  meadow.run_for(180)
  expect of_nest(great_nest, verdicts(meadow)).all(seen => seen == :settled)
}
