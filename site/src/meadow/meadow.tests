// Tests of how the meadow starts, and of what each tool does to it.
import shading { vec2 }
import ./report { Report }
import ./samples {
  crews, dab_on, great_nest, paths, place_on, places_on, poppy_nest, whole_great_nest, whole_meadow,
}

test "most ants have no margin, and none wants more than a fifth" {
  margins = Meadow(1).colony.trails.flat_map(trail => trail.ants.map(worker => worker.margin))
  expect 100 < margins.count(margin => margin > 0) < 200 and margins.max() == 20
}

test "every trail brings seeds home" {
  var meadow = Meadow(1)
  meadow.run_for(60)
  expect meadow.colony.population == 1010
  expect meadow.colony.trails.all(trail => trail.delivered.sum() >= 3)
}

// ## Ground and crops

test "a stroke covers the ground along its whole length, and nowhere else" {
  var meadow = Meadow(1)
  meadow.meddle(:cover(Brush { from: vec2(200, -100), to: vec2(200, 100), radius: 20 }, :gravel))
  for on, path in meadow.paths {
    for stretch, ground in meadow.colony.trails[on].ground {
      places = [F32(0), 0.5, 1].map(share => path.spot_at(path.place_in(stretch, share)).at)
      is_under = places.any(at => (at.x - 200).abs() < 19 and at.y.abs() < 100)
      is_clear = places.all(at => (at.x - 200).abs() > 21 or at.y.abs() > 121)
      if is_under { expect ground == :gravel }
      if is_clear { expect ground == :bare }
    }
  }
}

test "only a stroke that changes some ground counts as a change to it" {
  var meadow = Meadow(1)
  one_stretch = Brush.dab(meadow.paths[0].spot_at(meadow.paths[0].middle_of(30)).at, 0.5)
  for (ground, changes) in [(Ground.bare, 0), (:straw, 1), (:straw, 1), (:bare, 2)] {
    meadow.meddle(:cover(one_stretch, ground))
    expect meadow.ground_changes == changes
  }
}

test "a plant offers the new seed as soon as it's sown, and carried seeds stay as they are" {
  var meadow = Meadow(1)
  meadow.run_for(20)
  before = copy meadow.colony.trails
  meadow.meddle(:sow(whole_great_nest, :only(:wheat)))
  for on, trail in meadow.colony.trails {
    expect trail.ripe == if paths[on].nest == great_nest { Seed.wheat } else { before[on].ripe }
    expect trail.ants == before[on].ants
  }
}

test "a dab on a trail's plant sows it, but covers no ground and teaches no ant" {
  var meadow = Meadow(1)
  end = meadow.paths[0].plant()
  on_plant = Brush.dab(end.at + end.outward * 15, 2)
  meadow.meddle(:sow(on_plant, :only(:wheat)))
  meadow.meddle(:cover(on_plant, :straw))
  meadow.meddle(:teach(:under(on_plant), :loner))
  expect meadow.plots[0].crop == :only(:wheat)
  expect meadow.colony.trails[0].ground.all(ground => ground == :bare)
  expect habits_on(meadow, 0) == List.filled(5, Habit.helper)
}

// ## Plucking and releasing

test "a tap plucks only the nearest ant, and it can be set down on another trail" {
  var meadow = Meadow(1)
  giant = meadow.colony.trails[3].ants[4]
  meadow.meddle(:pluck_nearest(Brush.dab(meadow.paths[3].spot_at(giant.at).at, 90)))
  expect meadow.colony.jar.size == 1 and crews(meadow)[3] == [0, 1, 2, 3]

  meadow.meddle(:release(Brush.dab(vec2(0, 700), 30)))
  expect meadow.colony.jar.size == 1

  meadow.meddle(:release(Brush.dab(meadow.paths[100].spot_at(120_000).at, 30)))
  expect crews(meadow)[100] == [0, 1, 2, 4, 4]
  expect (meadow.colony.trails[100].ants[4].at - 120_000).abs() < 3000
}

test "with every ant plucked, the seeds lie still, and they're gathered once the ants go home" {
  var meadow = Meadow(1)
  meadow.run_for(20)
  (crews_before, before) = (crews(meadow), meadow.colony.ledger())
  meadow.meddle(:pluck_all(whole_meadow))
  meadow.run_for(5)
  expect meadow.colony.jar.size == 1010
  expect meadow.colony.ledger().on_ground == before.carried
  expect meadow.colony.ledger().delivered == before.delivered

  meadow.meddle(:send_home)
  meadow.run_for(60)
  expect crews(meadow) == crews_before and meadow.colony.ledger().on_ground == 0
}

// ## Teaching

fn habits_on(meadow: Meadow, on: Size) -> List<Habit> {
  meadow.colony.trails[on].ants.map(worker => worker.habit)
}

test "all ants start as Helpers, and a lesson reaches just the crews that it's for" {
  var meadow = Meadow(1)
  expect meadow.colony.trails.all(trail => trail.ants.all(worker => worker.habit == :helper))

  (from, to) = (place_on(10), place_on(13))
  meadow.meddle(:teach(:under(Brush { from, to, radius: 2 }), :loner))
  meadow.meddle(:teach(:of(:trail(200)), :loner))
  meadow.meddle(:teach(:of(:nest(poppy_nest)), :planner))
  for on in 0..250 {
    expected: Habit = match on {
      10..=13 | 200 => :loner
      84..=129 => :planner
      else => :helper
    }

    expect habits_on(meadow, on).all(habit => habit == expected)
  }
}

test "a giant that was in the jar during a lesson comes home to a mixed crew, as the cards say" {
  var meadow = Meadow(1)
  meadow.run_for(120)
  meadow.pluck(3, 4)
  before = copy meadow.colony.trails[3]
  meadow.meddle(:teach(:of(:trail(3)), :loner))
  after = meadow.colony.trails[3]
  expect places_on(after) == places_on(before) and after.fallen == before.fallen
  expect after.ants.map(worker => worker.load) == before.ants.map(worker => worker.load)

  for meddling in [Meddling.send_home, :stamp, :watch(dab_on(3))] { meadow.meddle(meddling) }

  some(:trail(trail_card)) = Report.of(meadow).card else panic("no card")
  crew = trail_card.outlooks else panic("no forecast")
  expect crew.map(outlook => "{outlook.caste.name} {outlook.habit.name}")
    == ["tiny loner", "small loner", "medium loner", "large loner", "giant helper"]

  meadow.meddle(:watch_nest(great_nest))
  expect Report.of(meadow).card is some(:nest(card)) and card.headcounts == [4, 416, 0]
}
