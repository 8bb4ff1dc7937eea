import ../page/player { opening_meadow }
import ../rules/ant { Ant }
import ../rules/pace { ticks_per_second }
import ./map
import ./meadow { Meadow }
import ./report { Report }
import ./samples {
  crews, first_trails, great_nest, great_trail_count, lone_trail, nest_of_equals, of_nest,
  poppy_nest, wheat_nest, whole_great_nest, whole_meadow,
}

// ## Handovers and deliveries

fn newly_laden(before: Trail, after: Trail) -> List<Ant> {
  var found = List<Ant>()
  for index, worker in after.ants {
    if before.ants[index].load is none and worker.load is not none { found.push(worker) }
  }

  found
}

// The handovers are found by watching the ants' jaws, and not from what the trails report.
test "each handover leaves one husk, between the two ants and in the taker's color" {
  var meadow = Meadow(1), seen = 0
  for _ in 0..15 * ticks_per_second {
    (trails_before, husks_before) = (copy meadow.colony.trails, meadow.husks.size)
    meadow.step()
    var fresh = meadow.husks[husks_before..].reversed()
    for on, trail in meadow.colony.trails {
      for index, was in trails_before[on].ants {
        giver = trail.ants[index]
        if was.load is none or giver.load is not none or giver.at == 0 { continue }
        [taker] = newly_laden(trails_before[on], trail).filter(other => other.at < giver.at)
          else panic("a seed went to no ant, or to several")
        pinch = fresh.pop() else panic("a handover left no husk")
        expect pinch.taker == taker.caste and pinch.time == meadow.seconds()

        // The two ants' jaws overlap a little, and the husk is midway between them.
        (from, to) = (giver.at - giver.caste.reach, taker.at + taker.caste.reach)
        jaws = [from, to].map(at => meadow.paths[on].spot_at(at).at)
        expect jaws.all(
          at => (at - pinch.spot.at).length() < map.millimeters(to - from) * 0.6 + 0.1
        )
        seen += 1
      }
    }

    expect fresh.is_empty()
  }

  expect seen > 500
}

test "on a crowded trail, each of a tick's handovers leaves its own husk" {
  var meadow = lone_trail(60), most_at_once = 0
  for _ in 0..20 * ticks_per_second {
    (before, husks_before) = (copy meadow.colony.trails[0].ants, meadow.husks.size)
    meadow.step()
    var given = 0
    for index, now in meadow.colony.trails[0].ants {
      if before[index].load is not none and now.load is none and now.at > 0 { given += 1 }
    }

    expect meadow.husks.size - husks_before == given
    most_at_once = max(most_at_once, given)
  }

  expect most_at_once > 2
}

test "old husks and deliveries are forgotten" {
  var meadow = Meadow(1)
  meadow.run_for(50)
  expect meadow.husks.size > 1000 and meadow.husks.all(pinch => pinch.time > 14)
  delivered = meadow.colony.ledger().delivered
  meadow.run_for(4)
  expect meadow.deliveries.size == meadow.colony.ledger().delivered - delivered
}

test "the seeds that roll into each nest are the ones that were delivered there" {
  var meadow = Meadow(1)
  meadow.run_for(20)
  before = copy meadow.colony.trails
  meadow.meddle(:sow(whole_meadow, :mixed))
  meadow.run_for(4)
  for nest in 0..map.clearings.size {
    for seed in Seed.all {
      var delivered = 0
      for on, trail in meadow.colony.trails {
        if meadow.paths[on].nest != nest { continue }
        delivered += trail.delivered[Int(seed)] - before[on].delivered[Int(seed)]
      }

      expect meadow.deliveries.count(each => each.nest == nest and each.seed == seed) == delivered
    }
  }
}

// ## Bands

// The share of a clearing's radius that nine in ten of one caste's husks lie within.
fn husk_spread(meadow: Meadow, nest: Int, taker: Caste) -> F32 {
  clearing = map.clearings[nest]
  places = meadow.husks
    .filter(pinch => pinch.taker == taker and clearing.depth_of(pinch.spot.at) > 0)
    .map(pinch => {
      depth = clearing.depth_of(pinch.spot.at)
      depth / (depth + (pinch.spot.at - clearing.center).length())
    })
    .sorted()
  places[places.size * 19 / 20] - places[places.size / 20]
}

test "husks start out scattered and gather into bands, except among equals" {
  var meadow = Meadow(1)
  meadow.run_for(20)
  expect husk_spread(meadow, great_nest, :giant) > 0.3

  meadow.run_for(130)
  for taker in Caste.all[1..] { expect husk_spread(meadow, great_nest, taker) < 0.04 }
  expect husk_spread(meadow, nest_of_equals, :medium) > 0.3
}

test "sunflower seeds are too heavy for the two smallest castes, so their bands go" {
  var meadow = Meadow(1)
  meadow.meddle(:sow(whole_great_nest, :only(:sunflower)))
  meadow.run_for(120)
  takers = meadow.husks
    .filter(pinch => map.clearings[great_nest].depth_of(pinch.spot.at) > 0)
    .map(pinch => pinch.taker)
  expect Caste.all.filter(caste => takers.has(caste)) == [Caste.large, Caste.giant]
  expect meadow.plots[first_trails[poppy_nest]].crop == :only(:poppy)
}

test "a mixed crop yields every kind of seed, and blurs the bands" {
  var meadow = Meadow(1)
  meadow.meddle(:sow(whole_great_nest, :mixed))
  meadow.run_for(150)
  for seed in Seed.all {
    expect of_nest(great_nest, meadow.colony.trails).sum(trail => trail.delivered[Int(seed)])
      > 2 * great_trail_count
  }

  expect husk_spread(meadow, great_nest, :giant) > 0.2
}

test "a stamp scatters the bands, and they form again" {
  var meadow = Meadow(1)
  meadow.run_for(120)
  (crews_before, carried) = (crews(meadow), meadow.colony.ledger().carried)
  meadow.meddle(:stamp)
  expect meadow.colony.ledger().on_ground == carried and crews(meadow) == crews_before

  meadow.run_for(30)
  expect husk_spread(meadow, great_nest, :giant) > 0.2
  meadow.run_for(150)
  expect husk_spread(meadow, great_nest, :giant) < 0.04
}

// In a hurry, each of the README's seconds is five of the meadow's. A reader may be slow to start.
test "the first experiment in README.md goes as it says" {
  set_time_limit(2m)
  var meadow = opening_meadow()
  meadow.run_for(each(50, 100, 300))
  expect husk_spread(meadow, great_nest, :giant) < 0.04 and 185 <= Report.of(meadow).settled <= 215

  meadow.meddle(:reverse_order(:nest(great_nest)))
  expect 125 <= Report.of(meadow).settled <= 135

  meadow.run_for(25)
  expect husk_spread(meadow, great_nest, :giant) > 0.4
  expect husk_spread(meadow, wheat_nest, :giant) < 0.1

  meadow.run_for(125)
  expect husk_spread(meadow, great_nest, :giant) < 0.04 and 185 <= Report.of(meadow).settled <= 215
}
