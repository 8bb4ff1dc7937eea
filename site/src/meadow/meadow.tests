import shading { Vec2, vec2 }
import ../rules/pace { Caste }
import ./pose { Pose }
import ./report { Report }
import ./samples {
  dab_on, first_trails, great_nest, great_trail_count, lone_trail, nest_of_equals, of_nest, paths,
  place_on, poppy_nest, sunflower_nest, verdicts, whole_great_nest, whole_meadow,
}

// The share of a clearing's radius that nine in ten of one caste's husks lie within.
fn husk_spread(meadow: Meadow, nest: Int, taker: Caste) -> F32 {
  clearing = map.clearings[nest]
  places = meadow.husks
    .filter(pinch => pinch.taker == taker and clearing.depth_of(pinch.spot.at) > 0)
    .map(pinch => {
      depth = clearing.depth_of(pinch.spot.at)
      depth / (depth + (pinch.spot.at - clearing.center).length())
    })
    .sorted()
  places[places.size * 19 / 20] - places[places.size / 20]
}

test "husks start out scattered and gather into bands, except among equals" {
  var meadow = Meadow(1)
  meadow.run_for(20)
  expect husk_spread(meadow, great_nest, :giant) > 0.3

  meadow.run_for(130)
  for taker in Caste.all[1..] { expect husk_spread(meadow, great_nest, taker) < 0.04 }
  expect husk_spread(meadow, nest_of_equals, :medium) > 0.3
}

fn newly_laden(before: Trail, after: Trail) -> List<Ant> {
  var found = List<Ant>()
  for index, worker in after.ants {
    if before.ants[index].load is none and worker.load is not none { found.push(worker) }
  }

  found
}

// The handovers are found by watching the ants' jaws, and not from what the trails report.
test "each handover leaves one husk, between the two ants and in the taker's color" {
  var meadow = Meadow(1), seen = 0
  for _ in 0..15 * ticks_per_second {
    (trails_before, husks_before) = (copy meadow.colony.trails, meadow.husks.size)
    meadow.step()
    var fresh = meadow.husks[husks_before..].reversed()
    for on, trail in meadow.colony.trails {
      for index, was in trails_before[on].ants {
        giver = trail.ants[index]
        if was.load is none or giver.load is not none or giver.at == 0 { continue }
        [taker] = newly_laden(trails_before[on], trail).filter(other => other.at < giver.at)
          else panic("a seed went to no ant, or to several")
        pinch = fresh.pop() else panic("a handover left no husk")
        expect pinch.taker == taker.caste and pinch.time == meadow.seconds()

        // The two ants' jaws overlap a little, and the husk is midway between them.
        (from, to) = (giver.at - giver.caste.reach, taker.at + taker.caste.reach)
        jaws = [from, to].map(at => meadow.paths[on].spot_at(at).at)
        expect jaws.all(
          at => (at - pinch.spot.at).length() < map.millimeters(to - from) * 0.6 + 0.1
        )
        seen += 1
      }
    }

    expect fresh.is_empty()
  }

  expect seen > 500
}

test "on a crowded trail, each of a tick's handovers leaves its own husk" {
  var meadow = lone_trail(60), most_at_once = 0
  for _ in 0..20 * ticks_per_second {
    (before, husks_before) = (copy meadow.colony.trails[0].ants, meadow.husks.size)
    meadow.step()
    var given = 0
    for index, now in meadow.colony.trails[0].ants {
      if before[index].load is not none and now.load is none and now.at > 0 { given += 1 }
    }

    expect meadow.husks.size - husks_before == given
    most_at_once = max(most_at_once, given)
  }

  expect most_at_once > 2
}

test "old husks and deliveries are forgotten" {
  var meadow = Meadow(1)
  meadow.run_for(50)
  expect meadow.husks.size > 1000 and meadow.husks.all(pinch => pinch.time > 14)
  delivered = meadow.colony.ledger().delivered
  meadow.run_for(4)
  expect meadow.deliveries.size == meadow.colony.ledger().delivered - delivered
}

test "the seeds that roll into each nest are the ones that were delivered there" {
  var meadow = Meadow(1)
  meadow.run_for(20)
  before = copy meadow.colony.trails
  meadow.meddle(:sow(whole_meadow, :mixed))
  meadow.run_for(4)
  for nest in 0..map.clearings.size {
    for seed in Seed.all {
      var delivered = 0
      for on, trail in meadow.colony.trails {
        if meadow.paths[on].nest != nest { continue }
        delivered += trail.delivered[Int(seed)] - before[on].delivered[Int(seed)]
      }

      expect meadow.deliveries.count(each => each.nest == nest and each.seed == seed) == delivered
    }
  }
}

test "most ants have no margin, and none wants more than a fifth" {
  margins = Meadow(1).colony.trails.flat_map(trail => trail.ants.map(worker => worker.margin))
  expect 100 < margins.count(margin => margin > 0) < 200 and margins.max() == 20
}

test "every trail brings seeds home" {
  var meadow = Meadow(1)
  meadow.run_for(60)
  expect meadow.colony.population == 1010
  expect meadow.colony.trails.all(trail => trail.delivered.sum() >= 3)
}

test "a stroke covers the ground along its whole length, and nowhere else" {
  var meadow = Meadow(1)
  meadow.meddle(:cover(Brush { from: vec2(200, -100), to: vec2(200, 100), radius: 20 }, :gravel))
  for on, path in meadow.paths {
    for stretch, ground in meadow.colony.trails[on].ground {
      places = [F32(0), 0.5, 1].map(share => path.spot_at(path.place_in(stretch, share)).at)
      is_under = places.any(at => (at.x - 200).abs() < 19 and at.y.abs() < 100)
      is_clear = places.all(at => (at.x - 200).abs() > 21 or at.y.abs() > 121)
      if is_under { expect ground == :gravel }
      if is_clear { expect ground == :bare }
    }
  }
}

test "only a stroke that changes some ground counts as a change to it" {
  var meadow = Meadow(1)
  one_stretch = Brush.dab(meadow.paths[0].spot_at(meadow.paths[0].middle_of(30)).at, 0.5)
  for (ground, changes) in [(Ground.bare, 0), (:straw, 1), (:straw, 1), (:bare, 2)] {
    meadow.meddle(:cover(one_stretch, ground))
    expect meadow.ground_changes == changes
  }
}

test "sunflower seeds are too heavy for the two smallest castes, so their bands go" {
  var meadow = Meadow(1)
  meadow.meddle(:sow(whole_great_nest, :only(:sunflower)))
  meadow.run_for(120)
  takers = meadow.husks
    .filter(pinch => map.clearings[great_nest].depth_of(pinch.spot.at) > 0)
    .map(pinch => pinch.taker)
  expect Caste.all.filter(caste => takers.has(caste)) == [Caste.large, Caste.giant]
  expect meadow.plots[first_trails[poppy_nest]].crop == :only(:poppy)
}

test "a plant offers the new seed as soon as it's sown, and carried seeds stay as they are" {
  var meadow = Meadow(1)
  meadow.run_for(20)
  before = copy meadow.colony.trails
  meadow.meddle(:sow(whole_great_nest, :only(:wheat)))
  for on, trail in meadow.colony.trails {
    expect trail.ripe == if paths[on].nest == great_nest { Seed.wheat } else { before[on].ripe }
    expect trail.ants == before[on].ants
  }
}

test "a dab on a trail's plant sows it, but covers no ground and teaches no ant" {
  var meadow = Meadow(1)
  end = meadow.paths[0].plant()
  on_plant = Brush.dab(end.at + end.outward * 15, 2)
  meadow.meddle(:sow(on_plant, :only(:wheat)))
  meadow.meddle(:cover(on_plant, :straw))
  meadow.meddle(:teach(:under(on_plant), :loner))
  expect meadow.plots[0].crop == :only(:wheat)
  expect meadow.colony.trails[0].ground.all(ground => ground == :bare)
  expect habits_on(meadow, 0) == List.filled(5, Habit.helper)
}

test "a mixed crop yields every kind of seed, and blurs the bands" {
  var meadow = Meadow(1)
  meadow.meddle(:sow(whole_great_nest, :mixed))
  meadow.run_for(150)
  for seed in Seed.all {
    expect of_nest(great_nest, meadow.colony.trails).sum(trail => trail.delivered[Int(seed)])
      > 2 * great_trail_count
  }

  expect husk_spread(meadow, great_nest, :giant) > 0.2
}

fn crews(meadow: Meadow) -> List<List<Int>> {
  meadow.colony.trails.map(trail => trail.ants.map(worker => Int(worker.caste)).sorted())
}

test "a tap plucks only the nearest ant, and it can be set down on another trail" {
  var meadow = Meadow(1)
  giant = meadow.colony.trails[3].ants[4]
  meadow.meddle(:pluck_nearest(Brush.dab(meadow.paths[3].spot_at(giant.at).at, 90)))
  expect meadow.colony.jar.size == 1 and crews(meadow)[3] == [0, 1, 2, 3]

  meadow.meddle(:release(Brush.dab(vec2(0, 700), 30)))
  expect meadow.colony.jar.size == 1

  meadow.meddle(:release(Brush.dab(meadow.paths[100].spot_at(120_000).at, 30)))
  expect crews(meadow)[100] == [0, 1, 2, 4, 4]
  expect (meadow.colony.trails[100].ants[4].at - 120_000).abs() < 3000
}

test "with every ant plucked, the seeds lie still, and they're gathered once the ants go home" {
  var meadow = Meadow(1)
  meadow.run_for(20)
  (crews_before, before) = (crews(meadow), meadow.colony.ledger())
  meadow.meddle(:pluck_all(whole_meadow))
  meadow.run_for(5)
  expect meadow.colony.jar.size == 1010
  expect meadow.colony.ledger().on_ground == before.carried
  expect meadow.colony.ledger().delivered == before.delivered

  meadow.meddle(:send_home)
  meadow.run_for(60)
  expect crews(meadow) == crews_before and meadow.colony.ledger().on_ground == 0
}

// Each ant as its size, its margin and its habit.
fn names_of(ants: [Ant]) -> List<(Int, Int, Int)> {
  ants.map(worker => (Int(worker.caste), Int(worker.margin), Int(worker.habit))).sorted()
}

// Each trail's ants, along with those in the jar that came from it.
fn households(meadow: Meadow) -> List<List<(Int, Int, Int)>> {
  var members = meadow.colony.trails.map(trail => copy trail.ants)
  for captive in meadow.colony.jar { members[captive.home].push(captive.worker) }
  members.map(ants => names_of(ants))
}

// An ant is two reaches long, and has round ends that are 0.28 of a reach in radius.
fn distance_to_body(pose: Pose, at: Vec2) -> F32 {
  offset = (at - pose.at) / pose.reach
  beyond = max(offset.dot(pose.forward).abs() - 0.72, 0)
  (vec2(beyond, offset.cross(pose.forward)).length() - 0.28) * pose.reach
}

fn spared_by(brush: Brush, meadow: Meadow) -> List<List<Ant>> {
  List.filled_by(meadow.paths.size, on => {
    var spared = List<Ant>()
    for index, worker in meadow.colony.trails[on].ants {
      pose = Pose.of(meadow.colony.trails[on], meadow.paths[on], index)
      if distance_to_body(pose, brush.to) > brush.radius { spared.push(worker) }
    }

    spared
  })
}

// These all happen along a few neighboring trails, so that they meet the same ants.
type Lane = Int where 0 <= it < 3

type Act =
  | wait(u8)
  | pluck(Lane, u8)
  | release(Lane, u8)
  | sow(Lane, Crop)
  | teach(Lane, Habit)
  | reverse_order(Lane)
  | send_home
  | stamp

type Acts = List<Act> where it.size <= 12

// `out` runs from 20 mm to 250 mm from the nest.
fn dab_along(lane: Lane, out: u8, radius: F32) -> Brush {
  Brush.dab(paths[lane].spot_at(20_000 + Int(out) * 900).at, radius)
}

test "in any order, the tools move just the ants that they should" (acts: Acts) {
  set_time_limit(2m)
  var meadow = Meadow(1)
  meadow.ladybird = Ladybird()
  for act in acts {
    (jar, crews_before) = (copy meadow.colony.jar, crews(meadow))
    var expected = households(meadow)
    match act {
      :wait(ticks) => for _ in 0..Int(ticks) { meadow.step() }
      :sow(lane, crop) => meadow.meddle(:sow(dab_along(lane, 200, 5), crop))
      :pluck(lane, out) => {
        brush = dab_along(lane, out, 70)
        spared = spared_by(brush, meadow)
        meadow.meddle(:pluck_all(brush))
        expect meadow.colony.trails.map(trail => copy trail.ants) == spared
      }
      :release(lane, out) => {
        meadow.meddle(:release(dab_along(lane, out, 4)))
        expect meadow.colony.jar == jar[..max(jar.size - 1, 0)]
        if jar.last() is some(captive) {
          [name] = names_of([captive.worker]) else panic("one ant")
          _ = expected[captive.home].remove(expected[captive.home].find(name) else panic("lost"))
          expected[lane] = (expected[lane] + [name]).sorted()
        }
      }
      :teach(lane, habit) => {
        var trails = copy meadow.colony.trails
        meadow.meddle(:teach(:under(dab_along(lane, 200, 5)), habit))
        trails[lane].teach(habit)
        expect meadow.colony.trails == trails and meadow.colony.jar == jar
        expected = households(meadow)
      }
      :reverse_order(lane) => {
        var trails = copy meadow.colony.trails
        meadow.meddle(:reverse_order(:trail(lane)))
        trails[lane].reverse_order()
        expect meadow.colony.trails == trails and meadow.colony.jar == jar
      }
      :send_home => {
        meadow.meddle(:send_home)
        expect meadow.colony.jar.is_empty()
        for captive in jar {
          expect meadow.colony.trails[captive.home].ants.any(worker => worker.at == 0)
        }
      }
      :stamp => {
        meadow.meddle(:stamp)
        expect meadow.colony.jar == jar and crews(meadow) == crews_before
        expect meadow.colony.ledger().carried == 0
      }
    }

    expect households(meadow) == expected
  }
}

// A giant on trail 80 is a hundredth of a millimeter outside this brush.
test "a brush spares an ant on a bend that's only just beyond it" {
  var meadow = Meadow(1)
  brush = dab_along(0, 178, 70)
  spared = spared_by(brush, meadow)
  meadow.meddle(:pluck_all(brush))
  expect meadow.colony.trails.map(trail => copy trail.ants) == spared
}

test "every relay of mixed sizes settles, and few of those among equals do" {
  var meadow = Meadow(1)
  meadow.run_for(180)
  for on in 0..first_trails[nest_of_equals] { expect meadow.verdict(on) == :settled }
  expect of_nest(nest_of_equals, verdicts(meadow)).count(seen => seen == :settled) < 6
}

test "a relay whose ants were all plucked and sent home isn't called settled" {
  var meadow = Meadow(1)
  meadow.run_for(120)
  expect meadow.verdict(3) == :settled
  meadow.meddle(:pluck_all(whole_meadow))
  meadow.meddle(:send_home)
  expect meadow.verdict(3) == :shifting
}

fn places(trail: Trail) -> List<(Caste, Int)> {
  trail.ants.map(worker => (worker.caste, worker.at))
}

test "any tools that move a trail's ants unsettle its relay, and no other" {
  var meadow = Meadow(1)
  meadow.run_for(100)
  brush = Brush.dab(meadow.paths[3].spot_at(meadow.colony.trails[3].ants[2].at).at, 40)
  (plucks, next_door) = ([Meddling.pluck_nearest(brush), :pluck_all(brush)], dab_on(0, spot: 4))
  var turns: List<List<Meddling>> = [
    [:stamp],
    [:reverse_order(:trail(3))],
    [:reverse_order(:nest(poppy_nest))],
  ]
  for pluck in plucks {
    turns.extend([
      [pluck],
      [pluck, :send_home],
      [pluck, :release(brush)],
      [pluck, :release(next_door)],
    ])
  }

  for turn in turns {
    var after = copy meadow
    for meddling in turn { after.meddle(meddling) }
    for on, was in verdicts(meadow) {
      is_moved = places(after.colony.trails[on]) != places(meadow.colony.trails[on])
      expect after.verdict(on) == if is_moved and was == :settled { Verdict.shifting } else { was }
    }
  }
}

fn habits_on(meadow: Meadow, on: Size) -> List<Habit> {
  meadow.colony.trails[on].ants.map(worker => worker.habit)
}

test "all ants start as Helpers, and a lesson reaches just the crews that it's for" {
  var meadow = Meadow(1)
  expect meadow.colony.trails.all(trail => trail.ants.all(worker => worker.habit == :helper))

  (from, to) = (place_on(10), place_on(13))
  meadow.meddle(:teach(:under(Brush { from, to, radius: 2 }), :loner))
  meadow.meddle(:teach(:of(:trail(200)), :loner))
  meadow.meddle(:teach(:of(:nest(poppy_nest)), :planner))
  for on in 0..250 {
    expected: Habit = match on {
      10..=13 | 200 => :loner
      84..=129 => :planner
      else => :helper
    }

    expect habits_on(meadow, on).all(habit => habit == expected)
  }
}

test "teaching starts a relay's judgment afresh only where a habit really changed" {
  var meadow = Meadow(1)
  meadow.run_for(120)
  var expected = verdicts(meadow)
  meadow.meddle(:teach(:of(:nest(great_nest)), :helper))
  expect expected[3] == :settled and verdicts(meadow) == expected

  meadow.meddle(:teach(:of(:trail(3)), :planner))
  expected[3] = :shifting
  expect verdicts(meadow) == expected

  meadow.run_for(20)
  expect meadow.verdict(3) == :settled
}

test "a giant that was in the jar during a lesson comes home to a mixed crew, as the cards say" {
  var meadow = Meadow(1)
  meadow.run_for(120)
  meadow.pluck(3, 4)
  before = copy meadow.colony.trails[3]
  meadow.meddle(:teach(:of(:trail(3)), :loner))
  after = meadow.colony.trails[3]
  expect places(after) == places(before) and after.fallen == before.fallen
  expect after.ants.map(worker => worker.load) == before.ants.map(worker => worker.load)

  for meddling in [Meddling.send_home, :stamp, :watch(dab_on(3))] { meadow.meddle(meddling) }

  some(:trail(trail_card)) = Report.of(meadow).card else panic("no card")
  crew = trail_card.outlooks else panic("no forecast")
  expect crew.map(outlook => "{outlook.caste.name} {outlook.habit.name}")
    == ["tiny loner", "small loner", "medium loner", "large loner", "giant helper"]

  meadow.meddle(:watch_nest(great_nest))
  expect Report.of(meadow).card is some(:nest(card)) and card.headcounts == [4, 416, 0]
}

test "straw all over the Sunflower Nest breaks its rings up" {
  var meadow = Meadow(1)
  meadow.run_for(60)
  meadow.meddle(:cover(Brush.dab(map.clearings[sunflower_nest].center, 200), :straw))
  meadow.run_for(400)
  expect of_nest(sunflower_nest, verdicts(meadow)).count(seen => seen == :settled) == 0
}

test "a stamp scatters the bands, and they form again" {
  var meadow = Meadow(1)
  meadow.run_for(120)
  (crews_before, carried) = (crews(meadow), meadow.colony.ledger().carried)
  meadow.meddle(:stamp)
  expect meadow.colony.ledger().on_ground == carried and crews(meadow) == crews_before

  meadow.run_for(30)
  expect husk_spread(meadow, great_nest, :giant) > 0.2
  meadow.run_for(150)
  expect husk_spread(meadow, great_nest, :giant) < 0.04
}

fn is_marked(meadow: Meadow, nest: Size) -> Bool {
  meadow.intakes[nest].readings().any(reading => reading.is_marked)
}

test "reversing the Great Nest unsettles and marks it alone, and it settles again in three minutes" {
  var meadow = Meadow(1)
  meadow.run_for(180)
  before = copy meadow
  expect of_nest(great_nest, verdicts(before)).all(seen => seen == :settled)

  meadow.meddle(:reverse_order(:nest(great_nest)))
  expect verdicts(meadow)
    == List.filled(great_trail_count, Verdict.shifting) + verdicts(before)[great_trail_count..]
  expect [0, 1, 2, 3, 4].filter(nest => is_marked(meadow, nest)) == [great_nest]

  // Each crew is listed from the smallest up, and now that's the order from the nest.
  for on, trail in of_nest(great_nest, meadow.colony.trails) {
    expect trail.ants.map(worker => worker.at)
      == before.colony.trails[on].ants.map(worker => worker.at).sorted()
  }

  // A tick later, each seed is in the jaws of the ant that arrived at its place.
  meadow.step()
  for on, trail in of_nest(great_nest, meadow.colony.trails) {
    for index in [0, 1, 3, 4] {
      if before.colony.trails[on].ants[4 - index].load is not none {
        expect trail.ants[index].load == some(:millet)
      }
    }
  }

  meadow.run_for(180)
  expect of_nest(great_nest, verdicts(meadow)).all(seen => seen == :settled)
}

test "the ladybird makes carriers drop seeds where it walks, and they're all picked up again" {
  var meadow = Meadow(1)
  meadow.run_for(30)
  meadow.ladybird = Ladybird()
  var drops = 0
  for _ in 0..20 * ticks_per_second {
    counts = meadow.colony.trails.map(trail => trail.fallen.size)
    meadow.step()
    for on, trail in meadow.colony.trails {
      if trail.fallen.size <= counts[on] { continue }
      at = meadow.paths[on].spot_at(trail.fallen[trail.fallen.size - 1].at).at
      expect meadow.ladybird is some(seen) and (seen.at - at).length() < 27
      drops += 1
    }
  }

  meadow.ladybird = none
  meadow.run_for(30)
  expect drops > 10 and meadow.colony.ledger().on_ground == 0
}

// ## What "settled" rests on

// By now every relay of mixed sizes has settled.
fn settled_meadow() -> Meadow {
  var meadow = Meadow(1)
  meadow.run_for(150)
  expect of_nest(great_nest, verdicts(meadow)).all(seen => seen == :settled)
    and Report.of(meadow).settled == 214
  meadow
}

fn cover_great_nest(edit meadow: Meadow, ground: Ground) {
  for on in 0..great_trail_count {
    for stretch in 0..meadow.colony.trails[on].ground.size {
      middle = meadow.paths[on].spot_at(meadow.paths[on].middle_of(stretch)).at
      if meadow.colony.trails[on].ground[stretch] == ground { continue }
      meadow.meddle(:cover(Brush.dab(middle, 15), ground))
    }
  }
}

test "straw or gravel all over the Great Nest unsettles it at once, and on gravel it settles again" {
  set_time_limit(2m)
  ground = each(Ground.straw, Ground.gravel)
  var meadow = settled_meadow()
  cover_great_nest(edit meadow, ground)
  expect of_nest(great_nest, verdicts(meadow)).all(seen => seen == :shifting)
    and Report.of(meadow).settled == 130

  if ground == :gravel {
    meadow.run_for(180)
    expect of_nest(great_nest, verdicts(meadow)).all(seen => seen == :settled)
  }
}

test "sweeping bare trails or sowing their own crop unsettles none, and a new crop just its own" {
  var meadow = settled_meadow()
  var expected = verdicts(meadow)
  meadow.meddle(:cover(whole_meadow, :bare))
  meadow.meddle(:sow(whole_great_nest, :only(:millet)))
  expect verdicts(meadow) == expected

  meadow.meddle(:sow(dab_on(2), :only(:sunflower)))
  expected[2] = :shifting
  expect verdicts(meadow) == expected
}

test "a mixed crop's ripening unsettles nothing" {
  var meadow = Meadow(1), ripenings = 0
  meadow.meddle(:sow(whole_great_nest, :mixed))
  for _ in 0..30 * ticks_per_second {
    (relay, ripe) = (copy meadow.relays[0], meadow.colony.trails[0].ripe)
    meadow.step()
    if meadow.colony.trails[0].ripe == ripe or relay == Relay() { continue }
    expect meadow.relays[0] == relay
    ripenings += 1
  }

  expect ripenings >= 2
}
