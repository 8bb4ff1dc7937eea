import ../rules/ant { Ant }
import ../rules/pace { Caste, Ground, Seed }
import ./brush { Brush }
import ./meadow { Meadow, Meddling, Subject }
import ./samples {
  dab_on, delivered_after_lesson, great_nest, lone_trail, poppy_nest, whole_meadow,
}

fn trail_at_dawn(millimeters: Int, seed: Seed, crew: [Caste]) -> Trail {
  var trail = Trail(millimeters * 1000, seed)
  for caste in crew { trail.join(Ant(caste, 0), 0) }
  trail
}

fn compared(trail: Trail) -> List<Score> {
  var comparison = Comparison(trail, :only(trail.ripe), 0, 0)
  loop {
    if comparison.progress() is :done(found) { return found }
    comparison.work()
  }
}

test "five sizes on a bare trail gain 5% by helping, and no more by planning" {
  var trail = trail_at_dawn(280, :millet, Caste.all)
  expect compared(trail) == [
    Score { habit: :loner, seeds: 75, gain: none, is_best: false },
    Score { habit: :helper, seeds: 79, gain: 5, is_best: true },
    Score { habit: :planner, seeds: 79, gain: 5, is_best: true },
  ]

  trail.teach(:loner)
  for _ in 0..18_000 { expect trail.step().is_empty() }
  expect trail.delivered.sum() == 75
}

test "with straw by the plant, planning is best" {
  var trail = trail_at_dawn(160, :poppy, [:tiny, :small, :medium, :giant])
  for stretch in 28..40 { trail.ground[stretch] = :straw }
  expect compared(trail) == [
    Score { habit: :loner, seeds: 76, gain: none, is_best: false },
    Score { habit: :helper, seeds: 79, gain: 4, is_best: false },
    Score { habit: :planner, seeds: 96, gain: 26, is_best: true },
  ]
}

test "a crew that can't lift its crop has no percent and no best habit" {
  expect compared(trail_at_dawn(200, :sunflower, [:tiny, :small]))
    == Habit.all.map(habit => Score { habit, seeds: 0, gain: none, is_best: false })
}

test "Loner can be the best, and there's no percent when only it delivers nothing" {
  expect scores([80, 60, 80]).map(each => (each.gain, each.is_best))
    == [(none, true), (some(-25), false), (some(0), true)]
  expect scores([0, 1, 2]).map(each => (each.gain is none, each.is_best))
    == [(true, false), (true, false), (true, true)]
}

test percent_gain {
  201, 200 => 1
  199, 200 => -1
  301, 300 => 0
  299, 300 => 0
  0, 7     => -100
}

// ## In the meadow

fn finish_comparing(edit meadow: Meadow) -> List<Score> {
  loop {
    if (meadow.comparison else panic("no comparison")).progress() is :done(found) { return found }
    meadow.go_on_comparing()
  }
}

test "the figures come true, for a mixed crop on rough ground with seeds lying about" {
  set_time_limit(4m)
  var meadow = Meadow(1)
  meadow.meddle(:sow(dab_on(7), :mixed))
  for stretch in 30..38 { meadow.meddle(:cover(dab_on(7, spot: stretch), :straw)) }
  meadow.meddle(:cover(dab_on(7, spot: 12), :gravel))
  for _ in 0..1777 { meadow.step() }
  for meddling in [Meddling.stamp, :watch(dab_on(7)), :compare] { meadow.meddle(meddling) }

  at_the_start = copy meadow

  // The meadow goes on meanwhile, just as it does without a comparison.
  var undisturbed = copy meadow
  undisturbed.meddle(:stop_watching)
  for _ in 0..100 {
    meadow.go_on_comparing()
    meadow.step()
    undisturbed.step()
  }

  found = finish_comparing(edit meadow)
  expect meadow.colony == undisturbed.colony and meadow.husks == undisturbed.husks
  expect Set.of(found.map(each => each.seeds)).size == 3
  for each in found {
    expect each.seeds == delivered_after_lesson(at_the_start, 7, each.habit)
  }
}

type CrewSize = Int where 1 <= it <= 8

test "a figure comes true for any crop and ground, whenever it's asked for" (
  crew_size: CrewSize,
  crop: Crop,
  ground: [Ground; 4],
  ticks: u8,
  habit: Habit,
) {
  set_time_limit(8m)
  var meadow = lone_trail(crew_size)
  meadow.meddle(:sow(dab_on(0), crop))
  for stretch in 0..40 {
    meadow.meddle(:cover(dab_on(0, spot: stretch), ground[stretch / 10]))
  }

  for _ in 0..Int(ticks) * 7 { meadow.step() }
  meadow.meddle(:compare)
  expect finish_comparing(edit meadow)[Int(habit)].seeds == delivered_after_lesson(meadow, 0, habit)
}

test "there's no comparison for an empty trail, or above fifty ants" {
  for (crew_size, is_compared) in [(0, false), (1, true), (50, true), (51, false)] {
    var meadow = lone_trail(crew_size)
    meadow.meddle(:compare)
    expect (meadow.comparison is not none) == is_compared
  }
}

test "the largest crew's comparison is done a little at a time" {
  var meadow = lone_trail(50)
  meadow.meddle(:compare)
  for _ in 0..30 { meadow.go_on_comparing() }
  expect meadow.comparison?.progress() is some(:working(percent)) and 0 < percent < 20
}

test "results, finished or not, go just when another trail is chosen or this one is really changed" {
  is_finished = each(false, true)
  var meadow = Meadow(1)
  meadow.run_for(20)
  (here, next_door) = (dab_on(3, spot: 35), dab_on(4, spot: 35))
  meadow.meddle(:pluck_nearest(dab_on(100, radius: 40)))
  meadow.meddle(:watch(here))
  meadow.meddle(:compare)
  if is_finished { _ = finish_comparing(edit meadow) }

  an_ant = Brush.dab(meadow.paths[3].spot_at(meadow.colony.trails[3].ants[0].at).at, 5)
  harmless: List<Meddling> = [
    :watch(here),
    :cover(here, :bare),
    :sow(here, :only(:millet)),
    :teach(:of(:nest(great_nest)), :helper),
    :cover(next_door, :straw),
    :sow(next_door, :mixed),
    :release(next_door),
    :teach(:of(:trail(4)), :loner),
    :reverse_order(:trail(4)),
    :reverse_order(:nest(poppy_nest)),
    :send_home,
  ]
  changes: List<Meddling> = [
    :watch(next_door),
    :watch_nest(great_nest),
    :stop_watching,
    :cover(here, :gravel),
    :sow(here, :mixed),
    :pluck_nearest(an_ant),
    :pluck_all(an_ant),
    :release(here),
    :stamp,
    :teach(:under(here), :planner),
    :teach(:of(:nest(great_nest)), :loner),
    :reverse_order(:trail(3)),
    :reverse_order(:nest(great_nest)),
  ]
  for meddling in harmless + changes {
    var after = copy meadow
    after.meddle(meddling)
    after.run_for(1)
    expect after.comparison == if harmless.has(meddling) { copy meadow.comparison } else { none }
  }
}

test "reversing crews that all stand at the nest changes nothing, so the results stay" {
  subject = each(Subject.trail(3), Subject.nest(great_nest))
  var meadow = Meadow(1)
  meadow.run_for(20)
  for meddling in [
    Meddling.pluck_all(whole_meadow),
    :send_home,
    :watch(dab_on(3, spot: 35)),
    :compare,
  ] {
    meadow.meddle(meddling)
  }

  _ = finish_comparing(edit meadow)
  before = copy meadow
  meadow.meddle(:reverse_order(subject))
  expect meadow.comparison == before.comparison and meadow.colony == before.colony
}
