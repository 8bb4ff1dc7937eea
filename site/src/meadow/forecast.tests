import ../rules/ant { Margin, Habit, are_meeting, turn_ticks }
import ../rules/pace { Ground, Seed }
import ./meadow { Meadow }
import ./samples { whole_great_nest }

test "a forecast comes true, even for a mixed crop" {
  var meadow = Meadow(1)
  meadow.meddle(:sow(whole_great_nest, :mixed))
  meadow.run_for(20)
  outlooks = forecast(meadow.colony.trails[5], :mixed, 5, meadow.tick)
  meadow.run_for(forecast_seconds)
  trail = meadow.colony.trails[5]
  expect outlooks.map(outlook => outlook.samples.last()?.out)
    == trail.ants.map(worker => some(F64(worker.at) / F64(trail.length)))
}

test "a slow ant that meets a fast carrier refuses once" {
  // The giant picks up at once, and takes most of the 20 seconds to get home.
  var trail = Trail(900_000, :millet)
  trail.join(Ant(:giant, 0), 900_000)
  trail.join(Ant(:tiny, 0), 0)
  [giant, tiny] = forecast(trail, :only(:millet), 0, 0) else panic("two ants")
  expect (giant.picks_up, giant.takes, giant.refusals.size) == (1, 0, 0)
  expect (tiny.picks_up, tiny.takes) == (0, 0) and tiny.refusals == [Answer.too_slow]
}

// A tiny ant has just left the plant with a millet seed, and the worker meets it a stretch away.
fn refusal_on(ground: Ground, take worker: Ant) -> Answer? {
  var trail = Trail(280_000, :millet)
  trail.ground[38] = ground
  trail.join(Ant(:tiny, 0), 280_000)
  for _ in 0..=turn_ticks { _ = trail.step() }
  trail.join(worker, 270_000)
  refusals_by(trail.ants[1], trail).first()?.reason
}

test "a refusal is put down to the ant's own ground or its own margin" {
  expect refusal_on(:bare, Ant(:giant, 0)) is none
  expect refusal_on(:straw, Ant(:giant, 0)) == some(:too_slow)
  expect refusal_on(:bare, Ant(:tiny, 0)) is none
  expect refusal_on(:bare, Ant(:tiny, 0, margin: 5)) == some(:not_worth_it)
}

test "an ant that lets two carriers go by together refuses two seeds" {
  var trail = Trail(900_000, :millet)
  for _ in 0..2 { trail.join(Ant(:giant, 0), 900_000) }
  trail.join(Ant(:tiny, 0), 0)
  expect forecast(trail, :only(:millet), 0, 0)[2].refusals == [Answer.too_slow, Answer.too_slow]
}

// The two first touch while the tiny ant is still in the straw by the plant.
test "a seed that an ant takes a moment later doesn't count as refused" {
  var trail = Trail(28_000, :millet)
  trail.ground[39] = :straw
  trail.join(Ant(:tiny, 0), 28_000)
  for _ in 0..=turn_ticks { _ = trail.step() }
  trail.join(Ant(:giant, 0), 12_000)
  giant = forecast(trail, :only(:millet), 0, 0)[1]
  expect giant.takes > 0 and giant.refusals.is_empty()
}

test "a giant Helper passes a tiny Loner that carries millet, with no handover and no refusal" {
  var trail = Trail(900_000, :millet)
  trail.join(Ant(:tiny, 0), 900_000)
  trail.teach(:loner)
  trail.join(Ant(:giant, 0), 800_000)
  [tiny, giant] = forecast(trail, :only(:millet), 0, 0) else panic("two ants")
  expect tiny.samples.all(sample => sample.is_laden) and giant.picks_up == 1
  expect giant.takes == 0 and giant.refusals.is_empty()
}

// How many times in the forecast's span one ant comes face to face with another that has a seed,
// unless either is a Loner.
fn offers(take trail: Trail, giver: Size, taker: Size) -> Int {
  if trail.ants[giver].habit == :loner or trail.ants[taker].habit == :loner { return 0 }
  var count = 0, were_meeting = false
  for _ in 0..forecast_seconds * ticks_per_second {
    has_traded = trail.step().any(seen => seen.giver == giver and seen.taker == taker)
    is_meeting = are_meeting(trail.ants[giver], trail.ants[taker])
    if (has_traded or is_meeting) and not were_meeting { count += 1 }
    were_meeting = is_meeting
  }

  count
}

type Crew = List<(Caste, Margin, Habit, u8)> where it.size <= 6

test "each seed that an ant is offered is counted once, as taken or as refused" (
  crew: Crew,
  ground: [Ground; 8],
  seed: Seed,
) {
  set_time_limit(2m)
  var trail = Trail(128_000, seed)
  for stretch in 0..40 { trail.ground[stretch] = ground[stretch / 5] }
  for (caste, margin, habit, at) in crew {
    var worker = Ant(caste, 0, margin)
    worker.learn(habit)
    trail.join(worker, Int(at) * 500)
  }

  for taker, outlook in forecast(trail, :only(seed), 0, 0) {
    offered = List.filled_by(crew.size, giver => offers(trail, giver, taker)).sum()
    expect outlook.takes + outlook.refusals.size == offered
  }
}
