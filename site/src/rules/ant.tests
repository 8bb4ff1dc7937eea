import ./trail { Trail }

const all_bare: [Ground; 40] = [:bare; 40]

const on_bare = Footholds {
  giver: :bare,
  taker: :bare,
  way_home: Way { from: 60_000, length: 200_000, ground: all_bare[..] },
}

fn carrier(caste: Caste, seed: Seed, at: Int) -> Ant { Ant { caste, margin: 0, load: seed, at } }

test "a seed passes to a faster ant, and both stop to turn around" {
  var giver = carrier(:tiny, :millet, 60_000), taker = Ant(:large, 50_000)
  expect hand_over(edit giver, edit taker, on_bare)
  expect giver.load is none and taker.load == some(:millet)
  expect giver.rest == turn_ticks and taker.rest == turn_ticks
}

test "ants meet when their jaws touch, until they've passed each other" {
  taker = Ant(:giant, 50_000)
  expect not are_meeting(carrier(:tiny, :poppy, 65_401), taker)
  expect are_meeting(carrier(:tiny, :poppy, 65_400), taker)
  expect are_meeting(carrier(:tiny, :poppy, 50_001), taker)
  expect not are_meeting(carrier(:tiny, :poppy, 50_000), taker)
}

test "an ant with a seed takes no other" {
  var giver = carrier(:tiny, :poppy, 60_000), taker = carrier(:giant, :wheat, 50_000)
  expect not hand_over(edit giver, edit taker, on_bare)
  expect not taker.pick_up(:poppy)
  expect taker.load == some(:wheat)
}

test "an ant has its own reason to refuse" {
  expect Ant(:tiny, 0).answer(:small, :wheat, on_bare) == :too_heavy
  expect Ant(:small, 0).answer(:large, :wheat, on_bare) == :too_slow
  expect Ant(:small, 0, margin: 1).answer(:small, :wheat, on_bare) == :not_worth_it
  expect Ant(:small, 0).answer(:small, :wheat, on_bare) == :accepts
}

test "a giant refuses a tiny ant's seed if either of them stands in straw" {
  giant = Ant(:giant, 0)
  expect giant.answer(:tiny, :millet, Footholds { ..on_bare, giver: :straw }) == :too_slow
  expect giant.answer(:tiny, :millet, Footholds { ..on_bare, taker: :straw }) == :too_slow
  expect giant.answer(:tiny, :millet, Footholds { ..on_bare, giver: :gravel }) == :accepts
}

test "a seed changes hands only if neither ant is a Loner" (gives: Habit, takes: Habit) {
  var giver = carrier(:tiny, :millet, 60_000), taker = Ant(:giant, 50_000)
  giver.learn(gives)
  taker.learn(takes)
  expect hand_over(edit giver, edit taker, on_bare) == (gives != :loner and takes != :loner)
}

fn planner(caste: Caste, at: Int, margin: Margin = 0) -> Ant {
  Ant { caste, margin, habit: :planner, at }
}

test "on bare ground a Planner takes a tie, and refuses for a Helper's reasons" {
  expect planner(:medium, 0).answer(:medium, :poppy, on_bare) == :accepts
  expect planner(:tiny, 0).answer(:giant, :millet, on_bare) == :too_slow
  expect planner(:tiny, 0).answer(:giant, :wheat, on_bare) == :too_heavy
  expect planner(:medium, 0, margin: 1).answer(:medium, :poppy, on_bare) == :not_worth_it
}

// What an ant says to a tiny Helper's millet, on 200 mm whose first 50 are straw, and whether the
// seed moves.
fn offer_beyond_straw(take taker: Ant, giver_at: Int) -> (Answer, Bool) {
  var trail = Trail(200_000, :millet), giver = carrier(:tiny, :millet, giver_at)
  for stretch in 0..10 { trail.ground[stretch] = :straw }
  under = trail.footholds(giver, taker)
  answer = taker.answer(:tiny, :millet, under)
  (answer, hand_over(edit giver, edit taker, under))
}

test "a Planner refuses a seed that it would get home later, which a Helper takes" {
  expect offer_beyond_straw(Ant(:giant, 60_000), 70_000) == (:accepts, true)
  expect offer_beyond_straw(planner(:giant, 60_000), 70_000) == (:slower_home, false)
  expect offer_beyond_straw(planner(:giant, 140_000), 150_000) == (:accepts, true)
}

// The two would tie from 80.1 mm.
test "a Planner counts from the carrier's place, and without its margin" {
  expect offer_beyond_straw(planner(:giant, 71_000, margin: 20), 81_000) == (:accepts, true)
  expect offer_beyond_straw(planner(:giant, 70_000), 80_000) == (:slower_home, false)
}

test "the way home is only a Planner's reason when it has no other" {
  expect offer_beyond_straw(planner(:giant, 45_000), 55_000) == (:too_slow, false)
  expect offer_beyond_straw(planner(:small, 52_000, margin: 99), 53_000) == (:not_worth_it, false)
}
