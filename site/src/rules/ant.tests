const on_bare = Footholds { giver: :bare, taker: :bare }

fn carrier(caste: Caste, seed: Seed, at: Int) -> Ant { Ant { caste, fussiness: 0, load: seed, at } }

test "a seed passes to a faster ant, and both stop to turn around" {
  var giver = carrier(:tiny, :millet, 60_000), taker = Ant(:large, 50_000)
  expect hand_over(edit giver, edit taker, on_bare)
  expect giver.load is none and taker.load == some(:millet)
  expect giver.rest == turn_ticks and taker.rest == turn_ticks
}

test "ants meet when their jaws touch, until they've passed each other" {
  taker = Ant(:giant, 50_000)
  expect not are_meeting(carrier(:tiny, :poppy, 65_401), taker)
  expect are_meeting(carrier(:tiny, :poppy, 65_400), taker)
  expect are_meeting(carrier(:tiny, :poppy, 50_001), taker)
  expect not are_meeting(carrier(:tiny, :poppy, 50_000), taker)
}

test "an ant with a seed takes no other" {
  var giver = carrier(:tiny, :poppy, 60_000), taker = carrier(:giant, :wheat, 50_000)
  expect not hand_over(edit giver, edit taker, on_bare)
  expect not taker.pick_up(:poppy)
  expect taker.load == some(:wheat)
}

test "an ant has its own reason to refuse" {
  expect Ant(:tiny, 0).answer(:small, :wheat, on_bare) == :too_heavy
  expect Ant(:small, 0).answer(:large, :wheat, on_bare) == :too_slow
  expect Ant(:small, 0, fussiness: 1).answer(:small, :wheat, on_bare) == :not_worth_it
  expect Ant(:small, 0).answer(:small, :wheat, on_bare) == :accepts
}

test "a giant refuses a tiny ant's seed if either of them stands in straw" {
  giant = Ant(:giant, 0)
  expect giant.answer(:tiny, :millet, Footholds { giver: :straw, taker: :bare }) == :too_slow
  expect giant.answer(:tiny, :millet, Footholds { giver: :bare, taker: :straw }) == :too_slow
  expect giant.answer(:tiny, :millet, Footholds { giver: :gravel, taker: :bare }) == :accepts
}

test "a seed changes hands only if neither ant is a Loner" (gives: Habit, takes: Habit) {
  var giver = carrier(:tiny, :millet, 60_000), taker = Ant(:giant, 50_000)
  giver.learn(gives)
  taker.learn(takes)
  expect hand_over(edit giver, edit taker, on_bare) == (gives != :loner and takes != :loner)
}
