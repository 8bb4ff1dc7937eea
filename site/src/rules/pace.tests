test "each seed has a smallest worker that can lift it" {
  lifters = Seed.all.map(seed => Caste.all.count(caste => can_lift(caste, seed)))
  expect lifters == [5, 5, 4, 3]
}

test "millet takes three quarters of a tiny worker's speed, and a third of a giant's" {
  expect pace(:tiny, none, :bare) == 600 and pace(:tiny, some(:millet), :bare) == 150
  expect pace(:giant, none, :bare) == 1000 and pace(:giant, some(:millet), :bare) == 684
}

test "gravel slows every worker" (caste: Caste, load: Seed?) {
  expect pace(caste, load, :gravel) < pace(caste, load, :bare)
}

test "in straw, each worker carries millet more slowly than the next smaller one" {
  paces = Caste.all.map(caste => pace(caste, some(:millet), :straw))
  expect paces == [150, 144, 134, 118, 102]
}
