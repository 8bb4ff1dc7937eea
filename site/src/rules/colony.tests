import ./pace { Caste }

fn two_trails() -> Colony {
  var first = Trail(60_000, :millet), second = Trail(90_000, :wheat)
  for caste in Caste.all { first.join(Ant(caste, 0), 60_000) }
  second.join(Ant(:large, 0), 0)
  Colony([first, second])
}

test "the ledger follows a plucked carrier's seed to the ground" {
  var colony = two_trails()
  _ = colony.step(0)
  expect colony.ledger() == Ledger { harvested: 5, carried: 5 }

  colony.pluck(0, 2)
  expect colony.ledger() == Ledger { harvested: 5, carried: 4, on_ground: 1 }
  expect colony.jar.map(captive => (captive.worker.caste, captive.home)) == [(Caste.medium, 0)]
}

test "an ant can be moved to another trail" {
  var colony = two_trails()
  colony.pluck(0, 0)
  colony.release(1, 30_000)
  colony.release(1, 40_000)
  expect colony.trails[1].ants.map(worker => (worker.caste, worker.at))
    == [(Caste.large, 0), (Caste.tiny, 30_000)]
}

test "the ant that's set down is the last one plucked, with its own margin" {
  var trail = Trail(60_000, :millet)
  trail.join(Ant(:small, 0, margin: 7), 10_000)
  trail.join(Ant(:small, 0, margin: 15), 20_000)
  var colony = Colony([trail])
  for _ in 0..2 { colony.pluck(0, 0) }
  colony.release(0, -5)
  colony.release(0, 70_000)
  expect colony.trails[0].ants.map(worker => (Int(worker.margin), worker.at))
    == [(15, 0), (7, 60_000)]
}

test "an ant in the jar isn't taught, and one that was taught keeps its habit on another trail" {
  var colony = two_trails()
  colony.pluck(0, 4)
  colony.teach(0, :loner)
  colony.pluck(0, 0)
  for _ in 0..2 { colony.release(1, 0) }
  expect colony.trails[0].ants.all(worker => worker.habit == :loner)
  expect colony.trails[1].ants.map(worker => "{worker.caste.name} {worker.habit.name}")
    == ["large helper", "tiny loner", "giant helper"]
}

type Meddling = wait(u8) | pluck(u8) | release(u8) | cover(Stretch, Ground) | ripen(Seed)

test "the books balance however the viewer meddles" (meddlings: List<Meddling>) {
  var colony = two_trails()
  for meddling in meddlings {
    crew = colony.trails[0].ants.size
    match meddling {
      :wait(ticks) => for _ in 0..Int(ticks) { _ = colony.step(0) }
      :pluck(index) => if crew > 0 { colony.pluck(0, Int(index) % crew) }
      :release(at) => colony.release(0, Int(at) * 300)
      :cover(stretch, ground) => colony.cover(0, stretch, ground)
      :ripen(seed) => colony.ripen(0, seed)
    }

    Ledger { harvested, carried, on_ground, delivered } = colony.ledger()
    expect harvested == carried + on_ground + delivered
    expect colony.trails[0].ants.size + colony.jar.size == 5
  }
}
