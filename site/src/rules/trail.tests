import ./pace { Caste }

fn trail_with(crew: [(Caste, Int)], ripe: Seed = :millet) -> Trail {
  var trail = Trail(280_000, ripe)
  for (caste, at) in crew { trail.join(Ant(caste, 0), at) }
  trail
}

// Runs the trail, and returns where each handover's taker stood, in millimeters from the nest.
fn run_for(edit trail: Trail, seconds: Int) -> List<Int> {
  var places = List<Int>()
  for _ in 0..seconds * 60 {
    for handover in trail.step() { places.push(trail.ants[handover.taker].at / 1000) }
  }

  places
}

// The places of the handovers in the fourth to sixth minutes. A band is at most 5 mm wide, which is
// less than the shortest ant.
fn bands(edit trail: Trail) -> List<Int> {
  _ = run_for(edit trail, 180)
  var found = List<Int>()
  for place in run_for(edit trail, 180).sorted() {
    if place - (found.last() else -9) >= 5 { found.push(place) }
  }

  found
}

test "a lone ant takes as long as its two paces say" {
  // It takes 280 ticks to go out, 24 to turn, and 410 to come home at 684 a tick.
  var trail = trail_with([(:giant, 0)])
  for _ in 0..713 { _ = trail.step() }
  expect trail.harvested == [0, 1, 0, 0] and trail.delivered == [0, 0, 0, 0]
  _ = trail.step()
  expect trail.delivered == [0, 1, 0, 0]
}

test "each stretch is a fortieth of the trail, counting from the nest" {
  var trail = trail_with([])
  (trail.ground[0], trail.ground[10], trail.ground[39]) = (:gravel, :straw, :gravel)
  places = [0, 6999, 7000, 69_999, 70_000, 76_999, 77_000, 272_999, 273_000, 280_000]
  expect places.map(at => trail.ground_at(at).name).join(" ")
    == "gravel gravel bare bare straw straw bare bare gravel gravel"
}

// A tiny carrier in stretch 39 meets a giant in stretch 38.
fn meeting_by_the_plant(under_tiny: Ground, under_giant: Ground) -> List<Handover> {
  var trail = trail_with([(:tiny, 280_000)])
  (trail.ground[39], trail.ground[38]) = (under_tiny, under_giant)
  for _ in 0..=turn_ticks { _ = trail.step() }
  trail.join(Ant(:giant, 0), 268_000)
  trail.step()
}

test "a giant takes a tiny ant's seed, unless either one of them stands in straw" {
  expect meeting_by_the_plant(:bare, :bare) == [Handover { giver: 0, taker: 1 }]
  expect meeting_by_the_plant(:bare, :straw).is_empty()
  expect meeting_by_the_plant(:straw, :bare).is_empty()
}

fn carriers(trail: Trail) -> List<Bool> { trail.ants.map(worker => worker.load is not none) }

test "when two pairs meet at once, both handovers are reported" {
  var trail = trail_with([(:tiny, 280_000), (:tiny, 280_000)])
  for _ in 0..=turn_ticks { _ = trail.step() }
  for _ in 0..2 { trail.join(Ant(:giant, 0), 268_000) }
  expect trail.step() == [Handover { giver: 0, taker: 2 }, Handover { giver: 1, taker: 3 }]
  expect carriers(trail) == [false, false, true, true]
  expect trail.step().is_empty()
}

// Each giant touches both carriers after one step, and would be past them after two.
test "two pairs that meet at once both trade, before they can pass each other" {
  var trail = trail_with([(:tiny, 280_000), (:tiny, 280_000)])
  for _ in 0..=turn_ticks { _ = trail.step() }
  for _ in 0..2 { trail.join(Ant(:giant, 0), 278_500) }
  _ = trail.step()
  _ = trail.step()
  expect carriers(trail)[..2] == [false, false]
}

test "from any start, five sizes sort themselves and settle on four bands" (starts: [u8; 5]) {
  var trail = Trail(280_000, :millet)
  for index, caste in Caste.all { trail.join(Ant(caste, 0), Int(starts[index]) * 1098) }
  expect bands(edit trail).size == 4
}

test "gravel draws a band toward it, and straw breaks the bands up" {
  crew: List<(Caste, Int)> = [(:tiny, 250_000), (:medium, 150_000), (:giant, 0)]
  var bare = trail_with(crew), gravel = trail_with(crew), straw = trail_with(crew)
  for stretch in 2..10 { gravel.ground[stretch] = :gravel }
  for stretch in 16..36 { straw.ground[stretch] = :straw }

  (on_bare, on_gravel) = (bands(edit bare), bands(edit gravel))
  expect on_bare.size == 2 and on_gravel.size == 2
  expect on_gravel[0] < on_bare[0] - 10
  expect bands(edit straw).size > 4
}

test "an ant that can't lift the crop waits at the plant" {
  var trail = trail_with([(:tiny, 0)], :sunflower)
  _ = run_for(edit trail, 20)
  expect trail.ants[0].at == trail.length and trail.harvested == [0, 0, 0, 0]

  trail.ripe = :poppy
  _ = trail.step()
  expect trail.ants[0].load == some(:poppy)
}

test "a plucked carrier's seed lies there until an ant comes that can lift it" {
  var trail = trail_with([(:giant, 280_000)], :sunflower)
  _ = run_for(edit trail, 3)
  stood_at = trail.ants[0].at
  giant = trail.pluck(0)
  trail.join(Ant(:tiny, 0), 0)
  _ = run_for(edit trail, 20)
  expect trail.fallen == [Fallen { seed: :sunflower, at: stood_at }]

  trail.join(giant, 0)
  _ = run_for(edit trail, 12)
  expect trail.fallen.is_empty()
  expect trail.harvested == [0, 0, 0, 1] and trail.delivered == [0, 0, 0, 1]
}

// The giant always meets the tiny ant's millet before it gets as far as the sunflower seed.
test "a heavy seed is left lying in a small ant's part of a relay, until that ant is gone" {
  var trail = trail_with([(:giant, 280_000)], :sunflower)
  _ = trail.step()
  giant = trail.pluck(0)
  trail.ripe = :millet
  trail.join(Ant(:tiny, 0), 280_000)
  trail.join(giant, 0)
  _ = run_for(edit trail, 600)
  expect trail.fallen == [Fallen { seed: :sunflower, at: 280_000 }]

  _ = trail.pluck(0)
  _ = run_for(edit trail, 60)
  expect trail.fallen.is_empty()
}

// The seeds are put there directly, so they're counted as harvested.
fn trail_strewn_with(fallen: [Fallen]) -> Trail {
  var harvested = [0; 4]
  for lying in fallen { harvested[Int(lying.seed)] += 1 }
  Trail { length: 280_000, ripe: :millet, fallen: copy fallen, harvested }
}

// What a tiny ant holds after one step, which takes it to 100,000. Its reach is 5,400.
fn gathered_from(fallen: [Fallen]) -> Seed? {
  var trail = trail_strewn_with(fallen)
  trail.join(Ant(:tiny, 0), 99_400)
  _ = trail.step()
  trail.ants[0].load
}

test "an ant gathers a seed that's within its reach on either side, and no farther" {
  found = [94_599, 94_600, 105_400, 105_401].map(at => gathered_from([Fallen { seed: :poppy, at }]))
  expect found == [none, some(Seed.poppy), some(Seed.poppy), none]
}

test "a seed that's too heavy doesn't keep an ant from a lighter one beside it" {
  (heavy, light) = (Fallen { seed: :sunflower, at: 100_000 }, Fallen { seed: :poppy, at: 101_000 })
  expect gathered_from([heavy]) is none
  expect gathered_from([heavy, light]) == some(:poppy)
  expect gathered_from([light, heavy]) == some(:poppy)
}

test "a heavy seed that lies by the plant doesn't stop the harvest" {
  var trail = trail_strewn_with([Fallen { seed: :sunflower, at: 280_000 }])
  trail.join(Ant(:tiny, 0), 280_000)
  _ = trail.step()
  expect trail.ants[0].load == some(:millet) and trail.fallen.size == 1
}

test "a Loner still harvests, drops, gathers and delivers" {
  var trail = trail_with([(:giant, 280_000)])
  trail.teach(:loner)
  _ = run_for(edit trail, 3)
  trail.drop_load(0)
  expect trail.fallen.size == 1
  _ = run_for(edit trail, 7)
  expect trail.fallen.is_empty() and trail.harvested == [0, 1, 0, 0]
  expect trail.delivered == [0, 1, 0, 0]
}

// ## Reversing a crew

// Places are in millimeters. The seeds are put there directly, so they're counted as harvested.
fn trail_carrying(crew: [(Caste, Int, Seed?)], fallen: [Fallen] = []) -> Trail {
  var harvested = trail_strewn_with(fallen).harvested, ants = List<Ant>()
  for (caste, millimeters, load) in crew {
    var worker = Ant(caste, millimeters * 1000)
    if load is some(seed) and worker.pick_up(seed) { harvested[Int(seed)] += 1 }
    worker.rest = 0
    ants.push(worker)
  }

  Trail { length: 280_000, ripe: :millet, ants, fallen: copy fallen, harvested }
}

fn places_on(trail: Trail) -> List<Int> { trail.ants.map(worker => worker.at) }
fn loads_on(trail: Trail) -> List<Seed?> { trail.ants.map(worker => worker.load) }

test "five ants swap places around the middle one, keep what they are, and swap back" {
  var trail = trail_with([]), giant = Ant(:giant, 0)
  giant.learn(:planner)
  trail.join(giant, 20_000)
  trail.join(Ant(:large, 0), 70_000)
  trail.join(Ant(:medium, 0), 130_000)
  trail.join(Ant(:small, 0, margin: 10), 200_000)
  trail.join(Ant(:tiny, 0), 260_000)
  before = copy trail

  trail.reverse_order()
  expect trail.ants.map(ant => "{ant.caste.name} {ant.at / 1000} {ant.habit.name} {ant.margin}")
    == [
      "giant 260 planner 0",
      "large 200 helper 0",
      "medium 130 helper 0",
      "small 70 helper 10",
      "tiny 20 helper 0",
    ]

  trail.reverse_order()
  expect trail == before
}

test "of two ants in one place, the larger counts as nearer, whichever joined first" {
  var trail = trail_with([(:giant, 40_000), (:small, 40_000), (:tiny, 150_000)])
  trail.reverse_order()
  expect places_on(trail) == [150_000, 40_000, 40_000]

  trail = trail_with([(:small, 40_000), (:giant, 40_000), (:tiny, 150_000)])
  trail.reverse_order()
  expect places_on(trail) == [40_000, 150_000, 40_000]
}

test "a reversal leaves the middle ant its seed, and a fallen seed where it lies" {
  poppy = Fallen { seed: :poppy, at: 60_000 }
  var trail = trail_carrying(
    [(:giant, 30, none), (:medium, 100, :millet), (:tiny, 170, none)],
    fallen: [poppy],
  )
  trail.reverse_order()
  expect places_on(trail) == [170_000, 100_000, 30_000]
  expect loads_on(trail) == [none, some(Seed.millet), none] and trail.fallen == [poppy]
}

test "the ant that arrives carries on with the seed, and that's no handover" {
  var trail = trail_carrying([(:tiny, 150, :millet), (:giant, 50, none)])
  trail.reverse_order()
  for _ in 0..30 { expect trail.step().is_empty() }
  expect loads_on(trail) == [none, some(Seed.millet)] and trail.fallen.is_empty()

  // The giant took a step of 1,000 to gather it, 24 ticks to turn, and five steps of 684 home.
  expect places_on(trail) == [50_000 + 30 * 600, 151_000 - 5 * 684]
}

test "two carriers each go on with the other's seed, whatever their habit, even in a turn" (
  habit: Habit,
) {
  var trail = trail_carrying([(:tiny, 150, :poppy), (:giant, 50, :millet)])
  trail.teach(habit)
  trail.ants[0].rest = turn_ticks
  trail.reverse_order()
  expect trail.step().is_empty() and loads_on(trail) == [some(Seed.millet), some(Seed.poppy)]
}

test "a seed that's too heavy for the ant that arrives lies there until a stronger one comes" {
  var trail = trail_carrying([(:tiny, 150, none), (:giant, 50, :sunflower)])
  trail.reverse_order()
  _ = run_for(edit trail, 1)
  expect loads_on(trail) == [none, none]
  expect trail.fallen == [Fallen { seed: :sunflower, at: 50_000 }]

  _ = run_for(edit trail, 30)
  expect trail.fallen.is_empty() and trail.delivered[Int(Seed.sunflower)] == 1
}

test "reversing does nothing to a crew in one place, or of one ant or none" {
  crew: List<(Caste, Int, Seed?)> = [(:tiny, 90, :millet), (:giant, 90, :wheat), (:small, 90, none)]
  before = trail_carrying(crew[..each(0..4)])
  var trail = copy before
  trail.reverse_order()
  expect trail == before
}

// There are few places, so that ants often share one.
type Spot = Int where 0 <= it < 6

test "any crew is reversed as if the nearest and the farthest were picked out, pair by pair" (
  crew: List<(Caste, Spot, Seed?)>,
) {
  var trail = trail_carrying(crew.map(((caste, spot, load)) => (caste, spot * 50, load)))
  var left = copy trail.ants, expected = List<(Int, Int)>()
  while left.min_by(worker => worker.at * 5 - Int(worker.caste)) is some(found) {
    first = left.remove(left.find(found) else panic("it's there"))
    farthest = left.max_by(worker => worker.at * 5 - Int(worker.caste)) else first
    expected.push((Int(first.caste), farthest.at))
    if left.find(farthest) is some(index) {
      expected.push((Int(left.remove(index).caste), first.at))
    }
  }

  seeds_before = seeds_on(trail)
  trail.reverse_order()
  expect trail.ants.map(worker => (Int(worker.caste), worker.at)).sorted() == expected.sorted()
  expect seeds_on(trail) == seeds_before
}

// The kind and the place of each seed, carried or not.
fn seeds_on(trail: Trail) -> List<(Int, Int)> {
  carried = trail.ants.filter_map(worker => worker.load.map(seed => (Int(seed), worker.at)))
  (carried + trail.fallen.map(lying => (Int(lying.seed), lying.at))).sorted()
}
