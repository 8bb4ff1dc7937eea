import ./pace { Caste }

fn trail_with(crew: [(Caste, Int)], ripe: Seed = :millet) -> Trail {
  var trail = Trail(280_000, ripe)
  for (caste, at) in crew { trail.join(Ant(caste, 0), at) }
  trail
}

// Runs the trail, and returns where each handover's taker stood, in millimeters from the nest.
fn run_for(edit trail: Trail, seconds: Int) -> List<Int> {
  var places = List<Int>()
  for _ in 0..seconds * 60 {
    for handover in trail.step() { places.push(trail.ants[handover.taker].at / 1000) }
  }

  places
}

// The places of the handovers in the fourth to sixth minutes. A band is at most 5 mm wide, which is
// less than the shortest ant.
fn bands(edit trail: Trail) -> List<Int> {
  _ = run_for(edit trail, 180)
  var found = List<Int>()
  for place in run_for(edit trail, 180).sorted() {
    if place - (found.last() else -9) >= 5 { found.push(place) }
  }

  found
}

test "a lone ant takes as long as its two paces say" {
  // It takes 280 ticks to go out, 24 to turn, and 410 to come home at 684 a tick.
  var trail = trail_with([(:giant, 0)])
  for _ in 0..713 { _ = trail.step() }
  expect trail.harvested == [0, 1, 0, 0] and trail.delivered == [0, 0, 0, 0]
  _ = trail.step()
  expect trail.delivered == [0, 1, 0, 0]
}

test "each stretch is a fortieth of the trail, counting from the nest" {
  var trail = trail_with([])
  (trail.ground[0], trail.ground[10], trail.ground[39]) = (:gravel, :straw, :gravel)
  places = [0, 6999, 7000, 69_999, 70_000, 76_999, 77_000, 272_999, 273_000, 280_000]
  expect places.map(at => trail.ground_at(at).name).join(" ")
    == "gravel gravel bare bare straw straw bare bare gravel gravel"
}

// A tiny carrier in stretch 39 meets a giant in stretch 38.
fn meeting_by_the_plant(under_tiny: Ground, under_giant: Ground) -> List<Handover> {
  var trail = trail_with([(:tiny, 280_000)])
  (trail.ground[39], trail.ground[38]) = (under_tiny, under_giant)
  for _ in 0..=turn_ticks { _ = trail.step() }
  trail.join(Ant(:giant, 0), 268_000)
  trail.step()
}

test "a giant takes a tiny ant's seed, unless either one of them stands in straw" {
  expect meeting_by_the_plant(:bare, :bare) == [Handover { giver: 0, taker: 1 }]
  expect meeting_by_the_plant(:bare, :straw).is_empty()
  expect meeting_by_the_plant(:straw, :bare).is_empty()
}

fn carriers(trail: Trail) -> List<Bool> { trail.ants.map(worker => worker.load is not none) }

test "when two pairs meet at once, both handovers are reported" {
  var trail = trail_with([(:tiny, 280_000), (:tiny, 280_000)])
  for _ in 0..=turn_ticks { _ = trail.step() }
  for _ in 0..2 { trail.join(Ant(:giant, 0), 268_000) }
  expect trail.step() == [Handover { giver: 0, taker: 2 }, Handover { giver: 1, taker: 3 }]
  expect carriers(trail) == [false, false, true, true]
  expect trail.step().is_empty()
}

// Each giant touches both carriers after one step, and would be past them after two.
test "two pairs that meet at once both trade, before they can pass each other" {
  var trail = trail_with([(:tiny, 280_000), (:tiny, 280_000)])
  for _ in 0..=turn_ticks { _ = trail.step() }
  for _ in 0..2 { trail.join(Ant(:giant, 0), 278_500) }
  _ = trail.step()
  _ = trail.step()
  expect carriers(trail)[..2] == [false, false]
}

test "from any start, five sizes sort themselves and settle on four bands" (starts: [u8; 5]) {
  var trail = Trail(280_000, :millet)
  for index, caste in Caste.all { trail.join(Ant(caste, 0), Int(starts[index]) * 1098) }
  expect bands(edit trail).size == 4
}

test "gravel draws a band toward it, and straw breaks the bands up" {
  crew: List<(Caste, Int)> = [(:tiny, 250_000), (:medium, 150_000), (:giant, 0)]
  var bare = trail_with(crew), gravel = trail_with(crew), straw = trail_with(crew)
  for stretch in 2..10 { gravel.ground[stretch] = :gravel }
  for stretch in 16..36 { straw.ground[stretch] = :straw }

  (on_bare, on_gravel) = (bands(edit bare), bands(edit gravel))
  expect on_bare.size == 2 and on_gravel.size == 2
  expect on_gravel[0] < on_bare[0] - 10
  expect bands(edit straw).size > 4
}

test "an ant that can't lift the crop waits at the plant" {
  var trail = trail_with([(:tiny, 0)], :sunflower)
  _ = run_for(edit trail, 20)
  expect trail.ants[0].at == trail.length and trail.harvested == [0, 0, 0, 0]

  trail.ripe = :poppy
  _ = trail.step()
  expect trail.ants[0].load == some(:poppy)
}

test "a plucked carrier's seed lies there until an ant comes that can lift it" {
  var trail = trail_with([(:giant, 280_000)], :sunflower)
  _ = run_for(edit trail, 3)
  stood_at = trail.ants[0].at
  giant = trail.pluck(0)
  trail.join(Ant(:tiny, 0), 0)
  _ = run_for(edit trail, 20)
  expect trail.fallen == [Fallen { seed: :sunflower, at: stood_at }]

  trail.join(giant, 0)
  _ = run_for(edit trail, 12)
  expect trail.fallen.is_empty()
  expect trail.harvested == [0, 0, 0, 1] and trail.delivered == [0, 0, 0, 1]
}

// The giant always meets the tiny ant's millet before it gets as far as the sunflower seed.
test "a heavy seed is left lying in a small ant's part of a relay, until that ant is gone" {
  var trail = trail_with([(:giant, 280_000)], :sunflower)
  _ = trail.step()
  giant = trail.pluck(0)
  trail.ripe = :millet
  trail.join(Ant(:tiny, 0), 280_000)
  trail.join(giant, 0)
  _ = run_for(edit trail, 600)
  expect trail.fallen == [Fallen { seed: :sunflower, at: 280_000 }]

  _ = trail.pluck(0)
  _ = run_for(edit trail, 60)
  expect trail.fallen.is_empty()
}

// The seeds are put there directly, so they're counted as harvested.
fn trail_strewn_with(fallen: [Fallen]) -> Trail {
  var harvested = [0; 4]
  for lying in fallen { harvested[Int(lying.seed)] += 1 }
  Trail { length: 280_000, ripe: :millet, fallen: copy fallen, harvested }
}

// What a tiny ant holds after one step, which takes it to 100,000. Its reach is 5,400.
fn gathered_from(fallen: [Fallen]) -> Seed? {
  var trail = trail_strewn_with(fallen)
  trail.join(Ant(:tiny, 0), 99_400)
  _ = trail.step()
  trail.ants[0].load
}

test "an ant gathers a seed that's within its reach on either side, and no farther" {
  found = [94_599, 94_600, 105_400, 105_401].map(at => gathered_from([Fallen { seed: :poppy, at }]))
  expect found == [none, some(Seed.poppy), some(Seed.poppy), none]
}

test "a seed that's too heavy doesn't keep an ant from a lighter one beside it" {
  (heavy, light) = (Fallen { seed: :sunflower, at: 100_000 }, Fallen { seed: :poppy, at: 101_000 })
  expect gathered_from([heavy]) is none
  expect gathered_from([heavy, light]) == some(:poppy)
  expect gathered_from([light, heavy]) == some(:poppy)
}

test "a heavy seed that lies by the plant doesn't stop the harvest" {
  var trail = trail_strewn_with([Fallen { seed: :sunflower, at: 280_000 }])
  trail.join(Ant(:tiny, 0), 280_000)
  _ = trail.step()
  expect trail.ants[0].load == some(:millet) and trail.fallen.size == 1
}

test "a Loner still harvests, drops, gathers and delivers" {
  var trail = trail_with([(:giant, 280_000)])
  trail.teach(:loner)
  _ = run_for(edit trail, 3)
  trail.drop_load(0)
  expect trail.fallen.size == 1
  _ = run_for(edit trail, 7)
  expect trail.fallen.is_empty() and trail.harvested == [0, 1, 0, 0]
  expect trail.delivered == [0, 1, 0, 0]
}
