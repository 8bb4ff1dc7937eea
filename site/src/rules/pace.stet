// What a worker can lift, and how fast it walks. The rules keep distances in micrometers and time
// in ticks, so that they're all whole numbers.

pub const ticks_per_second = 60

// `stride` is how far a worker goes in a tick, empty-handed on bare ground. `reach` is the distance
// from its waist to its jaws.
pub table Caste | strength: Int | stride: Int | reach: Int {
  tiny          | 2             | 600         | 5400
  small         | 3             | 700         | 6400
  medium        | 5             | 800         | 7500
  large         | 8             | 900         | 8700
  giant         | 13            | 1000        | 10_000
}

pub table Seed | weight: Int {
  poppy        | 1
  millet       | 2
  wheat        | 3
  sunflower    | 5
}

pub type Ground = bare | gravel | straw

pub fn can_lift(caste: Caste, seed: Seed) -> Bool { seed.weight <= caste.strength }

// The percentage of its speed that a worker keeps. Long legs step over gravel, but small bodies
// slip under straw, which turns the usual order of the workers upside down.
table footing(ground: Ground, caste: Caste) -> Int {
  :bare   | _       => 100
  :gravel | :tiny   => 35
  :gravel | :small  => 42
  :gravel | :medium => 50
  :gravel | :large  => 58
  :gravel | :giant  => 66
  :straw  | :tiny   => 100
  :straw  | :small  => 62
  :straw  | :medium => 37
  :straw  | :large  => 23
  :straw  | :giant  => 15
}

// How far a worker goes in a tick. A load slows the weak more than the strong, and that difference
// is what makes a relay settle.
pub fn pace(caste: Caste, load: Seed?, ground: Ground) -> Int {
  // No load or ground brings a worker to a halt, or speeds it up.
  claim 0 < result <= caste.stride

  burden = 3 * (load?.weight else 0)
  caste.stride * footing(ground, caste) * caste.strength / (100 * (caste.strength + burden))
}

// Away from straw, the larger of two workers is the faster, whatever they carry.
pub proof fn larger_is_faster(smaller: Caste, larger: Caste, load: Seed?, ground: Ground) {
  claim if smaller.reach < larger.reach and ground != :straw {
    pace(smaller, load, ground) < pace(larger, load, ground)
  }
}

// In straw it's the other way around, with any load that both can lift.
pub proof fn larger_is_slower_in_straw(smaller: Caste, larger: Caste, load: Seed?) {
  claim if smaller.reach < larger.reach and (load?.weight else 0) <= smaller.strength {
    pace(larger, load, :straw) < pace(smaller, load, :straw)
  }
}
