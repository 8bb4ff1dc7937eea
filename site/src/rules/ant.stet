// One ant, and how a seed passes from one ant to another.
import ./pace { Caste, Ground, Seed, can_lift, pace }

// An ant stops for this long to take or give up a seed, and to turn around.
pub const turn_ticks = 24

// How much faster than the carrier an ant has to be, in percent, before it bothers to take over.
pub type Fussiness = Int where 0 <= it <= 100

// `at` is its distance from the nest, and `rest` is the number of ticks before it moves again. It
// walks home while it has a load, and outward while it has none. There's only room for one seed.
pub type Ant {
  pub readonly caste: Caste,
  pub readonly fussiness: Fussiness,
  pub readonly load: Seed? = none,
  pub at: Int,
  pub rest: Size = 0,
}
  // No ant ever holds a seed that it can't lift.
  claim if @load is some(seed) { seed.weight <= @caste.strength }

pub fn Ant.new(caste: Caste, at: Int, fussiness: Fussiness = 0) -> Ant {
  Ant { caste, fussiness, at }
}

// Returns false if the ant's jaws are full, or the seed is too heavy.
pub fn Ant.pick_up(edit self, seed: Seed) -> Bool {
  if @load is not none or not can_lift(@caste, seed) { return false }
  @load = seed
  @rest = turn_ticks
  true
}

pub fn Ant.put_down(edit self) -> Seed? {
  seed = try @load.take()
  @rest = turn_ticks
  seed
}

// The ground under each of two ants that have met. They may be on either side of an edge.
pub data Footholds { giver: Ground, taker: Ground }

// A carrier meets an empty-handed ant when they touch face to face, and neither is busy turning.
pub fn are_meeting(giver: Ant, taker: Ant) -> Bool {
  giver.load is not none
    and taker.load is none
    and giver.rest == 0
    and taker.rest == 0
    and 0 < giver.at - taker.at <= giver.caste.reach + taker.caste.reach
}

pub type Answer = accepts | too_heavy | too_slow | not_worth_it

// What this ant says to a seed that a nestmate of the given caste holds out.
pub fn Ant.answer(self, giver: Caste, seed: Seed, under: Footholds) -> Answer {
  if not can_lift(@caste, seed) { return :too_heavy }
  if not @outpaces(giver, seed, under, 0) { return :too_slow }
  if @outpaces(giver, seed, under, @fussiness) { :accepts } else { :not_worth_it }
}

// Whether it would carry the seed at least `margin` percent faster, where each of them stands.
fn Ant.outpaces(self, giver: Caste, seed: Seed, under: Footholds, margin: Int) -> Bool {
  [under.giver, under.taker].all(
    ground => 100 * pace(@caste, seed, ground) >= (100 + margin) * pace(giver, seed, ground)
  )
}

// The brief's rules for a handover, given the two ants as they were and as they are now.
pub spec fn is_fair_handover(
  giver: Ant,
  taker: Ant,
  giver_now: Ant,
  taker_now: Ant,
  under: Footholds,
) -> Bool {
  seed = giver.load else return false
  are_touching = (giver.at - taker.at).abs() <= giver.caste.reach + taker.caste.reach
  moves_one_seed = taker.load is none and giver_now.load is none and taker_now.load == seed
  is_no_slower = pace(taker.caste, seed, under.giver) >= pace(giver.caste, seed, under.giver)
    and pace(taker.caste, seed, under.taker) >= pace(giver.caste, seed, under.taker)
  are_touching and moves_one_seed and seed.weight <= taker.caste.strength and is_no_slower
}

// Passes the giver's seed along, if they're meeting and the taker accepts it.
pub fn hand_over(edit giver: Ant, edit taker: Ant, under: Footholds) -> Bool {
  claim if result { is_fair_handover(old giver, old taker, giver, taker, under) }
  claim if not result { giver == old giver and taker == old taker }

  // Refusing everything would keep the rules above, so this says when a seed has to be taken.
  claim if are_meeting(old giver, old taker) and old giver.load is some(seed) {
    spec is_keen = every ground in [under.giver, under.taker] {
      100 * pace(taker.caste, seed, ground)
        >= (100 + taker.fussiness) * pace(giver.caste, seed, ground)
    }

    result == (seed.weight <= taker.caste.strength and is_keen)
  }

  seed = giver.load else return false
  if not are_meeting(giver, taker) or taker.answer(giver.caste, seed, under) != :accepts {
    return false
  }

  _ = giver.put_down()
  taker.pick_up(seed)
}
