// One ant, and how a seed passes from one ant to another.
import ./pace { Caste, Ground, Seed, can_lift, pace }
import ./way { Way, needs_no_longer }

// An ant stops for this long to take or give up a seed, and to turn around.
pub const turn_ticks = 24

// How much faster than the carrier an ant has to be, in percent, before it bothers to take over.
pub type Margin = Int where 0 <= it <= 100

// A Loner keeps to itself, a Helper judges the ground where it stands, and a Planner also judges
// the whole way home.
pub type Habit = loner | helper | planner

// `at` is its distance from the nest, and `rest` is the number of ticks before it moves again. It
// walks home while it has a load, and outward while it has none. There's only room for one seed.
pub type Ant {
  pub readonly caste: Caste,
  pub readonly margin: Margin,
  pub readonly habit: Habit = :helper,
  pub readonly load: Seed? = none,
  pub at: Int,
  pub rest: Size = 0,
}
  // No ant ever holds a seed that it can't lift.
  claim if @load is some(seed) { seed.weight <= @caste.strength }
  // Nothing changes its size or its margin.
  claim every method { @caste == old @caste and @margin == old @margin }
  claim every method except [learn] { @habit == old @habit }

pub fn Ant.new(caste: Caste, at: Int, margin: Margin = 0) -> Ant { Ant { caste, margin, at } }

// Only its size, its margin and its habit tell one ant from another.
pub spec fn is_same_ant(was: Ant, now: Ant) -> Bool {
  now.caste == was.caste and now.margin == was.margin and now.habit == was.habit
}

pub fn Ant.learn(edit self, habit: Habit) { @habit = habit }

// Returns false if the ant's jaws are full, or the seed is too heavy.
pub fn Ant.pick_up(edit self, seed: Seed) -> Bool {
  if @load is not none or not can_lift(@caste, seed) { return false }
  @load = seed
  @rest = turn_ticks
  true
}

pub fn Ant.put_down(edit self) -> Seed? {
  seed = try @load.take()
  @rest = turn_ticks
  seed
}

// The ground under each of two ants that have met, which may be on either side of an edge. The
// `way_home` starts at the giver.
pub data Footholds { giver: Ground, taker: Ground, way_home: Way }

pub spec fn are_touching(one: Ant, other: Ant) -> Bool {
  (one.at - other.at).abs() <= one.caste.reach + other.caste.reach
}

// A carrier meets an empty-handed ant when they touch face to face, and neither is busy turning.
pub fn are_meeting(giver: Ant, taker: Ant) -> Bool {
  // The claims about offers call this, so they would share a mistake in it.
  spec are_face_to_face = giver.load is not none and taker.load is none and taker.at < giver.at
  claim result == (are_touching(giver, taker) and are_face_to_face and giver.rest + taker.rest == 0)

  giver.load is not none
    and taker.load is none
    and giver.rest == 0
    and taker.rest == 0
    and 0 < giver.at - taker.at <= giver.caste.reach + taker.caste.reach
}

// A meeting with a Loner on either side is no offer, so there's nothing to accept or refuse.
pub fn is_offering(giver: Ant, taker: Ant) -> Bool {
  are_meeting(giver, taker) and giver.habit != :loner and taker.habit != :loner
}

pub type Answer = accepts | too_heavy | too_slow | not_worth_it | slower_home

// Whether the taker would match the giver's pace plus a margin, on the ground under both of them.
pub spec fn keeps_up(
  taker: Caste,
  giver: Caste,
  seed: Seed,
  under: Footholds,
  margin: Int,
) -> Bool {
  100 * pace(taker, seed, under.giver) >= (100 + margin) * pace(giver, seed, under.giver)
    and 100 * pace(taker, seed, under.taker) >= (100 + margin) * pace(giver, seed, under.taker)
}

spec fn would_help(taker: Ant, giver: Caste, seed: Seed, under: Footholds) -> Bool {
  seed.weight <= taker.caste.strength and keeps_up(taker.caste, giver, seed, under, taker.margin)
}

pub spec fn wants(taker: Ant, giver: Caste, seed: Seed, under: Footholds) -> Bool {
  would_help(taker, giver, seed, under)
    and (taker.habit != :planner or needs_no_longer(taker.caste, giver, seed, under.way_home))
}

// What this ant says to a seed that a nestmate of the given caste offers it.
pub fn Ant.answer(self, giver: Caste, seed: Seed, under: Footholds) -> Answer {
  // The viewer is shown the reason for a refusal, so that has to be the true one.
  claim (result == :accepts) == wants(self, giver, seed, under)
  claim (result == :too_heavy) == (seed.weight > @caste.strength)
  claim if result != :too_heavy {
    (result == :too_slow) == not keeps_up(@caste, giver, seed, under, 0)
  }

  claim (result is :accepts | :slower_home) == would_help(self, giver, seed, under)

  if not can_lift(@caste, seed) { return :too_heavy }
  if not @outpaces(giver, seed, under, 0) { return :too_slow }
  if not @outpaces(giver, seed, under, @margin) { return :not_worth_it }
  if @habit != :planner or under.way_home.is_as_quick_for(@caste, giver, seed) {
    :accepts
  } else {
    :slower_home
  }
}

// Whether it would carry the seed at least `margin` percent faster, where each of them stands.
fn Ant.outpaces(self, giver: Caste, seed: Seed, under: Footholds, margin: Int) -> Bool {
  [under.giver, under.taker].all(
    ground => 100 * pace(@caste, seed, ground) >= (100 + margin) * pace(giver, seed, ground)
  )
}

// The brief's rules for a handover, given the two ants as they were and as they are now.
pub spec fn is_fair_handover(
  giver: Ant,
  taker: Ant,
  giver_now: Ant,
  taker_now: Ant,
  under: Footholds,
) -> Bool {
  seed = giver.load else return false
  moves_one_seed = taker.load is none and giver_now.load is none and taker_now.load == seed
  is_no_slower = pace(taker.caste, seed, under.giver) >= pace(giver.caste, seed, under.giver)
    and pace(taker.caste, seed, under.taker) >= pace(giver.caste, seed, under.taker)
  can_lift_it = seed.weight <= taker.caste.strength
  has_no_loner = giver.habit != :loner and taker.habit != :loner
  are_touching(giver_now, taker_now)
    and moves_one_seed
    and can_lift_it
    and is_no_slower
    and has_no_loner
}

// A handover is due when two ants are meeting, neither is a Loner, and the empty-handed one wants
// the seed.
pub spec fn is_due(giver: Ant, taker: Ant, under: Footholds) -> Bool {
  seed = giver.load else return false
  if giver.habit == :loner or taker.habit == :loner { return false }
  are_meeting(giver, taker) and wants(taker, giver.caste, seed, under)
}

// Passes the giver's seed along, if it's offered and the taker accepts it.
pub fn hand_over(edit giver: Ant, edit taker: Ant, under: Footholds) -> Bool {
  claim if result { is_fair_handover(old giver, old taker, giver, taker, under) }
  claim if not result { giver == old giver and taker == old taker }

  // No Planner takes a seed that it would get home later.
  claim if result and taker.habit == :planner and taker.load is some(seed) {
    needs_no_longer(taker.caste, giver.caste, seed, under.way_home)
  }

  // Only the seed moves. The two ants keep their places, sizes, margins and habits, and stop to
  // turn.
  claim giver.at == old giver.at and is_same_ant(old giver, giver)
  claim taker.at == old taker.at and is_same_ant(old taker, taker)
  claim if result { giver.rest == turn_ticks and taker.rest == turn_ticks }

  // Refusing everything would keep the rules above, so this says just when a seed is taken.
  claim result == is_due(old giver, old taker, under)

  seed = giver.load else return false
  if not is_offering(giver, taker) or taker.answer(giver.caste, seed, under) != :accepts {
    return false
  }

  _ = giver.put_down()
  taker.pick_up(seed)
}
