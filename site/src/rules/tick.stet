// What a whole tick does to a trail, judged from nothing but the trail before and after it. None of
// this runs. It's what `Trail.step` and `Colony.step` claim.
import ./ant {
  Ant, Footholds, are_meeting, is_due, is_fair_handover, is_same_ant, turn_ticks, wants,
}
import ./pace { Seed, pace }
import ./trail { Fallen, Handover, Trail }
import ./way { Way }

pub spec fn is_lawful(before: Trail, after: Trail, reported: [Handover]) -> Bool {
  is_same_course(before, after)
    and ants_keep_pace(before, after)
    and handovers_are_fair(before, after, reported)
    and no_ant_trades_twice(reported)
    and nothing_is_due(after)
    and others_keep_their_seeds(before, after, reported)
    and others_find_what_they_can(before, after, reported)
    and fallen_seeds_lie_still(before, after)
    and deliveries_are_counted(before, after)
    and harvests_are_counted(before, after)
}

// ## Walking

pub spec fn is_same_course(before: Trail, after: Trail) -> Bool {
  after.length == before.length and after.ground == before.ground and after.ripe == before.ripe
}

spec fn place_after(was: Ant, trail: Trail) -> Int {
  if was.rest > 0 { return was.at }
  stride = pace(was.caste, was.load, trail.ground_at(was.at))
  if was.load is none { min(was.at + stride, trail.length) } else { max(was.at - stride, 0) }
}

// An ant only stops when it has taken or given up a seed. Stopping at other times would make it
// slower than the pace that a handover is judged by.
spec fn rest_after(was: Ant, now: Ant) -> Int {
  if now.load == was.load { max(was.rest - 1, 0) } else { turn_ticks }
}

pub spec fn keeps_pace(was: Ant, now: Ant, trail: Trail) -> Bool {
  is_same_ant(was, now) and now.at == place_after(was, trail) and now.rest == rest_after(was, now)
}

// The crew is the same, and each ant has gone just as far as its load and its ground allow.
pub spec fn ants_keep_pace(before: Trail, after: Trail) -> Bool {
  after.ants.size == before.ants.size
    and (every index, was in before.ants { keeps_pace(was, after.ants[index], before) })
}

// ## Handovers

spec fn ground_under(giver: Ant, taker: Ant, trail: Trail) -> Footholds {
  way_home = Way { from: giver.at, length: trail.length, ground: trail.ground[..] }
  Footholds { giver: trail.ground_at(giver.at), taker: trail.ground_at(taker.at), way_home }
}

// A handover keeps the brief's rules, and takes the seed toward the nest.
pub spec fn is_fair(before: Trail, after: Trail, handover: Handover) -> Bool {
  Handover { giver, taker } = handover
  if max(giver, taker) >= min(before.ants.size, after.ants.size) { return false }
  (from, to) = (after.ants[giver], after.ants[taker])
  seed = to.load else return false
  under = ground_under(from, to, before)
  is_fair_handover(before.ants[giver], before.ants[taker], from, to, under)
    and wants(to, from.caste, seed, under)
    and to.at < from.at
}

pub spec fn handovers_are_fair(before: Trail, after: Trail, reported: [Handover]) -> Bool {
  every handover in reported { is_fair(before, after, handover) }
}

// Otherwise one seed could be given to two ants, or two seeds to one.
pub spec fn no_ant_trades_twice(reported: [Handover]) -> Bool {
  every later, one in reported {
    every other in reported[..later] { one.giver != other.giver and one.taker != other.taker }
  }
}

pub spec fn has_no_taker(giver: Ant, trail: Trail) -> Bool {
  every taker in trail.ants {
    if are_meeting(giver, taker) { not is_due(giver, taker, ground_under(giver, taker, trail)) }
  }
}

// No ant is left face to face with a carrier whose seed it wants, so none can walk past one.
pub spec fn nothing_is_due(trail: Trail) -> Bool {
  every giver in trail.ants { has_no_taker(giver, trail) }
}

// A carrier holds on to its seed until it reaches the nest.
pub spec fn keeps_its_seed(was: Ant, now: Ant) -> Bool {
  is_home = was.rest == 0 and now.at == 0
  if was.load is not none {
    if is_home { now.load is none } else { now.load == was.load }
  }
}

// No seed leaves an ant's jaws on the way home, except by a handover that's reported.
pub spec fn others_keep_their_seeds(before: Trail, after: Trail, reported: [Handover]) -> Bool {
  after.ants.size == before.ants.size
    and (every index, was in before.ants {
      (any handover in reported { handover.giver == index })
        or keeps_its_seed(was, after.ants[index])
    })
}

// ## Picking seeds up

spec fn can_grasp(worker: Ant, lying: Fallen) -> Bool {
  worker.at - worker.caste.reach <= lying.at <= worker.at + worker.caste.reach
    and lying.seed.weight <= worker.caste.strength
}

// An ant gets a seed only from the plant or from within its reach, and passes none that it can
// lift.
pub spec fn finds_what_it_can(was: Ant, now: Ant, before: Trail, after: Trail) -> Bool {
  if was.load is not none { return true }
  if was.rest > 0 { return now.load is none }
  can_harvest = now.at == before.length and before.ripe.weight <= now.caste.strength
  seed = now.load
    else return not can_harvest and (every lying in after.fallen { not can_grasp(now, lying) })
  (can_harvest and seed == before.ripe)
    or (any lying in before.fallen { lying.seed == seed and can_grasp(now, lying) })
}

pub spec fn others_find_what_they_can(before: Trail, after: Trail, reported: [Handover]) -> Bool {
  after.ants.size == before.ants.size
    and (every index, was in before.ants {
      (any handover in reported { handover.taker == index })
        or finds_what_it_can(was, after.ants[index], before, after)
    })
}

pub spec fn has_gathered(was: Ant, now: Ant, lying: Fallen) -> Bool {
  was.load is none and now.load == lying.seed and can_grasp(now, lying)
}

// No seed falls or moves by itself, and one only leaves the ground in the jaws of an ant beside it.
pub spec fn fallen_seeds_lie_still(before: Trail, after: Trail) -> Bool {
  after.ants.size == before.ants.size
    and (every lying in after.fallen { before.fallen.has(lying) })
    and (every lying in before.fallen {
      after.fallen.has(lying)
        or (any index, was in before.ants { has_gathered(was, after.ants[index], lying) })
    })
}

// ## The counts

pub spec fn gets_home_with(kind: Seed, was: Ant, trail: Trail) -> Bool {
  was.load == kind and was.rest == 0 and place_after(was, trail) == 0
}

// A seed counts as delivered just when its carrier reaches the nest.
pub spec fn deliveries_are_counted(before: Trail, after: Trail) -> Bool {
  every kind: Seed {
    after.delivered[Int(kind)]
      == before.delivered[Int(kind)] + before.ants.count(was => gets_home_with(kind, was, before))
  }
}

spec fn has_harvested(was: Ant, now: Ant, trail: Trail) -> Bool {
  was.load is none and now.load == trail.ripe and now.at == trail.length
}

// The count of a harvest only goes up, and only when an ant at the plant has taken that seed.
pub spec fn harvests_are_counted(before: Trail, after: Trail) -> Bool {
  after.ants.size == before.ants.size
    and (every kind: Seed {
      gain = after.harvested[Int(kind)] - before.harvested[Int(kind)]
      gain == 0
        or (gain > 0
          and kind == before.ripe
          and (any index, was in before.ants { has_harvested(was, after.ants[index], before) }))
    })
}
