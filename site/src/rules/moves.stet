// What it means to make an ant drop its seed, to pluck it, to set it down, to teach it and to
// reverse its crew, judged from the trail before and after. None of this runs. It's what those
// methods of `Trail` and `Colony` claim.
import ./ant { Ant, Habit, is_same_ant }
import ./order { is_opposite_order }
import ./tick { is_same_course }
import ./trail { Fallen, Trail }

// Whether the ant at `index` has let go of any seed that it had, which now lies where it stood.
spec fn has_dropped(before: Trail, after: Trail, index: Size) -> Bool {
  was = before.ants.get(index) else return false
  match was.load {
    none => after.fallen == before.fallen
    some(seed) => after.fallen == before.fallen + [Fallen { seed, at: was.at }]
  }
}

// The ant stays where it is, empty-handed, and the others are untouched.
pub spec fn is_drop(before: Trail, after: Trail, index: Size) -> Bool {
  (some(was), some(now)) = (before.ants.get(index), after.ants.get(index)) else return false
  is_same_course(before, after)
    and has_dropped(before, after, index)
    and now.load is none
    and now.at == was.at
    and is_same_ant(was, now)
    and after.ants == before.ants[..index] + [now] + before.ants[index + 1..]
}

// The ant that's taken away is the one that was asked for, and the others are untouched.
pub spec fn is_pluck(before: Trail, after: Trail, index: Size, plucked: Ant) -> Bool {
  was = before.ants.get(index) else return false
  is_same_course(before, after)
    and has_dropped(before, after, index)
    and plucked.load is none
    and is_same_ant(was, plucked)
    and after.ants == before.ants[..index] + before.ants[index + 1..]
}

// That very ant now stands at `at`, or at the nearer end, and the others are untouched.
pub spec fn is_arrival(before: Trail, after: Trail, worker: Ant, at: Int) -> Bool {
  now = after.ants.last() else return false
  is_same_course(before, after)
    and is_same_ant(worker, now)
    and now.load is none
    and now.at == max(0, min(at, before.length))
    and after.ants == before.ants + [now]
    and after.fallen == before.fallen
}

// The whole crew has the habit, and nothing else about an ant or a seed has changed.
pub spec fn is_lesson(before: Trail, after: Trail, habit: Habit) -> Bool {
  is_same_course(before, after)
    and after.fallen == before.fallen
    and after.ants.size == before.ants.size
    and (every index, was in before.ants { has_learned(was, after.ants[index], habit) })
}

pub spec fn has_learned(was: Ant, now: Ant, habit: Habit) -> Bool {
  now.habit == habit
    and (now.caste == was.caste and now.margin == was.margin)
    and (now.at == was.at and now.load == was.load and now.rest == was.rest)
}

// The crew stands on the same places in the opposite order, and no seed has gone anywhere.
pub spec fn is_reversal(before: Trail, after: Trail) -> Bool {
  places = after.ants.map(worker => worker.at)
  is_same_course(before, after)
    and is_opposite_order(before.ants, places)
    and (every index, was in before.ants { has_stayed_or_moved(was, after.ants[index]) })
    and after.fallen == before.fallen + seeds_left(before.ants, places, before.ants.size)
}

// An ant that has moved is empty-handed, and ready to gather what lies in its new place.
pub spec fn has_stayed_or_moved(was: Ant, now: Ant) -> Bool {
  if now.at == was.at {
    now == was
  } else {
    is_same_ant(was, now) and now.load is none and now.rest == 0
  }
}

// What the first `count` ants leave behind when they go to their `places`.
pub spec fn seeds_left(crew: [Ant], places: [Int], count: Int) -> [Fallen] {
  range_list(0, count).flat_map(index => seed_left(crew[index], places[index]))
}

spec fn seed_left(was: Ant, place_now: Int) -> [Fallen] {
  seed = was.load else return []
  if place_now == was.at { [] } else { [Fallen { seed, at: was.at }] }
}
