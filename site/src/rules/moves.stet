// What it means to make an ant drop its seed, to pluck it, to set it down and to teach it, judged
// from the trail before and after. None of this runs. It's what those methods of `Trail` and
// `Colony` claim.
import ./ant { Ant, Habit, is_same_ant }
import ./tick { is_same_course }
import ./trail { Fallen, Trail }

// Whether the ant at `index` has let go of any seed that it had, which now lies where it stood.
spec fn has_dropped(before: Trail, after: Trail, index: Size) -> Bool {
  was = before.ants.get(index) else return false
  match was.load {
    none => after.fallen == before.fallen
    some(seed) => after.fallen == before.fallen + [Fallen { seed, at: was.at }]
  }
}

// The ant stays where it is, empty-handed, and the others are untouched.
pub spec fn is_drop(before: Trail, after: Trail, index: Size) -> Bool {
  (some(was), some(now)) = (before.ants.get(index), after.ants.get(index)) else return false
  is_same_course(before, after)
    and has_dropped(before, after, index)
    and now.load is none
    and now.at == was.at
    and is_same_ant(was, now)
    and after.ants == before.ants[..index] + [now] + before.ants[index + 1..]
}

// The ant that's taken away is the one that was asked for, and the others are untouched.
pub spec fn is_pluck(before: Trail, after: Trail, index: Size, plucked: Ant) -> Bool {
  was = before.ants.get(index) else return false
  is_same_course(before, after)
    and has_dropped(before, after, index)
    and plucked.load is none
    and is_same_ant(was, plucked)
    and after.ants == before.ants[..index] + before.ants[index + 1..]
}

// That very ant now stands at `at`, or at the nearer end, and the others are untouched.
pub spec fn is_arrival(before: Trail, after: Trail, worker: Ant, at: Int) -> Bool {
  now = after.ants.last() else return false
  is_same_course(before, after)
    and is_same_ant(worker, now)
    and now.load is none
    and now.at == max(0, min(at, before.length))
    and after.ants == before.ants + [now]
    and after.fallen == before.fallen
}

// The whole crew has the habit, and nothing else about an ant or a seed has changed.
pub spec fn is_lesson(before: Trail, after: Trail, habit: Habit) -> Bool {
  is_same_course(before, after)
    and after.fallen == before.fallen
    and after.ants.size == before.ants.size
    and (every index, was in before.ants { has_learned(was, after.ants[index], habit) })
}

pub spec fn has_learned(was: Ant, now: Ant, habit: Habit) -> Bool {
  now.habit == habit
    and (now.caste == was.caste and now.fussiness == was.fussiness)
    and (now.at == was.at and now.load == was.load and now.rest == was.rest)
}
