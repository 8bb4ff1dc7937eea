import ../rules/ant { Habit }

fn after(places: [Int]) -> Relay {
  var relay = Relay()
  for tick, place in places { relay.note(1, 2, place, tick) }
  relay
}

test "a relay has settled once its handovers stay in one place" {
  expect after([]).verdict(2, 0) == :absent
  expect after([90_000, 50_000, 53_000]).verdict(2, 9) == :shifting
  expect after([90_000, 50_000, 53_000, 52_000]).verdict(2, 9) == :settled
  expect after([50_000, 50_000, 50_000, 55_000]).verdict(2, 9) == :shifting
}

test "swinging between two places isn't settling" {
  expect after([30_000, 70_000, 30_000, 70_000, 30_000, 70_000]).verdict(2, 9) == :shifting
}

test "a verdict doesn't outlast the crew or the handovers" {
  var steady = after([50_000, 50_000, 50_000, 50_000, 50_000])
  expect steady.verdict(1, 9) == :absent
  expect steady.verdict(2, 31 * 60) == :absent

  steady.start_afresh()
  expect steady.verdict(3, 9) == :shifting and steady.verdict(2, 9) == :shifting
}

fn is_stopped(habits: [Habit]) -> Bool {
  var crew = List.filled(habits.size, Ant(:small, 0))
  for index, edit worker in crew { worker.learn(habits[index]) }
  is_stopped_by_loners(crew)
}

test "Loners stop a relay if there's one of them, and fewer than two other ants" {
  expect is_stopped([:loner]) and is_stopped([:loner, :loner, :loner])
  expect is_stopped([:helper, :loner]) and is_stopped([:loner, :loner, :planner])
  expect not is_stopped([]) and not is_stopped([:helper])
  expect not is_stopped([:helper, :loner, :planner])
}
