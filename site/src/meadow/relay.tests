fn after(places: [Int]) -> Relay {
  var relay = Relay()
  for tick, place in places { relay.note(1, 2, place, tick) }
  relay
}

test "a relay has settled once its handovers stay in one place" {
  expect after([]).verdict(2, 0) == :absent
  expect after([90_000, 50_000, 53_000]).verdict(2, 9) == :shifting
  expect after([90_000, 50_000, 53_000, 52_000]).verdict(2, 9) == :settled
  expect after([50_000, 50_000, 50_000, 55_000]).verdict(2, 9) == :shifting
}

test "swinging between two places isn't settling" {
  expect after([30_000, 70_000, 30_000, 70_000, 30_000, 70_000]).verdict(2, 9) == :shifting
}

test "a verdict doesn't outlast the crew or the handovers" {
  steady = after([50_000, 50_000, 50_000, 50_000, 50_000])
  expect steady.verdict(3, 9) == :shifting
  expect steady.verdict(1, 9) == :absent
  expect steady.verdict(2, 31 * 60) == :absent
}
