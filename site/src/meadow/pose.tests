import ./meadow { Meadow }

test "at every handover, the two ants touch on the map, and face each other" {
  meadow = Meadow(1)
  var seen = 0
  for on in 0..meadow.paths.size by 7 {
    var trail = copy meadow.colony.trails[on]
    for _ in 0..3600 {
      handover = trail.step() else continue
      giver = Pose.of(trail, meadow.paths[on], handover.giver)
      taker = Pose.of(trail, meadow.paths[on], handover.taker)

      expect (giver.at - taker.at).length() < giver.reach + taker.reach + 1.0
      expect giver.forward.dot(taker.forward) < -0.8
      expect taker.forward.dot(meadow.paths[on].spot_at(trail.ants[handover.taker].at).outward)
        > 0.9
      seen += 1
    }
  }

  expect seen > 500
}
