import ../rules/ant { Ant }
import ../rules/pace { Caste }
import ./map
import ./meadow { Meadow }

test "at every handover, the two ants touch on the map, and face each other" {
  meadow = Meadow(1)
  var seen = 0
  for on in 0..meadow.paths.size by 7 {
    var trail = copy meadow.colony.trails[on]
    for _ in 0..3600 {
      for handover in trail.step() {
        giver = Pose.of(trail, meadow.paths[on], handover.giver)
        taker = Pose.of(trail, meadow.paths[on], handover.taker)

        expect (giver.at - taker.at).length() < giver.reach + taker.reach + 1.0
        expect giver.forward.dot(taker.forward) < -0.8
        expect taker.forward.dot(meadow.paths[on].spot_at(trail.ants[handover.taker].at).outward)
          > 0.9
        seen += 1
      }
    }
  }

  expect seen > 500
}

test "twenty ants that wait at a plant are all drawn at that plant" {
  path = map.all_paths()[0]
  var trail = Trail(map.micrometers(path.length), :sunflower)
  for _ in 0..20 { trail.join(Ant(:small, 0), trail.length) }
  for index in 0..20 {
    expect (Pose.of(trail, path, index).at - path.plant().at).length() < 6.4
  }
}

// They're all within 26 mm of each other.
test "in any crowd, an ant is drawn within its own reach of its place" (crowd: List<(Caste, u8)>) {
  path = map.all_paths()[0]
  var trail = Trail(map.micrometers(path.length), :millet)
  for (caste, offset) in crowd { trail.join(Ant(caste, 0), 100_000 + Int(offset) * 100) }
  for index, worker in trail.ants {
    pose = Pose.of(trail, path, index)
    expect (pose.at - path.spot_at(worker.at).at).length() < pose.reach
  }
}

test "two ants that are level with each other are drawn side by side" (one: Caste, other: Caste) {
  path = map.all_paths()[0]
  var trail = Trail(map.micrometers(path.length), :millet)
  for caste in [one, other] { trail.join(Ant(caste, 0), 100_000) }
  (left, right) = (Pose.of(trail, path, 0), Pose.of(trail, path, 1))
  expect (left.at - right.at).length() > (left.reach + right.reach) * 0.3
}
