import ./map
import ./meadow { Meadow }
import ./pose { Pose }

// At the closest zoom, the circle of Release is about 2 mm in radius.
test "close up, a tap on a trail finds it, even where two stretches join" {
  paths = map.all_paths()
  expect nearest_place(Brush.dab(paths[0].spots[20].at, 2), paths)?.on == 0
}

test "close up, a tap on a giant's abdomen plucks it" {
  var meadow = Meadow(1)
  meadow.run_for(60)
  pose = Pose.of(meadow.colony.trails[0], meadow.paths[0], 4)
  meadow.meddle(:pluck_nearest(Brush.dab(pose.at - pose.forward * (pose.reach * 0.63), 2)))
  expect meadow.colony.jar.map(captive => (captive.worker.caste.name, captive.home))
    == [("giant", 0)]
}
