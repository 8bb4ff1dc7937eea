import shading { Vec2 }
import ./map
import ./meadow { Meadow }
import ./pose { Pose }

// At the closest zoom, the circle of Release is about 2 mm in radius.
test "close up, a tap on a trail finds it, even where two stretches join" {
  paths = map.all_paths()
  expect nearest_place(Brush.dab(paths[0].spots[20].at, 2), paths)?.on == 0
}

test "close up, a tap on a giant's abdomen plucks it" {
  var meadow = Meadow(1)
  meadow.run_for(60)
  pose = Pose.of(meadow.colony.trails[0], meadow.paths[0], 4)
  meadow.meddle(:pluck_nearest(Brush.dab(pose.at - pose.forward * (pose.reach * 0.63), 2)))
  expect meadow.colony.jar.map(captive => (captive.worker.caste.name, captive.home))
    == [("giant", 0)]
}

fn is_found(meadow: Meadow, on: Size, index: Size, tap: Vec2) -> Bool {
  found = ants_under(Brush.dab(tap, 1), meadow.colony, meadow.paths)
  found.any(each => each.on == on and each.index == index)
}

// The ants are still unsorted this early, so some of them are turning or passing each other.
test "the finest brush finds an ant wherever its body is drawn, and not beside it" {
  set_time_limit(2m)
  var meadow = Meadow(1)
  meadow.run_for(each(1, 8))
  for on in 0..meadow.paths.size by 9 {
    for index in 0..meadow.colony.trails[on].ants.size {
      pose = Pose.of(meadow.colony.trails[on], meadow.paths[on], index)
      (ahead, aside) = (pose.forward * pose.reach, pose.forward.perpendicular() * pose.reach)
      for on_body in [ahead, ahead * 0.58, ahead * -0.63 + aside * 0.27, -ahead] {
        expect is_found(meadow, on, index, pose.at + on_body)
      }

      for off_body in [ahead * 1.6, ahead * -1.6, aside * 0.6, aside * -0.6] {
        expect not is_found(meadow, on, index, pose.at + off_body)
      }
    }
  }
}
