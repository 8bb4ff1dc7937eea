import ./map

// At the closest zoom, the circle of Release is about 2 mm in radius.
test "close up, a tap on a trail finds it, even where two stretches join" {
  paths = map.all_paths()
  expect nearest_place(Brush.dab(paths[0].spots[20].at, 2), paths)?.on == 0
}
