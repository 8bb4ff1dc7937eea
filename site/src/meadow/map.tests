test "there are hundreds of trails, and each runs from its nest to the edge of its clearing" {
  paths = all_paths()
  expect paths.size == 250
  for path in paths {
    clearing = clearings[path.nest]
    (start, end) = (path.spot_at(0).at, path.spot_at(micrometers(path.length)).at)
    expect ((start - clearing.center).length() - clearing.nest_radius()).abs() < 0.1
    expect clearing.depth_of(end).abs() < 0.1
  }
}

test "there's room for a plant between any two clearings" {
  for path in all_paths() {
    expect clearings.count(clearing => clearing.depth_of(path.plant().at) > -25.0) == 1
  }
}

// Otherwise ants that touch by the rules wouldn't touch in the picture.
test "ten millimeters along a trail is about ten on the map" {
  for path in all_paths() {
    for from in 0..micrometers(path.length) - 10_000 by 5000 {
      expect 9.0 < (path.spot_at(from + 10_000).at - path.spot_at(from).at).length() < 11.0
    }
  }
}
