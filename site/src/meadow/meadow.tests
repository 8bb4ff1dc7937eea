test "every trail brings seeds home" {
  var meadow = Meadow(1)
  meadow.run_for(60)
  expect meadow.colony.population == 1010
  expect meadow.colony.trails.all(trail => trail.delivered.sum() >= 3)
}
