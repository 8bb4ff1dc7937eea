import shading { vec2 }
import ./brush { Brush }
import ./meadow { Meadow }

test "a forecast comes true, even for a mixed crop" {
  var meadow = Meadow(1)
  meadow.meddle(:sow(Brush.dab(vec2(0, 0), 100), :mixed))
  meadow.run_for(20)
  outlooks = forecast(meadow.colony.trails[5], :mixed, 5, meadow.tick)
  meadow.run_for(forecast_seconds)
  trail = meadow.colony.trails[5]
  expect outlooks.map(outlook => outlook.samples.last()?.out)
    == trail.ants.map(worker => some(F64(worker.at) / F64(trail.length)))
}

test "a slow ant that meets a fast carrier refuses once" {
  // The giant picks up at once, and takes most of the 20 seconds to get home.
  var trail = Trail(900_000, :millet)
  trail.join(Ant(:giant, 0), 900_000)
  trail.join(Ant(:tiny, 0), 0)
  [giant, tiny] = forecast(trail, :only(:millet), 0, 0) else panic("two ants")
  expect (giant.picks_up, giant.takes, giant.refusals.size) == (1, 0, 0)
  expect (tiny.picks_up, tiny.takes) == (0, 0) and tiny.refusals == [Answer.too_slow]
}
