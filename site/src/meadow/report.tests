import shading { vec2 }
import ./brush { Brush }

// A meadow whose first trail is watched, and has this many ants. The rest are in the jar.
fn crowded(ant_count: Int) -> Meadow {
  var meadow = Meadow(1)
  meadow.meddle(:pluck_all(Brush.dab(vec2(0, 0), 2000)))
  for k in 0..ant_count {
    meadow.meddle(:release(Brush.dab(meadow.paths[0].spots[k % 40].at, 1)))
  }

  meadow.meddle(:watch(Brush.dab(meadow.paths[0].spots[20].at, 1)))
  meadow
}

// The page makes five reports a second. This fails by running out of steps.
test "ten seconds of reports take little work, even with every ant on the watched trail" {
  meadow = crowded(1010)
  for _ in 0..50 { expect Report.of(meadow).watched?.number == 1 }
}
