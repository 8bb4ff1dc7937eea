// The figures that the page shows.
import shading { Vec2 }
import ../rules/colony { Ledger }
import ../rules/pace { Ground }
import ./forecast { Outlook, forecast, largest_crew }
import ./map
import ./meadow { Meadow }
import ./relay { Verdict }

pub data Report {
  ledger: Ledger,
  settled: Size,
  trail_count: Size,
  ants_in_jar: Size,
  watched: TrailReport?,
}

// `number` counts from 1 within its nest, and `at` is the middle of the trail. The `outlooks` are
// in order of size, and there are none if the crew is too large to forecast.
pub data TrailReport {
  nest_name: Text,
  number: Int,
  at: Vec2,
  verdict: Verdict,
  ground: List<Ground>,
  crew_size: Size,
  outlooks: List<Outlook>?,
}

pub fn Report.of(meadow: Meadow) -> Report {
  verdicts = List.filled_by(meadow.paths.size, on => meadow.verdict(on))
  Report {
    ledger: meadow.colony.ledger(),
    settled: verdicts.count(verdict => verdict == :settled),
    trail_count: verdicts.size,
    ants_in_jar: meadow.colony.jar.size,
    watched: meadow.watched.map(on => TrailReport.of(meadow, on)),
  }
}

fn TrailReport.of(meadow: Meadow, on: Size) -> TrailReport {
  (trail, path) = (meadow.colony.trails[on], meadow.paths[on])
  TrailReport {
    nest_name: map.clearings[path.nest].name,
    number: meadow.paths[..=on].count(other => other.nest == path.nest),
    at: path.spot_at(trail.length / 2).at,
    verdict: meadow.verdict(on),
    ground: copy trail.ground[..],
    crew_size: trail.ants.size,
    outlooks: outlooks_on(meadow, on),
  }
}

fn outlooks_on(meadow: Meadow, on: Size) -> List<Outlook>? {
  trail = meadow.colony.trails[on]
  if trail.ants.size > largest_crew { return none }
  forecast(trail, meadow.plots[on].crop, on, meadow.tick).sorted_by(outlook => outlook.caste.reach)
}
