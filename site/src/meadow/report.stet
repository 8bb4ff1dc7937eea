// The figures that the page shows.
import shading { Vec2 }
import ../rules/ant { Ant, Habit }
import ../rules/colony { Ledger }
import ../rules/pace { Caste, Ground }
import ./comparison { Progress }
import ./forecast { Outlook, forecast, largest_crew }
import ./intake { Reading }
import ./meadow { Meadow, Subject }
import ./relay { Verdict }

// `last_minute` has the seeds that each nest received.
pub data Report {
  ledger: Ledger,
  settled: Size,
  trail_count: Size,
  ants_in_jar: Size,
  last_minute: List<Int>,
  card: CardReport?,
}

// What the open card shows.
pub type CardReport = trail(TrailReport) | nest(NestReport)

// `headcounts` has the number of ants on its trails for each habit.
pub data NestReport {
  nest: Size,
  last_minute: Int,
  readings: List<Reading>,
  headcounts: List<Size>,
}

// The ants of a crew that are alike in every way.
pub data Group { caste: Caste, habit: Habit, margin: Int, count: Size }

// `number` counts from 1 within its nest, and `at` is the middle of the trail. The `groups` and
// `outlooks` are in order of size, and there are no outlooks if the crew is too large to forecast.
pub data TrailReport {
  on: Size,
  nest: Size,
  number: Int,
  at: Vec2,
  verdict: Verdict,
  ground: List<Ground>,
  crew_size: Size,
  groups: List<Group>,
  outlooks: List<Outlook>?,
  comparison: Progress?,
}

pub fn Report.of(meadow: Meadow) -> Report {
  verdicts = List.filled_by(meadow.paths.size, on => meadow.verdict(on))
  Report {
    ledger: meadow.colony.ledger(),
    settled: verdicts.count(verdict => verdict == :settled),
    trail_count: verdicts.size,
    ants_in_jar: meadow.colony.jar.size,
    last_minute: meadow.intakes.map(intake => intake.last_minute()),
    card: meadow.watched.map(subject => CardReport.of(meadow, subject)),
  }
}

fn CardReport.of(meadow: Meadow, subject: Subject) -> CardReport {
  match subject {
    :trail(on) => :trail(TrailReport.of(meadow, on))
    :nest(nest) => :nest(NestReport.of(meadow, nest))
  }
}

fn NestReport.of(meadow: Meadow, nest: Size) -> NestReport {
  var headcounts = List.filled(Habit.all.size, Size(0))
  for on, trail in meadow.colony.trails {
    if meadow.paths[on].nest != nest { continue }
    for worker in trail.ants { headcounts[Int(worker.habit)] += 1 }
  }

  intake = meadow.intakes[nest]
  NestReport { nest, last_minute: intake.last_minute(), readings: intake.readings(), headcounts }
}

fn TrailReport.of(meadow: Meadow, on: Size) -> TrailReport {
  (trail, path) = (meadow.colony.trails[on], meadow.paths[on])
  TrailReport {
    on,
    nest: path.nest,
    number: meadow.paths[..=on].count(other => other.nest == path.nest),
    at: path.spot_at(trail.length / 2).at,
    verdict: meadow.verdict(on),
    ground: copy trail.ground[..],
    crew_size: trail.ants.size,
    groups: groups_of(trail.ants),
    outlooks: outlooks_on(meadow, on),
    comparison: meadow.comparison?.progress(),
  }
}

fn groups_of(crew: [Ant]) -> List<Group> {
  var counts = Map<(Caste, Habit, Int), Size>()
  for worker in crew {
    counts.get_or_insert((worker.caste, worker.habit, worker.margin), 0) += 1
  }

  counts
    .map(((caste, habit, margin), count) => Group { caste, habit, margin, count })
    .sorted_by(group => (group.caste.reach, Int(group.habit), group.margin))
}

fn outlooks_on(meadow: Meadow, on: Size) -> List<Outlook>? {
  trail = meadow.colony.trails[on]
  if trail.ants.size > largest_crew { return none }
  forecast(trail, meadow.plots[on].crop, on, meadow.tick).sorted_by(outlook => outlook.caste.reach)
}
