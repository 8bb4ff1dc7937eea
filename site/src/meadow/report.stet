// The figures that the page shows.
import ../rules/colony { Ledger }
import ./meadow { Meadow }

pub data Report { ledger: Ledger, settled: Size, trail_count: Size, ants_in_jar: Size }

pub fn Report.of(meadow: Meadow) -> Report {
  verdicts = List.filled_by(meadow.paths.size, on => meadow.verdict(on))
  Report {
    ledger: meadow.colony.ledger(),
    settled: verdicts.count(verdict => verdict == :settled),
    trail_count: verdicts.size,
    ants_in_jar: meadow.colony.jar.size,
  }
}
