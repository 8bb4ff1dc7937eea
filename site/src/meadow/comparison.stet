// What each habit would bring a trail, found by teaching it to a copy and running that.
import ../rules/ant { Habit }
import ../rules/pace { ticks_per_second }
import ../rules/trail { Trail }
import ./crop { Crop }
import ./forecast { largest_crew }

pub const compared_minutes = 5
const compared_ticks = compared_minutes * 60 * ticks_per_second

// How many times the ants of one copy may look at a nestmate or a fallen seed in one spell of work.
// This many take two or three milliseconds.
const looks_per_spell = 400_000

// `gain` is in percent, against Loner.
pub data Score { habit: Habit, seeds: Int, gain: Int?, is_best: Bool }
pub type Progress = working(percent: Int) | done(List<Score>)

// There's a trail in `copies` for each habit. They were made at the tick `start`, when the real one
// had delivered `delivered_before` seeds.
pub type Comparison {
  copies: List<Trail>,
  crop: Crop,
  on: Size,
  start: Int,
  delivered_before: Int,
  ticks_run: Int = 0,
}

pub fn can_compare(crew_size: Size) -> Bool { 1 <= crew_size <= largest_crew }

pub fn Comparison.new(trail: Trail, crop: Crop, on: Size, now: Int) -> Comparison {
  proved require can_compare(trail.ants.size)

  var copies = List.filled(Habit.all.size, trail)
  for habit in Habit.all { copies[Int(habit)].teach(habit) }
  Comparison { copies, crop, on, start: now, delivered_before: trail.delivered.sum() }
}

// Does one spell of the work, which is little enough to fit in a frame.
pub fn Comparison.work(edit self) {
  var looks = 0
  while @ticks_run < compared_ticks and looks < looks_per_spell {
    @ticks_run += 1
    ripe = @crop.ripe_at(@on, @start + @ticks_run)
    for edit trail in @copies {
      trail.ripe = ripe
      _ = trail.step()
    }

    looks += looks_per_tick(@copies[0])
  }
}

// An ant's own step costs about as much as forty looks.
fn looks_per_tick(trail: Trail) -> Int {
  trail.ants.size * (40 + trail.ants.size + trail.fallen.size)
}

pub fn Comparison.progress(self) -> Progress {
  if @ticks_run < compared_ticks { return :working(@ticks_run * 100 / compared_ticks) }
  :done(scores(@copies.map(trail => trail.delivered.sum() - @delivered_before)))
}

// `counts` has the seeds for each habit.
fn scores(counts: [Int]) -> List<Score> { Habit.all.map(habit => score(habit, counts)) }

fn score(habit: Habit, counts: [Int]) -> Score {
  claim result.habit == habit and result.seeds == counts[Int(habit)]
  claim result.is_best == (result.seeds > 0 and (every other in counts { other <= result.seeds }))
  claim (result.gain is none) == (habit == :loner or counts[Int(Habit.loner)] <= 0)

  (seeds, alone) = (counts[Int(habit)], counts[Int(Habit.loner)])
  gain: Int? = if habit != :loner and alone > 0 { percent_gain(seeds, alone) } else { none }
  Score { habit, seeds, gain, is_best: seeds > 0 and counts.max() == seeds }
}

// It's rounded to the nearest whole number, and a half is rounded away from zero.
fn percent_gain(seeds: Int, alone: Int) -> Int {
  require alone > 0
  claim 2 * (result * alone - 100 * (seeds - alone)).abs() <= alone

  size = (200 * (seeds - alone).abs() + alone) / (2 * alone)
  if seeds < alone { -size } else { size }
}
