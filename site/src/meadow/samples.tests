// The nests, trails, brushes and meadows that many tests share.
import shading { Vec2, vec2 }
import ../rules/ant { Habit }
import ../rules/pace { Caste }
import ../rules/trail { Trail }
import ./brush { Brush }
import ./map { Path }
import ./meadow { Meadow }
import ./relay { Verdict }

// ## Nests and trails

pub const great_nest = 0
pub const poppy_nest = 1
pub const sunflower_nest = 2
pub const wheat_nest = 3
pub const nest_of_equals = 4

// Trails are numbered nest by nest. The last of these is one past the end.
pub const first_trails = [0, 84, 130, 168, 214, 250]
pub const great_trail_count = first_trails[poppy_nest]

// One nest's part of a list that has an item for each trail.
pub fn of_nest<T: Copy>(nest: Size, items: [T]) -> List<T> {
  copy items[first_trails[nest]..first_trails[nest + 1]]
}

// "Wheat Nest, trail 3" has four sizes of ant, and has settled by the time that the page opens.
pub const wheat_trail = first_trails[wheat_nest] + 2

pub const paths: List<Path> = map.all_paths()

// This is three quarters of the way out, where the trails are far enough apart to tap just one.
const outer_spot = 30

pub fn place_on(on: Size, spot: Size = outer_spot) -> Vec2 { paths[on].spots[spot].at }

// ## Brushes

// The first covers every ant and all the ground. The second reaches each of the nest's trails.
pub const whole_meadow = Brush.dab(vec2(0, 0), 2000)
pub const whole_great_nest = Brush.dab(vec2(0, 0), 100)

pub fn dab_on(on: Size, spot: Size = outer_spot, radius: F32 = 1) -> Brush {
  Brush.dab(place_on(on, spot: spot), radius)
}

// ## Meadows

// The first trail is watched, and has this many ants, set down from its plant inward. They come
// from all over, and the rest are in the jar.
pub fn lone_trail(crew_size: Int) -> Meadow {
  var meadow = Meadow(1)
  meadow.meddle(:pluck_all(whole_meadow))
  for k in 0..crew_size { meadow.meddle(:release(dab_on(0, spot: 39 - k % 40))) }
  meadow.meddle(:watch(dab_on(0)))
  meadow
}

// Each trail's ants, by size.
pub fn crews(meadow: Meadow) -> List<List<Int>> {
  meadow.colony.trails.map(trail => trail.ants.map(worker => Int(worker.caste)).sorted())
}

pub fn places_on(trail: Trail) -> List<(Caste, Int)> {
  trail.ants.map(worker => (worker.caste, worker.at))
}

pub fn verdicts(meadow: Meadow) -> List<Verdict> {
  List.filled_by(meadow.paths.size, on => meadow.verdict(on))
}

pub fn last_minutes(meadow: Meadow) -> List<Int> {
  meadow.intakes.map(intake => intake.last_minute())
}

// What a trail really delivers in the five minutes after a lesson, if nothing interferes.
pub fn delivered_after_lesson(take meadow: Meadow, on: Size, habit: Habit) -> Int {
  meadow.ladybird = none
  before = meadow.colony.trails[on].delivered.sum()
  meadow.meddle(:teach(:of(:trail(on)), habit))
  meadow.run_for(300)
  meadow.colony.trails[on].delivered.sum() - before
}
