// The living world: the colony's rules, laid out on the map and moved on tick by tick.
import random
import ../rules/ant { Ant, Fussiness }
import ../rules/colony { Colony }
import ../rules/pace { ticks_per_second }
import ../rules/trail { Trail }
import ./map { Path }

// `paths` has the course of each of the colony's trails, in the same order.
pub type Meadow {
  pub readonly paths: List<Path>,
  pub readonly colony: Colony,
  pub readonly tick: Size = 0,
  dice: random.Rng,
}

// The ants wake one by one, anywhere and in any order, and have to sort themselves out.
pub fn Meadow.new(seed: Int) -> Meadow {
  var dice = random.new(seed)
  paths = map.all_paths()
  var trails = List<Trail>()
  for path in paths {
    clearing = map.clearings[path.nest]
    var trail = Trail(map.micrometers(path.length), clearing.crop)
    for caste in clearing.crew {
      var worker = Ant(caste, 0, fussiness: temperament(edit dice))
      worker.rest = dice.below(10 * ticks_per_second)
      trail.join(worker, dice.below(trail.length))
    }

    trails.push(trail)
  }

  Meadow { paths, colony: Colony(trails), dice }
}

// Most ants help whenever they'd be no slower, but a few want to be clearly faster.
fn temperament(edit dice: random.Rng) -> Fussiness {
  if dice.chance(0.85) { 0 } else { dice.between(1, 20) }
}

pub fn Meadow.seconds(self) -> F64 { F64(@tick) / ticks_per_second }

pub fn Meadow.step(edit self) {
  @tick += 1
  for on in 0..@paths.size { _ = @colony.step(on) }
}

pub fn Meadow.run_for(edit self, seconds: Int) {
  for _ in 0..seconds * ticks_per_second { @step() }
}
