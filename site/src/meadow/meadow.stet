// The living world: the colony's rules, laid out on the map and moved on tick by tick.
import random
import ../rules/ant { Ant, Fussiness }
import ../rules/colony { Colony }
import ../rules/pace { Ground, Seed, ticks_per_second }
import ../rules/trail { Trail }
import ./brush { Brush }
import ./husk { Delivery, Husk }
import ./map { Path }

// `paths` has the course of each of the colony's trails, in the same order. `groundworks` counts
// the changes to the ground.
pub type Meadow {
  pub readonly paths: List<Path>,
  pub readonly colony: Colony,
  pub readonly tick: Size = 0,
  pub readonly husks: List<Husk> = [],
  pub readonly deliveries: List<Delivery> = [],
  pub readonly groundworks: Size = 0,
  dice: random.Rng,
}

// The ants wake one by one, anywhere and in any order, and have to sort themselves out.
pub fn Meadow.new(seed: Int) -> Meadow {
  var dice = random.new(seed)
  paths = map.all_paths()
  var trails = List<Trail>()
  for path in paths {
    clearing = map.clearings[path.nest]
    var trail = Trail(map.micrometers(path.length), clearing.crop)
    for caste in clearing.crew {
      var worker = Ant(caste, 0, fussiness: temperament(edit dice))
      worker.rest = dice.below(10 * ticks_per_second)
      trail.join(worker, dice.below(trail.length))
    }

    trails.push(trail)
  }

  Meadow { paths, colony: Colony(trails), dice }
}

// Most ants help whenever they'd be no slower, but a few want to be clearly faster.
fn temperament(edit dice: random.Rng) -> Fussiness {
  if dice.chance(0.85) { 0 } else { dice.between(1, 20) }
}

// ## Time

pub fn Meadow.seconds(self) -> F32 { F32(@tick) / ticks_per_second }

pub fn Meadow.step(edit self) {
  @tick += 1
  for on in 0..@paths.size { @step_trail(on) }
  if @tick % ticks_per_second == 0 { @tidy() }
}

fn Meadow.step_trail(edit self, on: Size) {
  delivered_before = @colony.trails[on].delivered
  handover = @colony.step(on)
  (trail, path, time) = (@colony.trails[on], @paths[on], @seconds())
  if handover is some(seen) { @husks.push(Husk.of(seen, trail, path, time)) }
  for seed in Seed.all {
    if trail.delivered[Int(seed)] > delivered_before[Int(seed)] {
      @deliveries.push(Delivery { seed, spot: path.spots[0], nest: path.nest, time })
    }
  }
}

fn Meadow.tidy(edit self) {
  now = @seconds()
  @husks.retain(pinch => now - pinch.time < husk.husk_seconds)
  @deliveries.retain(delivery => now - delivery.time < husk.rolling_seconds)
}

pub fn Meadow.run_for(edit self, seconds: Int) {
  for _ in 0..seconds * ticks_per_second { @step() }
}

// ## What the viewer does

pub type Meddling = cover(Brush, Ground)

pub fn Meadow.meddle(edit self, meddling: Meddling) {
  match meddling {
    :cover(brush, ground) => @cover(brush, ground)
  }
}

fn Meadow.cover(edit self, brush: Brush, ground: Ground) {
  for on, path in @paths {
    for stretch in brush.stretches_of(path) { @colony.cover(on, stretch, ground) }
  }

  @groundworks += 1
}
