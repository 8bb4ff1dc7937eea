// The living world: the colony's rules, laid out on the map and moved on tick by tick.
import random
import ../rules/ant { Ant, Margin, Habit }
import ../rules/colony { Colony, has_same_ants, has_same_counts, has_same_habits }
import ../rules/moves { is_lesson, is_reversal }
import ../rules/pace { Ground, Seed, ticks_per_second }
import ../rules/trail { Stretch, Trail }
import ./brush { Brush }
import ./comparison { Comparison, can_compare }
import ./crop { Crop }
import ./finding
import ./husk { Delivery, Husk }
import ./intake { Intake }
import ./ladybird { Ladybird }
import ./map { Path }
import ./relay { Relay, Verdict, is_stopped_by_loners }

// What grows at the end of a trail, and the time when it was sown.
pub data Plot { crop: Crop, sown: F32 }

// What the viewer has chosen to see the card of.
pub type Subject = trail(Size) | nest(Size)

// Whether a card's buttons act on the trail `on`, which runs along `path`.
fn Subject.has_trail(self, on: Size, path: Path) -> Bool {
  match self {
    :trail(chosen) => on == chosen
    :nest(nest) => path.nest == nest
  }
}

// `paths`, `plots` and `relays` have an item for each of the colony's trails, in the same order,
// and `intakes` has one for each nest. `ground_changes` counts each time that a stretch got
// another ground. A `comparison` is always of the trail that's `watched`.
pub type Meadow {
  pub readonly paths: List<Path>,
  pub readonly plots: List<Plot>,
  pub readonly relays: List<Relay>,
  pub readonly intakes: List<Intake> = List.filled(map.clearings.size, Intake()),
  pub readonly colony: Colony,
  pub readonly tick: Size = 0,
  pub readonly husks: List<Husk> = [],
  pub readonly deliveries: List<Delivery> = [],
  pub readonly ground_changes: Size = 0,
  pub readonly watched: Subject? = none,
  pub readonly comparison: Comparison? = none,
  pub ladybird: Ladybird? = none,
  dice: random.Rng,
}
  claim @paths.size == @plots.size == @relays.size == @colony.trails.size
  // These rule out going around the colony's rules by putting another colony in its place.
  claim every method { has_same_ants(old @colony, @colony) }
  claim every method except [step, step_trail, run_for] { has_same_counts(old @colony, @colony) }
  claim every method except [meddle, teach, teach_crew] { has_same_habits(old @colony, @colony) }
  // Only time adds to a relay's record, and no record outlasts any other change to its trail.
  claim every method except [step, step_trail, run_for, move_ladybird] {
    every on, was in (old @colony).trails {
      @relays[on].is_fresh()
        or (@relays[on] == (old @relays)[on]
          and @plots[on].crop == (old @plots)[on].crop
          and @colony.trails[on].ground == was.ground
          and @colony.trails[on].ants == was.ants)
    }
  }

// The ants wake one by one, anywhere and in any order, and have to sort themselves out.
pub fn Meadow.new(seed: Int) -> Meadow {
  var dice = random.new(seed)
  paths = map.all_paths()
  var trails = List<Trail>()
  for path in paths {
    clearing = map.clearings[path.nest]
    var trail = Trail(map.micrometers(path.length), clearing.crop)
    for caste in clearing.crew {
      var worker = Ant(caste, 0, margin: random_margin(edit dice))
      worker.rest = dice.below(10 * ticks_per_second)
      trail.join(worker, dice.below(trail.length))
    }

    trails.push(trail)
  }

  plots = trails.map(trail => Plot { crop: :only(trail.ripe), sown: -1 })
  relays = List.filled(trails.size, Relay())
  Meadow { paths, plots, relays, colony: Colony(trails), dice }
}

// Most ants help whenever they'd be no slower, but a few want to be clearly faster.
fn random_margin(edit dice: random.Rng) -> Margin {
  if dice.chance(0.85) { 0 } else { dice.between(1, 20) }
}

pub fn Meadow.verdict(self, on: Size) -> Verdict {
  claim if result == :settled { not @relays[on].is_fresh() }

  crew = @colony.trails[on].ants
  if is_stopped_by_loners(crew) { :loners } else { @relays[on].verdict(crew.size, @tick) }
}

// ## Time

pub fn Meadow.seconds(self) -> F32 { F32(@tick) / ticks_per_second }

pub fn Meadow.step(edit self) {
  @tick += 1
  is_new_second = @tick % ticks_per_second == 0
  for on in 0..@paths.size {
    if is_new_second { @ripen(on) }
    @step_trail(on)
  }

  @move_ladybird()
  if is_new_second {
    @tidy()
    @count_intakes()
  }
}

fn Meadow.step_trail(edit self, on: Size) {
  delivered_before = @colony.trails[on].delivered
  handovers = @colony.step(on)
  (trail, path, time) = (@colony.trails[on], @paths[on], @seconds())
  for seen in handovers {
    @husks.push(Husk.of(seen, trail, path, time))
    @relays[on].note(seen.taker, trail.ants.size, husk.place_of(seen, trail), @tick)
  }

  for seed in Seed.all {
    if trail.delivered[Int(seed)] > delivered_before[Int(seed)] {
      @deliveries.push(Delivery { seed, spot: path.spots[0], nest: path.nest, time })
    }
  }
}

// Looking for ants near it a few times a second is enough.
fn Meadow.move_ladybird(edit self) {
  edit ladybird = @ladybird else return
  ladybird.step(edit @dice)
  if @tick % 15 != 0 { return }
  alarm = ladybird.alarm()
  for on, path in @paths {
    for index in 0..@colony.trails[on].ants.size {
      place = path.spot_at(@colony.trails[on].ants[index].at)
      if alarm.touches(place.at) { @colony.drop_load(on, index) }
    }
  }
}

fn Meadow.tidy(edit self) {
  now = @seconds()
  @husks.retain(pinch => now - pinch.time < husk.husk_seconds)
  @deliveries.retain(delivery => now - delivery.time < husk.rolling_seconds)
}

fn Meadow.count_intakes(edit self) {
  var totals = List.filled(@intakes.size, 0)
  for on, path in @paths { totals[path.nest] += @colony.trails[on].delivered.sum() }
  for nest, edit each in @intakes { each.start_second(totals[nest]) }
}

fn Meadow.ripen(edit self, on: Size) { @colony.ripen(on, @plots[on].crop.ripe_at(on, @tick)) }

pub fn Meadow.run_for(edit self, seconds: Int) {
  for _ in 0..seconds * ticks_per_second { @step() }
}

// ## What the viewer does

// Whose crews are to be taught.
pub type Pupils = under(Brush) | of(Subject)

pub type Meddling =
  | cover(Brush, Ground)
  | sow(Brush, Crop)
  | pluck_nearest(Brush)
  | pluck_all(Brush)
  | release(Brush)
  | teach(Pupils, Habit)
  | reverse_order(Subject)
  | send_home
  | stamp
  | watch(Brush)
  | watch_nest(Size)
  | stop_watching
  | compare

pub fn Meadow.meddle(edit self, meddling: Meddling) {
  claim meddling is :teach(_, _) or has_same_habits(old @colony, @colony)

  match meddling {
    :cover(brush, ground) => @cover(brush, ground)
    :sow(brush, crop) => @sow(brush, crop)
    :pluck_nearest(brush) => @pluck_nearest(brush)
    :pluck_all(brush) => @pluck_all(brush)
    :release(brush) => @release(brush)
    :teach(pupils, habit) => @teach(pupils, habit)
    :reverse_order(subject) => @reverse_order(subject)
    :send_home => @send_home()
    :stamp => @stamp()
    :watch(brush) =>
      @watch(finding.nearest_place(brush, @paths).map(place => Subject.trail(place.on)))
    :watch_nest(nest) => @watch(Subject.nest(nest))
    :stop_watching => @watch(none)
    :compare => @compare()
  }
}

fn Meadow.watch(edit self, chosen: Subject?) {
  if chosen != @watched { (@watched, @comparison) = (chosen, none) }
}

// Each tool calls this for each trail whose ground, crop, ants or habits it has really changed.
fn Meadow.note_change(edit self, on: Size) {
  @relays[on].start_afresh()
  @intakes[@paths[on].nest].mark()
  if @watched == Subject.trail(on) { @comparison = none }
}

fn Meadow.cover(edit self, brush: Brush, ground: Ground) {
  for on in 0..@paths.size {
    for stretch in brush.stretches_of(@paths[on]) { @cover_stretch(on, stretch, ground) }
  }
}

fn Meadow.cover_stretch(edit self, on: Size, stretch: Stretch, ground: Ground) {
  if @colony.trails[on].ground[stretch] == ground { return }
  @colony.cover(on, stretch, ground)
  @ground_changes += 1
  @note_change(on)
}

// Touching any part of a trail changes its plant. Seeds that were already harvested stay as they
// are.
fn Meadow.sow(edit self, brush: Brush, crop: Crop) {
  for on in 0..@paths.size {
    if @plots[on].crop == crop or not brush.reaches(@paths[on]) { continue }
    @plots[on] = Plot { crop, sown: @seconds() }
    @ripen(on)
    @note_change(on)
  }
}

fn Meadow.pluck(edit self, from: Size, index: Size) {
  @colony.pluck(from, index)
  @note_change(from)
}

fn Meadow.set_down(edit self, onto: Size, at: Int) {
  if @colony.jar.is_empty() { return }
  @colony.release(onto, at)
  @note_change(onto)
}

fn Meadow.pluck_nearest(edit self, brush: Brush) {
  found = finding.ants_under(brush, @colony, @paths).min_by(each => each.distance) else return
  @pluck(found.on, found.index)
}

// Going backward leaves the remaining indexes as they were.
fn Meadow.pluck_all(edit self, brush: Brush) {
  for found in reverse finding.ants_under(brush, @colony, @paths) { @pluck(found.on, found.index) }
}

fn Meadow.release(edit self, brush: Brush) {
  place = finding.nearest_place(brush, @paths) else return
  @set_down(place.on, place.from_nest)
}

fn Meadow.teach(edit self, pupils: Pupils, habit: Habit) {
  // No ant and no seed moves, and the ants in the jar learn nothing.
  claim @colony.jar == (old @colony).jar
  claim every on, was in (old @colony).trails {
    @colony.trails[on] == was or is_lesson(was, @colony.trails[on], habit)
  }

  for on in 0..@paths.size {
    is_chosen = match pupils {
      :under(brush) => brush.touches_trail(@paths[on])
      :of(subject) => subject.has_trail(on, @paths[on])
    }

    if is_chosen { @teach_crew(on, habit) }
  }
}

fn Meadow.teach_crew(edit self, on: Size, habit: Habit) {
  if @colony.trails[on].ants.all(worker => worker.habit == habit) { return }
  @colony.teach(on, habit)
  @note_change(on)
}

// Of the first `count` trails, the subject's are reversed. All of the others are as they were.
spec fn Meadow.has_reversed(self, subject: Subject, before: Colony, count: Int) -> Bool {
  every on, was in before.trails {
    if on < count and (subject == :trail(on) or subject == :nest(@paths[on].nest)) {
      is_reversal(was, @colony.trails[on])
    } else {
      @colony.trails[on] == was
    }
  }
}

fn Meadow.reverse_order(edit self, subject: Subject) {
  claim @colony.jar == (old @colony).jar and identical(@husks, old @husks)
  claim @has_reversed(subject, old @colony, @paths.size)

  for on in 0..@paths.size {
    invariant @has_reversed(subject, old @colony, on)

    if subject.has_trail(on, @paths[on]) { @reverse_crew(on) }
  }
}

// A crew that's all in one place is its own reverse, so that's no change.
fn Meadow.reverse_crew(edit self, on: Size) {
  claim is_reversal((old @colony).trails[on], @colony.trails[on])

  crew = @colony.trails[on].ants
  if crew.all(worker => worker.at == crew[0].at) { return }
  @colony.reverse_order(on)
  @note_change(on)
}

// Each ant comes out of the nest again, on the trail that it was taken from.
fn Meadow.send_home(edit self) {
  while @colony.jar.last()?.home is some(home) { @set_down(home, 0) }
}

// Every ant drops its seed, and is thrown to some other place on its trail.
fn Meadow.stamp(edit self) {
  for on in 0..@paths.size {
    for _ in 0..@colony.trails[on].ants.size {
      @pluck(on, 0)
      @set_down(on, @dice.below(@colony.trails[on].length))
    }
  }
}

// ## Comparing habits

fn Meadow.compare(edit self) {
  claim identical(self, Meadow { ..old self, comparison: @comparison })

  some(:trail(on)) = @watched else return
  trail = @colony.trails[on]
  if can_compare(trail.ants.size) { @comparison = Comparison(trail, @plots[on].crop, on, @tick) }
}

// Call this once a frame. It isn't part of `step`, since it goes on while time stands still.
pub fn Meadow.go_on_comparing(edit self) {
  claim identical(self, Meadow { ..old self, comparison: @comparison })

  if edit @comparison is some(started) { started.work() }
}
