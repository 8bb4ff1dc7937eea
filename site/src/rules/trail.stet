// A trail from a nest to a plant, with its crew of ants and the seeds that are on their way.
import ./ant { Ant, Footholds, Habit, hand_over, is_same_ant, turn_ticks }
import ./moves { is_arrival, is_drop, is_lesson, is_pluck, is_reversal }
import ./order { reversed_places }
import ./pace { Ground, Seed, can_lift, pace }
import ./tick
import ./way { Way }

// A trail is divided into equal stretches, each with its own ground.
pub const stretch_count = 40

pub type Stretch = Int where 0 <= it < stretch_count
pub type Length = Int where it >= 1

pub data Fallen { seed: Seed, at: Int }

// `giver` and `taker` are places in the trail's list of ants.
pub data Handover { giver: Size, taker: Size }

// `ripe` is the seed that the plant offers next. `harvested` and `delivered` have a count for each
// kind of seed.
pub type Trail {
  pub readonly length: Length,
  pub readonly ants: List<Ant> = [],
  pub readonly fallen: List<Fallen> = [],
  pub readonly harvested: [Int; 4] = [0; 4],
  pub readonly delivered: [Int; 4] = [0; 4],
  pub ground: [Ground; stretch_count] = [:bare; stretch_count],
  pub ripe: Seed,
}
  // Every harvested seed is carried, on the ground or delivered, and none changes its kind.
  claim every kind: Seed {
    @harvested[Int(kind)]
      == @ants.count(worker => worker.load == kind)
        + @fallen.count(lying => lying.seed == kind)
        + @delivered[Int(kind)]
  }
  // No ant walks off either end.
  claim every worker in @ants { 0 <= worker.at <= @length }

// Since each kind of seed is accounted for, so are all of them together.
pub proof fn Trail.balances(self) {
  claim @harvested.sum()
    == @ants.count(worker => worker.load is not none) + @fallen.size + @delivered.sum()

  prove @ants.count(worker => worker.load is not none)
    == Seed.all.sum(kind => @ants.count(worker => worker.load == kind))
  prove @fallen.size == Seed.all.sum(kind => @fallen.count(lying => lying.seed == kind))
}

pub fn Trail.new(length: Length, ripe: Seed) -> Trail { Trail { length, ripe } }

// A stretch has its inner edge but not its outer one, except that the last has the plant too.
pub fn Trail.ground_at(self, at: Int) -> Ground {
  claim every stretch in 0..stretch_count {
    if stretch * @length <= at * stretch_count < (stretch + 1) * @length {
      result == @ground[stretch]
    }
  }

  claim if at == @length { result == @ground[stretch_count - 1] }

  @ground[(at * stretch_count / @length).clamp(0, stretch_count - 1)]
}

pub fn Trail.footholds(self, giver: Ant, taker: Ant) -> Footholds {
  claim result.giver == @ground_at(giver.at) and result.taker == @ground_at(taker.at)

  way_home = Way { from: giver.at, length: @length, ground: @ground[..] }
  Footholds { giver: @ground_at(giver.at), taker: @ground_at(taker.at), way_home }
}

// ## Coming and going

// Puts an ant on the trail. It has to be empty-handed, or its seed would come from nowhere.
pub fn Trail.join(edit self, take worker: Ant, at: Int) {
  require worker.load is none
  claim is_arrival(old self, self, old worker, at)

  worker.at = at.clamp(0, @length)
  @ants.push(worker)
}

// Takes an ant off the trail. Its seed falls where it stood.
pub fn Trail.pluck(edit self, index: Size) -> Ant {
  require index < @ants.size
  claim is_pluck(old self, self, index, result)

  @drop_load(index)
  @ants.remove(index)
}

pub fn Trail.drop_load(edit self, index: Size) {
  require index < @ants.size
  claim is_drop(old self, self, index)

  seed = @ants[index].put_down() else return
  @fallen.push(Fallen { seed, at: @ants[index].at })
}

pub fn Trail.teach(edit self, habit: Habit) {
  claim is_lesson(old self, self, habit)

  for index in 0..@ants.size { @ants[index].learn(habit) }
}

// Seeds are left on the ground for the ants that arrive to gather. Putting them straight into those
// ants' jaws would get around the rules for a handover, and one may be too heavy to lift.
pub fn Trail.reverse_order(edit self) {
  claim is_reversal(old self, self)

  spec before = old self
  places = reversed_places(@ants)
  for index, at in places {
    invariant every done in 0..index {
      @ants[done].at == places[done] and moves.has_stayed_or_moved(before.ants[done], @ants[done])
    }

    invariant every left in index..@ants.size { @ants[left] == before.ants[left] }
    invariant @fallen == before.fallen + moves.seeds_left(before.ants, places, index)

    if at == @ants[index].at { continue }
    @drop_load(index)
    (@ants[index].at, @ants[index].rest) = (at, 0)
  }

  prove @ants.map(worker => worker.at) == places
}

// ## A tick

// Each ant takes a step, and then seeds change hands wherever they're due to.
pub fn Trail.step(edit self) -> List<Handover> {
  claim tick.is_same_course(old self, self)
  claim tick.ants_keep_pace(old self, self)
  claim tick.handovers_are_fair(old self, self, result)
  claim tick.no_ant_trades_twice(result)
  claim tick.nothing_is_due(self)
  claim tick.others_keep_their_seeds(old self, self, result)
  claim tick.others_find_what_they_can(old self, self, result)
  claim tick.fallen_seeds_lie_still(old self, self)
  claim tick.deliveries_are_counted(old self, self)
  claim tick.harvests_are_counted(old self, self)

  spec before = old self
  for index in 0..@ants.size {
    // The ants before `index` have had their turns, and the rest are as they were.
    invariant every done in 0..index {
      tick.keeps_pace(before.ants[done], @ants[done], before)
        and tick.keeps_its_seed(before.ants[done], @ants[done])
        and tick.finds_what_it_can(before.ants[done], @ants[done], before, self)
    }

    invariant every left in index..@ants.size { @ants[left] == before.ants[left] }
    invariant tick.fallen_seeds_lie_still(before, self)
    invariant tick.harvests_are_counted(before, self)

    @take_turn(index)
  }

  // An ant whose load changed in its own turn is resting, so it takes no part in a handover.
  prove every index, was in before.ants { @ants[index].rest > 0 or @ants[index].load == was.load }

  @pass_seeds()
}

// An ant's own turn never touches another ant, so `pass_seeds` is the only way from jaws to jaws.
fn Trail.take_turn(edit self, index: Size) {
  require index < @ants.size
  claim @ants.size == old @ants.size
  claim tick.keeps_pace((old @ants)[index], @ants[index], old self)
  claim tick.keeps_its_seed((old @ants)[index], @ants[index])
  claim tick.finds_what_it_can((old @ants)[index], @ants[index], old self, self)
  claim every lying in @fallen { (old @fallen).has(lying) }
  claim every lying in old @fallen {
    @fallen.has(lying) or tick.has_gathered((old @ants)[index], @ants[index], lying)
  }

  claim every other in 0..@ants.size { other == index or @ants[other] == (old @ants)[other] }

  // Seeds are only harvested at the plant, and only delivered at the nest.
  claim @harvested == old @harvested or @ants[index].at == @length
  claim @delivered == old @delivered or @ants[index].at == 0
  claim every kind: Seed {
    spec gain = if tick.gets_home_with(kind, (old @ants)[index], old self) { 1 } else { 0 }
    @delivered[Int(kind)] == (old @delivered)[Int(kind)] + gain
  }

  if @ants[index].rest > 0 {
    @ants[index].rest -= 1
  } else if @ants[index].load is none {
    @walk_out(index)
  } else {
    @walk_home(index)
  }
}

fn Trail.stride_of(self, worker: Ant) -> Int {
  pace(worker.caste, worker.load, @ground_at(worker.at))
}

fn Trail.walk_home(edit self, index: Size) {
  require index < @ants.size

  // A carrier really does walk at the pace that a handover is judged by.
  spec was = (old @ants)[index]
  claim @ants[index].at == max(was.at - pace(was.caste, was.load, @ground_at(was.at)), 0)

  @ants[index].at = max(@ants[index].at - @stride_of(@ants[index]), 0)
  if @ants[index].at == 0 and @ants[index].put_down() is some(seed) { @delivered[Int(seed)] += 1 }
}

// An ant that can't lift the ripe seed waits at the plant, in case the next one is lighter.
fn Trail.walk_out(edit self, index: Size) {
  require index < @ants.size

  @ants[index].at = min(@ants[index].at + @stride_of(@ants[index]), @length)
  if @fallen.find_where(lying => can_gather(@ants[index], lying)) is some(found) {
    if @ants[index].pick_up(@fallen[found].seed) { _ = @fallen.remove(found) }
  } else if @ants[index].at == @length and @ants[index].pick_up(@ripe) {
    @harvested[Int(@ripe)] += 1
  }
}

fn can_gather(worker: Ant, lying: Fallen) -> Bool {
  (lying.at - worker.at).abs() <= worker.caste.reach and can_lift(worker.caste, lying.seed)
}

// Whether the two ants of a handover were meeting, and have now stopped to turn.
spec fn has_met(before: Trail, after: Trail, handover: Handover) -> Bool {
  Handover { giver, taker } = handover
  tick.is_fair(before, after, handover)
    and ant.are_meeting(before.ants[giver], before.ants[taker])
    and after.ants[giver].rest == turn_ticks
    and after.ants[taker].rest == turn_ticks
}

spec fn stand_still(before: Trail, after: Trail) -> Bool {
  after.ants.size == before.ants.size
    and (every index, was in before.ants {
      is_same_ant(was, after.ants[index]) and after.ants[index].at == was.at
    })
}

spec fn changes_only(traders: [Handover], before: Trail, after: Trail) -> Bool {
  every index, was in before.ants {
    after.ants[index] == was or (any pair in traders { pair.giver == index or pair.taker == index })
  }
}

// Two ants rest once they've traded, so one round of offers leaves nothing due.
fn Trail.pass_seeds(edit self) -> List<Handover> {
  claim stand_still(old self, self) and changes_only(result, old self, self)
  claim every handover in result { has_met(old self, self, handover) }
  claim tick.no_ant_trades_twice(result)
  claim tick.nothing_is_due(self)

  var handovers = List<Handover>()
  for giver in 0..@ants.size {
    // So far only the ants that have traded have changed, and each such pair had met.
    invariant stand_still(old self, self) and changes_only(handovers, old self, self)
    invariant every handover in handovers { has_met(old self, self, handover) }

    // A later handover can't give an earlier carrier a taker, since the new empty hand is resting.
    invariant every done in 0..giver { tick.has_no_taker(@ants[done], self) }

    if @offer(giver) is some(handover) { handovers.push(handover) }
  }

  handovers
}

// Gives one ant's seed to the first nestmate that it's meeting who'll take it.
fn Trail.offer(edit self, giver: Size) -> Handover? {
  require giver < @ants.size
  claim stand_still(old self, self)
  claim match result {
    none => @ants == old @ants and tick.has_no_taker(@ants[giver], self)
    some(handover) => handover.giver == giver
      and has_met(old self, self, handover)
      and changes_only([handover], old self, self)
  }

  for taker in 0..@ants.size {
    if not ant.is_offering(@ants[giver], @ants[taker]) { continue }
    var from = @ants[giver], to = @ants[taker]
    if hand_over(edit from, edit to, @footholds(from, to)) {
      (@ants[giver], @ants[taker]) = (from, to)
      return Handover { giver, taker }
    }
  }

  none
}
