// All of the trails, and the jar that holds the ants that were plucked from them.
import ./ant { Ant, Margin, Habit }
import ./moves { is_arrival, is_drop, is_lesson, is_pluck, is_reversal }
import ./pace { Caste, Ground, Seed }
import ./tick
import ./trail { Handover, Stretch, Trail }

// `home` is the trail that it was last taken from.
pub data Captive { worker: Ant, home: Size }

pub type Colony {
  pub readonly trails: List<Trail>,
  pub readonly jar: List<Captive> = [],
  pub readonly population: Int,
}
  // No ant is ever lost or made up, and none smuggles a seed into the jar.
  claim @trails.sum(each => each.ants.size) + @jar.size == @population
  claim every captive in @jar { captive.worker.load is none }
  claim every method { has_same_ants(old self, self) }
  // Only teaching changes a habit.
  claim every method except [teach] { has_same_habits(old self, self) }
  // Only time can harvest or deliver a seed.
  claim every method except [step] { has_same_counts(old self, self) }

spec fn is_like(worker: Ant, caste: Caste, margin: Int) -> Bool {
  worker.caste == caste and worker.margin == margin
}

spec fn Colony.headcount(self, caste: Caste, margin: Int) -> Int {
  @trails.sum(each => each.ants.count(worker => is_like(worker, caste, margin)))
    + @jar.count(captive => is_like(captive.worker, caste, margin))
}

// There are as many ants as there were, of each size and each margin.
pub spec fn has_same_ants(before: Colony, after: Colony) -> Bool {
  after.population == before.population
    and (every caste: Caste {
      every margin: Margin {
        after.headcount(caste, margin) == before.headcount(caste, margin)
      }
    })
}

spec fn Colony.followers(self, habit: Habit) -> Int {
  @trails.sum(each => each.ants.count(worker => worker.habit == habit))
    + @jar.count(captive => captive.worker.habit == habit)
}

pub spec fn has_same_habits(before: Colony, after: Colony) -> Bool {
  every habit: Habit { after.followers(habit) == before.followers(habit) }
}

pub spec fn has_same_counts(before: Colony, after: Colony) -> Bool {
  after.trails.size == before.trails.size
    and (every on, was in before.trails {
      after.trails[on].harvested == was.harvested and after.trails[on].delivered == was.delivered
    })
}

spec fn changes_only(on: Size, before: Colony, after: Colony) -> Bool {
  after.trails.size == before.trails.size
    and (every other, was in before.trails { other == on or after.trails[other] == was })
}

spec fn moves_nothing(on: Size, before: Colony, after: Colony) -> Bool {
  (some(was), some(now)) = (before.trails.get(on), after.trails.get(on)) else return false
  changes_only(on, before, after)
    and after.jar == before.jar
    and now.ants == was.ants
    and now.fallen == was.fallen
    and now.length == was.length
}

pub fn Colony.new(take trails: List<Trail>) -> Colony {
  population = trails.sum(each => each.ants.size)
  Colony { trails, population }
}

pub fn Colony.step(edit self, on: Size) -> List<Handover> {
  claim tick.is_lawful((old @trails)[on], @trails[on], result)
  claim changes_only(on, old self, self) and @jar == old @jar

  @trails[on].step()
}

pub fn Colony.cover(edit self, on: Size, stretch: Stretch, ground: Ground) {
  claim moves_nothing(on, old self, self) and @trails[on].ripe == (old @trails)[on].ripe
  claim every other, was in (old @trails)[on].ground {
    @trails[on].ground[other] == if other == stretch { ground } else { was }
  }

  @trails[on].ground[stretch] = ground
}

pub fn Colony.ripen(edit self, on: Size, seed: Seed) {
  claim moves_nothing(on, old self, self)
  claim @trails[on].ripe == seed and @trails[on].ground == (old @trails)[on].ground

  @trails[on].ripe = seed
}

pub fn Colony.drop_load(edit self, on: Size, index: Size) {
  claim is_drop((old @trails)[on], @trails[on], index)
  claim changes_only(on, old self, self) and @jar == old @jar

  @trails[on].drop_load(index)
}

pub fn Colony.pluck(edit self, from: Size, index: Size) {
  claim @jar.last() is some(captive)
    and @jar == old @jar + [captive]
    and captive.home == from
    and is_pluck((old @trails)[from], @trails[from], index, captive.worker)
  claim changes_only(from, old self, self)

  @jar.push(Captive { worker: @trails[from].pluck(index), home: from })
}

// Sets down the ant that went into the jar last, if there is one.
pub fn Colony.release(edit self, onto: Size, at: Int) {
  claim match (old @jar).last() {
    none => self == old self
    some(captive) => old @jar == @jar + [captive]
      and is_arrival((old @trails)[onto], @trails[onto], captive.worker, at)
  }

  claim changes_only(onto, old self, self)

  captive = @jar.pop() else return
  @trails[onto].join(captive.worker, at)
}

// The ants in the jar learn nothing, even if they came from this trail.
pub fn Colony.teach(edit self, on: Size, habit: Habit) {
  claim is_lesson((old @trails)[on], @trails[on], habit)
  claim changes_only(on, old self, self) and @jar == old @jar

  @trails[on].teach(habit)
}

pub fn Colony.reverse_order(edit self, on: Size) {
  claim is_reversal((old @trails)[on], @trails[on])
  claim changes_only(on, old self, self) and @jar == old @jar

  @trails[on].reverse_order()
}

pub data Ledger { harvested: Int = 0, carried: Int = 0, on_ground: Int = 0, delivered: Int = 0 }

// Each figure is counted by itself, from the ants, the ground and the nests.
pub fn Colony.ledger(self) -> Ledger {
  claim result.harvested == result.carried + result.on_ground + result.delivered
  claim result.harvested == @trails.sum(each => each.harvested.sum())
  claim result.carried == @trails.sum(each => each.ants.count(worker => worker.load is not none))
  claim result.on_ground == @trails.sum(each => each.fallen.size)
  claim result.delivered == @trails.sum(each => each.delivered.sum())

  var total = Ledger {}
  for each in @trails {
    invariant total.harvested == total.carried + total.on_ground + total.delivered

    proof each.balances()
    total.harvested += each.harvested.sum()
    total.carried += each.ants.count(worker => worker.load is not none)
    total.on_ground += each.fallen.size
    total.delivered += each.delivered.sum()
  }

  total
}
