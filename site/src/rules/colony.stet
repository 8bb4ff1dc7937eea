// All of the trails, and the jar that holds the ants that were plucked from them.
import ./ant { Ant }
import ./pace { Ground, Seed }
import ./tick
import ./trail { Handover, Stretch, Trail }

// `home` is the trail that it was last taken from.
pub data Captive { worker: Ant, home: Size }

pub type Colony {
  pub readonly trails: List<Trail>,
  pub readonly jar: List<Captive> = [],
  pub readonly population: Int,
}
  // No ant is ever lost or made up, and none smuggles a seed into the jar.
  claim @trails.sum(each => each.ants.size) + @jar.size == @population
  claim every captive in @jar { captive.worker.load is none }

pub fn Colony.new(take trails: List<Trail>) -> Colony {
  population = trails.sum(each => each.ants.size)
  Colony { trails, population }
}

pub fn Colony.step(edit self, on: Size) -> Handover? {
  claim tick.is_lawful((old @trails)[on], @trails[on], result)

  @trails[on].step()
}

pub fn Colony.cover(edit self, on: Size, stretch: Stretch, ground: Ground) {
  @trails[on].ground[stretch] = ground
}

pub fn Colony.ripen(edit self, on: Size, seed: Seed) { @trails[on].ripe = seed }

pub fn Colony.drop_load(edit self, on: Size, index: Size) { @trails[on].drop_load(index) }

pub fn Colony.pluck(edit self, from: Size, index: Size) {
  claim @jar.size == old @jar.size + 1

  @jar.push(Captive { worker: @trails[from].pluck(index), home: from })
}

// Sets down the ant that went into the jar last, if there is one.
pub fn Colony.release(edit self, onto: Size, at: Int) {
  claim @jar.size == max(old @jar.size - 1, 0)

  captive = @jar.pop() else return
  @trails[onto].join(captive.worker, at)
}

pub data Ledger { harvested: Int = 0, carried: Int = 0, on_ground: Int = 0, delivered: Int = 0 }

// Each figure is counted by itself, from the ants, the ground and the nests.
pub fn Colony.ledger(self) -> Ledger {
  claim result.harvested == result.carried + result.on_ground + result.delivered
  claim result.harvested == @trails.sum(each => each.harvested.sum())
  claim result.on_ground == @trails.sum(each => each.fallen.size)
  claim result.delivered == @trails.sum(each => each.delivered.sum())

  var total = Ledger {}
  for each in @trails {
    invariant total.harvested == total.carried + total.on_ground + total.delivered

    proof each.balances()
    total.harvested += each.harvested.sum()
    total.carried += each.ants.count(worker => worker.load is not none)
    total.on_ground += each.fallen.size
    total.delivered += each.delivered.sum()
  }

  total
}
