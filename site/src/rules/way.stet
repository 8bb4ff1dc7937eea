// The way from a place on a trail to the nest, and which of two workers would get a seed home
// sooner.
import ./pace { Caste, Ground, Seed, pace }
import ./trail { stretch_count }

// `length` and `ground` are the trail's, and `from` is a distance from the nest.
pub data Way { from: Int, length: Int, ground: [Ground] }

// How much of a stretch is on the way. It's in fortieths of a micrometer, which makes it whole.
spec fn Way.part_of(self, stretch: Int) -> Int {
  (inner, outer) = (stretch * @length, (stretch + 1) * @length)
  max(min(outer, @from * stretch_count) - inner, 0)
}

spec fn Way.distance_on(self, kind: Ground, stretches: Int) -> Int {
  range_list(0, stretches).sum(each => if @ground[each] == kind { @part_of(each) } else { 0 })
}

// The sum of distance over pace, as the top and the bottom of a fraction.
spec fn Way.time_for(self, caste: Caste, seed: Seed) -> (Int, Int) {
  bottom = pace(caste, seed, :bare) * pace(caste, seed, :gravel) * pace(caste, seed, :straw)
  top = @distance_on(:bare, @ground.size) * pace(caste, seed, :gravel) * pace(caste, seed, :straw)
    + @distance_on(:gravel, @ground.size) * pace(caste, seed, :bare) * pace(caste, seed, :straw)
    + @distance_on(:straw, @ground.size) * pace(caste, seed, :bare) * pace(caste, seed, :gravel)
  (top, bottom)
}

pub spec fn needs_no_longer(taker: Caste, giver: Caste, seed: Seed, way: Way) -> Bool {
  (mine, theirs) = (way.time_for(taker, seed), way.time_for(giver, seed))
  mine.0 * theirs.1 <= theirs.0 * mine.1
}

// Nothing is rounded, so a tie is a true one.
pub fn Way.is_as_quick_for(self, taker: Caste, giver: Caste, seed: Seed) -> Bool {
  claim result == needs_no_longer(taker, giver, seed, self)

  distances = @distances()
  (mine, theirs) = (time_over(distances, taker, seed), time_over(distances, giver, seed))
  i128(mine.top) * theirs.bottom <= i128(theirs.top) * mine.bottom
}

// There's one for each kind of ground.
fn Way.distances(self) -> [Int; 3] {
  claim every kind: Ground { result[Int(kind)] == @distance_on(kind, @ground.size) }

  var distances = [0; 3]
  for stretch, kind in @ground {
    distances[Int(kind)] += max(min(@from * stretch_count - stretch * @length, @length), 0)
  }

  distances
}

data Fraction { top: Int, bottom: Int }

fn Fraction.plus(self, top: Int, bottom: Int) -> Fraction {
  Fraction { top: @top * bottom + top * @bottom, bottom: @bottom * bottom }
}

fn time_over(distances: [Int; 3], caste: Caste, seed: Seed) -> Fraction {
  var time = Fraction { top: 0, bottom: 1 }
  for kind in Ground.all {
    time = time.plus(distances[Int(kind)], pace(caste, seed, kind))
  }

  time
}
