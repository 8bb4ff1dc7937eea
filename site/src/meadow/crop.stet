// What grows at the end of a trail.
import shading { random }
import ../rules/pace { Seed, ticks_per_second }

pub type Crop = only(Seed) | mixed

// This is long enough for a big ant to come for a seed that a small one can't lift.
const ticks_per_ripening = 5 * ticks_per_second

// What a mixed crop offers depends only on the trail and the time, so that a forecast can know it.
pub fn Crop.ripe_at(self, on: Size, tick: Int) -> Seed {
  match self {
    :only(seed) => seed
    :mixed => Seed.all[(random(tick / ticks_per_ripening * 1000 + on) * 4).to_int_clamped(0, 3)]
  }
}
