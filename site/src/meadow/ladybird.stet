// A ladybird, which blunders across the clearings from one patch of grass to another. Carriers drop
// their seeds when it comes close, so there's always a relay somewhere that's mending.
import random
import shading { Vec2, clamp, direction, sin, vec2 }
import ../rules/pace { ticks_per_second }
import ./brush { Brush }
import ./map

pub const radius: F32 = 17
const millimeters_per_tick: F32 = 0.42
const rest_ticks = 15 * ticks_per_second

// `walked` is the distance that it has come, which times its legs and its weaving.
pub type Ladybird {
  pub readonly at: Vec2 = vec2(-250, -400),
  pub readonly forward: Vec2 = vec2(0.6, 0.8),
  pub readonly walked: F32 = 0,
  goal: Vec2 = vec2(330, -330),
  rest: Size = 0,
}

pub fn Ladybird.new() -> Ladybird { Ladybird {} }

pub fn Ladybird.step(edit self, edit dice: random.Rng) {
  if @rest > 0 {
    @rest -= 1
    return
  }

  toward_goal = (@goal - @at).normalize_or_zero().rotate(direction(sin(@walked * 0.012) * 0.9))
  turn = clamp(@forward.cross(toward_goal), -0.5, 0.5) * 0.03
  @forward = @forward.rotate(direction(turn)).normalize_or_zero()
  @at += @forward * millimeters_per_tick
  @walked += millimeters_per_tick
  if (@goal - @at).length() < 40 { (@goal, @rest) = (place_in_grass(edit dice), rest_ticks) }
}

// The goal is far enough from the sand that the ladybird rests clear of the trails.
fn place_in_grass(edit dice: random.Rng) -> Vec2 {
  loop {
    (x, y) = dice.float32_pair()
    at = vec2(x - 0.5, y - 0.5) * vec2(1600, 900)
    if map.depth_in_any_clearing(at) < -70 { return at }
  }
}

pub fn Ladybird.alarm(self) -> Brush { Brush.dab(@at, radius + 9) }
