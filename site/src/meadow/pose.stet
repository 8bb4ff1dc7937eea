// Where an ant stands on the map, and which way it faces. All of it follows from the rules' state.
import math { pi }
import shading { Vec2, direction, saturate, smoothstep }
import ../rules/ant { turn_ticks }
import ../rules/trail { Trail }
import ./line { Line }
import ./map { Path, millimeters }

// `forward` has length 1.0, and `reach` is in millimeters. `gait` is the angle that the legs have
// reached in their cycle.
pub data Pose { at: Vec2, forward: Vec2, reach: F32, gait: F32 }

pub fn Pose.of(trail: Trail, path: Path, index: Size) -> Pose {
  worker = trail.ants[index]
  spot = path.spot_at(worker.at)
  reach = millimeters(worker.caste.reach)

  // An ant that has just taken or given a seed holds still for a moment, and then swings around.
  left_to_turn = smoothstep(0, turn_ticks * 0.7, F32(worker.rest)) * pi
  heading = if worker.load is none { spot.outward } else { -spot.outward }
  Pose {
    at: spot.at + spot.outward.perpendicular() * sidestep(trail, index),
    forward: heading.rotate(direction(left_to_turn)),
    reach,
    gait: millimeters(worker.at) / reach * 5 + left_to_turn * 3,
  }
}

pub fn Pose.jaws(self) -> Vec2 { @at + @forward * @reach }

// Its body, from its jaws to its tail, is what lies within `half_width` of its `spine`.
pub fn Pose.half_width(self) -> F32 { @reach * 0.28 }

pub fn Pose.spine(self) -> Line {
  half = @forward * (@reach - @half_width())
  Line { from: @at - half, to: @at + half }
}

// Ants that don't trade a seed walk around each other, starting from the moment that they touch.
// In a crowd an ant takes the average of the room that it needs, so that it stays on its trail.
fn sidestep(trail: Trail, index: Size) -> F32 {
  worker = trail.ants[index]
  var aside: F32 = 0, crowding: F32 = 0
  for other_index, other in trail.ants {
    if other_index == index { continue }
    gap = F32(worker.at - other.at) / F32(worker.caste.reach + other.caste.reach)
    closeness = saturate(1 - gap * gap).powi(2)
    room = closeness * millimeters(other.caste.reach) * 0.4
    aside += if index < other_index { room } else { -room }
    crowding += closeness
  }

  aside / max(crowding, 1)
}
