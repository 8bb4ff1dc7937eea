// Where everything is. Places are in millimeters from the middle of the meadow, with y running
// down.
import math { tau }
import shading { Vec2, direction, mix, noise, sin, vec2 }
import ../rules/pace { Caste, Seed }
import ../rules/trail { Stretch, stretch_count }
import ./line { Line }

pub const meadow_size = vec2(2400, 1500)

// The bare ground around one nest. Its trails run from the nest to the plants along its edge, and
// each of them starts with the same `crew` and `crop`.
pub data Clearing {
  name: Text,
  center: Vec2,
  radius: F32,
  trail_count: Size,
  crew: List<Caste>,
  crop: Seed,
}

pub const clearings: List<Clearing> = [
  Clearing {
    name: "Great Nest",
    center: vec2(0, 0),
    radius: 350,
    trail_count: 84,
    crew: [:tiny, :small, :medium, :large, :giant],
    crop: :millet,
  },
  Clearing {
    name: "Poppy Nest",
    center: vec2(-605, -185),
    radius: 205,
    trail_count: 46,
    crew: [:tiny, :small, :medium, :giant],
    crop: :poppy,
  },
  Clearing {
    name: "Sunflower Nest",
    center: vec2(-545, 285),
    radius: 180,
    trail_count: 38,
    crew: [:medium, :large, :giant],
    crop: :sunflower,
  },
  Clearing {
    name: "Wheat Nest",
    center: vec2(600, 220),
    radius: 215,
    trail_count: 46,
    crew: [:small, :medium, :large, :giant],
    crop: :wheat,
  },
  // These workers are all alike, so there's no useful order for them to find.
  Clearing {
    name: "Nest of Equals",
    center: vec2(555, -240),
    radius: 165,
    trail_count: 36,
    crew: [:medium, :medium, :medium],
    crop: :poppy,
  },
]

pub fn Clearing.nest_radius(self) -> F32 { @radius * 0.16 }

// The radius doubles as a random seed, so that each clearing has its own lobes.
pub fn Clearing.edge(self, angle: F32) -> F32 {
  lobes = sin(angle * 2 + @radius) * 0.035
    + sin(angle * 3 + @radius * 2) * 0.035
    + sin(angle * 5 + @radius * 3) * 0.02
  @radius * (1 + lobes)
}

// How far a place is inside the clearing's edge. It's negative outside.
pub fn Clearing.depth_of(self, at: Vec2) -> F32 {
  offset = at - @center
  @edge(offset.y.atan2(offset.x)) - offset.length()
}

pub fn depth_in_any_clearing(at: Vec2) -> F32 {
  var deepest: F32 = -1000
  for clearing in clearings { deepest = max(deepest, clearing.depth_of(at)) }
  deepest
}

// `lane` counts trails around the nest, and `out` runs from 0.0 at the nest to 1.0 at the edge.
// Neighbors bend together, so that they never cross.
fn Clearing.place(self, lane: F32, out: F32) -> Vec2 {
  start = lane / F32(@trail_count) * tau
  bend = (noise(direction(start) * (0.8 + out * 1.7) + @center) - 0.5) * 0.3 * out
  angle = start + bend + out * 0.22 * sin(@radius)
  @center + direction(angle) * mix(@nest_radius(), @edge(angle), out)
}

// Each trail also wanders a little within its own lane.
fn Clearing.meander(self, lane: F32, out: F32, aside: F32 = 0) -> Vec2 {
  @place(lane + aside + sin(out * @radius * 0.05 + lane * lane) * 0.12, out)
}

fn Clearing.spot(self, lane: F32, out: F32) -> Spot {
  at = @meander(lane, out)
  outward = (@meander(lane, out + 0.01) - @meander(lane, out - 0.01)).normalize_or_zero()
  Spot { at, outward, across: @meander(lane, out, aside: 0.5) - at }
}

// A place on a trail. `outward` has length 1.0, and `across` reaches halfway to the next trail.
pub data Spot { at: Vec2, outward: Vec2, across: Vec2 }

// The course of one trail, with a spot at each end of each stretch. `nest` is its clearing's index.
pub type Path { pub readonly nest: Size, pub readonly spots: List<Spot>, pub readonly length: F32 }

// A trail is measured first, so that its spots can be evenly spaced however it bends.
fn Path.new(nest: Size, lane: F32) -> Path {
  clearing = clearings[nest]
  step: F32 = 1.0 / stretch_count
  var distances: List<F32> = [0]
  for index in 0..stretch_count {
    out = F32(index) * step
    piece = clearing.meander(lane, out + step) - clearing.meander(lane, out)
    distances.push(distances[index] + piece.length())
  }

  length = distances[stretch_count]
  spots = List.filled_by(stretch_count + 1, index => {
    wanted = length * F32(index) * step
    before = min(distances.partition_point(distance => distance <= wanted), stretch_count) - 1
    part = (wanted - distances[before]) / (distances[before + 1] - distances[before])
    clearing.spot(lane, (F32(before) + part) * step)
  })

  Path { nest, spots, length }
}

pub fn all_paths() -> List<Path> {
  var paths = List<Path>()
  for nest, clearing in clearings {
    for lane in 0..clearing.trail_count { paths.push(Path(nest, F32(lane))) }
  }

  paths
}

// The rules measure along a trail in whole micrometers.
pub fn micrometers(distance: F32) -> Int { (distance * 1000).to_int_clamped() }
pub fn millimeters(distance: Int) -> F32 { F32(distance) / 1000 }

pub fn Path.spot_at(self, from_nest: Int) -> Spot {
  stretches = millimeters(from_nest) / @length * stretch_count
  index = stretches.to_int_clamped(0, stretch_count - 1)
  (inner, outer, part) = (@spots[index], @spots[index + 1], stretches - F32(index))
  Spot {
    at: inner.at.mix(outer.at, part),
    outward: inner.outward.mix(outer.outward, part).normalize_or_zero(),
    across: inner.across.mix(outer.across, part),
  }
}

pub fn Path.line_of(self, stretch: Stretch) -> Line {
  Line { from: @spots[stretch].at, to: @spots[stretch + 1].at }
}

// How far from the nest a place is that's some share of the way along a stretch.
pub fn Path.place_in(self, stretch: Int, share: F32) -> Int {
  micrometers(@length * (F32(stretch) + share) / stretch_count)
}

pub fn Path.middle_of(self, stretch: Int) -> Int { @place_in(stretch, 0.5) }

pub fn Path.plant(self) -> Spot { @spots[stretch_count] }
