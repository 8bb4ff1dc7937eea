// Finds a place for each nest's label. The rings can be anywhere on the sand, so it goes on the
// grass beside it.
import math { tau }
import shading { Vec2, direction, vec2 }
import ../draw/bars { Area }
import ../draw/camera { Camera }
import ../meadow/map { Clearing }

// In CSS pixels.
pub const label_size = vec2(88, 32)
const gap: F32 = 7

const bearings = 72

// There's a place in the window for each nest, or none if it's out of sight.
pub fn label_places(camera: Camera) -> List<Area?> {
  window = camera.window
  var controls: List<Area> = [
    bars.masthead(window),
    bars.toolbar(window),
    bars.zoom_buttons(window),
  ]
  if camera.card_area() is some(card) { controls.push(card) }
  var places = List<Area?>()
  for clearing in map.clearings {
    others = places.filter_map(place => place)
    free = candidates(clearing, camera)
      .filter(area => is_in_window(area, window) and not others.any(other => other.overlaps(area)))
    clear = free.first_where(
      area => not controls.any(bar => bar.overlaps(area)) and hides_no_ring(area, camera)
    )
    places.push(
      if clear is none { free.first_where(area => hides_no_ring(area, camera)) } else { clear }
    )
  }

  places
}

// These go around the clearing's edge, from the side that's away from its neighbors. The last is on
// the nest itself, which has room close up.
fn candidates(clearing: Clearing, camera: Camera) -> List<Area> {
  first: F32 = if clearing.center.y > 0 { tau / 4 } else { -tau / 4 }
  around = List.filled_by(bearings, k => {
    turn = F32((k + 1) / 2) * tau / bearings
    angle = if k % 2 == 0 { first + turn } else { first - turn }
    outward = direction(angle)
    edge = camera.to_window(clearing.center + outward * clearing.edge(angle))
    area_around(edge + outward * gap + outward / outward.max_abs_component() * label_size / 2)
  })

  around + [area_around(camera.to_window(clearing.center))]
}

fn area_around(middle: Vec2) -> Area {
  Area { from: middle - label_size / 2, to: middle + label_size / 2 }
}

fn is_in_window(area: Area, window: Vec2) -> Bool {
  area.from.x >= 0 and area.from.y >= 0 and area.to.x <= window.x and area.to.y <= window.y
}

// It tries places all over the label, with a pixel or two to spare for what lies between them.
fn hides_no_ring(area: Area, camera: Camera) -> Bool {
  spare = 2 / camera.scale()
  for column in 0..=8 {
    for row in 0..=2 {
      at = camera.to_meadow(area.from + label_size * vec2(F32(column) / 8, F32(row) / 2))
      if map.clearings.any(clearing => is_among_trails(at, clearing, spare)) { return false }
    }
  }

  true
}

fn is_among_trails(at: Vec2, clearing: Clearing, spare: F32) -> Bool {
  (at - clearing.center).length() > clearing.nest_radius() and clearing.depth_of(at) > -spare
}
