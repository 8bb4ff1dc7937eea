// Keeps a nest in sight beside its card. A phone's widest view can't be dragged, so there the view
// has to move by itself.
import shading { Camera2d, Vec2, clamp, vec2 }
import ../meadow/map
import ./bars { Area, Side }
import ./framing { Framing, home }
import ./layout { layout_of }

// An open card is `about` a place on the map, which is in the clearing of this `nest`.
pub data OpenCard { nest: Size, about: Vec2 }

// The side to leave for the card. `Camera.card_side` goes by the view, which is yet to be worked
// out from this, so this goes by the map.
fn OpenCard.side_on_map(self) -> Side { bars.side_away_from(@about.x, home.x) }

// The part of a phone's window that the card, the controls and the jar leave free.
pub fn room_beside(card: OpenCard, window: Vec2) -> Area {
  side = card.side_on_map()
  covered = bars.card(window, side)
  jar = bars.jar(window)
  jar_edge = jar.center.x + jar.radius()
  if layout_of(window) != :sideways {
    to = vec2(bars.zoom_buttons(window).from.x, bars.toolbar(window).from.y)
    return Area { from: vec2(jar_edge, covered.to.y), to }
  }

  (left, right) = if side == :left { (covered.to.x, window.x) } else { (jar_edge, covered.from.x) }
  Area { from: vec2(left, covered.from.y), to: vec2(right, covered.to.y) }
}

// The widest view, moved and shrunk just enough to have the card's nest and its plants in that
// room.
pub fn view_beside(card: OpenCard, window: Vec2) -> Camera2d {
  (clearing, widest, room) =
    (map.clearings[card.nest], Framing.of(window), room_beside(card, window))
  half_room = (room.to - room.from) / 2
  if min(half_room.x, half_room.y) <= 0 { return widest.bounds }

  // A clearing's lobes add up to a tenth, and its plants up to 40 mm.
  reach = clearing.radius * 1.1 + 40
  fitted = min(half_room.x, half_room.y) / reach
  scale = clamp(fitted, framing.smallest_scale(window), widest.scale)
  half = half_room.min(vec2(reach, reach) * scale)
  usual_place = widest.focus + (clearing.center - home) * scale
  place = usual_place.min(room.to - half).max(room.from + half)
  Camera2d { top_left: clearing.center - place / scale, size: window / scale }
}
