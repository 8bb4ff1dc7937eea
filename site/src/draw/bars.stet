// Where the page's controls and the jar lie over the picture, in CSS pixels. The style sheets put
// the controls there, and a test checks that the two agree. Their sizes here are rounded up, and
// take in their margins.
import shading { Vec2, vec2 }
import ./layout { layout_of, shape_of }

pub data Area { from: Vec2, to: Vec2 }

pub fn Area.overlaps(self, other: Area) -> Bool {
  shared_size = @to.min(other.to) - @from.max(other.from)
  shared_size.x > 0 and shared_size.y > 0
}

// ## The masthead

const slim_masthead: F32 = 50
const one_row_masthead: F32 = 68
const two_row_masthead: F32 = 100

pub fn masthead(window: Vec2) -> Area {
  height = if layout_of(window) == :sideways {
    slim_masthead
  } else if layout.may_wrap_masthead(window) {
    two_row_masthead
  } else {
    one_row_masthead
  }

  Area { from: Vec2.zero(), to: vec2(window.x, height) }
}

// ## The toolbar and the zoom buttons

// These are the heights of one or two rows of tools with the hint above, and of a sideways phone's
// row without it.
const one_row_toolbar: F32 = 108
const two_row_toolbar: F32 = 176
const hintless_toolbar: F32 = 58

const toolbar_width: F32 = 720

// This has any hint, but not the row of choices that some tools add.
pub fn toolbar(window: Vec2) -> Area {
  height = match layout_of(window) {
    :sideways => if layout.is_too_low_for_hint(window) { hintless_toolbar } else { one_row_toolbar }
    else => if layout.may_wrap_toolbar(window) { two_row_toolbar } else { one_row_toolbar }
  }

  left = (window.x - toolbar_width) / 2
  Area { from: vec2(left, window.y - height), to: vec2(left + toolbar_width, window.y) }
}

const zoom_buttons_size = vec2(120, 46)

pub fn zoom_buttons(window: Vec2) -> Area {
  raised: F32 = match layout_of(window) {
    // They stand right on the tools, at the end of the hint's row.
    :sideways => 56
    :short_upright => two_row_toolbar

    // They clear two rows of tools, a row of choices and a hint of three lines.
    :upright | :roomy => if layout.stacks_controls(window) { 256 } else { 0 }
  }

  to = window - vec2(0, raised)
  Area { from: to - zoom_buttons_size, to }
}

// ## The card

pub type Side = left | right

// A card keeps to the other side from what it's about, which is at `x`.
pub fn side_away_from(x: F32, middle: F32) -> Side {
  if x > middle { :left } else { :right }
}

const card_width: F32 = 340

// A card starts up to this far below the masthead.
const card_gap: F32 = 4

// On an upright phone, a card leaves at least this much for its nest above the toolbar.
const least_nest_room: F32 = 88

// The most that a card can cover. On an upright phone it has the whole width.
pub fn card(window: Vec2, side: Side) -> Area {
  left = if side == :left { 0 } else { window.x - card_width }
  right = left + card_width
  match layout_of(window) {
    :upright | :short_upright => {
      top = two_row_masthead + card_gap
      height = min(window.y * 0.35, window.y - (top + least_nest_room + two_row_toolbar))
      Area { from: vec2(0, two_row_masthead), to: vec2(window.x, top + height) }
    }
    :sideways => Area {
      from: vec2(left, slim_masthead),
      to: vec2(right, window.y - one_row_toolbar),
    }
    :roomy => {
      // It's as tall as fits between one row of each bar, and keeps that height when a second row
      // of the masthead pushes it down.
      usual_top = one_row_masthead + card_gap
      height = window.y - (usual_top + 2 * card_gap + one_row_toolbar)
      top = if layout.stacks_controls(window) { two_row_masthead } else { usual_top }
      Area { from: vec2(left, top), to: vec2(right, top + height) }
    }
  }
}

// ## The jar

// This is at full size, which a `scale` of 1.0 is.
pub const jar_radius: F32 = 66
const jar_margin: F32 = 16

pub data JarPlace { center: Vec2, scale: F32 }

pub fn JarPlace.radius(self) -> F32 { jar_radius * @scale }

// In a tall window it's smaller, so that it fits below the nests and their labels, and on a
// sideways phone so that it fits between the bars.
pub fn jar(window: Vec2) -> JarPlace {
  scale: F32 = if shape_of(window) == :tall or layout_of(window) == :sideways { 0.6 } else { 1 }
  raised: F32 = match layout_of(window) {
    :sideways => one_row_toolbar

    // The row of choices has the hint's place here, and the jar rests on its very edge.
    :short_upright => two_row_toolbar - 2

    // It's about level with the top of two rows of tools, a row of choices and the hint.
    :upright | :roomy => if layout.fits_jar_beside_toolbar(window) { jar_margin } else { 215 }
  }

  radius = jar_radius * scale
  JarPlace { center: vec2(radius + jar_margin, window.y - radius - raised), scale }
}
