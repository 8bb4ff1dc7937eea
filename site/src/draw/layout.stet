// Which layout a window gets, by its size in CSS pixels. The style sheets' media queries have to
// match the limits for phones and for `stacks_controls`. No other code repeats a limit.
import shading { Vec2 }

// ## Phones

// All but the first are phones. `upright` means narrow, even if the window is lower than it's wide.
// A short one has room for a row of choices or for the hint, but not for both.
pub type Layout = roomy | upright | short_upright | sideways

pub fn layout_of(window: Vec2) -> Layout {
  if window.x <= 540 {
    return if window.y <= 624 { :short_upright } else { :upright }
  }

  if window.y <= 480 { :sideways } else { :roomy }
}

pub fn is_phone(window: Vec2) -> Bool { layout_of(window) != :roomy }

// The lowest sideways phones need the hint's room to show all of the nests.
pub fn is_too_low_for_hint(window: Vec2) -> Bool {
  layout_of(window) == :sideways and window.y < 360
}

// ## Any window
//
// Nothing below means "phone". A tablet or a small window on a desktop can be any of these.

// This says where the nests leave room over: beside them if it's wide, and below them if it's tall.
pub type Shape = tall | square | wide

pub fn shape_of(window: Vec2) -> Shape {
  if window.x < window.y { :tall } else if window.x > window.y { :wide } else { :square }
}

// The figures go under the title, and the zoom buttons over the toolbar.
pub fn stacks_controls(window: Vec2) -> Bool { window.x <= 960 }

// These go by the width of some text, so each has a little to spare.
pub fn may_wrap_toolbar(window: Vec2) -> Bool { window.x < 600 }
pub fn may_wrap_masthead(window: Vec2) -> Bool { window.x < 1120 }
pub fn fits_jar_beside_toolbar(window: Vec2) -> Bool { window.x >= 1100 }
