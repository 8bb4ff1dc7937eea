// What the tests of phones share: their windows, their controls and the shape of a nest.
import shading { Vec2, direction, vec2 }
import test_tabs { BrowserTab }
import ../draw/bars { Area }
import ../draw/camera { Camera }
import ../draw/dodging { OpenCard }
import ../driving { areas_of }
import ../looking { color_of, colors_around, is_dark }
import ../meadow/map

// ## Windows and cards to generate

// These run from the smallest phones that README.md gives, to the longest.
pub data Upright { width: UprightWidth, height: UprightHeight }
pub data Sideways { width: SidewaysWidth, height: SidewaysHeight }

const longest_phone = 1000

pub type UprightWidth = Int where 320 <= it <= 540
pub type UprightHeight = Int where 550 <= it <= longest_phone
pub type SidewaysWidth = Int where 568 <= it <= longest_phone
pub type SidewaysHeight = Int where 320 <= it <= 480

pub fn Upright.window(self) -> Vec2 { vec2(F32(@width), F32(@height)) }
pub fn Sideways.window(self) -> Vec2 { vec2(F32(@width), F32(@height)) }

pub type Nest = Int where 0 <= it < 5

// The card of a nest, or of one of its trails, to the left or the right of it.
pub data Choice { nest: Nest, across: i8 = 0 }

pub fn Choice.card(self) -> OpenCard {
  clearing = map.clearings[@nest]
  OpenCard { nest: @nest, about: clearing.center + vec2(F32(@across) / 200 * clearing.radius, 0) }
}

// ## Controls

// Every control, where the browser has put it.
pub fn controls_of(tab: BrowserTab) -> List<Area> {
  areas_of(tab, "h1, header .panel, aside, .zoom button, footer > *")
}

// Every control but the card, where the camera takes it to be.
pub fn bars_in(window: Vec2) -> List<Area> {
  [bars.masthead(window), bars.toolbar(window), bars.zoom_buttons(window)]
}

pub fn is_within(inner: Area, outer: Area) -> Bool {
  inner.from.min(outer.from) == outer.from and inner.to.max(outer.to) == outer.to
}

pub fn is_on_screen(area: Area, window: Vec2) -> Bool {
  is_within(area, Area { from: Vec2.zero(), to: window })
}

pub fn is_clear_of(area: Area, covers: [Area]) -> Bool {
  not covers.any(cover => cover.overlaps(area))
}

// ## Nests

// Dots in the window, all around the plants that stand along a clearing's edge.
pub fn outline_of(nest: Size, camera: Camera) -> List<Area> {
  clearing = map.clearings[nest]
  List.filled_by(63, k => {
    angle = F32(k) / 10
    at = camera.to_window(clearing.center + direction(angle) * (clearing.edge(angle) + 35))
    Area { from: at, to: at + vec2(0.01, 0.01) }
  })
}

// A square in the window that holds a clearing's sand, with `spare` millimeters more on each side.
pub fn square_around(nest: Size, camera: Camera, spare: F32 = 0) -> Area {
  clearing = map.clearings[nest]
  half = vec2(1, 1) * (clearing.radius * 1.1 + spare)
  Area {
    from: camera.to_window(clearing.center - half),
    to: camera.to_window(clearing.center + half),
  }
}

// Whether a nest's hole and its sand are drawn where the camera has them.
pub fn is_drawn(tab: BrowserTab, nest: Size, camera: Camera) -> Bool {
  clearing = map.clearings[nest]
  is_dark(color_of(tab, clearing.center, camera))
    and colors_around(tab, clearing, camera).count(color => color.r > 150) >= 8
}
