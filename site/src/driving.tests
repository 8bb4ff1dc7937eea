// Helpers that open the page, use its controls and read its panels.
import shading { Vec2, round, vec2 }
import test_tabs { BrowserTab, becomes_true, css, open_blank_tab, wait }
import extra/gestures
import ./draw/bars { Area }
import ./draw/camera { Camera }
import ./meadow/map
import ./rules/colony { Ledger }

// ## Frames

const one_frame = 17ms

// What the viewer does waits for the next frame, and two are enough for it to show.
pub fn catch_up() { wait(one_frame * 2) }

// Drawing in software is slow, so the tests only draw the frames that they look at.
pub fn redraw(tab: BrowserTab) {
  tab.set_gpu_drawing(true)
  wait(one_frame)
  tab.set_gpu_drawing(false)
}

// ## Windows

// A window of this size shows two millimeters to a pixel.
pub const usual_window = vec2(880, 550)

// It asks for reduced motion, so that the meadow stands just as `opening_meadow` gives it.
fn paused_tab(width: Int, height: Int, pixel_ratio: F64, has_touch: Bool) -> BrowserTab {
  tab = open_blank_tab()
  tab.add_gpu()
  if has_touch { tab.add_touch_screen() }
  tab.resize(width, height, pixel_ratio: pixel_ratio)
  tab.set_reduced_motion(true)
  tab
}

// Opens the page in the usual window, and draws it.
pub fn open_meadow(pixel_ratio: F64 = 1.0, has_touch: Bool = false) -> BrowserTab {
  tab = paused_tab(880, 550, pixel_ratio, has_touch)
  tab.visit("/")
  redraw(tab)
  tab
}

// This is for tests of the controls, so nothing is drawn.
pub fn open_undrawn(width: Int, height: Int, has_touch: Bool = false) -> BrowserTab {
  tab = paused_tab(width, height, 1.0, has_touch)
  tab.set_gpu_drawing(false)
  tab.visit("/")
  catch_up()
  tab
}

pub fn open_phone(width: Int, height: Int) -> BrowserTab {
  open_undrawn(width, height, has_touch: true)
}

pub fn resize(tab: BrowserTab, width: Int, height: Int, pixel_ratio: F64 = 1.0) -> ignorable Vec2 {
  tab.resize(width, height, pixel_ratio: pixel_ratio)
  catch_up()
  vec2(F32(width), F32(height))
}

// The view that the page opens with.
pub fn overview(size: Vec2 = usual_window) -> Camera {
  var camera = Camera()
  camera.window = size
  camera
}

// ## The pointer

// Both places are in the window.
pub fn drag_mouse(tab: BrowserTab, from: Vec2, to: Vec2) {
  tab.point_at(css("canvas"), F64(from.x), F64(from.y))
  tab.pointer_down()
  tab.point_at(css("canvas"), F64(to.x), F64(to.y))
  tab.pointer_up()
}

// Drags a tool from one place in the meadow to another. Call `redraw` before looking.
pub fn drag_tool(tab: BrowserTab, tool: Str, from: Vec2, to: Vec2, camera: Camera = overview()) {
  tab.click(tool)
  drag_mouse(tab, camera.to_window(from), camera.to_window(to))
  catch_up()
}

pub fn click_tool(tab: BrowserTab, tool: Str, at: Vec2, camera: Camera = overview()) {
  drag_tool(tab, tool, at, at, camera: camera)
}

// Drags a place to the middle of the window and zooms in, and returns the view that should give.
pub fn zoom_in(tab: BrowserTab, at: Vec2) -> Camera {
  var camera = overview()
  (from, middle) = (camera.to_window(at).map(round), usual_window / 2)
  drag_mouse(tab, from, middle)
  tab.click("Zoom in")
  tab.click("Zoom in")
  redraw(tab)

  (x, y) = (F64(middle.x), F64(middle.y))
  camera.follow(gestures.Motion { x, y, dx: x - F64(from.x), dy: y - F64(from.y) })
  camera.follow(gestures.Motion { x, y, scale: 4.0 })
  camera
}

// ## The panels

// A target for a step such as `click`.
pub fn label_of(nest: Size) -> Text { css(".nest-label", showing: map.clearings[nest].name) }

pub fn areas_of(tab: BrowserTab, selector: Literal) -> List<Area> {
  tab.bounding_boxes(css(selector)).map(box => Area {
    from: vec2(F32(box.x), F32(box.y)),
    to: vec2(F32(box.x + box.width), F32(box.y + box.height)),
  })
}

// The number that each match's text starts with, such as 1050 for "1,050" or 113 for "113 of 250".
pub fn numbers_in(tab: BrowserTab, selector: Literal) -> List<Int> {
  tab.texts(css(selector))
    .map(text => text.cut(' ').0.replace(",", "").to_int() else panic("not a number"))
}

// What the bar at the top says.
pub data Figures { ledger: Ledger, settled: Int }

pub fn figures(tab: BrowserTab) -> Figures {
  [harvested, carried, on_ground, delivered, settled] =
    numbers_in(tab, "header dd") else panic("five figures")
  Figures { ledger: Ledger { harvested, carried, on_ground, delivered }, settled }
}

pub fn wait_for_comparison(tab: BrowserTab) {
  expect becomes_true(5s, () => tab.count(css(".tile")) == 3)
}
