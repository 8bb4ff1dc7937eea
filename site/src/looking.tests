// Helpers for the tests that look at the picture.
import shading { Vec2, round, vec2 }
import test_tabs { BrowserTab, TestColor, css, open_blank_tab, wait }
import extra/gestures
import ./draw/bars { Area }
import ./draw/camera { Camera }
import ./rules/pace { Caste, Seed }
import ./meadow/map { Spot }

// A window of this size shows two millimeters to a pixel.
const window = vec2(880, 550)

// It asks for reduced motion, so that the meadow stands just as `opening_meadow` gives it.
pub fn open_meadow(pixel_ratio: F64 = 1.0, has_touch: Bool = false) -> BrowserTab {
  tab = open_blank_tab()
  tab.add_gpu()
  if has_touch { tab.add_touch_screen() }
  tab.resize(880, 550, pixel_ratio: pixel_ratio)
  tab.set_reduced_motion(true)
  tab.visit("/")
  redraw(tab)
  tab
}

// The same on a touch screen. It's for tests of the controls, so nothing is drawn.
pub fn open_phone(width: Int, height: Int) -> BrowserTab {
  tab = open_blank_tab()
  tab.add_gpu()
  tab.add_touch_screen()
  tab.resize(width, height)
  tab.set_reduced_motion(true)
  tab.set_gpu_drawing(false)
  tab.visit("/")
  wait(34ms)
  tab
}

pub fn overview(size: Vec2 = window) -> Camera {
  var camera = Camera()
  camera.window = size
  camera
}

pub fn areas_of(tab: BrowserTab, selector: Literal) -> List<Area> {
  tab.bounding_boxes(css(selector)).map(box => Area {
    from: vec2(F32(box.x), F32(box.y)),
    to: vec2(F32(box.x + box.width), F32(box.y + box.height)),
  })
}

// Drags a place to the middle of the window and zooms in, and returns the view that should give.
pub fn zoom_in(tab: BrowserTab, at: Vec2) -> Camera {
  var camera = overview()
  (from, middle) = (camera.to_window(at).map(round).to_f64(), (window / 2).to_f64())
  tab.point_at(css("canvas"), from.x, from.y)
  tab.pointer_down()
  tab.point_at(css("canvas"), middle.x, middle.y)
  tab.pointer_up()
  tab.click("Zoom in")
  tab.click("Zoom in")
  redraw(tab)

  (x, y) = (middle.x, middle.y)
  camera.follow(gestures.Motion { x, y, dx: x - from.x, dy: y - from.y })
  camera.follow(gestures.Motion { x, y, scale: 4.0 })
  camera
}

// Drags a tool from one place in the meadow to another. Call `redraw` before looking.
pub fn drag_tool(tab: BrowserTab, tool: Str, from: Vec2, to: Vec2, camera: Camera = overview()) {
  tab.click(tool)
  (start, end) = (camera.to_window(from).to_f64(), camera.to_window(to).to_f64())
  tab.point_at(css("canvas"), start.x, start.y)
  tab.pointer_down()
  tab.point_at(css("canvas"), end.x, end.y)
  tab.pointer_up()
  wait(34ms)
}

// Drawing in software is slow, so the tests only draw the frames that they look at.
pub fn redraw(tab: BrowserTab) {
  tab.set_gpu_drawing(true)
  wait(17ms)
  tab.set_gpu_drawing(false)
}

pub fn is_shown(at: Vec2, camera: Camera) -> Bool {
  (camera.to_window(at) / window - vec2(0.5, 0.5)).max_abs_component() < 0.49
}

// The color that's drawn at a place in the meadow.
pub fn color_of(tab: BrowserTab, at: Vec2, camera: Camera = overview()) -> TestColor {
  pixel = camera.to_window(at)
  tab.color_at(css("canvas"), F64(pixel.x), F64(pixel.y))
}

pub fn is_sand(color: TestColor) -> Bool { color.r > color.g > color.b > 100 and color.r > 185 }
pub fn is_millet(color: TestColor) -> Bool { color.g > color.b + 80 and color.r < color.g + 45 }
pub fn is_green(color: TestColor) -> Bool { color.g > color.r and color.g > color.b }
pub fn is_dark(color: TestColor) -> Bool { color.r + color.g + color.b < 150 }

// The caste whose color this leans toward, or none for sand and shadow.
pub fn tint_of(color: TestColor) -> Caste? {
  TestColor { r, g, b, .. } = color
  if b > r and g > r { return :giant }
  if b > g + 15 and b > r - 25 { return :large }
  if r > g + 60 and g - b < 20 { return :medium }
  if r > g + 40 and g > b + 45 { return :small }
  if g > r - 5 and g > b + 30 { :tiny } else { none }
}

// Whether the color of a crop's petals or ears shows just beyond the end of a trail.
pub fn has_plant(tab: BrowserTab, end: Spot, crop: Seed) -> Bool {
  [F32(17), 21, 32].any(beyond => {
    TestColor { r, g, b, .. } = color_of(tab, end.at + end.outward * beyond)
    match crop {
      :poppy => r > 2 * g and r > 150
      :millet => g > b + 60 and r < g + 25 and r > 140
      :wheat => r > g + 25 and g > b + 35 and r < 2 * g
      :sunflower => r > 190 and g > 130 and b < 70
    }
  })
}
