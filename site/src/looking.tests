// Helpers for the tests that look at the picture.
import shading { Vec2, vec2 }
import test_tabs { BrowserTab, TestColor, css, open_blank_tab, wait }
import ./draw/camera { Camera }
import ./rules/pace { Caste }

// A window of this size shows a millimeter to each pixel of a sharp screen.
const window = vec2(880, 550)

// It asks for reduced motion, so that the meadow stands just as `opening_meadow` gives it.
pub fn open_meadow() -> BrowserTab {
  tab = open_blank_tab()
  tab.add_gpu()
  tab.resize(880, 550, pixel_ratio: 2.0)
  tab.set_reduced_motion(true)
  tab.visit("/")
  wait(50ms)
  tab
}

pub fn overview() -> Camera {
  var camera = Camera()
  camera.window = window
  camera
}

// The color that's drawn at a place in the meadow.
pub fn color_of(tab: BrowserTab, at: Vec2, camera: Camera = overview()) -> TestColor {
  pixel = camera.to_window(at)
  tab.color_at(css("canvas"), F64(pixel.x), F64(pixel.y))
}

pub fn is_sand(color: TestColor) -> Bool { color.r > color.g > color.b > 100 and color.r > 185 }
pub fn is_green(color: TestColor) -> Bool { color.g > color.r and color.g > color.b }
pub fn is_dark(color: TestColor) -> Bool { color.r + color.g + color.b < 150 }

// The caste whose color this leans toward, or none for sand and shadow.
pub fn tint_of(color: TestColor) -> Caste? {
  TestColor { r, g, b, .. } = color
  if b > r and g > r { return :giant }
  if b > g + 15 and b > r - 25 { return :large }
  if r > g + 60 and g - b < 20 { return :medium }
  if r > g + 40 and g > b + 45 { return :small }
  if g > r - 5 and g > b + 30 { :tiny } else { none }
}
