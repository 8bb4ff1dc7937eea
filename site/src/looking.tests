// Helpers for the tests that look at the picture.
import shading { Vec2, direction, vec2 }
import test_tabs { BrowserTab, TestColor, css }
import ./draw/camera { Camera }
import ./driving { overview }
import ./meadow/map { Clearing, Spot }
import ./rules/pace { Caste, Seed }

pub fn is_shown(at: Vec2, camera: Camera) -> Bool {
  (camera.to_window(at) / camera.window - vec2(0.5, 0.5)).max_abs_component() < 0.49
}

// The color that's drawn at a place in the meadow.
pub fn color_of(tab: BrowserTab, at: Vec2, camera: Camera = overview()) -> TestColor {
  pixel = camera.to_window(at)
  tab.color_at(css("canvas"), F64(pixel.x), F64(pixel.y))
}

// The colors at twelve places in a circle among a clearing's trails.
pub fn colors_around(
  tab: BrowserTab,
  clearing: Clearing,
  camera: Camera = overview(),
) -> List<TestColor> {
  List.filled_by(
    12,
    k => color_of(tab, clearing.center + direction(F32(k)) * (clearing.radius * 0.6), camera),
  )
}

pub fn is_sand(color: TestColor) -> Bool { color.r > color.g > color.b > 100 and color.r > 185 }
pub fn is_millet(color: TestColor) -> Bool { color.g > color.b + 80 and color.r < color.g + 45 }
pub fn is_green(color: TestColor) -> Bool { color.g > color.r and color.g > color.b }
pub fn is_dark(color: TestColor) -> Bool { color.r + color.g + color.b < 150 }

// The caste whose color this leans toward, or none for sand and shadow.
pub fn tint_of(color: TestColor) -> Caste? {
  TestColor { r, g, b, .. } = color
  if b > r and g > r { return :giant }
  if b > g + 15 and b > r - 25 { return :large }
  if r > g + 60 and g - b < 20 { return :medium }
  if r > g + 40 and g > b + 45 { return :small }
  if g > r - 5 and g > b + 30 { :tiny } else { none }
}

// Whether the color of a crop's petals or ears shows just beyond the end of a trail.
pub fn has_plant(tab: BrowserTab, end: Spot, crop: Seed) -> Bool {
  [F32(17), 21, 32].any(beyond => {
    TestColor { r, g, b, .. } = color_of(tab, end.at + end.outward * beyond)
    match crop {
      :poppy => r > 2 * g and r > 150
      :millet => g > b + 60 and r < g + 25 and r > 140
      :wheat => r > g + 25 and g > b + 35 and r < 2 * g
      :sunflower => r > 190 and g > 130 and b < 70
    }
  })
}
