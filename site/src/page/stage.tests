import test_tabs { BrowserTab, TestColor }
import ../looking { color_of, open_meadow, redraw, drag_tool }

with test_tabs

// The colors at 60 places in a patch of the Great Nest's sand, between two of its bands.
fn patch(tab: BrowserTab, center: Vec2) -> List<TestColor> {
  List.filled_by(60, k => color_of(tab, center + vec2(F32(k % 6) * 4 - 10, F32(k / 6) * 6 - 27)))
}

fn is_stony(color: TestColor) -> Bool {
  (color.r - color.g).abs() < 16 and (color.g - color.b).abs() < 36
}

test "gravel and straw show where they're spread, until they're swept away" {
  set_time_limit(8m)
  tab = open_meadow()
  (east, west) = (vec2(235, 0), vec2(-230, 0))
  (bare_east, bare_west) = (patch(tab, east), patch(tab, west))
  expect bare_east.count(is_stony) < 8

  drag_tool(tab, "Gravel", east - vec2(0, 80), east + vec2(0, 80))
  redraw(tab)
  expect patch(tab, east).count(is_stony) > 25 and patch(tab, west) == bare_west

  drag_tool(tab, "Straw", west - vec2(0, 80), west + vec2(0, 80))
  drag_tool(tab, "Sweep", east - vec2(0, 80), east + vec2(0, 80))
  redraw(tab)
  expect patch(tab, east) == bare_east
  expect patch(tab, west).count(color => color.b < 110 and color.r > color.b + 40) > 30
}
