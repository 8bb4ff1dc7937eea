import shading { vec2 }
import test_tabs { css }
import ../looking { drag_tool, open_meadow }

with test_tabs

test "the figures are the colony's own, and plucking moves seeds from carried to the ground" {
  set_time_limit(8m)
  (tab, meadow) = (open_meadow(), player.opening_meadow())
  ledger = meadow.colony.ledger()
  settled = List.filled_by(250, on => meadow.verdict(on)).count(verdict => verdict == :settled)
  expect tab.texts(css("h1")) == ["Pass the Seed Along"]
  expect tab.texts(css("header dt"))
    == ["harvested", "carried", "on the ground", "delivered", "relays settled"]
  expect tab.texts(css("header dd")) == [
    ledger.harvested.with_commas(),
    "{ledger.carried}",
    "0",
    ledger.delivered.with_commas(),
    "{settled} of 250",
  ]

  drag_tool(tab, "Pluck", vec2(200, -200), vec2(200, 200))
  figures = tab.texts(css("header dd"))
  dropped = figures[2].to_int() else 0
  expect dropped > 10 and figures[1] == "{ledger.carried - dropped}"
}
