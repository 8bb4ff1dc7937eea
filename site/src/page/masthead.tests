import shading { vec2 }
import test_tabs { css, open_tab }
import ../driving { catch_up, drag_tool, figures, label_of, open_meadow, open_undrawn }
import ../meadow/samples { great_nest, verdicts }

with test_tabs

test "the figures are the colony's own, and plucking moves seeds from carried to the ground" {
  set_time_limit(8m)
  (tab, meadow) = (open_meadow(), player.opening_meadow())
  ledger = meadow.colony.ledger()
  settled = verdicts(meadow).count(verdict => verdict == :settled)
  expect tab.texts(css("h1")) == ["Pass the Seed Along"]
  expect tab.texts(css("header dt"))
    == ["harvested", "carried", "on the ground", "delivered", "relays settled"]
  expect tab.texts(css("header dd")) == [
    ledger.harvested.with_commas(),
    "{ledger.carried}",
    "0",
    ledger.delivered.with_commas(),
    "{settled} of 250",
  ]

  drag_tool(tab, "Pluck", vec2(200, -200), vec2(200, 200))
  after = figures(tab).ledger
  expect after.on_ground > 10 and after.carried == ledger.carried - after.on_ground
}

test "the page opens on the same figures each time, and reversing and stamping only drop seeds" {
  set_time_limit(8m)
  tab = open_undrawn(1280, 720)
  expect tab.texts(css("header dd")) == ["4,562", "643", "0", "3,919", "113 of 250"]
  expect tab.texts(css(".nest-label b")) == ["1,050", "895", "537", "766", "671"]

  tab.click(label_of(great_nest))
  catch_up()
  tab.click("Reverse order")
  catch_up()
  expect tab.texts(css("header dd")) == ["4,562", "410", "233", "3,919", "105 of 250"]

  tab.click("Stamp")
  catch_up()
  expect tab.texts(css("header dd")) == ["4,562", "0", "643", "3,919", "0 of 250"]
}

test "the guide explains the colors, reversing and the habits, and lists the keys" {
  tab = open_tab("/")
  tab.click("How it works")
  expect tab.texts(css("dialog li")) == ["tiny", "small", "medium", "large", "giant"]
  expect tab.has_text(css("dialog"), "can lift the seed and carry it at least as fast")
  expect tab.has_text(css("dialog"), "choose Reverse order")
  expect tab.has_text(css("dialog"), "On a nest's card, the same button")
  expect tab.texts(css("dialog b")) == ["Helpers", "Loner", "Planner"]
  tab.click(css("summary"))
  expect tab.has_text(css("dl.shortcuts"), "Teach")
  expect tab.has_text(css("dl.shortcuts"), "Stamp")
  tab.click("Back to the meadow")
  expect tab.count(css("dialog")) == 0
}

test "on a phone, the guide opens at its top" {
  tab = open_tab("/")
  tab.resize(390, 600)
  tab.click("How it works")
  expect tab.bounding_box(css("dialog h2")).y > 0.0
}
