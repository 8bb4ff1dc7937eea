import test_tabs { BrowserTab, css, open_tab, wait }
import ../looking { open_meadow }

with test_tabs

fn figure(tab: BrowserTab, index: Int) -> Int {
  tab.texts(css("header dd"))[index].replace(",", "").to_int() else panic("not a number")
}

fn delivered_in_two_seconds(tab: BrowserTab) -> Int {
  wait(300ms)
  before = figure(tab, 3)
  wait(2s)
  figure(tab, 3) - before
}

fn usually_in_two_seconds() -> Int {
  var meadow = player.opening_meadow()
  before = meadow.colony.ledger().delivered
  meadow.run_for(10)
  (meadow.colony.ledger().delivered - before) / 5
}

test "time stands still, runs and hurries, and a stamp makes every ant drop its seed" {
  set_time_limit(8m)
  tab = open_meadow()
  tab.set_frame_rate(10)
  expect delivered_in_two_seconds(tab) == 0

  // The figures are up to 200 ms old, so two readings can be a tenth more or less than 2 s apart.
  usual = usually_in_two_seconds()
  tab.click("Pause")
  expect usual * 85 < delivered_in_two_seconds(tab) * 100 < usual * 115
  tab.click("Hurry")
  expect usual * 85 < delivered_in_two_seconds(tab) * 20 < usual * 115

  tab.press("p")
  wait(300ms)
  (carried, on_ground) = (figure(tab, 1), figure(tab, 2))
  tab.click("Stamp")
  wait(100ms)
  expect figure(tab, 1) == 0 and figure(tab, 2) == carried + on_ground
}

test "each tool has a key and a hint" {
  tab = open_tab("/")
  for index, tool in Tool.all {
    tab.press("{index + 1}")
    expect tab.texts(css("[aria-label=Tools] [aria-pressed=true]")) == [tool.label]
    expect tab.has_text(css(".hint"), tool.hint)
  }
}
