import test_tabs { css, open_tab, wait }
import ../pages { flavors_on, ledger_lines, open_week, pin, small_week, totals, two_day_week }

with test_tabs

test "the slider shows the days and the charges as they stood after a round" {
  tab = open_week(small_week())
  tab.type("Round", "2")
  expect flavors_on(tab, "monday") == ["Vanilla", "Pistachio"]
  expect ledger_lines(tab) == ["Ann 50 20 70", "Bo 40 20 60", "Cy 0 0 0"]
  tab.type("Round", "4")
  expect tab.has_text(css(".replay p"), "Bo has used least, 40 minutes, and gets Cassis.")
  tab.click("Skip to the end")
  expect tab.count(css(".scoop")) == 5 and tab.value("Round") == "5"
}

test "before the first round, only the pins are drawn and charged" {
  tab = open_week(two_day_week())
  pin(tab, "Pistachio", "Tuesday")
  tab.type("Round", "0")
  expect tab.texts(css(".scoop strong")) == ["Pistachio"] and totals(tab) == ["0", "90"]
  expect tab.texts(css(".replay p")) == ["Before round 1, only pinned batches have a place."]
}

test "the rounds play, pause and go on to the finished plan" {
  tab = open_week(small_week())
  tab.click("Watch the rounds")
  expect tab.count(css(".scoop")) == 0
  wait(3s)
  tab.click("Pause")
  wait(10s)
  expect tab.count(css(".scoop")) == 2
  tab.click("Watch the rounds")
  wait(6s)
  expect tab.count(css(".scoop")) == 5 and tab.has_text(css(".replay p"), "in 5 rounds")
}

test "a change during a replay ends it, and shows the whole new plan" {
  tab = open_week(small_week())
  tab.click("Watch the rounds")
  pin(tab, "Chocolate", "Monday")
  wait(2s)
  expect tab.count(css(".scoop")) == 4 and tab.is_visible("Watch the rounds")
}

test "wherever the slider is left, even at its end, there's a round to watch" {
  tab = open_week(small_week())
  for round in 0..=5 {
    tab.type("Round", "{round}")
    tab.click("Watch the rounds")
    before = tab.count(css(".scoop"))
    wait(2s)
    expect tab.count(css(".scoop")) == before + 1
    tab.type("Round", "0")
  }
}

test "the keyboard can find who paid for a wash in an earlier round" {
  tab = open_week(small_week())
  tab.type("Round", "2")
  tab.focus(pages.scoop("Pistachio"))
  tab.press("tab")
  wait(1s)
  expect tab.texts(css("[role=tooltip]")) == ["Closing wash. Charged to Bo 20 min, Ann 20 min."]
}

test "a pin in place doesn't show on the day that its batch had in an early round" {
  tab = open_tab("/")
  tab.type("Round", "2")
  pin(tab, "Vanilla Bean", "Friday")
  expect tab.is_focused("Vanilla Bean by Plain Jane, 8:00–8:50, pinned")
  tab.type("Round", "2")
  expect flavors_on(tab, "tuesday") == ["Vanilla Bean", "Sicilian Pistachio"]
    and tab.count(css(".tack")) == 0
  tab.click("Skip to the end")
  expect tab.count(css("[data-day=friday] .tack")) == 1
}
