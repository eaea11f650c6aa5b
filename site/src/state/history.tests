import test_tabs { css, open_tab }
import ../pages { flavors_on, open_week, pin, plan_shown, small_week, totals, two_day_week }

with test_tabs

test "a change can be undone and redone, and that's saved too" {
  tab = open_week(small_week())
  expect tab.is_disabled("Undo")
  pin(tab, "Peanut", "Monday")
  tab.click("Undo")
  expect tab.count(css(".tack")) == 0
  tab.click("Redo")
  expect tab.count(css(".tack")) == 1
  tab.press("ctrl+z")
  tab.reload()
  expect tab.count(css(".tack")) == 0
}

test "Ctrl+Z takes a pin out, and Ctrl+Shift+Z puts it back" {
  tab = open_week(two_day_week())
  pin(tab, "Pistachio", "Tuesday")
  tab.press("ctrl+z")
  expect tab.count(css(".tack")) == 0 and flavors_on(tab, "monday") == ["Vanilla", "Pistachio"]
  tab.press("ctrl+shift+z")
  expect tab.texts(css("[data-day=tuesday] .scoop:has(.tack) strong")) == ["Pistachio"]
}

test "a pin in place holds the plan that an earlier pin made, through Undo, Redo and a refusal" {
  set_time_limit(2m)
  tab = open_tab("/")
  sample = plan_shown(tab)
  pin(tab, "Amarena Cherry", "Wednesday")
  expect tab.texts(css(".left-out strong")) == ["Almond Granita", "Cookie Dough"]
  expect totals(tab) == ["197", "249", "165", "174", "234", "211"]
  expect tab.texts(css("[data-day=friday] [aria-label*='Churn, 8:40–'] strong"))
    == ["Dark Chocolate"]
  held = plan_shown(tab)
  pin(tab, "Dark Chocolate", "Friday")
  expect plan_shown(tab) == held

  for _ in 0..2 { tab.click("Undo") }
  expect plan_shown(tab) == sample
  for _ in 0..2 { tab.click("Redo") }
  expect plan_shown(tab) == held and tab.count(css(".tack")) == 2

  tab.click("Hours and cleaning")
  tab.click("Open on Friday")
  tab.click("Save")
  expect tab.is_visible("A batch is pinned to Friday, so that day has to stay open.")
  tab.click("Cancel")
  expect plan_shown(tab) == held and tab.count(css(".tack")) == 2
}
