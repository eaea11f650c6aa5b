import test_tabs { BrowserTab, css, open_tab }
import ../pages { control_for, flavors_on, ledger_lines, open_week, plan_shown, scoop, small_week }
import ../rules/examples { ann_and_bo, away, limited, oclock, only, pistachio, vanilla, week_of }

with test_tabs

// Chocolate, pistachio and peanut take 230 of Monday's minutes. Bo has then used least, so he gets
// Tuesday, where only his cassis fits.
test "a pin does what its preview said, lasts, and can be taken out" {
  tab = open_week(small_week())
  unpinned = ledger_lines(tab)
  tab.click("Pin Chocolate")
  expect tab.texts(css(".about"))
    == ["Choice 2 for Bo takes 45 minutes, and contains milk. It’s left out for now."]
  promise = "Bo gains Chocolate but loses Vanilla. Ann loses Lemon."
  expect tab.texts(css("dialog li p"))[0] == promise
  tab.click("Pin to Monday")
  expect tab.has_text(css(".toast"), "Chocolate is pinned to Monday. {promise}")

  tab.reload()
  expect flavors_on(tab, "monday").sorted() == ["Chocolate", "Peanut", "Pistachio"]
  expect flavors_on(tab, "tuesday") == ["Cassis"]
  expect tab.texts(css(".scoop:has(.tack) strong")) == ["Chocolate"]
  tab.click(scoop("Chocolate"))
  tab.click("Unpin from Monday")
  expect ledger_lines(tab) == unpinned
}

test "a day that can't hold the pin isn't offered, and says why" {
  tab = open_week(small_week())
  before = tab.texts(css("main"))
  tab.click(scoop("Peanut"))
  expect tab.has_text(css(".about"), "It runs on Monday, 10:35–11:20.")
  expect tab.is_disabled("Pin to Tuesday") and tab.is_enabled("Pin to Monday")
  expect tab.is_visible(
    "It won’t fit. Tuesday’s pins would need 85 minutes with cleaning, and it has 75."
  )
  tab.press("escape")
  expect tab.texts(css("main")) == before
}

test "promising Vanilla Bean its Friday costs nobody a batch" {
  set_time_limit(2m)
  tab = open_tab("/")
  before = plan_shown(tab)
  tab.click(scoop("Vanilla Bean"))
  expect tab.texts(css("dialog li p"))[3] == "Nobody gains or loses."
  tab.click("Pin to Friday")
  expect plan_shown(tab) == before
  for batch in [
    "Vanilla Bean by Plain Jane, 8:00–8:50, pinned",
    "Garden Mint by Plain Jane, 8:50–9:30",
    "Peanut Butter Cup by Midnight Churn, 9:30–10:20",
  ] {
    expect tab.is_visible(batch)
  }

  tab.reload()
  expect plan_shown(tab) == before and plan_shown(open_tab("/")) == before
  tab.click("Edit Plain Jane")
  tab.type("Name", "Jane")
  tab.click("Save")
  expect plan_shown(tab) == before.map(text => text.replace("Plain Jane", "Jane"))
  expect tab.texts(css(".scoop:has(.tack) strong")) == ["Vanilla Bean"]
}

test "a pin that only changes the cleaning says who pays" {
  set_time_limit(2m)
  tab = open_tab("/")
  cleaning = css(".ledger td:nth-child(3)")
  expect tab.texts(cleaning)[0] == "90" and tab.texts(cleaning)[4] == "30"
  tab.click(scoop("Vanilla Bean"))
  promise = "Everyone keeps their batches. "
    + "Nonna Verde pays 27 minutes less for cleaning, and Kōri Kōri 33 more."
  expect tab.texts(css("dialog li p"))[1] == promise
  tab.click("Pin to Wednesday")
  expect tab.has_text(css(".toast"), "Vanilla Bean is pinned to Wednesday. {promise}")
  expect tab.texts(cleaning)[0] == "63" and tab.texts(cleaning)[4] == "63"
}

test "pinning by keyboard keeps her place" {
  set_time_limit(2m)
  tab = open_tab("/")
  tab.press_in("Pin Amarena Cherry", "enter")
  tab.press_in("Pin to Wednesday", "enter")
  expect tab.texts(css("[data-day=wednesday] .scoop:focus strong")) == ["Amarena Cherry"]
  tab.press("enter")
  tab.press_in("Unpin from Wednesday", "enter")
  expect tab.is_focused("Pin Amarena Cherry")
}

fn expect_focus_to_follow(tab: BrowserTab, flavor: Str, choice: Str, round: Int?) {
  if round is some(number) { tab.type("Round", "{number}") }
  if tab.count(control_for(tab, flavor)) == 0 { tab.click("Skip to the end") }
  tab.press_in(control_for(tab, flavor), "enter")
  tab.press_in(choice, "enter")
  expect tab.count(css("dialog")) == 0 and tab.is_focused(control_for(tab, flavor))
}

// Between them, these stay put, move along a day, change days, come in and drop out. In round 3 of
// the replay, the ribbons aren't yet the ones that she ends up with.
test "the focus follows any batch that's pinned to any day, or unpinned" {
  set_time_limit(4m)
  round = each(none, some(3))
  tab = open_week(small_week())
  for flavor in ["Pistachio", "Lemon", "Vanilla", "Chocolate", "Cassis", "Peanut"] {
    for day in ["Monday", "Tuesday"] {
      if day == "Tuesday" and flavor is not "Lemon" | "Cassis" { continue }
      expect_focus_to_follow(tab, flavor, "Pin to {day}", round)
      expect_focus_to_follow(tab, flavor, "Unpin from {day}", round)
    }
  }
}

test "a pin can take the hour that two makers share, and then the other's is refused" {
  set_time_limit(2m)
  hour = only(:monday, oclock(8, 0), oclock(9, 0))
  tab = open_week(ann_and_bo([hour], [hour]))
  expect tab.texts(css(".day header p")) == ["80 of 240 min"]
  expect tab.has_text(
    css(".left-out li p"),
    "has the minutes, but Ann’s and Bo’s hours are in the way.",
  )
  tab.click("Pin Pistachio")
  expect tab.texts(css("dialog li p")) == ["Bo gains Pistachio. Ann loses Vanilla."]
  tab.click("Pin to Monday")
  expect ledger_lines(tab) == ["Ann 0 0 0", "Bo 50 40 90"]

  before = plan_shown(tab)
  tab.click("Pin Vanilla")
  expect tab.is_disabled("Pin to Monday")
  expect tab.texts(css("dialog li p"))
    == ["It won’t fit. Monday’s pins and their cleaning wouldn’t fit around Ann’s and Bo’s hours."]
  tab.press("escape")
  expect plan_shown(tab) == before
}

test "a batch can't be pinned to a day that its maker can't come, by dialog or by dragging" {
  two_days = week_of([90, 90], [[(vanilla, 40)], [(pistachio, 50)]])
  tab = open_week(limited(two_days, [[], [away(:monday)]]))
  before = (plan_shown(tab), tab.stored(:local, "week"))
  reason = "Pistachio can’t be pinned to Monday if Bo can’t come that day."
  tab.click(scoop("Pistachio"))
  expect tab.is_disabled("Pin to Monday") and tab.is_visible("It won’t fit. {reason}")
  tab.press("escape")
  tab.drag(scoop("Pistachio"), css("[data-day=monday]"))
  expect tab.has_text(css(".toast"), "{reason} The plan is unchanged.")
  expect (plan_shown(tab), tab.stored(:local, "week")) == before
}
