import test_tabs { css, open_tab }
import ./pages

with test_tabs

test "the page opens on the sample week" {
  tab = open_tab("/")
  expect tab.texts(css("h1")) == ["Washing out almond and hazelnut costs Nonna Verde 80 minutes"]
  expect tab.texts(css(".day h2")) == ["Tuesday", "Wednesday", "Thursday", "Friday"]
  expect tab.count(css(".scoop")) == 23
}

test "README.md's small week runs as it's shown" {
  set_time_limit(2m)
  tab = open_tab("/")
  tab.click("Start with your own")
  tab.click("Hours and cleaning")
  for day in ["Monday", "Wednesday", "Thursday", "Friday"] { tab.click("Open on {day}") }
  for day in ["Monday", "Tuesday"] { tab.type("{day} closes", "12:00") }
  tab.click("Save")
  for name in ["Ann", "Bo"] {
    tab.click("Add a maker")
    tab.type("Name", name)
    tab.click("Save")
  }

  tab.click("Add a batch for Ann")
  tab.type("Flavor", "Vanilla")
  tab.click("Save")
  tab.click("Add a batch for Bo")
  tab.type("Flavor", "Pistachio")
  tab.type("Minutes in the freezer", "50")
  tab.click("green")
  tab.type(css("#allergens"), "pistachio")
  tab.click("Save")
  expect tab.texts(css("h1")) == ["Everything fits, with no washdown until the day is done"]
  expect pages.flavors_on(tab, "monday") == ["Vanilla", "Pistachio"]
  expect tab.is_visible("Vanilla by Ann, 8:00–8:40")
    and tab.is_visible("Pistachio by Bo, 8:40–9:30")
  expect pages.totals(tab) == ["60", "70"]

  pages.pin(tab, "Pistachio", "Tuesday")
  expect tab.has_text(css(".toast"), "Pistachio is pinned to Tuesday. Nobody gains or loses.")
  expect pages.flavors_on(tab, "tuesday") == ["Vanilla", "Pistachio"]
  tab.click(pages.scoop("Vanilla"))
  expect tab.texts(css("dialog li p"))[0]
    == "Everyone keeps their batches. Ann pays 20 minutes more for cleaning."
  tab.click("Pin to Monday")
  expect pages.totals(tab) == ["80", "90"]
}

test "a damaged save is reported" {
  tab = open_tab("/")
  expect tab.count(css(".alert")) == 0
  tab.store(:local, "week", "not a week")
  tab.reload()
  expect tab.texts(css(".alert")) == ["The saved week couldn’t be read, so this is the sample."]
}

test "a save that's damaged while the page is open doesn't make her own week the sample" {
  tab = pages.open_week(pages.small_week())
  tab.store(:local, "week", "not a week")
  expect tab.texts(css(".wish-list h3")) == ["Ann", "Bo", "Cy"]
  expect tab.texts(css(".alert"))
    == ["The saved week couldn’t be read, so this is the last one that could."]
}

test "the page fits a phone and a tablet" {
  tab = open_tab("/")
  pages.pin(tab, "Amarena Cherry", "Friday")
  for width in [360, 760] {
    tab.resize(width, 800)
    expect not tab.overflows_horizontally(css("html"))
  }
}

// Chromium scrolls in real time, so it takes many tries to catch it in the act.
test "the End key in a dialog doesn't spoil the click that follows it" {
  set_time_limit(4m)
  tab = pages.open_week(pages.small_week())
  for _ in 0..20 {
    tab.click(pages.scoop("Peanut"))
    tab.press("end")
    tab.click("Pin to Monday")
    tab.click("Hours and cleaning")
    expect tab.is_visible("The freezer’s hours")
    tab.press("escape")
    tab.click("Undo")
  }
}

test "End and Home go all the way along the page, and don't spoil the click that follows" {
  set_time_limit(4m)
  tab = pages.open_week(pages.small_week())
  for key in ["end", "home", "end", "home"] {
    pages.pin(tab, "Chocolate", "Monday")
    tab.click("Edit the requests")
    tab.press(key)
    paper = tab.bounding_box(css(".paper"))
    tab.click("Unpin all")
    expect tab.count(css(".tack")) == 0
    expect (if key == "home" { paper.y } else { paper.y + paper.height - 800.0 }).abs() < 1.0
  }
}

test "the slider and the menu keep Home and End for themselves" {
  tab = pages.open_week(pages.small_week())
  tab.press_in("Round", "home")
  expect tab.value("Round") == "0"
  tab.click("More")
  tab.press("end")
  expect tab.is_focused("Bring back the sample") and tab.bounding_box(css(".paper")).y == 0.0
}

test "no run of clicks and keys makes the page panic" {
  set_time_limit(4m)
  tab = pages.open_week(pages.small_week())
  tab.run_random_steps(200)
}
