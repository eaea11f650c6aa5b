import json
import random
import test_tabs { BrowserTab, css, open_tab }
import ../pages {
  enter_away, enter_stretch, flavors_on, limits_shown, open_week, pin, plan_shown, scoop,
  small_week, totals, two_day_week,
}
import ../rules/changes { Change, Entries }
import ../rules/examples { away }
import ../rules/saving { read_week }
import ../rules/week { Batch }

with test_tabs

test "two windows keep each other's work" {
  first = open_week(small_week())
  second = open_tab("/")
  second.click(scoop("Pistachio"))
  pin(first, "Peanut", "Monday")
  second.click("Pin to Monday")
  expect first.count(css(".tack")) == 2 and second.count(css(".tack")) == 2
  expect first.is_disabled("Undo")
}

test "the sample's makers keep their limits through a reload, another window and next week" {
  set_time_limit(3m)
  (first, second) = (open_tab("/"), open_tab("/"))
  first.click("Edit Plain Jane")
  for day in ["Tuesday", "Wednesday", "Friday"] { enter_away(first, day) }
  first.click("Save")
  first.click("Edit Sol Sorbet")
  for day in ["Tuesday", "Wednesday", "Thursday", "Friday"] {
    enter_stretch(first, day, "11:00", "14:00")
  }

  first.click("Save")
  held = plan_shown(first)
  expect first.texts(css(".day:has([aria-label*='by Plain Jane']) h2")) == ["Thursday"]
  first.reload()
  expect plan_shown(first) == held and plan_shown(second) == held

  first.click("More")
  first.click("Start next week, with the same makers")
  first.click("Start next week")
  expect first.count(css(".wish")) == 0
  expect limits_shown(first, "Plain Jane") == ["Tue can’t come", "Wed can’t come", "Fri can’t come"]
  expect limits_shown(first, "Sol Sorbet") == [
    "Tue 11:00–14:00",
    "Wed 11:00–14:00",
    "Thu 11:00–14:00",
    "Fri 11:00–14:00 (outside the freezer’s hours)",
  ]
}

// A browser tells a window of another's save only once it has stopped planning.
test "a save doesn't erase one that the window hasn't heard of yet" {
  tab = open_week(small_week())
  tab.click("Add a maker")
  tab.type("Name", "Di")
  var theirs = small_week()
  theirs.makers[1].batches[0].flavor.allergens.push("peanut")
  tab.store(:local, "week", json.encode(theirs), is_heard: false)
  tab.click("Save")
  for _ in 0..2 {
    expect tab.texts(css(".wish-list h3")) == ["Ann", "Bo", "Cy", "Di"]
    expect tab.texts(css(".wish small"))[2] == "40 min · milk and peanut"
    tab.reload()
  }
}

test "a pin that's saved on top of another window's change says so, in place of who gains" {
  tab = open_week(two_day_week())
  tab.click(scoop("Pistachio"))
  var theirs = two_day_week()
  theirs.makers[0].batches[0].flavor.allergens.push("soy")
  tab.store(:local, "week", json.encode(theirs), is_heard: false)
  tab.click("Pin to Tuesday")
  expect tab.has_text(
    css(".toast"),
    "Pistachio is pinned to Tuesday. The plan has another new change in it too.",
  )
  expect tab.texts(css(".wish small"))[0] == "40 min · milk and soy"
  expect flavors_on(tab, "monday") == ["Vanilla"] and totals(tab) == ["80", "90"]
}

fn stored_week(tab: BrowserTab) -> Week {
  read_week(tab.stored(:local, "week") else panic("it's saved")) else panic("it can't be read")
}

// Takes every step of the change but the last, and returns the button for that.
fn begin(tab: BrowserTab, change: Change, entries: Entries) -> Text {
  if change is :add_allergen | :set_minutes | :rename_flavor { tab.click("Edit Vanilla") }
  if change is :open_day | :set_wash { tab.click("Hours and cleaning") }
  match change {
    :add_allergen => tab.type(css("#allergens"), entries.allergen)
    :set_minutes => tab.type("Minutes in the freezer", "{entries.minutes}")
    :rename_flavor => tab.type("Flavor", entries.name)
    :add_batch => {
      tab.click("Add a batch for Bo")
      tab.type("Flavor", entries.name)
    }
    :remove_batch => {
      tab.click("Edit Pistachio")
      return "Remove"
    }
    :reorder => {
      handle = css(".wish-list li:has([aria-label*=Chocolate]) > button")
      tab.press_in(handle, "space")
      tab.press("up")
      return handle
    }
    :add_maker => {
      tab.click("Add a maker")
      tab.type("Name", entries.name)
    }
    :limit_maker => {
      tab.click("Edit Cy")
      enter_away(tab, "Tuesday")
    }
    :open_day => tab.click("Open on Sunday")
    :set_wash => tab.type("Minutes for a full wash", "{entries.minutes}")
    :pin => {
      tab.click(scoop("Peanut"))
      return "Pin to Monday"
    }
    :unpin_all => return "Unpin all"
    :undo => {
      tab.click("Edit Cassis")
      tab.type("Minutes in the freezer", "20")
      tab.click("Save")
      return "Undo"
    }
  }

  "Save"
}

test "whatever two windows change at once, the week is as if one had waited for the other" {
  set_time_limit(3m)
  ours = Change.all[each(0..Change.all.size)]
  var rng = random.new(Int(ours)), start = small_week()
  start.makers[0].batches[1].pin = :tuesday
  tab = open_week(start)
  for theirs in rng.sample(Change.all, 2) {
    tab.store(:local, "week", json.encode(start))
    button = begin(tab, ours, :second)
    var expected = stored_week(tab)
    theirs.apply(edit expected, :first)
    tab.store(:local, "week", json.encode(expected), is_heard: false)
    tab.press_in(button, "space")
    ours.apply(edit expected, :second)
    expect (theirs, stored_week(tab).with_pins_first()) == (theirs, expected)
    expect tab.texts(css(".wish b")) == expected.requests().map(it => it.batch.flavor.name)
    expect tab.count(css("dialog, [data-kind=warning]")) == 0
  }
}

const conflict = "Another window has changed the week, so your change wasn’t kept."

fn warnings(tab: BrowserTab) -> Text { tab.texts(css(".toast[data-kind=warning]")).join(" ") }

// Makes the change in a window that hasn't heard of `theirs`, and expects that to stay as it's
// saved.
fn expect_it_to_give_way(change: Change, theirs: Week) -> BrowserTab {
  tab = open_week(small_week())
  button = begin(tab, change, :second)
  tab.store(:local, "week", json.encode(theirs), is_heard: false)
  tab.press_in(button, "space")
  expect stored_week(tab) == theirs
  expect tab.texts(css(".wish b")) == theirs.requests().map(it => it.batch.flavor.name)
  tab
}

test "if two windows' changes together would break a pin, the later one's window says so" {
  set_time_limit(2m)
  var absent = small_week()
  absent.makers[2].limits = [away(:monday)]
  expect warnings(expect_it_to_give_way(:pin, absent))
    .contains("Peanut can’t be pinned to Monday if Cy can’t come that day.")
}

test "a form stays open if its change and another window's would together break a pin" {
  var pinned = small_week()
  pinned.makers[2].batches[0] = Batch { ..pinned.makers[2].batches[0], minutes: 20, pin: :tuesday }
  tab = expect_it_to_give_way(:limit_maker, pinned)
  expect tab.texts(css("form .alert"))
    == ["Peanut can’t be pinned to Tuesday if Cy can’t come that day."]
}

test "a window says so if what it changes has just been removed" {
  set_time_limit(3m)
  var emptied = small_week()
  emptied.makers.truncate(1)
  change = each(Change.add_allergen, Change.add_batch, Change.reorder, Change.pin, Change.undo)
  expect warnings(expect_it_to_give_way(change, emptied)).contains(conflict)
}

test "a window says so if what it has open is removed before she saves" {
  tab = open_week(small_week())
  tab.click("Edit Vanilla")
  tab.store(:local, "week", json.encode(Week {}))
  expect warnings(tab).contains("Another window has removed what you had open.")
}

test "her own removal isn't blamed on another window" {
  tab = open_week(small_week())
  tab.click(begin(tab, :remove_batch, :first))
  expect warnings(tab) == "" and tab.count(css(".wish")) == 5
}

test "Undo takes back just her own half of two changes that were both kept" {
  tab = open_week(small_week())
  pin(tab, "Vanilla", "Monday")
  button = begin(tab, :add_maker, :second)
  var theirs = stored_week(tab)
  Change.rename_flavor.apply(edit theirs, :first)
  tab.store(:local, "week", json.encode(theirs), is_heard: false)
  tab.click(button)
  tab.click("Undo")
  expect stored_week(tab) == theirs and tab.is_disabled("Undo")
}

test "while storage is full, each change still builds on the last" {
  tab = open_week(small_week())
  tab.set_storage_full(true)
  for entries in Entries.all { tab.press_in(begin(tab, :add_maker, entries), "space") }
  expect tab.texts(css(".wish-list h3")) == ["Ann", "Bo", "Cy", "Di", "Ed"]
  tab.press_in("Undo", "space")
  expect tab.texts(css(".wish-list h3")) == ["Ann", "Bo", "Cy", "Di"]
}
