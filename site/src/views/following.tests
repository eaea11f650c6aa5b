// What an open form or a preview does when another window saves.
import json
import test_tabs { BrowserTab, css, open_tab, role }
import ../pages {
  enter_away, limits_shown, open_or_close, open_week, scoop, small_week, two_day_week,
}
import ../rules/examples { away, limited, oclock, only }

with test_tabs

type Entry = typing(field: Text, text: Text) | click(target: Text)

fn enter(tab: BrowserTab, entry: Entry) {
  match entry {
    :typing(field, text) => tab.type(field, text)
    :click(target) => tab.click(target)
  }
}

// Two windows have the form open at once, and make each pair of different entries.
fn expect_both_entries_to_be_kept(form: Str, entries: [Entry]) {
  (first, second) = (open_week(small_week()), open_tab("/"))
  for ours in entries {
    for theirs in entries.filter(entry => entry != ours) {
      first.store(:local, "week", json.encode(small_week()))
      first.click(form)
      for entry in [theirs, ours] { enter(first, entry) }
      first.click("Save")
      with_both = first.stored(:local, "week")

      first.store(:local, "week", json.encode(small_week()))
      first.click(form)
      enter(first, ours)
      second.click(form)
      enter(second, theirs)
      second.click("Save")
      expect first.stored(:local, "week") != with_both
      first.click("Save")
      expect first.stored(:local, "week") == with_both
    }
  }
}

// She has Monday close at 13:00, but before she saves that, another window closes Monday.
fn lengthen_monday_as_it_closes(is_heard: Bool) -> BrowserTab {
  tab = open_week(two_day_week())
  tab.click("Hours and cleaning")
  tab.type("Monday closes", "13:00")
  var theirs = two_day_week()
  theirs.close_day(:monday)
  tab.store(:local, "week", json.encode(theirs), is_heard: is_heard)
  tab
}

test "a form that was left open keeps an allergen that another window has added" {
  (first, second) = (open_week(small_week()), open_tab("/"))
  first.click("Edit Vanilla")
  second.click("Edit Vanilla")
  second.type(css("#allergens"), "egg")
  second.click("Save")
  first.type("Minutes in the freezer", "35")
  first.click("Save")
  expect second.texts(css(".wish small"))[2] == "35 min · milk and egg"
}

test "two windows can change a batch at once" {
  set_time_limit(5m)
  expect_both_entries_to_be_kept("Edit Vanilla", [
    :typing("Flavor", "Custard"),
    :typing("Minutes in the freezer", "35"),
    :typing(css("#allergens"), "egg,"),
    :click("Remove: milk"),
    :click("yellow"),
  ])
}

test "two windows can change the hours at once" {
  set_time_limit(5m)
  expect_both_entries_to_be_kept("Hours and cleaning", [
    :click("Open on Sunday"),
    :typing("Monday opens", "07:00"),
    :typing("Monday closes", "13:00"),
    :typing("Minutes for a full wash", "50"),
    :typing("Minutes for a color rinse", "5"),
  ])
}

test "a day that another window closes shows as closed in the form, though its times were changed" {
  tab = lengthen_monday_as_it_closes(is_heard: true)
  expect not tab.is_checked("Open on Monday")
  tab.click("Save")
  expect tab.texts(css(".day h2")) == ["Tuesday"]
  expect tab.texts(css(".day header p")) == ["130 of 240 min"]
}

test "a day's new times reopen it, if they're saved before she hears that it was closed" {
  tab = lengthen_monday_as_it_closes(is_heard: false)
  tab.click("Save")
  expect tab.texts(css(".day h2")) == ["Monday", "Tuesday"]
  expect tab.texts(css(".day header p")) == ["130 of 300 min", "0 of 240 min"]
}

test "two windows can change a maker at once" {
  set_time_limit(3m)
  expect_both_entries_to_be_kept("Edit Bo", [
    :typing("Name", "Bob"),
    :click("List first, so that ties go their way"),
  ])
}

test "two windows can change a maker's hours at once, even the two ends of one stretch" {
  set_time_limit(2m)
  first = open_week(limited(small_week(), [[only(:monday, oclock(9, 0), oclock(11, 0))]]))
  second = open_tab("/")
  for tab in [first, second] { tab.click("Edit Ann") }
  first.type("Monday from", "08:30")
  second.type("Monday until", "11:30")
  enter_away(second, "Tuesday")
  second.click("Save")
  expect limits_shown(first, "Ann") == ["Mon 9:00–11:30", "Tue can’t come"]
  open_or_close(second, "Sunday")
  enter_away(first, "Sunday")
  first.click("Save")
  expect limits_shown(second, "Ann") == ["Mon 8:30–11:30", "Tue can’t come", "Sun can’t come"]

  // If one takes a stretch out while the other changes it, the later save wins.
  for tab in [first, second] { tab.click("Edit Ann") }
  first.type("Monday from", "08:45")
  second.type(role(:field, "Monday"), "Any time")
  for tab in [second, first] { tab.click("Save") }
  expect limits_shown(second, "Ann")[0] == "Mon 8:45–11:30"
}

test "the previews follow another window's change" {
  tab = open_week(two_day_week())
  tab.click(scoop("Pistachio"))
  expect tab.has_text(css(".about"), "It runs on Monday") and tab.is_enabled("Pin to Monday")
  tab.store(:local, "week", json.encode(limited(two_day_week(), [[], [away(:monday)]])))
  expect tab.has_text(css(".about"), "It runs on Tuesday") and tab.is_disabled("Pin to Monday")
}
