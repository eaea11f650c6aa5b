import test_tabs { BrowserTab, css, open_tab, role }
import ../pages { ledger_lines, open_week, small_week, two_day_week }
import ../rules/examples { id_of, lemon, week_of }
import ../rules/sample { sample_week }
import ../rules/week { Week }

with test_tabs

const next_week = "Start next week, with the same makers"
const no_makers = "Start with no makers"
const the_sample = "Bring back the sample"

fn choose(tab: BrowserTab, command: Str) {
  tab.click("More")
  tab.click(command)
}

test "next week keeps the makers, and Undo brings the batches back" {
  tab = open_week(small_week())
  choose(tab, next_week)
  tab.click("Start next week")
  expect tab.texts(css(".wish-list h3")) == ["Ann", "Bo", "Cy"] and tab.count(css(".wish")) == 0
  expect tab.is_visible("The freezer is free, and nobody has asked for it yet")
  tab.click("Undo")
  expect tab.count(css(".wish")) == 6
}

test "next week begins by saying what has gone, and what to do" {
  tab = open_week(two_day_week())
  choose(tab, next_week)
  tab.click("Start next week")
  expect tab.has_text(css(".toast"), "The batches are cleared. Undo brings back what was here.")
  expect tab.texts(css(".standfirst"))
    == ["Enter each maker’s batches below, favorite first, and the week will draw itself."]
}

test "a manager goes from the sample to her own first batch, and back" {
  tab = open_tab("/")
  tab.click("Start with your own")
  tab.click("Add a maker")
  tab.type("Name", "Di")
  tab.click("Save")
  tab.click("Add a batch for Di")
  tab.type("Flavor", "Honey")
  tab.click("Save")
  expect ledger_lines(tab) == ["Di 40 40 80"]
  choose(tab, the_sample)
  tab.click("Bring back the sample")
  expect tab.count(css(".wish")) == 25
}

test "a slip in the menu doesn't lose her week" {
  tab = open_tab("/")
  tab.click("Start with your own")
  tab.click("Add a maker")
  tab.type("Name", "Ann")
  tab.click("Save")
  for flavor in ["Honey", "Fig"] {
    tab.click("Add a batch for Ann")
    tab.type("Flavor", flavor)
    tab.click("Save")
  }

  choose(tab, "Bring back the sample")
  tab.press("escape")
  tab.reload()
  expect tab.texts(css(".wish-list h3, .wish b")) == ["Ann", "Honey", "Fig"]

  choose(tab, "Bring back the sample")
  expect tab.texts(css("dialog p")) == ["1 maker and 2 batches would go."]
  tab.click(css("dialog button", text: "Bring back the sample"))
  expect tab.count(css(".wish")) == 25
  tab.click("Undo")
  expect tab.texts(css(".wish-list h3, .wish b")) == ["Ann", "Honey", "Fig"]
}

// The commands are read from the menu, so this covers any that's added later.
test "no command in the menu changes her week unless she agrees" {
  set_time_limit(2m)
  tab = open_week(small_week())
  saved = tab.stored(:local, "week")
  tab.click("More")
  commands = tab.texts(role(:menuitem))
  tab.press("escape")
  expect commands.size >= 5
  for command in commands {
    choose(tab, command)
    tab.press("escape")
    expect tab.stored(:local, "week") == saved and tab.count(css("dialog")) == 0
  }
}

fn pinned_sample() -> Week {
  var pinned = sample_week()
  pinned.set_pin(id_of(pinned, "Ube"), :thursday)
  pinned
}

test "each way to start over says what would go, and can be canceled or undone" {
  set_time_limit(3m)
  (entered, command, loss) = each(
    (small_week(), next_week, "6 batches"),
    (small_week(), no_makers, "3 makers and 6 batches"),
    (small_week(), the_sample, "3 makers and 6 batches"),
    (week_of([99], [[(lemon, 5)], []]), next_week, "1 batch"),
    (week_of([99], [[]]), no_makers, "1 maker"),
    (week_of([99], [[], []]), the_sample, "2 makers"),
    (pinned_sample(), the_sample, "6 makers and 25 batches"),
  )

  tab = open_week(entered)
  saved = tab.stored(:local, "week")
  choose(tab, command)
  expect tab.texts(css("dialog p")) == ["{loss} would go."] and tab.is_focused("Cancel")
  tab.press("enter")
  expect tab.stored(:local, "week") == saved and tab.is_disabled("Undo") and tab.is_focused("More")

  choose(tab, command)
  tab.click(css("dialog .danger"))
  expect tab.count(css(".wish")) == if command == the_sample { 25 } else { 0 }
  tab.click("Undo")
  expect tab.stored(:local, "week") == saved
}

test "starting over doesn't ask about the untouched sample, or if nothing would go" {
  set_time_limit(2m)
  (entered, command, makers, batches) = each(
    (sample_week(), next_week, 6, 0),
    (sample_week(), no_makers, 0, 0),
    (sample_week(), the_sample, 6, 25),
    (week_of([99], [[], []]), next_week, 2, 0),
    (week_of([99], []), no_makers, 0, 0),
    (week_of([99], []), the_sample, 6, 25),
  )

  tab = open_week(entered)
  choose(tab, command)
  expect tab.count(css("dialog")) == 0
  expect (tab.count(css(".wish-list")), tab.count(css(".wish"))) == (makers, batches)
}

test "the question before starting over follows another window's changes" {
  (first, second) = (open_week(small_week()), open_tab("/"))
  choose(first, no_makers)
  second.click("Add a batch for Cy")
  second.type("Flavor", "Fig")
  second.click("Save")
  expect first.texts(css("dialog p")) == ["3 makers and 7 batches would go."]
  choose(second, no_makers)
  second.click(css("dialog .danger"))
  second.click("Undo")
  expect first.count(css("dialog")) == 0
}
