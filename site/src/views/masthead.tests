import test_tabs { BrowserTab, css, open_tab }
import ../pages { ledger_lines, open_week, small_week }

with test_tabs

fn choose(tab: BrowserTab, command: Str) {
  tab.click("More")
  tab.click(command)
}

test "next week keeps the makers, and Undo brings the batches back" {
  tab = open_week(small_week())
  tab.click("More")
  tab.click("Start next week, with the same makers")
  expect tab.texts(css(".wish-list h3")) == ["Ann", "Bo", "Cy"] and tab.count(css(".wish")) == 0
  expect tab.is_visible("The freezer is free, and nobody has asked for it yet")
  tab.click("Undo")
  expect tab.count(css(".wish")) == 6
}

test "a manager goes from the sample to her own first batch, and back" {
  tab = open_tab("/")
  tab.click("Start with your own")
  tab.click("Add a maker")
  tab.type("Name", "Di")
  tab.click("Save")
  tab.click("Add a batch for Di")
  tab.type("Flavor", "Honey")
  tab.click("Save")
  expect ledger_lines(tab) == ["Di 40 40 80"]
  tab.click("More")
  tab.click("Bring back the sample")
  expect tab.count(css(".wish")) == 25
}

test "a slip in the menu doesn't lose her week" {
  tab = open_tab("/")
  tab.click("Start with your own")
  tab.click("Add a maker")
  tab.type("Name", "Ann")
  tab.click("Save")
  for flavor in ["Honey", "Fig"] {
    tab.click("Add a batch for Ann")
    tab.type("Flavor", flavor)
    tab.click("Save")
  }

  choose(tab, "Bring back the sample")
  tab.press("escape")
  tab.reload()
  expect tab.texts(css(".wish-list h3, .wish b")) == ["Ann", "Honey", "Fig"]

  choose(tab, "Bring back the sample")
  expect tab.texts(css("dialog p")) == ["1 maker and 2 batches would go."]
  tab.click(css("dialog button", text: "Bring back the sample"))
  expect tab.count(css(".wish")) == 25
  tab.click("Undo")
  expect tab.texts(css(".wish-list h3, .wish b")) == ["Ann", "Honey", "Fig"]
}
