import test_tabs
import ../pages { flavors_on, ledger_lines, open_week, small_week }
import ../rules/examples { lemon, vanilla, week_of }

with test_tabs

test "a new maker needs a name of their own" {
  tab = open_week(small_week())
  tab.click("Add a maker")
  tab.type("Name", " ann ")
  expect tab.is_visible("Another maker has that name.") and tab.is_disabled("Save")
  tab.type("Name", "Di")
  tab.press_in("Name", "enter")
  expect ledger_lines(tab)[3] == "Di 0 0 0"
}

test "the maker who's listed first wins a tie, until they're removed" {
  tab = open_week(week_of([70], [[(lemon, 30)], [(vanilla, 30)]]))
  expect flavors_on(tab, "monday") == ["Lemon"]
  tab.click("Edit Bo")
  tab.type("Name", "Bob")
  tab.click("List first, so that ties go their way")
  tab.click("Save")
  expect ledger_lines(tab) == ["Bob 30 40 70", "Ann 0 0 0"]
  tab.click("Edit Bob")
  tab.click("Remove, with their batches")
  expect ledger_lines(tab) == ["Ann 30 40 70"]
}
