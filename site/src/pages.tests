// Helpers for the page tests.
import json
import test_tabs { BrowserTab, css, open_tab, role }
import ./rules/examples { cassis, chocolate, lemon, peanut, pistachio, vanilla, week_of }
import ./rules/flavor { Flavor }
import ./rules/week { Week }

// This is small enough to plan by hand. Monday has 240 minutes, and Tuesday has 75.
//   Round 1: Ann's pistachio goes on Monday, and she owes 50 + 40.
//   Round 2: Bo's vanilla goes before it, and they split the wash. Ann owes 70, and Bo 60.
//   Round 3: Cy's peanut needs a second wash, so Monday has 25 minutes left.
//   Round 4: Bo's chocolate doesn't fit, but his cassis does, with a rinse. Monday is full.
//   Round 5: Ann's lemon goes on Tuesday, with 5 minutes left. It is too long to swap with cassis.
pub fn small_week() -> Week {
  week_of(
    [240, 75],
    [
      [(pistachio, 50), (lemon, 30)],
      [(vanilla, 40), (chocolate, 45), (cassis, 15)],
      [(peanut, 45)],
    ],
  )
}

// Monday is open from 8:00 to 12:00. Custard follows Peanut Butter with a rinse, so Ann is charged
// 70 and Bo 60.
pub fn two_batch_week() -> Week {
  peanut_butter = Flavor { name: "Peanut Butter", color: :tan, allergens: ["milk"] }
  custard = Flavor { name: "Custard", color: :cream, allergens: ["milk", "egg"] }
  week_of([240], [[(peanut_butter, 40)], [(custard, 40)]])
}

// Monday and Tuesday are open from 8:00 to 12:00. Ann's Vanilla and Bo's Pistachio both run on
// Monday, so Ann is charged 60 and Bo 70.
pub fn two_day_week() -> Week { week_of([240, 240], [[(vanilla, 40)], [(pistachio, 50)]]) }

pub fn open_week(week: Week) -> BrowserTab {
  tab = open_tab("/")
  tab.store(:local, "week", json.encode(week))
  tab.reload()
  tab
}

pub fn flavors_on(tab: BrowserTab, day: Str) -> List<Text> {
  tab.texts(css("[data-day={day}] .scoop strong"))
}

// Each maker's name, and their minutes of freezing, of cleaning and in all.
pub fn ledger_lines(tab: BrowserTab) -> List<Text> { table_lines(tab, ".ledger", 4, " ") }

pub fn totals(tab: BrowserTab) -> List<Text> { tab.texts(css(".ledger td:last-child")) }

// Opens the run sheet, and reads it.
pub fn run_sheet_lines(tab: BrowserTab) -> List<Text> {
  tab.click("More")
  tab.click("Show the run sheet")
  table_lines(tab, ".run-sheet", 3, " | ")
}

fn table_lines(tab: BrowserTab, section: Str, columns: Size, separator: Str) -> List<Text> {
  cells = tab.texts(css("{section} tbody td"))
  var lines = List<Text>()
  for row in cells.chunks(columns) { lines.push(row.join(separator)) }
  lines
}

pub fn scoop(flavor: Str) -> Text { css(".scoop[aria-label^='{flavor} by']") }

// The button that opens a batch's pin dialog: its scoop, or else the one beside its note.
pub fn control_for(tab: BrowserTab, flavor: Str) -> Text {
  if tab.count(scoop(flavor)) == 0 { "Pin {flavor}" } else { scoop(flavor) }
}

pub fn pin(tab: BrowserTab, flavor: Str, day: Str) {
  tab.click(control_for(tab, flavor))
  tab.click("Pin to {day}")
}

// All that the graphic says of the plan, apart from which batches are pinned.
pub fn plan_shown(tab: BrowserTab) -> List<Text> {
  tab.texts(css(".story, .day, .replay p, .findings"))
}

// These two fill in a maker's form, which has to be open.
pub fn enter_stretch(tab: BrowserTab, day: Str, from: Str, until: Str) {
  tab.type(role(:field, day), "One stretch")
  tab.type("{day} from", from)
  tab.type("{day} until", until)
}

pub fn enter_away(tab: BrowserTab, day: Str) { tab.type(role(:field, day), "Can’t come") }

pub fn limits_shown(tab: BrowserTab, maker: Str) -> List<Text> {
  tab.texts(css("[aria-label='When {maker} can come'] li"))
}

// A day that's opened closes at 9:30.
pub fn open_or_close(tab: BrowserTab, day: Str) {
  tab.click("Hours and cleaning")
  tab.click("Open on {day}")
  if tab.is_checked("Open on {day}") { tab.type("{day} closes", "09:30") }
  tab.click("Save")
}
