// A sorbet's share of the closing wash, wherever the page shows it.
import test_tabs { BrowserTab, css }
import ../pages { flavors_on, ledger_lines, open_week, run_sheet_lines }
import ../rules/examples { lemon, vanilla, week_of }
import ../rules/flavor { Flavor }
import ../rules/week { Minutes, Week }

with test_tabs

const lychee = Flavor { ..lemon, name: "Lychee" }

// Only Monday is open. The makers are Ann, Sol, Bo and Cy.
fn monday_of(length: Int, wishes: [List<(Flavor, Minutes)>]) -> Week {
  var entered = week_of([length], wishes)
  for at in 0..wishes.size { entered.makers[at].name = ["Ann", "Sol", "Bo", "Cy"][at] }
  entered
}

// Ann asks for Vanilla, and the others for one batch each.
fn open_beside_vanilla(others: [(Flavor, Minutes)]) -> BrowserTab {
  var wishes: List<List<(Flavor, Minutes)>> = [[(vanilla, 40)]]
  for other in others { wishes.push([other]) }
  open_week(monday_of(240, wishes))
}

test "a sorbet pays nothing toward the closing wash, and isn't named beside it" {
  tab = open_beside_vanilla([(lychee, 30)])
  expect ledger_lines(tab) == ["Ann 40 40 80", "Sol 30 0 30"]
  expect tab.name_of(css(".wash")) == "Closing wash. Charged to Ann 40 min."
  expect tab.has_text(css(".method"), "A batch that lists none pays nothing toward it")
  expect run_sheet_lines(tab) == [
    "8:00–8:30 | Lychee (no allergens) | Sol 30 min",
    "8:30–9:10 | Vanilla (milk) | Ann 40 min",
    "9:10–9:50 | Closing wash | Ann 40 min",
  ]
}

test "a sorbet pays its share of a wash for just as long as it lists an allergen" {
  tab = open_beside_vanilla([(lychee, 30)])
  tab.click("Edit Lychee")
  tab.type(css("#allergens"), "milk")
  tab.click("Save")
  expect ledger_lines(tab) == ["Ann 40 20 60", "Sol 30 20 50"]
  tab.click("Undo")
  expect ledger_lines(tab) == ["Ann 40 40 80", "Sol 30 0 30"]
}

test "a sorbet still pays for the rinse that its color causes" {
  tab = open_beside_vanilla([(Flavor { ..lemon, name: "Raspberry", color: :red }, 30)])
  expect ledger_lines(tab) == ["Ann 40 40 80", "Sol 30 10 40"]
  expect run_sheet_lines(tab)[1] == "8:30–8:40 | Rinse for color | Sol 10 min"
}

test "a sorbet's neighbors split the wash, with the odd minute to the earliest, in the replay too" {
  custard = Flavor { name: "Custard", color: :cream, allergens: ["milk", "egg"] }
  pecan = Flavor { name: "Butter Pecan", color: :tan, allergens: ["milk", "egg", "pecan"] }
  tab = open_beside_vanilla([(lychee, 30), (custard, 40), (pecan, 45)])
  expect flavors_on(tab, "monday") == ["Lychee", "Vanilla", "Custard", "Butter Pecan"]
  expect ledger_lines(tab) == ["Ann 40 14 54", "Sol 30 0 30", "Bo 40 13 53", "Cy 45 13 58"]
  tab.type("Round", "3")
  expect ledger_lines(tab) == ["Ann 40 20 60", "Sol 30 0 30", "Bo 40 20 60", "Cy 0 0 0"]
}

test "a granita with almond in it pays for a wash like anyone else" {
  granita = Flavor { name: "Almond Granita", color: :white, allergens: ["almond"] }
  tab = open_beside_vanilla([(lychee, 30), (granita, 40)])
  expect tab.count(css(".wash:has(b)")) == 1
  expect ledger_lines(tab) == ["Ann 40 40 80", "Sol 30 0 30", "Bo 40 40 80"]
}

test "a sorbet's lower charge decides a turn, its note and a pin's preview" {
  sweet_cream = Flavor { ..vanilla, name: "Sweet Cream", color: :white }
  pear = Flavor { ..lemon, name: "Pear" }
  tab = open_week(monday_of(180, [[(vanilla, 40), (sweet_cream, 50)], [(lychee, 50), (pear, 50)]]))
  expect flavors_on(tab, "monday").sorted() == ["Lychee", "Pear", "Vanilla"]
  expect tab.texts(css(".left-out strong")) == ["Sweet Cream"]
  expect tab.has_text(css(".left-out li p"), "Sol, who had then used 50 minutes to Ann’s 80.")
  expect ledger_lines(tab) == ["Ann 40 40 80", "Sol 100 0 100"]
  tab.click("Pin Sweet Cream")
  expect tab.texts(css("dialog li p")) == ["Ann gains Sweet Cream. Sol loses Pear."]
  tab.click("Pin to Monday")
  expect ledger_lines(tab) == ["Ann 90 40 130", "Sol 50 0 50"]
  tab.reload()
  expect ledger_lines(tab) == ["Ann 90 40 130", "Sol 50 0 50"]
}

test "on a day of nothing but sorbets they share the wash, so that the charges still add up" {
  tab = open_week(monday_of(240, [[(lemon, 40)], [(lychee, 30)]]))
  expect ledger_lines(tab) == ["Ann 40 20 60", "Sol 30 20 50"]
  expect tab.texts(css(".balance"))
    == ["70 freezing + 40 cleaning = 110 minutes charged, of 240 open."]
}
