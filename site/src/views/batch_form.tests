import random
import test_tabs { BrowserTab, css, role }
import ../pages { flavors_on, open_week, pin, small_week, totals, two_batch_week, two_day_week }
import ../words/phrases { listed }

with test_tabs

test "a new batch goes to the end of its maker's list, and into the plan" {
  tab = open_week(small_week())
  tab.click("Add a batch for Ann")
  expect tab.is_disabled("Save")
  tab.type("Flavor", " Rose ")
  tab.type("Minutes in the freezer", "5")
  tab.click("pink")
  tab.click("Save")
  expect tab.texts(css(".wish b"))[2] == "Rose"
  expect flavors_on(tab, "tuesday") == ["Lemon", "Rose"]
  tab.click("Edit Rose")
  expect tab.is_checked("pink") and tab.value("Minutes in the freezer") == "5"
}

test "an allergen that's typed but never entered is still saved, and its wash crowds out peanut" {
  tab = open_week(small_week())
  tab.click("Edit Vanilla")
  tab.type(css("#allergens"), "Lupin")
  tab.click("Save")
  expect tab.texts(css(".wish small"))[2] == "40 min · milk and lupin"
  expect tab.texts(css(".left-out strong")).has("Peanut")
}

test "bad minutes aren't saved, and a canceled form leaves nothing behind" {
  tab = open_week(small_week())
  tab.click("Edit Lemon")
  tab.type("Flavor", "Lime")
  for minutes in ["", "0", "soon", "1441"] {
    tab.type("Minutes in the freezer", minutes)
    tab.click("Save")
  }

  tab.click("Cancel")
  expect tab.is_disabled("Undo")
  tab.click("Edit Lemon")
  expect tab.value("Flavor") == "Lemon"
}

test "a pinned batch can't outgrow its day, but can be removed" {
  tab = open_week(small_week())
  pin(tab, "Lemon", "Tuesday")
  tab.click("Edit Lemon")
  tab.type("Minutes in the freezer", "36")
  tab.click("Save")
  expect tab.has_text(css("form .alert"), "would need 76 minutes with cleaning, and it has 75.")
  expect tab.texts(css(".wish small"))[1] == "30 min · no allergens"
  tab.click(role(:button, "Remove"))
  expect not tab.texts(css(".wish b")).has("Lemon")
}

test "pea isn't taken for peanut" {
  tab = open_week(small_week())
  tab.click("Edit Lemon")
  for _ in 0..2 {
    tab.type(css("#allergens"), "pea")
    tab.press("enter")
  }

  tab.click("Save")
  expect tab.texts(css(".wish small"))[1] == "30 min · pea"
}

test "an allergen is saved as it's typed, even if it's part of a suggestion" {
  set_time_limit(3m)
  names = common_allergens.flat_map(name => ["{name[..name.size - 1]}", "{name[1..]}", name])
  tab = open_week(small_week())
  tab.click("Edit Lemon")
  last_key = each("enter", "tab", ",")
  for name in names {
    tab.type(css("#allergens"), name)
    tab.press(last_key)
  }

  tab.click("Save")
  expect tab.texts(css(".wish small"))[1] == "30 min · {listed(names)}"
}

test "a suggestion is taken if it's picked, by the arrow keys or a click" {
  tab = open_week(small_week())
  tab.click("Edit Lemon")
  tab.type(css("#allergens"), "pist")
  tab.press("down")
  tab.press("enter")
  tab.type(css("#allergens"), "nut")
  tab.click(role(:option, "walnut"))
  tab.press_in("Flavor", "enter")
  expect tab.texts(css(".wish small"))[1] == "30 min · pistachio and walnut"
}

test "another batch's allergen is suggested, after what's been typed" {
  tab = open_week(two_day_week())
  tab.click("Edit Vanilla")
  tab.type(css("#allergens"), "Lupin")
  tab.click("Save")
  tab.click("Edit Pistachio")
  tab.type(css("#allergens"), "lup")
  expect tab.texts(role(:option)) == ["lup", "lupin"]
  tab.press("down")
  tab.press("enter")
  tab.click("Save")
  expect tab.texts(css(".wish small"))[1] == "50 min · milk, pistachio and lupin"
  expect totals(tab) == ["60", "70"]
}

fn click_in_allergens(tab: BrowserTab) {
  tab.click("Edit Peanut Butter")
  tab.click(css("#allergens"))
}

// Enter may have saved the form already.
fn press_enter_and_save(tab: BrowserTab) {
  tab.press("enter")
  if tab.count(css("dialog")) > 0 { tab.click("Save") }
}

test "Enter after pasted allergens adds no other, so the wash isn't lost" {
  tab = open_week(two_batch_week())
  click_in_allergens(tab)
  tab.paste(css("#allergens"), "peanut, soy")
  press_enter_and_save(tab)
  expect tab.texts(css(".wish small"))[0] == "40 min · milk, peanut and soy"
  expect tab.count(css(".gap.wash")) == 2 and totals(tab) == ["80", "80"]
}

test "Enter after a comma adds no other allergen" {
  tab = open_week(two_batch_week())
  click_in_allergens(tab)
  tab.type(css("#allergens"), "peanut,")
  press_enter_and_save(tab)
  expect tab.texts(css(".wish small"))[0] == "40 min · milk and peanut"
  expect totals(tab) == ["80", "80"]
}

test "Enter in the empty field adds nothing, and doesn't bring back what was erased" {
  tab = open_week(two_batch_week())
  click_in_allergens(tab)
  press_enter_and_save(tab)
  expect tab.texts(css(".wish small"))[0] == "40 min · milk" and totals(tab) == ["70", "60"]

  click_in_allergens(tab)
  for _ in 0..5 { tab.press("backspace") }
  expect tab.value(css("#allergens")) == ""
  press_enter_and_save(tab)
  expect tab.texts(css(".wish small"))[0] == "40 min · no allergens" and totals(tab) == ["50", "80"]
}

type Gesture =
  | enter
  | typing(ending: Text)
  | pasting
  | clicking
  | arrowing
  | erasing
  | removing
  | leaving

const gestures: List<Gesture> = [
  :enter, :typing("enter"), :typing(","), :typing("tab"), :pasting, :clicking, :arrowing, :erasing,
  :removing, :leaving,
]

// Makes the gesture, and has `meant` follow what she meant by it. `name` isn't on the batch yet.
fn Gesture.make(self, tab: BrowserTab, name: Text, edit meant: List<Text>) {
  field = css("#allergens")
  tab.click(field)
  match self {
    :enter => tab.press("enter")
    :typing(ending) => {
      tab.type(field, name)
      tab.press(ending)
    }
    :pasting => tab.paste(field, "{name}, ")
    :clicking => tab.click(role(:option, name))
    :arrowing => {
      tab.press("up")
      while tab.texts(css("[role=option][aria-selected=true]")) != [name] { tab.press("down") }
      tab.press("enter")
    }
    :erasing => for _ in 0..=(meant.pop() else "").size { tab.press("backspace") }
    :removing => if meant.pop() is some(last) { tab.click("Remove: {last}") }
    :leaving => tab.focus("Flavor")
  }

  if self is :typing(_) | :pasting | :clicking | :arrowing { meant.push(name) }
}

test "a batch lists just the allergens that she entered or left on it, whatever she presses" {
  set_time_limit(4m)
  var rng = random.new(each(1, 2, 3)), meant: List<Text> = ["milk"]
  tab = open_week(two_batch_week())
  for gesture in rng.sample(gestures, gestures.size) {
    tab.click("Edit Peanut Butter")
    for next in [gestures[rng.below(gestures.size)], gesture] {
      if tab.count(css("dialog")) == 0 { tab.click("Edit Peanut Butter") }
      unused = common_allergens.filter(name => not meant.has(name))
      next.make(tab, unused[rng.below(unused.size)], edit meant)
    }

    press_enter_and_save(tab)
    expected = if meant.is_empty() { "no allergens" } else { listed(meant) }
    expect tab.texts(css(".wish small"))[0] == "40 min · {expected}"
  }
}
