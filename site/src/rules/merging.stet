// How one window's change is kept beside another's, field by field. `was` is what both started
// from, `theirs` has been saved since, and `ours` is the later one. It's done at two moments.
//
// - While a form is open, drafts.stet takes in each save that its window hears of. That can't fail,
//   since the manager sees the result, and any mistake in it is shown when she presses Save.
// - At a save, merging_weeks.stet takes in any that the window hadn't heard of. Nobody sees the
//   result first, so if it breaks a rule, that's a conflict, and the later change isn't kept.
//
// They give the same fields, unless the other window opens or closes a day. In a form, a day's tick
// and its two times are three fields, so a day that has been closed stays closed, and her times or
// her limit for it are dropped. At a save that day is one field, so her times reopen it, and a
// limit is kept even on a closed day.
import ./flavor { Flavor }
import ./week { Maker }

// A field that hasn't been changed here follows the other window.
pub fn merged<T: Equal + Copy>(was: T, ours: T, theirs: T) -> T {
  if ours == was { theirs } else { ours }
}

// No form changes both of these. So it's another maker with the same id, such as the sample's.
pub fn is_someone_else(was: Maker, now: Maker) -> Bool {
  now.name != was.name and now.batches.map(it => it.flavor) != was.batches.map(it => it.flavor)
}

pub fn merged_flavor(was: Flavor, ours: Flavor, theirs: Flavor) -> Flavor {
  Flavor {
    name: merged(was.name, ours.name, theirs.name),
    color: merged(was.color, ours.color, theirs.color),
    allergens: merged_allergens(was.allergens, ours.allergens, theirs.allergens),
  }
}

pub fn merged_allergens(was: [Text], ours: [Text], theirs: [Text]) -> List<Text> {
  // An allergen goes only if someone took it off, and comes if anyone put it on.
  claim every name: Text {
    if was.has(name) {
      result.has(name) == (ours.has(name) and theirs.has(name))
    } else {
      result.has(name) == (ours.has(name) or theirs.has(name))
    }
  }

  kept = theirs.filter(name => ours.has(name) or not was.has(name))
  kept + ours.filter(name => not was.has(name) and not theirs.has(name))
}

expect merged_allergens(["milk", "soy"], ["milk", "egg"], ["milk", "soy", "egg", "pecan"])
  == ["milk", "egg", "pecan"]
