// Brings another tab's change into a form that's open, so that saving the form doesn't undo it.
// `was` is what had been saved before, `ours` is in the form, and `theirs` is what's saved now.
import ./flavor { Flavor }
import ./week { Maker }

// A field that hasn't been changed here follows the other tab.
pub fn merged<T: Equal + Copy>(was: T, ours: T, theirs: T) -> T {
  if ours == was { theirs } else { ours }
}

// No form changes both of these. So it's another maker with the same id, such as the sample's.
pub fn is_someone_else(was: Maker, now: Maker) -> Bool {
  now.name != was.name and now.batches.map(it => it.flavor) != was.batches.map(it => it.flavor)
}

pub fn merged_flavor(was: Flavor, ours: Flavor, theirs: Flavor) -> Flavor {
  Flavor {
    name: merged(was.name, ours.name, theirs.name),
    color: merged(was.color, ours.color, theirs.color),
    allergens: merged_allergens(was.allergens, ours.allergens, theirs.allergens),
  }
}

pub fn merged_allergens(was: [Text], ours: [Text], theirs: [Text]) -> List<Text> {
  // An allergen goes only if someone took it off, and comes if anyone put it on.
  claim every name: Text {
    if was.has(name) {
      result.has(name) == (ours.has(name) and theirs.has(name))
    } else {
      result.has(name) == (ours.has(name) or theirs.has(name))
    }
  }

  kept = theirs.filter(name => ours.has(name) or not was.has(name))
  kept + ours.filter(name => not was.has(name) and not theirs.has(name))
}

expect merged_allergens(["milk", "soy"], ["milk", "egg"], ["milk", "soy", "egg", "pecan"])
  == ["milk", "egg", "pecan"]
