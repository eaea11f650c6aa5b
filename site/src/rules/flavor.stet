// What a flavor leaves in the freezer, and the cleaning that the next one needs because of it.
import json { Json }
import unicode

// A color hides any trace of one that has less `depth`.
pub table Color | depth: Int | fill: Literal | is_dark: Bool {
  white         | 0          | "#f3ecd9"     | false
  cream         | 0          | "#f6e2ab"     | false
  yellow        | 1          | "#f7d44c"     | false
  pink          | 1          | "#f5a9b8"     | false
  mint          | 1          | "#a9e0c8"     | false
  green         | 1          | "#b3c96d"     | false
  orange        | 2          | "#f7a440"     | false
  tan           | 2          | "#d4a066"     | false
  blue          | 2          | "#86b4e6"     | false
  red           | 3          | "#bf2c4f"     | true
  purple        | 3          | "#6f4394"     | true
  brown         | 4          | "#6b3f2a"     | true
  black         | 5          | "#3d3340"     | true
}

pub Color is Json

// Allergens are names rather than a fixed list, so that no maker has one that can't be entered.
// Two spellings of one allergen count as two, which can only add a wash.
pub data Flavor { name: Text, color: Color, allergens: List<Text> }
pub Flavor is Json

// Each tree nut is listed by itself, since someone who can eat almonds may not eat pistachios.
pub const common_allergens: List<Text> = [
  "milk", "egg", "wheat", "soy", "sesame", "peanut", "almond", "cashew", "hazelnut", "pecan",
  "pistachio", "walnut",
]

pub fn tidy_allergens(typed: [Text]) -> List<Text> {
  var names = List<Text>()
  for entry in typed {
    name = unicode.lower(unicode.trim(entry))
    if not name.is_empty() and not names.has(name) { names.push(name) }
  }

  names
}

// Each of these does the job of those before it.
pub type Cleaning = nothing | rinse | wash

pub fn Cleaning.covers(self, other: Cleaning) -> Bool { Int(self) >= Int(other) }

// The allergens that this flavor would carry into `next`, which doesn't have them.
pub fn Flavor.allergens_foreign_to(self, next: Flavor) -> List<Text> {
  @allergens.filter(allergen => not next.allergens.has(allergen))
}

pub fn Flavor.contaminates(self, next: Flavor) -> Bool {
  @allergens.any(allergen => not next.allergens.has(allergen))
}

pub fn Color.tints(self, next: Color) -> Bool {
  self != next and @depth > 0 and @depth >= next.depth
}

pub fn cleaning_between(first: Flavor, next: Flavor) -> Cleaning {
  claim (result == :wash) == any allergen in first.allergens { not next.allergens.has(allergen) }

  if first.contaminates(next) { return :wash }
  if first.color.tints(next.color) { :rinse } else { :nothing }
}

// No order of these flavors has fewer washes than this, counting the last, since two that
// contaminate each other can't share one.
pub fn fewest_washes(take flavors: List<Flavor>) -> Size {
  var apart = List<Flavor>()
  flavors.sort_by(flavor => -flavor.allergens.size)
  for flavor in take flavors {
    if apart.all(it => it.contaminates(flavor) and flavor.contaminates(it)) { apart.push(flavor) }
  }

  apart.size
}

// Taking a batch out from between two others never calls for more cleaning than there was. No
// other proof calls this. It's why model.tests may give up on a day that's already too long.
pub proof fn no_batch_stands_in_for_cleaning(first: Flavor, middle: Flavor, last: Flavor) {
  spec before = cleaning_between(first, middle)
  spec after = cleaning_between(middle, last)
  claim if cleaning_between(first, last) == :wash { before == :wash or after == :wash }
  claim if cleaning_between(first, last) == :rinse { before != :nothing or after != :nothing }
}
