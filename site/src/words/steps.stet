// Words for each step of a day: a batch, the wait before it, or the cleaning after it.
import ../rules/flavor { Flavor }
import ../rules/timetable { Slot, Timetable }
import ../rules/week { Week }
import ./phrases { listed }

pub fn allergen_list(flavor: Flavor) -> Text {
  if flavor.allergens.is_empty() { "no allergens" } else { listed(flavor.allergens) }
}

pub fn wait_name(slot: Slot, week: Week) -> Text {
  "{slot.wait}-minute wait for {week.makers[slot.request.maker].name}"
}

// What the cleaning after the slot at this position has to remove. It's none at closing time.
pub fn residue(day: Timetable, at: Size) -> Text? {
  (slot, next) = (day.slots[at], try day.slots.get(at + 1))
  if slot.cleaning == :rinse { return "color" }
  listed(slot.flavor().allergens_foreign_to(next.flavor()))
}

pub fn cleaning_name(day: Timetable, at: Size) -> Text {
  removed = residue(day, at) else return "Closing wash"
  if day.slots[at].cleaning == :rinse { "Rinse for {removed}" } else { "Full wash for {removed}" }
}

// Who pays for a slot's cleaning, as in "Ann 27 min, Bo 13 min".
pub fn payers(slot: Slot, week: Week) -> Text {
  var owed = Map<Size, Int>()
  for share in slot.shares { owed.get_or_insert(share.maker, 0) += share.minutes }
  owed.map((maker, minutes) => "{week.makers[maker].name} {minutes} min").join(", ")
}
