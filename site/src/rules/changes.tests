// Each kind of change that the manager can make, for tests of two windows that make them at once.
import ./examples { away, id_of }
import ./flavor { Flavor }
import ./week { Hours, Minutes, Week }
import ../pages { small_week }

pub type Change =
  | add_allergen
  | set_minutes
  | rename_flavor
  | add_batch
  | remove_batch
  | reorder
  | add_maker
  | limit_maker
  | open_day
  | set_wash
  | pin
  | unpin_all
  | undo

// What the first or the second window enters. So two changes of one kind aren't the same.
pub table Entries | name: Str | allergen: Str | minutes: Minutes {
  first           | "Di"      | "egg"         | 31
  second          | "Ed"      | "soy"         | 32
}

// It may have been renamed, so it goes by its id.
const vanilla = id_of(small_week(), "Vanilla")

// These are for the small week in pages.tests. Undo takes back a change to Cassis's minutes.
pub fn Change.apply(self, edit week: Week, entries: Entries) {
  (name, minutes): (Text, Minutes) = (entries.name, entries.minutes)
  match self {
    :add_allergen => week.change_batch(vanilla, it => it.flavor.allergens.push(entries.allergen))
    :set_minutes => week.change_batch(vanilla, it => it.minutes = minutes)
    :rename_flavor => week.change_batch(vanilla, it => it.flavor.name = name)
    :add_batch => {
      _ = week.add_batch(week.makers[1].id, Flavor { name, color: :cream, allergens: ["milk"] }, 40)
    }
    :remove_batch => week.makers[0].batches.retain(it => it.flavor.name != "Pistachio")
    :reorder => week.makers[1].batches.sort_by(it => it.flavor.name != "Chocolate")
    :add_maker => _ = week.add_maker(name)
    :limit_maker => week.makers[2].limits = [away(:tuesday)]
    :open_day => week.set_hours(Hours { day: :sunday, opens: 480, closes: 840 })
    :set_wash => week.times.wash = minutes
    :pin => week.set_pin(id_of(week, "Peanut"), :monday)
    :unpin_all => week.set_pin(id_of(week, "Lemon"), none)
    :undo => week.change_batch(id_of(week, "Cassis"), it => it.minutes = 15)
  }
}
