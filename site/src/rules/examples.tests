// Flavors and weeks for the tests to share. A rinse takes 10 minutes in them, and a wash 40.
import ./flavor { Color, Flavor }
import ./plan { Plan }
import ./schedule { Schedule }
import ./week { ClockTime, Hours, Limit, Minutes, Stretch, Week, Weekday }

pub const lemon = Flavor { name: "Lemon", color: :white, allergens: [] }
pub const cassis = Flavor { name: "Cassis", color: :purple, allergens: [] }
pub const vanilla = Flavor { name: "Vanilla", color: :cream, allergens: ["milk"] }
pub const chocolate = Flavor { name: "Chocolate", color: :brown, allergens: ["milk"] }
pub const pistachio = Flavor { name: "Pistachio", color: :green, allergens: ["milk", "pistachio"] }
pub const peanut = Flavor { name: "Peanut", color: :tan, allergens: ["milk", "peanut"] }

// The days begin with Monday, and open at 8:00 for the given minutes. The makers are Ann, Bo, Cy
// and Di.
pub fn week_of(day_lengths: [Int], wishes: [List<(Flavor, Minutes)>]) -> Week {
  var week = Week {}
  for at, length in day_lengths {
    week.set_hours(Hours { day: Weekday.all[at], opens: 480, closes: 480 + length })
  }

  for at, batches in wishes {
    maker = week.add_maker(["Ann", "Bo", "Cy", "Di"][at])
    for (flavor, minutes) in batches { week.add_batch(maker, flavor, minutes) }
  }

  week
}

// A time of day, as in `oclock(9, 50)`.
pub fn oclock(hour: Int, minute: Int) -> ClockTime { hour * 60 + minute }

pub fn only(day: Weekday, from: ClockTime, until: ClockTime) -> Limit {
  Limit { day, stretch: Stretch { from, until } }
}

pub fn away(day: Weekday) -> Limit { Limit { day, stretch: none } }

pub fn on_monday(from: ClockTime, until: ClockTime) -> List<Limit> { [only(:monday, from, until)] }

// Gives the first makers these limits.
pub fn limited(take week: Week, limits: [List<Limit>]) -> Week {
  for maker, own in limits { week.makers[maker].limits = own }
  week
}

// Monday is open from 8:00 to 12:00, for Ann's vanilla and Bo's pistachio.
pub fn ann_and_bo(anns: List<Limit>, bos: List<Limit>) -> Week {
  limited(week_of([240], [[(vanilla, 40)], [(pistachio, 50)]]), [anns, bos])
}

pub fn id_of(week: Week, name: Str) -> Int {
  found = week.requests().first_where(request => request.batch.flavor.name == name)
  found?.batch.id else panic("no such batch")
}

// These two take both steps of a change, as the page does.
pub fn with_pin(plan: Plan, batch_id: Int, pin: Weekday?) -> Plan {
  plan.accept_pin(batch_id, pin).plan()
}

pub fn revise(edit plan: Plan, entered: Week) { plan = plan.accept_edit(entered).plan() }

// A flavor for a test to generate. With so few allergens, flavors often share them.
pub data Recipe { color: Color, has_milk: Bool, has_egg: Bool, has_pecan: Bool, size: BatchSize }
pub type BatchSize = Int where 1 <= it <= 12

pub fn Recipe.batch(self) -> (Flavor, Minutes) {
  var allergens = List<Text>()
  if @has_milk { allergens.push("milk") }
  if @has_egg { allergens.push("egg") }
  if @has_pecan { allergens.push("pecan") }
  (Flavor { name: @color.name, color: @color, allergens }, @size * 7)
}

pub fn flavors_by_day(schedule: Schedule) -> List<Text> {
  schedule.days.map(day => day.slots.map(slot => slot.request.batch.flavor.name).join(" "))
}
