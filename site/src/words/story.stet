// The headline, which states the week's finding, and the paragraph under it.
import ../rules/plan { Plan }
import ../rules/timetable { Timetable, minutes_needed }
import ./notes { blames_makers_hours }
import ./phrases { in_batches, in_minutes, listed, percent }

// What a maker pays for washes between batches, and the allergens of theirs that are the reason.
// Closing washes aren't in it, since any flavor needs one.
data WashBill { maker: Text, minutes: Int = 0, allergens: List<Text> = [] }

fn wash_bills(plan: Plan) -> List<WashBill> {
  var bills = plan.week.makers.map(maker => WashBill { maker: maker.name })
  for day in plan.schedule.days {
    for at in 1..day.slots.size {
      for share in day.slots[at - 1].shares {
        allergens = day.flavor_of(share.batch_id).allergens_foreign_to(day.slots[at].flavor())
        if allergens.is_empty() { continue }
        edit bill = bills[share.maker]
        bill.minutes += share.minutes
        bill.allergens += allergens.filter(allergen => not bill.allergens.has(allergen))
      }
    }
  }

  bills
}

pub fn headline(plan: Plan) -> Text {
  (requested, missing) = (plan.week.requests().size, plan.left_out.size)
  if requested == 0 {
    return "The freezer is free, and nobody has asked for it yet"
  }

  if plan.week.open_days.is_empty() { return "The freezer is closed all week" }
  is_down_to_makers = plan.left_out.all(note => blames_makers_hours(note, plan.week))
  if missing == requested {
    return "Nothing fits in the {if is_down_to_makers { "makers’" } else { "freezer’s" }} hours this week"
  }

  if wash_bills(plan).min_by(bill => -bill.minutes) is some(top) and top.minutes > 0 {
    culprits = if top.allergens.size > 3 {
      "{top.allergens.size} allergens"
    } else {
      listed(top.allergens)
    }

    return "Washing out {culprits} costs {top.maker} {in_minutes(top.minutes)}"
  }

  if missing == 0 {
    return "Everything fits, with no washdown until the day is done"
  }

  if is_down_to_makers { return "The makers’ hours leave {in_batches(missing)} out" }
  "The freezer runs out of hours, with {in_batches(missing)} left out"
}

pub fn standfirst(plan: Plan) -> Text {
  if plan.week.requests().is_empty() {
    return "Enter each maker’s batches below, favorite first, and the week will draw itself."
  }

  sentences = [contrast(plan), some(tally(plan)), saving(plan)]
  sentences.filter_map(sentence => sentence).join(" ")
}

fn contrast(plan: Plan) -> Text? {
  var rates = List<(Int, Text)>()
  for maker, account in plan.schedule.accounts {
    if account.total() == 0 { continue }
    rates.push((percent(account.cleaning, account.total()), plan.week.makers[maker].name))
  }

  (most, messiest) = try rates.min_by(rate => -rate.0)
  (least, tidiest) = try rates.min_by(rate => rate.0)
  if most == least { return none }
  "Cleaning takes {most}% of the time charged to {messiest}, against {least}% for {tidiest}."
}

fn tally(plan: Plan) -> Text {
  requested = plan.week.requests().size
  "There’s {room_for(requested - plan.left_out.size, requested)} requested."
}

fn room_for(placed: Int, requested: Int) -> Text {
  match (placed, requested) {
    (0, 1) => "no room for the one batch"
    (1, 1) => "room for the one batch"
    (0, 2) => "no room for either of the 2 batches"
    (2, 2) => "room for both batches"
    (0, _) => "no room for any of the {requested} batches"
    _ if placed == requested => "room for all {requested} batches"
    else => "room for {placed} of the {requested} batches"
  }
}

fn saving(plan: Plan) -> Text? {
  saved = plan.schedule.days.sum(day => minutes_maker_by_maker(day) - day.busy_minutes())
  if saved <= 0 { return none }
  "This order saves {in_minutes(saved)} of cleaning, compared with running each day maker by maker."
}

fn minutes_maker_by_maker(day: Timetable) -> Int {
  requests = day.slots.map(slot => slot.request)
  minutes_needed(requests.sorted_by(request => (request.maker, request.rank)), day.times)
}
