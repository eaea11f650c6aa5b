// Why a pin or an edit is refused, and what has to be true of the week for that to be fair.
import ./timetable { end_time, time_taken }
import ./week { Request, Week, Weekday }
import ./availability { Availability }

// Why a day can't hold the batches that are pinned to it.
pub type PinRefusal =
  | closed(day: Weekday)
  | away(day: Weekday, maker: Text, flavor: Text)
  | overbooked(day: Weekday, needed: Int, available: Int)
  | clash(day: Weekday, makers: List<Text>)

// A pin is refused only if its day is closed, its maker can't come, or no order of that day's pins
// would fit. With more than sixteen on the day, `needed` is an estimate, and with more than ten, so
// is a clash with the makers' hours.
pub spec fn PinRefusal.is_true_of(self, week: Week) -> Bool {
  opaque

  match self {
    :closed(day) => {
      (every hours in week.open_days { hours.day != day })
        and any request: Request { week.lists(request) and request.batch.pin == day }
    }
    :overbooked(day, needed, available) => any at, hours in week.open_days {
      hours.day == day
        and available == hours.closes - hours.opens
        and needed > available
        and pins_take_at_least(needed, at, week)
    }
    :away(day, maker, flavor) => any at, hours in week.open_days {
      hours.day == day and any request: Request {
        is_pinned_to(at, request, week)
          and week.makers[request.maker].name == maker
          and request.batch.flavor.name == flavor
          and Availability(request.limits, hours).is_empty()
      }
    }
    :clash(day, _) => any at, hours in week.open_days { hours.day == day and pins_clash(at, week) }
  }
}

spec fn is_pinned_to(day: Size, request: Request, week: Week) -> Bool {
  week.lists(request) and week.pinned_day(request) == day
}

// The hours of someone who has a pin cut into the day, and no order of its pins keeps everyone's.
pub spec fn pins_clash(day: Size, week: Week) -> Bool {
  opaque

  hours = week.open_days.get(day) else return false
  (any request: Request {
    is_pinned_to(day, request, week) and Availability(request.limits, hours).cuts_into(hours)
  })
    and every order: List<Request> {
      has_the_pins = every request: Request {
        order.count_of(request) == Int(is_pinned_to(day, request, week))
      }

      if has_the_pins and order.size <= 10 {
        end_time(order, hours.opens, hours, week.times) is none
      }
    }
}

pub spec fn pins_take_at_least(minutes: Int, day: Size, week: Week) -> Bool {
  opaque

  every order: List<Request> {
    has_the_pins = every request: Request {
      order.count_of(request) == Int(week.lists(request) and week.pinned_day(request) == day)
    }

    if has_the_pins and order.size <= 16 { minutes <= time_taken(order, week.times) }
  }
}
