// When a maker can use the freezer.
import ./week { ClockTime, Hours, Limit, Request, Week, Weekday }

// The part of a day's hours in which a maker can come. It's empty unless `from` is before `until`.
pub data Availability { from: ClockTime, until: ClockTime }

// Someone with these limits can be there for the whole of this time.
pub spec fn can_be_there(limits: [Limit], day: Weekday, start: Int, end: Int) -> Bool {
  every limit in limits {
    if limit.day == day {
      limit.stretch is some(stretch) and stretch.from <= start and end <= stretch.until
    }
  }
}

pub fn Availability.new(limits: [Limit], hours: Hours) -> Availability {
  claim hours.opens <= result.from and result.until <= hours.closes
  claim every start: Int {
    every end: Int {
      if hours.opens <= start < end <= hours.closes {
        (result.from <= start and end <= result.until)
          == can_be_there(limits, hours.day, start, end)
      }
    }
  }

  var available = Availability { from: hours.opens, until: hours.closes }
  for limit in limits {
    if limit.day != hours.day { continue }
    stretch = limit.stretch else return Availability { from: hours.opens, until: hours.opens }
    available = Availability {
      from: max(available.from, stretch.from),
      until: min(available.until, stretch.until),
    }
  }

  available
}

pub fn Availability.is_empty(self) -> Bool { @until <= @from }

pub fn Availability.cuts_into(self, hours: Hours) -> Bool {
  @from > hours.opens or @until < hours.closes
}

// The closing wash has to end by closing time, but the maker needn't stay for it.
pub fn Availability.holds(self, freezing: Int, wash: Int, hours: Hours) -> Bool {
  @from + freezing <= min(@until, hours.closes - wash)
}

pub fn can_run_alone(request: Request, hours: Hours, week: Week) -> Bool {
  Availability(request.limits, hours).holds(request.batch.minutes, week.times.wash, hours)
}

pub fn can_ever_run(request: Request, week: Week) -> Bool {
  week.open_days.any(hours => can_run_alone(request, hours, week))
}
