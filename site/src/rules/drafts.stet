// What's in an open form, which may be unfinished or wrong until it's saved. Each draft's `follow`
// takes in another window's change, given the drafts of what `was` saved and of what's saved `now`.
// merging.stet says how that differs from merging two saves.
import time { TimeOfDay }
import ./flavor { Flavor }
import ./merging { merged, merged_flavor }
import ./week {
  Batch, CleaningTimes, ClockTime, Hours, Limit, Maker, Minutes, Stretch, Week, Weekday,
}

pub data Mistake { message: Text }

pub data BatchDraft { flavor: Flavor, minutes: Minutes? }

// A new batch starts with milk, since most have it and it's the easiest to forget.
pub fn BatchDraft.new(existing: Batch?) -> BatchDraft {
  BatchDraft {
    flavor: existing?.flavor else Flavor { name: "", color: :cream, allergens: ["milk"] },
    minutes: existing?.minutes else 40,
  }
}

pub fn BatchDraft.follow(edit self, was: BatchDraft, now: BatchDraft) {
  @flavor = merged_flavor(was.flavor, @flavor, now.flavor)
  @minutes = merged(was.minutes, @minutes, now.minutes)
}

pub data HoursDraft { days: List<DayDraft>, wash: Minutes?, rinse: Minutes? }

pub fn HoursDraft.new(week: Week) -> HoursDraft {
  HoursDraft {
    days: Weekday.all.map(day => DayDraft(day, week)),
    wash: week.times.wash,
    rinse: week.times.rinse,
  }
}

pub fn HoursDraft.follow(edit self, was: HoursDraft, now: HoursDraft) {
  for at, edit day in @days { day.follow(was.days[at], now.days[at]) }
  @wash = merged(was.wash, @wash, now.wash)
  @rinse = merged(was.rinse, @rinse, now.rinse)
}

pub fn HoursDraft.open_days(self) -> List<Hours> fails Mistake {
  @days.filter(day => day.is_open).map(day => day.hours())
}

pub data DayDraft { key day: Weekday, is_open: Bool, opens: TimeOfDay?, closes: TimeOfDay? }

fn DayDraft.new(day: Weekday, week: Week) -> DayDraft {
  shown = hours_to_show(day, week)
  DayDraft {
    day,
    is_open: week.hours_on(day) is not none,
    opens: to_field(shown.opens),
    closes: to_field(shown.closes),
  }
}

// Whether the day is open is a field of its own here, though it isn't at a save.
fn DayDraft.follow(edit self, was: DayDraft, now: DayDraft) {
  @is_open = merged(was.is_open, @is_open, now.is_open)
  @opens = merged(was.opens, @opens, now.opens)
  @closes = merged(was.closes, @closes, now.closes)
}

fn DayDraft.hours(self) -> Hours fails Mistake {
  (opens, closes) = both_times(@day, @opens, @closes)
  Hours.checked(@day, opens, closes)
    else fail Mistake { message: "{@day.label} has to open before it closes." }
}

pub data MakerDraft { name: Text, days: List<LimitDraft> }

pub fn MakerDraft.new(existing: Maker?, week: Week) -> MakerDraft {
  MakerDraft {
    name: existing?.name else "",
    days: Weekday.all.map(day => LimitDraft(existing?.limits else [], day, week)),
  }
}

pub fn MakerDraft.follow(edit self, was: MakerDraft, now: MakerDraft) {
  @name = merged(was.name, @name, now.name)
  for at, edit day in @days { day.follow(was.days[at], now.days[at]) }
}

// A day that's closed isn't in the form, and keeps the limit that it had.
pub fn MakerDraft.limits(self, existing: Maker?, week: Week) -> List<Limit> fails Mistake {
  saved = MakerDraft(existing, week)
  var limits = List<Limit>()
  for at, draft in @days {
    entry = if week.hours_on(draft.day) is none { saved.days[at] } else { draft }
    if entry.limit() is some(limit) { limits.push(limit) }
  }

  limits
}

pub table Choice | label: Str {
  any_time       | "Any time"
  away           | "Can’t come"
  stretch        | "One stretch"
}

pub data LimitDraft { key day: Weekday, choice: Choice, from: TimeOfDay?, until: TimeOfDay? }

// A stretch that hasn't been entered yet starts as the freezer's hours.
fn LimitDraft.new(limits: [Limit], day: Weekday, week: Week) -> LimitDraft {
  limit = limits.first_where(it => it.day == day)
  open = hours_to_show(day, week)
  shown = limit?.stretch else Stretch { from: open.opens, until: open.closes }
  LimitDraft {
    day,
    choice: if limit is none {
      :any_time
    } else if limit?.stretch is none {
      :away
    } else {
      :stretch
    },
    from: to_field(shown.from),
    until: to_field(shown.until),
  }
}

// Two windows can each change one end of a stretch. Otherwise a day counts as one field.
fn LimitDraft.follow(edit self, was: LimitDraft, now: LimitDraft) {
  if [was.choice, @choice, now.choice].all(choice => choice == :stretch) {
    @from = merged(was.from, @from, now.from)
    @until = merged(was.until, @until, now.until)
  } else if @choice == was.choice and (@choice != :stretch or self == was) {
    self = now
  }
}

fn LimitDraft.limit(self) -> Limit? fails Mistake {
  if @choice == :any_time { return none }
  if @choice == :away { return Limit { day: @day, stretch: none } }
  (from, until) = both_times(@day, @from, @until)
  stretch = Stretch.checked(from, until)
    else fail Mistake { message: "{@day.label}’s stretch has to end after it starts." }
  Limit { day: @day, stretch }
}

// A closed day's fields need some times to start from.
fn hours_to_show(day: Weekday, week: Week) -> Hours {
  week.hours_on(day) else Hours { day, opens: 8 * 60, closes: 14 * 60 }
}

fn to_field(minutes: ClockTime) -> TimeOfDay? { TimeOfDay.of(minutes / 60, minutes % 60, 0) }

fn from_field(entry: TimeOfDay) -> ClockTime { entry.hour * 60 + entry.minute }

fn both_times(day: Weekday, first: TimeOfDay?, last: TimeOfDay?) -> (ClockTime, ClockTime) {
  (some(start), some(end)) = (first, last)
    else fail Mistake { message: "{day.label} needs both of its times." }
  (from_field(start), from_field(end))
}
