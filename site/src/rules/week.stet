// All that the manager enters: the makers, their batches, and the freezer's hours.
import json { Json }
import unicode
import ./flavor { Cleaning, Flavor }

const minutes_a_day = 24 * 60

pub type Minutes = Int where 1 <= it <= minutes_a_day, "Enter from 1 to 1,440 minutes."

// Minutes since midnight.
pub type ClockTime = Int where 0 <= it < minutes_a_day

pub table Weekday | label: Str  | short: Str {
  monday          | "Monday"    | "Mon"
  tuesday         | "Tuesday"   | "Tue"
  wednesday       | "Wednesday" | "Wed"
  thursday        | "Thursday"  | "Thu"
  friday          | "Friday"    | "Fri"
  saturday        | "Saturday"  | "Sat"
  sunday          | "Sunday"    | "Sun"
}

pub data Hours { key day: Weekday, opens: ClockTime, closes: ClockTime } where opens < closes
pub data CleaningTimes { rinse: Minutes, wash: Minutes } where rinse <= wash

// A pin is placed before the rounds. But one that's "in place" came after them, on the day that
// they had given the batch.
pub data Batch {
  key id: Int,
  flavor: Flavor,
  minutes: Minutes,
  pin: Weekday? = none,
  is_pinned_in_place: Bool = false,
}

pub data Stretch { from: ClockTime, until: ClockTime } where from < until

// On this day a maker can come for just one stretch, or else not at all.
pub data Limit { key day: Weekday, stretch: Stretch? }

// The batches are in the maker's order of preference. On a day with no limit, any time will do.
pub data Maker { key id: Int, name: Text, batches: List<Batch> = [], limits: List<Limit> = [] }

pub data Week {
  makers: List<Maker> = [],
  open_days: List<Hours> = [],
  times: CleaningTimes = CleaningTimes { rinse: 10, wash: 40 },
  next_id: Int = 1,
}

pub Week is Json

// A batch, with its maker's position in the week, its own position in that maker's list, and that
// maker's limits.
pub data Request { maker: Size, rank: Size, batch: Batch, limits: List<Limit> }

// The forms and the merging of two windows' saves both go by these four rules.
pub fn Hours.checked(day: Weekday, opens: ClockTime, closes: ClockTime) -> Hours? {
  if opens < closes { Hours { day, opens, closes } } else { none }
}

pub fn Stretch.checked(from: ClockTime, until: ClockTime) -> Stretch? {
  if from < until { Stretch { from, until } } else { none }
}

pub fn CleaningTimes.checked(rinse: Minutes, wash: Minutes) -> CleaningTimes? {
  if rinse <= wash { CleaningTimes { rinse, wash } } else { none }
}

pub fn repeats_a_name(names: [Text]) -> Bool {
  Set.of(names.map(name => unicode.name_key(name))).size < names.size
}

pub fn Hours.minutes(self) -> Int { @closes - @opens }

pub fn CleaningTimes.minutes_for(self, cleaning: Cleaning) -> Size {
  match cleaning {
    :nothing => 0
    :rinse => @rinse
    :wash => @wash
  }
}

// The request is just as it was entered, with the same maker, limits, flavor, minutes and pin.
pub spec fn Week.lists(self, request: Request) -> Bool {
  request.maker < @makers.size
    and @makers[request.maker].batches.get(request.rank) == request.batch
    and @makers[request.maker].limits == request.limits
}

pub fn Week.requests(self) -> List<Request> {
  claim every request in result { @lists(request) }
  claim every request: Request { result.count_of(request) == Int(@lists(request)) }

  var requests = List<Request>()
  for position, maker in @makers {
    for rank, batch in maker.batches {
      invariant every it: Request {
        is_done = it.maker < position or (it.maker == position and it.rank < rank)
        requests.count_of(it) == Int(@lists(it) and is_done)
      }

      requests.push(Request { maker: position, rank, batch, limits: maker.limits })
    }
  }

  requests
}

pub fn Week.request(self, batch_id: Int) -> Request? {
  claim if result is some(request) { @lists(request) and request.batch.id == batch_id }
  claim if result is none {
    every request: Request { not @lists(request) or request.batch.id != batch_id }
  }

  @requests().first_where(request => request.batch.id == batch_id)
}

pub fn Week.maker(self, id: Int) -> Maker? { @makers.first_where(maker => maker.id == id) }

pub fn Week.hours_on(self, day: Weekday) -> Hours? {
  @open_days.first_where(hours => hours.day == day)
}

// The position among the open days of the one that the batch is pinned to.
pub fn Week.pinned_day(self, request: Request) -> Size? {
  claim if result is some(at) {
    at < @open_days.size and request.batch.pin == @open_days[at].day
  }

  claim (result is none) == every hours in @open_days { request.batch.pin != hours.day }

  @open_days.find_where(hours => request.batch.pin == hours.day)
}

pub fn Week.pinned(self) -> List<Request> {
  @requests().filter(request => request.batch.pin is not none)
}

pub fn Batch.with_pin(take self, pin: Weekday?) -> Batch {
  Batch { ..self, pin, is_pinned_in_place: false }
}

pub fn Week.with_pin(self, request: Request, pin: Weekday?) -> Week {
  claim if @lists(request) { result.differs_only_in_pins(self) }
  claim every at, maker in @makers {
    every rank, batch in maker.batches {
      is_the_one = at == request.maker and rank == request.rank
      result.makers[at].batches[rank].pin == if is_the_one { pin } else { batch.pin }
    }
  }

  var week = copy self
  week.makers[request.maker].batches[request.rank] = request.batch.with_pin(pin)
  week
}

// The rounds were played without any pin that's in place.
pub fn Batch.as_played(self) -> Batch {
  if @is_pinned_in_place { @with_pin(none) } else { self }
}

pub fn Request.as_played(self) -> Request { Request { ..self, batch: @batch.as_played() } }

pub fn Week.as_played(self) -> Week {
  claim result.differs_only_in_pins(self)

  @map_batches(batch => batch.as_played())
}

// The same pins, all to be placed before the rounds.
pub fn Week.with_pins_first(self) -> Week {
  claim result.differs_only_in_pins(self)
  claim every at, maker in @makers {
    every rank, batch in maker.batches { result.makers[at].batches[rank].pin == batch.pin }
  }

  @map_batches(batch => batch.with_pin(batch.pin))
}

spec fn Week.differs_only_in_pins(self, other: Week) -> Bool {
  (@open_days, @times, @makers.size) == (other.open_days, other.times, other.makers.size)
    and every at, maker in @makers {
      theirs = other.makers[at]
      (maker.id, maker.name, maker.batches.size) == (theirs.id, theirs.name, theirs.batches.size)
        and maker.limits == theirs.limits
        and every rank, batch in maker.batches {
          twin = theirs.batches[rank]
          (batch.id, batch.flavor, batch.minutes) == (twin.id, twin.flavor, twin.minutes)
        }
    }
}

pub fn Week.without_names(self) -> Week {
  var week = @map_batches(batch => Batch { ..batch, flavor: Flavor { ..batch.flavor, name: "" } })
  for edit maker in week.makers { maker.name = "" }
  week
}

fn Week.map_batches(self, change: pure fn(Batch) -> Batch) -> Week {
  Week {
    ..self,
    makers: @makers.map(maker => Maker { ..maker, batches: maker.batches.map(change) }),
  }
}

// The functions below all keep this true, but a saved week may have been changed by hand.
pub fn Week.is_consistent(self) -> Bool {
  ids = @makers.map(maker => maker.id) + @requests().map(request => request.batch.id)
  days = @open_days.map(hours => hours.day)
  Set.of(ids).size == ids.size
    and ids.all(id => id < @next_id)
    and Set.of(days).size == days.size
    and @makers.all(maker => Set.of(maker.limits.map(limit => limit.day)).size == maker.limits.size)
}

fn Week.new_id(edit self) -> Int {
  @next_id += 1
  @next_id - 1
}

pub fn Week.add_maker(edit self, name: Str) -> ignorable Int {
  id = @new_id()
  @makers.push(Maker { id, name })
  id
}

// Does nothing if the maker has gone.
pub fn Week.change_maker(edit self, id: Int, change: fn(edit Maker)) {
  for edit maker in @makers {
    if maker.id == id { change(edit maker) }
  }
}

pub fn Week.remove_maker(edit self, id: Int) { @makers.retain(maker => maker.id != id) }

pub fn Week.add_batch(edit self, maker_id: Int, flavor: Flavor, minutes: Minutes) -> ignorable Int {
  id = @new_id()
  @change_maker(maker_id, maker => maker.batches.push(Batch { id, flavor, minutes }))
  id
}

// Does nothing if the batch has gone.
pub fn Week.change_batch(edit self, id: Int, change: fn(edit Batch)) {
  for edit maker in @makers {
    for edit batch in maker.batches {
      if batch.id == id { change(edit batch) }
    }
  }
}

pub fn Week.remove_batch(edit self, id: Int) {
  for edit maker in @makers { maker.batches.retain(batch => batch.id != id) }
}

pub fn Week.remove_all_batches(edit self) {
  for edit maker in @makers { maker.batches.clear() }
}

pub fn Week.set_pin(edit self, batch_id: Int, pin: Weekday?) {
  @change_batch(batch_id, batch => batch = batch.with_pin(pin))
}

pub fn Week.unpin_all(edit self) {
  for edit maker in @makers {
    for edit batch in maker.batches { batch = batch.with_pin(none) }
  }
}

pub fn Week.close_day(edit self, day: Weekday) { @open_days.retain(hours => hours.day != day) }

pub fn Week.set_hours(edit self, hours: Hours) {
  @close_day(hours.day)
  @open_days.push(hours)
  @open_days.sort_by(open => Int(open.day))
}
