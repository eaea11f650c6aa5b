// A week's timetables, and what they cost each maker.
import ./shares { Share }
import ./timetable { Slot, Timetable }
import ./week { Request, Week, Weekday }
import ./availability { can_be_there }

pub data Account { freezing: Int = 0, cleaning: Int = 0 }

pub fn Account.total(self) -> Int { @freezing + @cleaning }

pub type Schedule { pub readonly days: List<Timetable>, pub readonly accounts: List<Account> }
  claim add_up(@accounts, @days.flat_map(day => day.slots))
  claim are_each_makers_own(@accounts, @days.flat_map(day => day.slots))

// Its days, hours, cleaning times, makers and batches are the ones that were entered.
pub spec fn Schedule.is_for(self, week: Week) -> Bool {
  opaque

  @accounts.size == week.makers.size
    and @days.size == week.open_days.size
    and every at, day in @days {
      day.hours == week.open_days[at]
        and day.times == week.times
        and every slot in day.slots { week.lists(slot.request) }
    }
}

// Every batch is frozen while its maker can be there, by the limits that were entered for them.
pub spec fn Schedule.keeps_makers_hours(self, week: Week) -> Bool {
  opaque

  every day in @days {
    every slot in day.slots {
      week.makers.get(slot.request.maker) is some(maker)
        and can_be_there(
          maker.limits,
          day.hours.day,
          slot.start,
          slot.start + slot.request.batch.minutes,
        )
    }
  }
}

pub proof fn Schedule.keeping_hours(self, week: Week) {
  require @is_for(week)
  claim @keeps_makers_hours(week)
}

// Every pinned batch is frozen on the day that it's pinned to.
pub spec fn Schedule.keeps_pins(self, week: Week) -> Bool {
  opaque

  every request: Request {
    if week.lists(request) and request.batch.pin is some(pin) {
      any day in @days { day.hours.day == pin and day.order().has(request) }
    }
  }
}

pub spec fn Schedule.has_best_orders(self) -> Bool {
  every day in @days { day.slots.size > 10 or day.is_in_best_order() }
}

pub spec fn Schedule.times_frozen(self, request: Request) -> Int {
  @days.sum(day => day.order().count_of(request))
}

// The minutes charged to makers add up exactly to freezing plus cleaning.
spec fn add_up(accounts: [Account], slots: [Slot]) -> Bool {
  accounts.sum(it => it.freezing) == slots.sum(it => it.request.batch.minutes)
    and accounts.sum(it => it.cleaning) == slots.sum(it => it.cleaning_minutes)
}

// Nobody pays for another maker's batch, or for another's share of a cleaning.
spec fn are_each_makers_own(accounts: [Account], slots: [Slot]) -> Bool {
  every maker, account in accounts {
    account.freezing == slots.sum(slot => freezing_for(maker, slot))
      and account.cleaning == slots.sum(slot => cleaning_for(maker, slot.shares))
  }
}

spec fn freezing_for(maker: Int, slot: Slot) -> Int {
  if slot.request.maker == maker { slot.request.batch.minutes } else { 0 }
}

spec fn cleaning_for(maker: Int, shares: [Share]) -> Int {
  shares.sum(share => if share.maker == maker { share.minutes } else { 0 })
}

fn charge(edit accounts: List<Account>, slot: Slot) {
  claim accounts.size == old accounts.size
  claim accounts.sum(it => it.freezing)
    == old accounts.sum(it => it.freezing) + slot.request.batch.minutes
  claim accounts.sum(it => it.cleaning)
    == old accounts.sum(it => it.cleaning) + slot.shares.sum(it => it.minutes)
  claim every maker, before in old accounts {
    accounts[maker].freezing == before.freezing + freezing_for(maker, slot)
      and accounts[maker].cleaning == before.cleaning + cleaning_for(maker, slot.shares)
  }

  accounts[slot.request.maker].freezing += slot.request.batch.minutes
  for share in slot.shares { accounts[share.maker].cleaning += share.minutes }
}

pub fn Schedule.new(take days: List<Timetable>, maker_count: Size) -> Schedule {
  claim result.days == old days and result.accounts.size == maker_count

  slots = days.flat_map(day => day.slots)
  var accounts = List.filled(maker_count, Account {})
  for at, slot in slots {
    invariant add_up(accounts, slots[..at]) and are_each_makers_own(accounts, slots[..at])

    charge(edit accounts, slot)
  }

  Schedule { days, accounts }
}

pub fn Schedule.slots(self) -> List<Slot> { @days.flat_map(day => day.slots) }

pub fn Schedule.find(self, batch_id: Int) -> (Weekday, Slot)? {
  for day in @days {
    for slot in day.slots {
      if slot.request.batch.id == batch_id { return (day.hours.day, slot) }
    }
  }

  none
}

pub fn Schedule.runs(self, request: Request, weekday: Weekday) -> Bool {
  claim result == any day in @days { day.hours.day == weekday and day.order().has(request) }

  @days.any(day => day.hours.day == weekday and day.slots.any(slot => slot.request == request))
}

pub fn Schedule.has(self, batch_id: Int) -> Bool { @find(batch_id) is not none }
