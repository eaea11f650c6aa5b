// Who gains and who loses between two plans for the same makers and batches.
import ./plan { Plan }
import ./week { Batch }

// `freezing` and `cleaning` are how many more minutes the maker has of each, and may be negative.
pub data Shift {
  key maker: Size,
  freezing: Int,
  cleaning: Int,
  gained: List<Batch>,
  lost: List<Batch>,
}

pub fn Shift.changes_batches(self) -> Bool { not @gained.is_empty() or not @lost.is_empty() }

// The biggest gain comes first, and makers for whom nothing changes are left out.
pub fn shifts_between(before: Plan, after: Plan) -> List<Shift> {
  var shifts = List<Shift>()
  for position, maker in after.week.makers {
    (was, now) = (before.schedule.accounts[position], after.schedule.accounts[position])
    shift = Shift {
      maker: position,
      freezing: now.freezing - was.freezing,
      cleaning: now.cleaning - was.cleaning,
      gained: maker.batches.filter(
        it => after.schedule.has(it.id) and not before.schedule.has(it.id)
      ),
      lost: maker.batches.filter(
        it => before.schedule.has(it.id) and not after.schedule.has(it.id)
      ),
    }

    if shift.changes_batches() or shift.cleaning != 0 { shifts.push(shift) }
  }

  shifts.sorted_by(shift => (-shift.freezing, shift.cleaning))
}
