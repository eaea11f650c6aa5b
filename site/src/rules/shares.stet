// Who pays for a cleaning. It's split evenly among the batches whose traces it has to remove.
import ./flavor { Cleaning, cleaning_between }
import ./week { Request }

pub data Share { maker: Size, batch_id: Int, minutes: Int }

// The cleaning that the batch at `from` would need before the one at `to`. Past the last batch is
// closing time, when the freezer always gets a full wash.
pub fn cleaning_needed(order: [Request], from: Size, to: Size) -> Cleaning {
  next = order.get(to) else return :wash
  cleaning_between(order[from].batch.flavor, next.batch.flavor)
}

// The cleaning after the batch at `last` is caused by the batches from this position to that one.
// They haven't been cleaned up after already, and each would have needed it even by itself.
pub fn first_cause(order: [Request], last: Size) -> Size {
  require last < order.size
  claim result <= last

  cleaning = cleaning_needed(order, last, last + 1)
  for earlier in reverse 0..last {
    was_cleaned = cleaning_needed(order, earlier, earlier + 1).covers(cleaning)
    if was_cleaned or cleaning_needed(order, earlier, last + 1) != cleaning { return earlier + 1 }
  }

  0
}

// The minutes that don't divide evenly go to the earliest batches, one each.
pub fn split_evenly(minutes: Size, causes: [Request]) -> List<Share> {
  require not causes.is_empty()
  claim result.sum(share => share.minutes) == minutes
  claim result.size == causes.size
  claim every i, share in result { share.maker == causes[i].maker }
  claim every share in result {
    minutes / causes.size <= share.minutes <= minutes / causes.size + 1
  }

  (each_pays, odd_minutes) = (minutes / causes.size, minutes % causes.size)
  var shares = List<Share>()
  for at, cause in causes {
    invariant shares.sum(share => share.minutes) == at * each_pays + min(at, odd_minutes)

    extra = if at < odd_minutes { 1 } else { 0 }
    shares.push(Share { maker: cause.maker, batch_id: cause.batch.id, minutes: each_pays + extra })
  }

  shares
}
