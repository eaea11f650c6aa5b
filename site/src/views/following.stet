// How a dialog hears that another window has changed what it shows.

// Calls `on.change` whenever `shown` has changed, with what it was before.
pub helper changes_to<T: Equal + Copy + Owned>(shown: T, on.change: T) {
  var last_seen = shown

  task notice_a_change {
    restart on shown

    was = replace(edit @last_seen, shown)
    if was != shown { on.change(was) }
  }
}
