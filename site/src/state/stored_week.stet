// The week as it's saved in the browser, where another window may replace it at any time.
import storage
import ../rules/sample { sample_week }
import ../rules/saving { read_week }
import ../rules/week { Week }
import ./breathing { take_a_breath }

live saved = storage.slot("week", sample_week(), from_text: read_week, on.outside_change: hear())

pub live latest = @saved.value
pub live is_unreadable = @saved.is_unreadable

// What another window has saved, until this one has caught up with it.
pub var news: Week? = none

fn hear() { @news = @saved.value }

pub fn forget_news() { @news = none }

// After this, `news` has any save that this window had been too busy to hear of. A breath can
// itself be held up by a click, so it takes two in a row that bring nothing new.
pub fn listen_for_news() {
  var quiet_breaths = 0
  while quiet_breaths < 2 {
    before = copy @news
    await take_a_breath()
    @saved.read_again()
    quiet_breaths = if @news == before { quiet_breaths + 1 } else { 0 }
  }
}

pub fn write(week: Week) { @saved.set(week) }
