// Whether a label fits on its piece of ribbon. CSS can't tell when words are cut off,
// so this estimates it from the sizes in ribbons.css, and errs toward no.

// How long a ribbon is at least, in rem. Paper is narrow.
pub table Layout | rem: F64 {
  narrow         | 34.0
  medium         | 48.0
  wide           | 62.0
}

// `share` is how much of the ribbon's length the piece has. It's none if no layout has room.
pub fn narrowest_fit(names: [Str], most_lines: Int, share: F64) -> Layout? {
  Layout.all.first_where(layout => fits(names, most_lines, layout.rem * share))
}

fn fits(names: [Str], most_lines: Int, piece_rem: F64) -> Bool {
  if piece_rem <= 2.2 { return false }

  // The type shrinks with a small piece, down to a limit.
  line_ems = max(min(piece_rem * 1.6, 5.6), (piece_rem - 1.1) / 0.84)
  var lines = 0
  for name in names {
    var left = 0.0
    for word in name.words() {
      width = ems_of(word)
      if width > line_ems { return false }
      if width > left { (lines, left) = (lines + 1, line_ems) }
      left -= width + ems_of(" ")
    }
  }

  lines <= most_lines
}

// No letter of Helvetica Bold is wider than this says.
fn ems_of(text: Str) -> F64 {
  var ems = 0.0
  for letter in text.chars {
    ems += match letter {
      ' ' | 'i' | 'j' | 'l' => 0.28
      'f' | 'r' | 't' => 0.39
      'a' | 'c' | 'e' | 's' | 'y' => 0.56
      'm' | 'w' | 'M' | 'W' => 0.95
      'a'..='z' => 0.62
      'A'..='Z' => 0.78
      else => 1.0
    }
  }

  ems
}
