import test_tabs
import ../pages { open_week, run_sheet_lines, small_week }
import ../rules/examples { ann_and_bo, oclock, only }

test "the run sheet lists every step of the finished plan, even during a replay" with test_tabs {
  tab = open_week(small_week())
  tab.type("Round", "1")
  expect run_sheet_lines(tab) == [
    "8:00–8:15 | Cassis (no allergens) | Bo 15 min",
    "8:15–8:25 | Rinse for color | Bo 10 min",
    "8:25–9:05 | Vanilla (milk) | Bo 40 min",
    "9:05–9:55 | Pistachio (milk and pistachio) | Ann 50 min",
    "9:55–10:35 | Full wash for pistachio | Ann 40 min",
    "10:35–11:20 | Peanut (milk and peanut) | Cy 45 min",
    "11:20–12:00 | Closing wash | Cy 40 min",
    "8:00–8:30 | Lemon (no allergens) | Ann 30 min",
    "8:30–9:10 | Closing wash | Ann 40 min",
  ]
}

test "a wait has a line of its own" with test_tabs {
  tab = open_week(ann_and_bo([only(:monday, oclock(10, 0), oclock(12, 0))], []))
  expect run_sheet_lines(tab) == [
    "8:00–8:50 | Pistachio (milk and pistachio) | Bo 50 min",
    "8:50–9:30 | Full wash for pistachio | Bo 40 min",
    "9:30–10:00 | 30-minute wait for Ann | Nobody",
    "10:00–10:40 | Vanilla (milk) | Ann 40 min",
    "10:40–11:20 | Closing wash | Ann 40 min",
  ]
}
