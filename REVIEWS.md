# Reviews

## 2027-01-08, of 91c4c99

One bug, in entering allergens. None was found in the planner or the charges.

### What I tried

- **In Chromium, with real keys and clicks:** the ticket's cases but the second, and without the fourth's replay; typed and pasted allergens; odd minutes, times and names; double clicks; weeks with no room or no open day; two tabs, one of them frozen or brought back by Back; a save cut short; replacing the week twice and undoing it; scrolling by touch; and the run sheet and graphic as PDFs.
- **Through tests that aren't committed:** 9,000 generated weeks of up to 38 batches, with and without makers' limits, looking for a panic, a hang, a shortfall of 0 or less, or a plan that can't be pinned in full. 1,000 of them were pinned at random, saved and read back. Only the second gap below turned up.
- **Size:** 60 batches load in under 1 s, and preview a pin in under 3 s. With 200, or 120 and limits, those are about 4 s and 15 s, which is in line with README.md.

### Bug: Enter after a pasted list of allergens adds one that wasn't in it, and a wash is lost

**Input.** Only Monday is open, from 8:00 to 12:00, with a 10-minute rinse and a 40-minute wash. Ann asks for Peanut Butter (tan, milk, 40 minutes), and Bo for Custard (cream, milk and egg, 40 minutes). Edit Peanut Butter, click in Allergens, paste `peanut, soy`, press Enter to confirm it, and press Enter again to save.

**Right answer.** It lists milk, peanut and soy, as it does if the same text is typed and the same keys are pressed. It has no egg, so SPEC.md requires a full wash between Custard and it, and each maker is charged 80.

**What it did.** It saved "milk, peanut, soy and egg". Peanut Butter follows Custard at 8:40 with no wash, under "Everything fits, with no washdown until the day is done". Each maker is charged 60.

Typing `peanut,` and then pressing Enter adds egg too. Egg is highlighted in the list beforehand, and shows as a chip afterward, but she never typed it or moved to it.

### Gaps for the owner to decide

README.md names each of these. I saw each on the page.

1. **A sorbet can still pay a whole closing wash, even on a day with dairy.** This is README.md's open question, and it isn't just a day of only sorbets. In the ticket's week, let Ann come from 8:00 to 9:00, and Sol from 10:00 to 12:00. Vanilla is washed out, Lychee follows, and Sol is charged 70, of which 40 is the closing wash. The ticket says that such a batch pays nothing toward it.
2. **A long day that's pinned in full can block edits, and pins on other days.** The owner accepted this when README.md said that no test had found a case. There are cases, in 2 of 3,000 crowded weeks, both with limits and with 20 or 21 pins on a day. Open `with_limits(crowded_week(621, 31, 2), 621)` from random_weeks.tests, and pin each of Thursday's 20 batches where it is. Adding a maker with no batches is then refused with "Thursday's pins and their cleaning wouldn't fit around Maker 1's and Maker 2's hours", though the page shows them fitting. So is pinning a left-out batch to Monday. The week survives a reload.
3. **Longer hours can cost a maker a batch that fits.** In the sample, close Friday at 12:00, and only Cookie Dough is left out. Close it at 12:15, and Banana and Amarena Cherry are. Banana's note says that Thursday "is 10 short", yet its preview for Thursday is "Plain Jane gains Banana.", with nobody losing. This is the accepted limit of the search for room.
4. **Two nuts can pay very differently.** In the sample, Gianduja pays 40 minutes for its wash, and Sicilian Pistachio, which goes last, pays 10. This is accepted.
5. **A killed browser loses the latest change, without a word.** I added a maker and killed Chromium a second later, and the maker was gone. This is accepted.
