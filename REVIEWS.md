# Reviews

## 2027-01-08, of 91c4c99

One bug, in entering allergens. None was found in the planner or the charges.

### What I tried

- **In Chromium, with real keys and clicks:** the ticket's cases but the second, and without the fourth's replay; typed and pasted allergens; odd minutes, times and names; double clicks; weeks with no room or no open day; two tabs, one of them frozen or brought back by Back; a save cut short; replacing the week twice and undoing it; scrolling by touch; and the run sheet and graphic as PDFs.
- **Through tests that aren't committed:** 9,000 generated weeks of up to 38 batches, with and without makers' limits, looking for a panic, a hang, a shortfall of 0 or less, or a plan that can't be pinned in full. 1,000 of them were pinned at random, saved and read back. Only the second gap below turned up.
- **Size:** 60 batches load in under 1 s, and preview a pin in under 3 s. With 200, or 120 and limits, those are about 4 s and 15 s, which is in line with README.md.

### Bug: Enter after a pasted list of allergens adds one that wasn't in it, and a wash is lost

**Input.** Only Monday is open, from 8:00 to 12:00, with a 10-minute rinse and a 40-minute wash. Ann asks for Peanut Butter (tan, milk, 40 minutes), and Bo for Custard (cream, milk and egg, 40 minutes). Edit Peanut Butter, click in Allergens, paste `peanut, soy`, press Enter to confirm it, and press Enter again to save.

**Right answer.** It lists milk, peanut and soy, as it does if the same text is typed and the same keys are pressed. It has no egg, so SPEC.md requires a full wash between Custard and it, and each maker is charged 80.

**What it did.** It saved "milk, peanut, soy and egg". Peanut Butter follows Custard at 8:40 with no wash, under "Everything fits, with no washdown until the day is done". Each maker is charged 60.

Typing `peanut,` and then pressing Enter adds egg too. Egg is highlighted in the list beforehand, and shows as a chip afterward, but she never typed it or moved to it.

### Gaps for the owner to decide

README.md names each of these. I saw each on the page.

1. **A sorbet can still pay a whole closing wash, even on a day with dairy.** This is README.md's open question, and it isn't just a day of only sorbets. In the ticket's week, let Ann come from 8:00 to 9:00, and Sol from 10:00 to 12:00. Vanilla is washed out, Lychee follows, and Sol is charged 70, of which 40 is the closing wash. The ticket says that such a batch pays nothing toward it.
2. **A long day that's pinned in full can block edits, and pins on other days.** The owner accepted this when README.md said that no test had found a case. There are cases, in 2 of 3,000 crowded weeks, both with limits and with 20 or 21 pins on a day. Open `with_limits(crowded_week(621, 31, 2), 621)` from random_weeks.tests, and pin each of Thursday's 20 batches where it is. Adding a maker with no batches is then refused with "Thursday's pins and their cleaning wouldn't fit around Maker 1's and Maker 2's hours", though the page shows them fitting. So is pinning a left-out batch to Monday. The week survives a reload.
3. **Longer hours can cost a maker a batch that fits.** In the sample, close Friday at 12:00, and only Cookie Dough is left out. Close it at 12:15, and Banana and Amarena Cherry are. Banana's note says that Thursday "is 10 short", yet its preview for Thursday is "Plain Jane gains Banana.", with nobody losing. This is the accepted limit of the search for room.
4. **Two nuts can pay very differently.** In the sample, Gianduja pays 40 minutes for its wash, and Sicilian Pistachio, which goes last, pays 10. This is accepted.
5. **A killed browser loses the latest change, without a word.** I added a maker and killed Chromium a second later, and the maker was gone. This is accepted.

## 2027-01-08, a second look, of bcfdd58

The code is as it was in the review above, whose bug and gaps still stand. I found three more bugs, each narrow, and one more gap. None is in the washes or the charges.

### What I tried

All of it was on the built page, in Chromium.

- **With real keys, clicks and touches:** the ticket's second case and the fourth's replay; correcting and erasing an allergen's chip; an allergen that's left half composed; Ctrl+Z behind a dialog; reordering by keyboard and by mouse; dragging while the replay plays, while scrolling, and by touch; sorting the totals; long and right-to-left names; full storage; a maker who's away all week; saving in two windows at once; and a six-page run sheet, printed from dark mode.
- **The proved rules, as they're drawn:** 150 generated weeks of up to 20 batches, some with makers' limits, and 420 pins in them. I compared the ribbons' times and cleaning, the totals and the headline's figure with a model of my own. Each pin gained and lost the batches that its preview named, Undo and Redo gave back the same plans, and so did a reload. Nothing differed.
- **Short batches,** of 8 to 15 minutes, with 30 or more on a day: up to 100 load and preview a pin in under 4 s. With 150 over five days and limits, loading takes 10 s, and a preview 39 s.

### Bug 1: A change is lost without a word if another window saves while it's being planned

**Input.** Take the sample, with each maker's list entered four times, so 100 batches. Open all seven days from 8:00 to 18:00, and let Sol Sorbet come from 11:00 to 14:00 on each. Open the page in two windows. In the first, edit Plain Jane's first Vanilla Bean and add peanut. In the second, choose Add a maker and type Cy. Click Save in the first, which plans for about 2 s, and press Enter in the second 1 s later.

**Right answer.** The week has both the peanut and Cy. README.md says that each tab follows the other, and that the later save wins only "if both change one field".

**What it did.** Both forms closed as usual, but the saved week has Cy, and Vanilla Bean lists only milk. So it's planned with no wash for peanut. Neither window shows a message, and the first one's Undo is disabled.

With 2 s between the saves, both were kept. It takes a large week for a person to be quick enough, since the sample is planned in about 0.15 s.

### Bug 2: After scrolling during a drag, the page names one day and pins to another

**Input.** Open the sample in a window of 1280 by 720. Drag Meyer Lemon a little way along Tuesday. With the button held and the mouse still, scroll down 180 pixels by the wheel, and let go.

**Right answer.** The label and the outline show the day that letting go would pin it to.

**What it did.** Three seconds after the scroll, Tuesday was still outlined, and the label still read "Pin Meyer Lemon to Tuesday", which would move nothing. Letting go pinned it to Thursday, which was by then under the pointer, and Nonna Verde lost Almond Granita. The message afterward does say so.

### Bug 3: The totals cut makers' names short, so that two can read the same

**Input.** In the ticket's week, call Ann "Hudson Valley Creamery" and Sol "Hudson Valley Gelato". The window is 1280 pixels wide.

**Right answer.** "Minutes charged to each maker" shows whose each total is, as it does in print, where the names wrap.

**What it did.** Both rows read "Hudson Valley …", and hovering over the name shows no more. A name is cut at about 15 letters.

### Also seen: the first review's bug needs no pasting

Clicking in Allergens and pressing Enter adds egg. Erasing the milk chip with Backspace and pressing Enter puts milk back, so a sorbet is saved with milk. A fix should be tried on these too.

### A gap for the owner to decide

**A maker who's away all week can cost another maker a batch.** In the sample, add Dee, who can't come on any of the four days, with two batches as the form starts them (cream, milk, 40 minutes). She gets no time, yet Plain Jane loses Banana, and 1,230 minutes are charged where it was 1,255. Banana's note says that the nearest fit "is 25 short", though the plan without Dee has room for it, and each day's preview costs Plain Jane Garden Mint. With one batch for Dee, everyone keeps their batches, but all six totals change, Kōri Kōri's from 195 to 225. README.md accepts that the search can miss room, and that it's shorter where makers' hours cut in. It doesn't say that requests which can never run affect it.
