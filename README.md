# Sharing the Batch Freezer

This page is for the manager of a creamery where small ice cream makers share one freezer. She enters the batches that each maker asks for, and the page fits them into the week. It gives time to whoever has used least, and counts the cleaning that a flavor causes as part of its maker's share. The plan is drawn as a newspaper graphic, with a note for each batch that's left out.

## Start it

You need Stet, and Node 22.15 or later. There's no server to set up, since the week is saved in the browser.

    stet run --watch    # serves the page at http://127.0.0.1:8080
    stet release        # writes the site to site/dist

## Try a small week

1. The page opens on six invented makers. Click **Start with your own** to clear them.
2. Click **Hours and cleaning**. Tick Mon, and untick Wed, Thu and Fri. Have Monday and Tuesday close at 12:00, and save. They open at 8:00, a wash takes 40 minutes, and a rinse takes 10.
3. Use **Add a maker** to add Ann, and then Bo.
4. Click **Add a batch** under Ann, call it Vanilla, and save. A new batch starts as 40 minutes, cream, with milk.
5. Add Pistachio for Bo. Make it 50 minutes and green, add pistachio to its allergens, and save.

The headline reads "Everything fits, with no washdown until the day is done". Vanilla runs on Monday at 8:00, and Pistachio follows straight on at 8:40. They share the closing wash, so Ann is charged 60 minutes and Bo 70.

6. Click Pistachio in Monday's ribbon, and choose **Pin to Tuesday**. The page says "Pistachio is pinned to Tuesday. Nobody gains or loses." Vanilla has moved with it, so that they still share a wash.
7. Click Vanilla. Beside **Pin to Monday**, the preview says "Everyone keeps their batches. Ann pays 20 minutes more for cleaning." Choose it. Each day now needs its own wash, so Ann is charged 80 and Bo 90.

## The rules

### Cleaning, and who pays

- A full wash comes before any batch that lacks an allergen of the one before, and after each day's last batch. Allergens are compared by name, so each nut is its own.
- Otherwise a color is rinsed out, unless it's white or cream, or the next is the same or darker.
- A maker is charged for freezing their batches, and for those batches' shares of cleaning.
- A cleaning is split evenly among the batches that haven't been cleaned up after, and that would each have needed it alone. So two pistachio batches share a wash, and the vanilla before them pays only if the next batch has no milk. Odd minutes go to the earliest of those that pay.
- The closing wash is split among the batches since the last wash that list an allergen, or among them all if none does. Only a batch's allergens count for that, and a sorbet still pays for a rinse that its color causes.

### Makers' hours

- On each open day, a maker can come at any time, not at all, or for one stretch. Only the part of a stretch within the freezer's hours counts.
- These limits are set in the maker's form, and shown on their card. They outlast a closed day and **Start next week**, but a closed day's limit can't be changed until it reopens.
- A batch is frozen wholly within its maker's hours, and as early as its order allows. Its cleaning follows at once, even if they've left, and is split as usual.
- The freezer may then wait for the next maker. A wait is charged to nobody, and replaces no cleaning.

### Rounds and order

- In each round, the maker who has been charged least gets their favorite batch that fits with everyone's hours kept, and sits out if none does. Ties go to the maker who's listed first. Later batches can change the cleaning, so a turn goes by the charges when its round begins.
- Of the orders that keep everyone's hours, a day of up to ten batches gets the one with least cleaning, then the earliest end, then the fewest allergens washed out. A longer day gets an estimate.
- To make room, batches are moved and swapped between days while that helps. If that fails and fewer than ten are placed, every arrangement is tried. After that, the week is shuffled for a while instead, and the three batches with the best claim on the round get the longest search.
- A batch that couldn't run even alone on any open day gets its note, and takes no other part. The others get the same rounds, days, times and charges as if it weren't listed, though adding it is still an edit.

### Pins

- A pin holds a batch to a day. Click the batch to preview who would gain or lose on each day, or drag it onto a day. If only the cleaning would change, the page names the makers whose shares would fall and rise most.
- Pinning a batch to the day that it's on changes only the pin, and is never refused. Taking that pin out moves nothing either, unless the rounds have been played since, and nor does renaming a maker or a flavor.
- Every other pin or edit plays the rounds afresh, with all pins placed first and counted toward their makers' shares.
- A pin or an edit is refused, with the plan left intact, if a day couldn't then hold its pins. That's when the day is closed, a pinned maker can't come, or no order of its pins keeps everyone's hours.
- If the pins are too long for the day anyway, the refusal gives the minutes. Otherwise it names makers whose hours are enough to be in the way, and none that it needn't.

### Notes on what's left out

- A note says if the batch is longer than any day, if its maker can't come on any open day, or if their hours couldn't hold it even alone.
- Otherwise it gives the nearest fit and its shortfall, by minutes alone, among the days where the batch could run alone. If that day would hold it but for the makers' hours, it says whose, and gives no shortfall.
- If every note blames makers' hours, the headline doesn't blame the freezer's.

### Using the page

- Requests are entered under the graphic, and dragged into order of preference.
- An allergen is added only if it's typed or pasted, clicked in the list, or reached by the arrow keys and entered. The list starts with what's been typed, or else with "Nothing to add", so that's all that Enter takes.
- While a batch is dragged, its label and the outline follow the day under the pointer, even as the page scrolls, and letting go does what the label says. After a pin's dialog, the focus is on that batch, or on its Pin button if it's left out.
- A wait is drawn as free time, says whom it's for, and has a line in the run sheet.
- A batch or a wait that's too narrow for its label gets a caption under its ribbon, in print too, and such a batch gets a number. On a phone it's stretched instead, so it isn't to scale.
- The totals show each maker's name in full, wrapping if need be. Their bars start in line, and share one scale.
- **Watch the rounds** replays how the time was awarded. A batch that was pinned where it stood may show on another day in the early rounds.
- While a dialog is open, messages are hidden, except that the latest refusal or a failed save shows below it.
- The menu has a run sheet to print, and starts the next week. Before it clears or replaces a week it asks, and says how many makers and batches would go, unless none would or the week is the untouched sample. Bringing back the sample counts them all, even in a week that began as the sample.
- Changes can be undone and redone until the page is reloaded, by the buttons or by Ctrl+Z and Ctrl+Shift+Z.

### Saving, and other windows

A window here means any tab or window of the browser.

- A change is saved as soon as its pins are found to fit, on top of the newest week, and the rounds are played after that. So two windows both keep their changes, pins and Undo included, however long the planning takes.
- Only the week is saved, with a mark on each pin that was put in place since the rounds were played. Opening it plays them again without those pins, which gives the same plan. If that doesn't put each on its day, as in a save that's been edited or is from another version, they're played with all pins first. Saved pins get a longer search than new ones, so that a tight day doesn't make a save unreadable.
- Each window follows the others, even in an open form. If two change one field, the later save wins. The order of a list is one field, and so is a maker's day, unless both windows keep its stretch.
- If one window closes a day while another is changing its times, the day stays closed if that form has heard of it. If it hasn't, its later save reopens the day.
- Two changes can't both be kept if together they'd break a pin or a form's rule, or if one changes what the other removes or replaces. Then the first stands, and the later one's window says so.
- A dialog closes, and says why, if another window removes or replaces its batch or maker. A maker counts as replaced if their name and their flavors both change at once.

## Limits

- **The search for room can miss a tight fit,** so longer hours can even cost a maker a batch. About one crowded week in thirteen, at the sample's 25 batches, leaves out one that could fit. Of weeks that fit, but whose makers can come only ten minutes either side of their batches, about one in five does. None of the tests' crowded weeks of thirteen batches does.
- **The page doesn't respond while it plans,** so the search must get no slower. Where makers' hours cut in, it shuffles for half as many steps or fewer, to keep a week of the sample's size within a second. The table below has the times.
- **A day with over sixteen pins has an estimated order,** as does one with over ten if a pinned maker's hours cut into it, and there's no limit on pins. Such a day can wrongly refuse an edit, an unpinning, or a pin on any day. Pinning a batch where it is and **Unpin all** always work.
- **Two nuts can pay very differently.** The one that goes last shares the closing wash with the plain milk flavors before it, since they'd need it too, while the first may pay for a whole wash.
- **A sorbet can pay a whole closing wash,** if no batch since the last wash lists an allergen. Someone has to, for the charges to add up.
- **There's no backup.** The week's only copy is in the browser, which can lose the last minute's changes if it's killed.
- **Two windows' saves within a few milliseconds can lose one, without a word,** since the browser has no lock on its storage. A save's time is when its window takes it in and has checked its pins. So a click in a busy window counts from when that window is free, both for this and for which save is the later.
- **Undo goes once another window's change is drawn.**
- **A form stays open when another window brings back the sample,** if its maker is called the same as the sample's maker who replaces them.
- **It has been tried only in Chromium,** and Stet's pages are experimental.

These are rough times in Chromium, and no test checks them. A pin's preview plans the week once for each day that the batch could move to.

| Week | To plan it | To preview a pin |
|-|-|-|
| The sample, with 25 batches | 0.15 s | 0.6 s |
| 25 batches, with limits for everyone | up to 0.7 s | 1 s |
| 100 batches in four days | 0.6 s | 2.5 s |
| The same, with limits for everyone | 1 s | 2 s |
| 100 batches in seven days | 1 s | 7 s |
| The same, with limits for everyone | 4 s | 15 s |

## What's proved

`stet prove` shows that these hold for every week that reaches the planner, whenever planning finishes. The files are in site/src/rules.

- **A plan is for the week that was entered,** in every round of the replay too, apart from the pins that came after the rounds. Each batch is either frozen once or has one note (plan.stet).
- **No batch follows an allergen that it lacks without a full wash between them,** however many batches come in between. Each day's work ends with a wash, there are no other washes, and each gets its full time (timetable.stet).
- **No batch is frozen when its maker can't be there,** pinned or not, in any round (plan.stet). Each starts as early as its order allows, and its cleaning follows at once and in full (timetable.stet).
- **A day's batches and cleaning don't overlap, and are within its hours** (timetable.stet). Each day is checked against everyone's hours as it's laid out, and one that broke them would stop the planning.
- **The minutes charged add up exactly to freezing plus cleaning,** and each maker is charged for just their own (schedule.stet).
- **A cleaning is charged to just the batches that the rules name,** the closing wash included, and they pay the same to within a minute. So nobody pays toward a wash between two batches unless they froze an allergen that the second lacks (shares.stet, timetable.stet).
- **In the finished plan, a pinned batch is frozen on its day** (plan.stet). Accepting a pin changes nothing else that was entered, and a refusal changes nothing at all, since judging a change only reads the plan (revising.stet).
- **Pinning a batch where it is, or taking such a pin out before the rounds are next played, is never refused,** and changes no time, charge, note or round (revising.stet).
- **A pin or an edit is refused only if some day couldn't then hold its pins** (revising.stet, refusals.stet). That no order of them fits is proved only for a day whose order isn't an estimate, as "Limits" says.
- **Each day of up to ten batches in a finished plan has the least cleaning that everyone's hours allow, and then the earliest end** (plan.stet). That says nothing of how batches are divided among the days.
- **Given the charges and which batches fit, the rule for a turn picks the right maker and batch** (turns.stet). Each round records the charges that the one before left (rounds.stet).
- **The rule that merges two windows' allergens loses neither's change** (merging.stet).

## What's only tested

No proof covers any of these.

- Planning always finishes without a panic, and no day ever fails its check.
- The rounds follow the rule for a turn, and a batch with room gets a place, apart from the misses under "Limits".
- A batch that can never run affects nobody else. It's proved only that the search's list leaves out each unpinned batch that was found unable to run (packing.stet).
- Rinses, odd minutes and a day's last ties are as the rules say.
- A note names the right day, and a note or a refusal names the right makers' hours.
- A reload or a new name gives the same plan, every other change plays the rounds afresh, and saves from earlier versions open with their pins.
- Two windows keep each other's changes, in a form and at a save. That includes a pin that's merged with another window's save.
- The forms, clicks and saves make the week that she meant. That matters most for allergens, since the washes go by the ones that were saved.
- The page draws and describes the plan truly. Whether a label fits is estimated for Helvetica and Arial, and that a time field shows its AM or PM on a phone is checked only by eye.

`stet test` runs the tests, some of them in Chromium. rules/model.tests has the rules again, written the slow way, and crowded weeks are compared with it, with and without makers' limits. Page tests read back weeks that were planned by hand, including the one above.

`stet test --scripts` also races two real windows on a week of 100 batches. For more such races, which take a few minutes, run `stet build` and then `SITE=site/tmp/site slow/more_windows.mjs`.

## Where to begin in the code

Everything is in site/src, and app.stet is the page. Read rules/week.stet for what the manager enters, and then the claims on `Plan` in rules/plan.stet for what she gets.

- **rules/** does the planning. pinning.stet places the pins, rounds.stet awards the rest, packing.stet picks each batch's day, sequencing.stet orders a day, and timetable.stet gives it times and shares. revising.stet judges a pin or an edit, and merging.stet explains how two windows' changes are both kept. The lemmas are in proofs/.
- **state/** has what changes as the page runs. commands.stet is all that the manager can do, and creamery.stet saves it and holds the plan.
- **words/** turns a plan into sentences, and **views/** draws it.

The page uses Stet's look, data_table, sortable and its dragging, undo, icons, dialog, toasts, menus, tooltips, shortcuts and MultiSelect. It leaves three parts that might have fit. The question before starting over is an AlertDialog and not dialog's `confirm`, so that its counts can follow another window. The ribbons aren't a sortable board, because the planner chooses a batch's place in its day. The tabs widget isn't used, because the page is meant to be read, and printed, from top to bottom.
