# Sharing the Batch Freezer

A page for the manager of a shared creamery. It fits the makers' batches into one freezer's week, and counts the cleaning that a flavor causes as part of its maker's share. The plan is drawn as a newspaper graphic.

It's written in Stet, whose pages are experimental, and has been tried only in Chromium. There's no server, and the week is saved in the browser.

    stet run --watch    # serves it at http://127.0.0.1:8080, with Node 22.15 or later
    stet test           # runs the tests, some of them in Chromium
    stet prove          # proves the claims
    stet release        # writes the site to site/dist

`stet test --scripts` also races two real windows. For more such races, which take a few minutes, run `stet build` and then `SITE=site/tmp/site slow/more_windows.mjs`.

## Using it

It opens on six invented makers. **Start with your own** clears them.

- **Enter the requests** under the graphic, each with its minutes, color and allergens, and drag them into order of preference. **Hours and cleaning** sets the open days.
- **An allergen is added** only if it's typed or pasted, clicked in the list, or reached by the arrow keys and entered. The list starts with what's been typed, or else with "Nothing to add", so that's all that Enter takes.
- **Say when a maker can come** in their form. Each open day is any time, can't come, or one stretch, of which only the part within the freezer's hours counts. Their card shows these limits, which outlast a closed day and **Start next week**. A closed day's limit can't be changed until it reopens.
- **Pin a batch** by clicking it, which previews who would gain or lose on each day, or by dragging it onto a day. A drag's label and outline follow the day under the pointer, even as the page scrolls, and letting go does what the label says. If only the cleaning would change, it names the makers whose shares would fall and rise most. After the dialog, the focus is on that batch, or on its Pin button if it's left out.
- A batch that's too narrow for its flavor and maker gets a number, and a caption under its ribbon, in print too. On a phone it's stretched to hold them instead, so it isn't to scale.
- A wait is drawn as free time, says whom it's for, and has a line in the run sheet. A short one gets a caption, or is stretched, as a batch is.
- The totals show each maker's name in full, wrapping if need be. The bars start in line, and share one scale.
- **Watch the rounds** replays how the time was awarded.
- While a dialog is open, messages are hidden, except that the latest refusal or a failed save shows below it.
- With two tabs or windows open, each follows the other, even in an open form. Both keep their changes, however long the planning takes, and that goes for pins and Undo too. If both change one field, the later save wins. A maker's day is one field, unless both tabs keep its stretch, and so is the order of a list.
- If two windows' changes can't both be kept, the first stands, and the later one's window says so. That's when together they'd break a pin or a form's rule, or one changes what the other removes or replaces. A dialog also says so if it closes because another window has removed or replaced its batch or maker. A maker counts as replaced if their name and their flavors both change at once.
- The menu has a run sheet to print, and starts the next week. Before it clears or replaces a week it asks, and says how many makers and batches would go, unless none would or the week is the untouched sample. Bringing back the sample counts them all, even in a week that began as the sample.
- Changes can be undone until the page is reloaded, or shows one that another tab has made.

## The method

The brief leaves these choices to the builder.

- **Cleaning.** A full wash comes before any batch that lacks an allergen of the one before, and after each day's last batch. A color is rinsed out unless it's white or cream, or the next is the same or darker. Allergens are compared by name, so each nut is its own.
- **Shared washes.** A cleaning is split evenly among the batches that haven't been cleaned up after, and that would each have needed it alone. So two pistachio batches share a wash, and the vanilla before them pays only if the next batch has no milk. The closing wash is split among the batches since the last wash that list an allergen, or among them all if none does. Only a batch's allergens count for that, and a sorbet still pays for a rinse that its color causes. Odd minutes go to the earliest of those that pay.
- **Makers' hours.** A batch is frozen wholly within its maker's hours, and as early as its order allows. Its cleaning follows at once, even if they've left, and is split as usual. The freezer may then wait for the next maker, which is free time, is charged to nobody, and replaces no cleaning.
- **Rounds.** The maker who has been charged least gets their favorite batch that fits with everyone's hours kept, and sits out if none does. Ties go to the maker who's listed first. Later batches can change the cleaning, so a turn goes by the charges when its round begins.
- **A batch that couldn't run even alone on any open day** gets its note, and takes no other part, whether its maker can't come, their hours are too short, or it's too long. The others get the same rounds, days, times and charges as if it weren't listed. Adding one is still an edit, which plays the rounds afresh.
- **Sequencing.** Of the orders that keep everyone's hours, a day of up to ten batches gets the one with least cleaning, then the earliest end, then the fewest allergens washed out. A longer day gets an estimate. Batches are moved and swapped between days while that helps. If that finds no room and fewer than ten are placed, every arrangement is tried. After the week's tenth batch, the whole week is shuffled for a while instead, which can miss a tight fit. The three batches with the best claim on a round get the longest search.
- **Pins.** A pin holds a batch to a day. Pinning a batch to the day that it's on changes only the pin, and is never refused. Taking that pin out moves nothing either, unless the rounds have been played since, and nor does renaming a maker or a flavor. Every other change plays the rounds afresh, with all pins placed first and counted toward their makers' shares. A pin is refused if it can't fit, if its maker can't come that day, or if no order of that day's pins keeps everyone's hours, and so is an edit that would break one. The refusal names makers whose hours are enough to be in the way, and none that it needn't. If the pins are too long for the day anyway, it gives the minutes instead.
- **Notes.** A note says if a batch's maker can't come on any open day, or if their hours couldn't hold it even alone. Otherwise it gives the nearest fit among the days where it could run alone, whether or not anyone has limits. If that day would hold it but for the makers' hours, it says whose, and gives no shortfall. The nearest fit and its shortfall go by minutes alone. If every note blames makers' hours, the headline doesn't blame the freezer's.
- **Saving.** A change is saved as soon as its pins are found to fit, on top of the newest week, and the rounds are played after that. Only the week is saved, with a mark on each pin that was put in place since the rounds were played. They're played again without those pins, which gives the same plan, so the replay can show such a batch on another day at first. If they don't end with it on its day, because the save was edited or the rounds have changed since, they're played with all pins first. Pins that were accepted before get a longer search than new ones, so that a tight day doesn't make a save unreadable.

## Limits

The owner has accepted these, and the figures under "What's only tested".

- **The search for room can miss a tight fit.** About one crowded week in thirteen, at the sample's size, leaves out a batch that could fit, so longer hours can even cost a maker a batch. The page doesn't respond while it searches, so the search is to get no slower. Where makers' hours cut in, it shuffles for half as many steps or fewer, to stay within a second. The figures are under "What's only tested".
- **A day with over sixteen pins has an estimated order,** and there's no limit on pins. So that day can wrongly refuse an edit, an unpinning, or a pin on any day. It has been seen with 20 pins around makers' hours (REVIEWS.md). Pinning a batch where it is and **Unpin all** always work.
- **Where a pinned maker's hours cut into a day, refusals are exact only up to ten pins.** Past that, the same goes as past sixteen.
- **A nut that goes last pays the same share of the closing wash as the plain milk flavors before it,** since they'd need that wash too. So of two nuts on a day, the first may pay for a whole wash, and the other for a small part of one.
- **A sorbet can still pay a whole closing wash,** if no batch since the last wash lists an allergen. Someone has to, for the charges to add up.
- **There's no backup.** The week's only copy is in the browser, which can lose the last minute's changes if it's killed.

**Two windows' saves within a few milliseconds can still lose one, without a word,** since the browser has no lock on its storage. A save's time is when its window takes it in and has checked its pins. So a click that's made while a window is busy counts from when it's free, both for this and for which save is the later.

## What's proved

These hold for every week that reaches the planner, whenever planning finishes. That it always finishes, without a panic, is only tested. So are the forms, clicks and saves that make the week, and all that the page draws or says of the plan. In particular, the washes go by the allergens that were saved, and it's only tested that those are the ones that she entered.

The claims are in site/src/rules, and those on `Plan` in plan.stet are the place to start.

- **A plan is for the week that was entered.** Its days, hours, cleaning times, makers' limits and batches are that week's, in every round of the replay too, apart from the pins that came after the rounds. Each batch is either frozen once or has one note (plan.stet).
- **A batch never follows one that has an allergen it lacks without a full wash between them,** however many batches come in between. A day's last batch is followed by a wash, there are no other washes, and each gets its full time (timetable.stet).
- **No batch is frozen when its maker can't be there, pinned or not, in any round of the replay** (plan.stet). Each starts as early as its order allows, and its cleaning follows at once and in full, whatever wait comes next (timetable.stet).
- **The minutes charged to makers add up exactly to freezing plus cleaning.** Each maker is charged for just their own batches and their own shares of cleaning (schedule.stet).
- **A cleaning is charged to just the batches that caused it,** as "Shared washes" describes, and those batches pay the same to within a minute (shares.stet, timetable.stet). So nobody pays toward a wash between two batches unless they froze an allergen that the second one lacks.
- **A batch that lists no allergens pays nothing toward a closing wash if any batch since the last wash lists one,** and each of those that do has a share (timetable.stet). If none does, they all share it (shares.stet).
- **A day's batches and cleaning don't overlap, and are within its hours** (timetable.stet). Each day is checked against the freezer's hours and the makers' as it's laid out, so one that breaks them never gets into a plan. It would stop the planning instead, and that this never happens is only tested.
- **In the finished plan, a pinned batch is frozen on its day, however it was pinned. A pin or an edit that's refused leaves the plan exactly as it was,** since judging it only reads the plan (plan.stet).
- **Pinning a batch where it is, or taking such a pin out before the rounds are next played, is never refused, and changes no time, charge, note or round** (plan.stet). That a reload or a new name gives the same plan, and that every other change plays the rounds afresh, is only tested.
- **A pin or an edit is refused only if some day couldn't then hold its pins:** it's closed, a pinned maker can't come, or no order of them fits (plan.stet). The last is proved only while every day has at most sixteen pins, or ten if a pinned maker's hours cut into it. One day with more can wrongly refuse a change anywhere in the week. Whose hours are named when no order fits is only tested.
- **Each day of up to ten batches in a finished plan has the least cleaning of any order that keeps everyone's hours, and of those the earliest end** (plan.stet, timetable.stet). Further ties are only tested. That says nothing of how batches are divided among the days.
- **Given the charges and which batches fit, the rule for a turn picks the maker who has used least,** or the first listed if they tie, and their favorite batch that fits (turns.stet). Each round records the charges that the one before left (rounds.stet). That the rounds follow this rule with those charges is only tested, and so is finding what fits. So nothing proves that a batch with room gets a place, and sometimes it doesn't (see "Limits").

The rule that merges an open form's allergens with another tab's is proved to lose neither's change (merging.stet), and that forms and saves use it is tested. Which colors need a rinse, who gets a cleaning's odd minutes, and which day a note names are only tested.

## What's only tested

model.tests has the rules again, written the slow way, with none of the planner's functions. Crowded weeks, with varied days, hours and cleaning times, and with and without makers' limits, are compared with it for:

- each batch's start, its cleaning, and who pays how much, after every round;
- each day's length and each refused pin, against every order of up to ten batches;
- each note's nearest fit;
- with limits, each day's order down to its ties, and whose hours a note or a refusal names;
- each turn, including ties and a maker's own choices, and the round that each note names;
- each "it doesn't fit". For a week's first ten batches that's against every arrangement, and after those, against slotting the batch into a day as it stands.

**Larger weeks can miss room.** None of 100 crowded weeks of thirteen batches does, against every arrangement. Of 150 weeks of 18 to 30 batches that are made to fit to the minute, one does, and a test keeps that count. A much slower search, run once outside the project, found room in 15 of 200 crowded weeks of 25 batches.

With limits, none of 100 weeks of thirteen batches misses room either. Of 30 weeks of up to 25 batches that fit, but whose makers can come only ten minutes either side of their batches, six do. Over 1,000 such weeks, counted once, it was 179. None of 40 days whose 11 to 20 pins only just fit their makers' hours is refused.

Sixty crowded weeks are planned with and without batches that can never run, and every round, time, charge and other note is compared. All that's proved of this is that the search's list leaves out each unpinned batch that was found unable to run (packing.stet).

Runs of pins, unpinnings, new names and other edits are compared with a model of when the rounds are played afresh, and each plan is saved and read back.

Four saves from earlier versions, with pins in place that the rounds no longer reach, open with their pins. That every such save does isn't proved, since a long day's order is an estimate. In a trial of some 9,400 long weeks with limits, each pinned in full by the old rule, 32 needed the longer search, and none was lost. Nor was any of some 8,700 that were pinned while a batch that can never run still changed the plan.

Days of 11 to 16 batches are compared with the exact search, and days that are full with 17 to 26 pins are reordered, and lose each batch in turn.

Every pair of thirteen kinds of change is merged as two windows would, and compared with making them in turn. On the page, each kind is made by a tab that hasn't heard of another's save. Scripts race real windows on a week of 100 batches.

Examples check the rinses, the headline, the notes' words, and who gains or loses.

Nothing that the page draws is proved. Page tests read back the ribbons, waits, bars, totals and run sheet of a week that was planned by hand, and try the forms, dragging, Undo, and two tabs at once. They draw runs of keys and clicks in Allergens, of scrolls and other upsets during a drag, and of names and widths in the totals. They follow a sorbet's shares through the totals, the replay, a note, a preview and the run sheet. They check that a pin does what its preview said, where the focus goes, that the menu asks first, that no message covers a dialog, that each batch and wait has a whole label or a caption, and that the bars are long enough on A4. Whether a label fits is estimated for Helvetica and Arial. That a time field shows all of AM or PM at 390 pixels was only checked by eye.

In Chromium, the sample is planned in about 0.15 s, and a pin's preview, which plans it once for each day that the batch could move to, takes up to 0.6 s. With 100 batches competing for the same hours, those are about 0.6 s and 2.5 s. With 100 crowded into seven days, they're about 1 s and 7 s.

With limits for everyone, none of some 200 weeks of 25 batches took over 0.7 s to load, and the sample's previews took about 1 s. With 100 batches, loading and a preview take about 1 s and 2 s over four days, and 4 s and 15 s over seven. No test checks these times. They're from before sorbets were let off, but planning's counted work is about the same, and less for the sample.

## The code

In site/src, rules/ has the planning, with its lemmas in rules/proofs/. words/ turns a plan into sentences, creamery.stet has the state, and views/ draws it.

It uses Stet's look, data_table, sortable and its dragging, undo, icons, dialog, toasts, menus, tooltips, shortcuts and MultiSelect. Three parts that might have fit are left out. The question before starting over is an AlertDialog and not dialog's `confirm`, so that its counts can follow another tab. The ribbons aren't a sortable board, because the planner chooses a batch's place in its day. There are no tabs, because the page is meant to be read, and printed, from top to bottom.
