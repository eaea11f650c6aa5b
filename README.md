# Sharing the Batch Freezer

A page for the manager of a shared creamery. It fits the makers' batches into one freezer's week, and counts the cleaning that a flavor causes as part of its maker's share. The plan is drawn as a newspaper graphic.

It's written in Stet, whose pages are experimental, and has been tried only in Chromium. There's no server, and the week is saved in the browser.

    stet run --watch    # serves it at http://127.0.0.1:8080, with Node 22.15 or later
    stet test           # runs the tests, some of them in Chromium
    stet prove          # proves the claims
    stet release        # writes the site to site/dist

## Using it

It opens on six invented makers. **Start with your own** clears them.

- **Enter the requests** under the graphic, each with its minutes, color and allergens, and drag them into order of preference. **Hours and cleaning** sets the open days.
- **Pin a batch** by clicking it, which previews who would gain or lose on each day, or by dragging it onto a day.
- **Watch the rounds** replays how the time was awarded.
- The menu has a run sheet to print, and starts the next week. Changes can be undone until the page is reloaded.

## The method

The brief leaves these choices to the builder.

- **Cleaning.** A full wash comes before any batch that lacks an allergen of the one before, and after each day's last batch. A color is rinsed out unless it's white or cream, or the next is the same or darker. Allergens are compared by name, so each nut is its own.
- **Shared washes.** A cleaning is split evenly among the batches that haven't been cleaned up after, and that would each have needed it alone. So two pistachio batches share a wash, and the vanilla before them pays only if the next batch has no milk. The closing wash is split among the batches since the last wash.
- **Rounds.** The maker who has been charged least gets their favorite batch that fits, and sits out if none does. Ties go to the maker who's listed first. Later batches can change the cleaning, so a turn goes by the charges when its round begins.
- **Sequencing.** A day of up to ten batches gets its shortest order, and a longer day gets an estimate. Batches are moved and swapped between days while that helps. That's a local search, so it can miss a way to fit one more.
- **Pins.** A pin holds a batch to a day. Pins are placed first and count toward their maker's share, and then the rounds are played afresh, so even pinning a batch where it is can move others. An edit that would break a pin is refused too. With over ten pins on one day, a refusal goes by the estimated order.

## What's proved

These hold for every input. The claims are in site/src/rules.

- **A batch never follows one that has an allergen it lacks without a full wash between them,** however many batches come in between. A day's last batch is followed by a wash, and every wash gets its full time (timetable.stet).
- **The minutes charged to makers add up exactly to freezing plus cleaning.** Each maker is charged for just their own batches and their own shares of cleaning (schedule.stet). The shares of a cleaning differ by a minute at most (shares.stet). Choosing which batches share it is only tested.
- **A day's batches and cleaning don't overlap, and are within its hours** (timetable.stet). The hours are checked each time that a day is laid out, and it's proved that no day gets past that check. That each day is given the hours and cleaning times that were entered, and that the search never proposes one that's too long, are only tested.
- **A pin or an edit that's refused leaves the plan exactly as it was** (plan.stet). That the right pins are refused, and that the rest land on their days, is only tested.
- **A turn goes to the maker who has used least,** among those with a batch that fits, and to their favorite such batch (turns.stet). Finding what fits, and giving each round the right charges, are only tested.

## What's only tested

Generated weeks check that each batch is either frozen once or has a note, that pins are kept, and that nobody is passed over whose batch could be slotted into a day. The sequencing is compared with trying every order, for up to five batches. Examples check the rinses, the headline, the notes, and who gains or loses.

Nothing that the page draws is proved. Page tests read back the ribbons, bars, totals and run sheet of a week that was planned by hand, and try the forms, dragging, Undo, and two tabs at once.

The sample is planned in about 15 ms. A week of 100 batches takes about a third of a second, and its pin preview about three seconds.

## The code

In site/src, rules/ has the planning, words/ turns a plan into sentences, creamery.stet has the state, and views/ draws it.

It uses Stet's look, data_table, sortable and its dragging, undo, icons, dialog, toasts, menus, tooltips, shortcuts and MultiSelect. Two parts that might have fit are left out. The ribbons aren't a sortable board, because the planner chooses a batch's place in its day. There are no tabs, because the page is meant to be read, and printed, from top to bottom.
