# Produce Stand Builder

This is a web page for a produce manager who wants a fruit and vegetable stand to look full, while it holds only what will sell before it spoils. You choose the stand, its crates and their produce. The page shows the piles hour by hour, says what's wrong with them, and prints a setup sheet for the staff.

It runs in the browser with no server, and saves your stand there. It's written in Stet, whose pages are experimental, and it has only been tried in Chromium.

## Starting it

Run this in the project's folder, and open the address that it prints:

    stet run --watch

To publish the page, run `stet release`, which writes the site to site/dist.

## From a stand to a printed sheet

1. Press **Start from**, and choose **Peach cart, the old way**. Its five deep crates have no false bottoms, and get all that fits. The figures above the picture say that over 3 days it looks **48%** full, and **33.2 kg** is thrown away.
2. Press **Play** (or P), or drag along the chart, to watch sales hollow out the piles. Each piece in a crate is drawn.
3. Open **Checks**, which lists seven warnings. The first says "The peaches (A1) bear only 15.0 cm, so at this tilt the pile stops at 2 layers and looks 43% full at best." Its fix is "Use a false bottom of 23 cm".
4. Press **Apply every fix**. Four crates get false bottoms, the peaches move away from the bananas, and the rounds bring only what will sell. Checks now says "Nothing to mend". The cart looks **96%** full, **3.8 kg** is thrown away, and no sale is missed.
5. Press **Setup sheet**, and then **Print**. The sheet has what to order each day, how to build and open each crate, and each refill round. For the peaches, it says to order 124, 63 and 62 on the three days, to open with 124 on a false bottom of 23 cm, and to bring "+63 to 125" at 08:00 on Tuesday.

To plan your own stand, press a crate in the picture, and choose its produce, size, false bottom, expected sales, pieces per tray and mist. Press a + to add a crate, and drag crates under **Layout** to move them. **Stand** has the kind of stand, its tilt and the heat of the shop. **Week** has the days to plan, with their hours, trade and extra rounds, and **Refills** has the rounds of every day and how far they fill. To see a busy Saturday and a short Sunday, start from "Summer wall, a real week".

## The rules

Your choices are turned into one plan, which the picture, the figures, the checks and the sheet all read. A rule that's marked **Proved** holds for every plan, at every hour of it, or for every change that it names. The others aren't proved, and "What's only tested", below, says how they're checked.

### The stand and its piles

A crate that's too deep for its fruit is left looking hollow. A crate that has no room on the stand counts in no figure, so its sales are neither expected nor missed.

- **Proved:** The plan is the one that was asked for. It has the chosen tilt, climate, rounds and week, and each crate has its chosen produce, size, false bottom, sales, pieces per tray and dry mark.
- **Proved:** A crate is left out only if it doesn't fit beside the others. None is planned twice, overlaps another or hangs off the stand.
- **Proved:** No pile is deeper than its fruit can bear, even if it's filled to the "At most" layers on the sheet. A part layer counts as a whole one, and each degree of tilt adds 1.5 mm.

### The week

A plan is 1 to 7 days from a first day, and closed days count among them. Each weekday is open "All day" (08:00 to 20:00) or for the "Morning" (08:00 to 13:00), or is "Closed". It has a trade, which is a percentage of a usual day's. It may have rounds of its own besides those of every day, and a time that's both is one round. A closed day keeps its trade and its rounds for when it's opened again. Where the chart has no room for "Wednesday", as with seven days on a phone, it shortens each name to three letters.

- **Proved:** The plan ends at the last closing within its days.
- **Proved:** A crate's sales for a day, made and missed, are exactly its expected sales times that day's trade, to the nearest piece, with halves going up. A morning sells what that day would have sold by 13:00, and the rest isn't missed.
- **Proved:** Nothing is sold, missed, bruised or refilled while the shop is shut.
- **Proved:** A new first day or new hours are refused exactly when the plan would start on a closed day. A change to one weekday leaves the others alone.

### Rounds and trays

Each crate has its "Pieces per tray". That starts at 1, which means loose, as it is in every example, and choosing another produce puts it back to 1. The picture, the figures, the checks and the fixes all follow the trays, and the sales that trays lose are missed.

A crate's *level* is what a round would fill it to if it were loose. With "All that fits", that's all that fits. With "Only what will sell", it's what will sell, if that's less.

- **Proved:** Stock arrives only at opening time and on the rounds that were chosen.
- **Proved:** The opening stock and each refill are as many whole trays as go in without passing the level, even where one more would come nearer to it. So a loose crate is filled exactly to its level, and an empty one whose tray is larger than its level stays empty.

### Only what will sell

What will sell is what shoppers will take within the produce's shelf life, going by the hours and trade of the days that come next. The week repeats after the plan ends, so short-lived produce is run down before a closure, even one that's past the last planned day. The pieces that shoppers bruise still count as waste.

- **Proved:** With this choice, a crate never holds more than will sell, and nothing spoils, even after the last closing.

### Mist

A crate that asks for mist has a nozzle. Any crate can be marked "Keep dry", and produce that rots when wet can't lose that mark.

Spray is taken to drift 15 cm to each side. Across that width it wets its own row, the next one behind and the next one down, whatever the crates' depths. From a tilt of 20° it runs down every lower row too. It never reaches two rows behind. It's proved to go at least this far, and no further behind, but only tested that it goes no further sideways or downhill.

- **Proved:** Mist never reaches produce that's marked to stay dry. On a stand with water, a nozzle that's asked for opens exactly when it would wet no such crate.
- **Proved:** A crate is wet exactly when an open nozzle reaches it, which may be another crate's.

### Shelf life

Produce ages and spoils while the shop is shut too, and the picture gives a piece spots in the last quarter of its life. Mist from any nozzle adds half to a thirsty produce's life. Neighbors that give off ethylene take a third off a sensitive produce's life, once, however many there are. Crates that only meet at a corner aren't neighbors.

- **Proved:** No piece stays out past its shelf life.
- **Proved:** Peaches and apricots lose that third exactly when they touch apples, pears, bananas or avocados.

### Checks

Checks and the sheet warn of crushing depth, ripening neighbors, mist that's held back, trays that are too large, and crates that sell out, spoil or look thin. They name each crate that has no room by its width, produce and row. If a crate's own nozzle is shut but it's wetted by others, they name each crate that its mist comes from. If a crate misses a sale before any piece has been put out in it, "Sells out" says that they "open with none", in place of when they first run out.

- **Proved:** "Tray too large" is listed exactly when the opening or a round leaves a crate empty though its level is above 0. The time that it finds is the first such, and the level that it gives for then is less than a tray.

### Fixes

Most warnings come with a fix, though "Tray too large" has none. The fix is the best one that keeps the rules below, if there is one, and you can still make any change by hand. Those rules hold for "Apply every fix" too.

Where a crate misses sales on only one weekday, a round that's offered for that is for that weekday alone. Like any refill fix, it's offered only if it does enough good over the whole plan, so a few missed sales in a week may get none. A fix may leave shelf bare, or add rounds without counting the work.

- **Proved:** No fix raises the stand's losses. Those are the pieces that spoil, even after the last closing, plus the sales that are missed. Only their total is held down, so a fix may miss more sales in order to spoil less.
- **Proved:** No fix empties a crate. If any piece is put out in a crate during the plan, that's still so after a fix, whichever crate the fix is for. It may still be empty for part of the plan.
- **Proved:** No fix changes a crate's produce, dry mark or pieces per tray, or the hours, the trade, the first day or the number of days.

It's only tested that a fix doesn't lower the losses by taking off the stand a crate that was never stocked. The same goes for "Remove it" and "Remove them", for crates with no room, which leave the losses as they were and empty no other crate. No fix changes the expected sales or the climate either, but that has no claim or test of its own.

### The counts and the sheet

The figures, such as "Thrown away", stop at the last closing. What's left then and will spoil is counted only in the checks. "Solid heaps" are the same crates kept looking full with loose fruit alone. That's only a figure to compare with, and it ignores crushing.

"To order", on the sheet, has the pieces of each produce that are put out on each open day, with the opening stock in the first. Its lines are in alphabetical order, and each ends with its own total, in pieces and kilograms. It counts pieces even for a crate in trays. Elsewhere on the sheet, such a crate opens with "150 (5 trays)", and a refill reads "+60 to 145 (2 trays)". With no trays, they read "0" and "–". So that they fit the page, a stand with any trays has three rounds to a table, and not four.

- **Proved:** Opening stock plus refills equals sales, waste and what remains, in whole pieces, for each crate, each line of the stock table and the whole stand.
- **Proved:** The sheet is given each round once, with the right count of trays, and the rounds add up to all that's put out.
- **Proved:** Each produce on the stand has one order, with a figure for each open day, and no other produce has any. Those figures add up to its opening stock plus refills, over all its crates.
- **Proved:** The sheet's word for mist is "On" just for an open nozzle.

### Editing and saving

A sales, tray or trade figure is saved only at Enter, or on leaving its field, so one that's typed but not entered is lost at a reload. It has to be a whole number, from 0 to 5000 for sales, 1 to 200 for a tray, or 10 to 300 for trade. Anything else, even a blank, is refused with that range, and the field goes back to the plan's figure.

Every change can be undone (Ctrl+Z) and redone (Ctrl+Shift+Z). Those keys work in the three fields too, but if a figure is typed and not yet entered, either one only puts the field back to the plan's figure. "Start from" replaces the only saved stand, without asking. Undo brings it back, but doesn't outlast a reload or another tab's edit.

A tab that has missed another's save catches up before it opens the sheet, and refuses one edit rather than save over it. The browser has no lock on its storage, though, so if two tabs save within a few milliseconds, one change may be lost.

A saved stand is checked each time that it's loaded: its ids must be unique, its numbers in range, its first day open, and its false bottoms low enough to fit. If it fails, the page says so, and shows another. A stand that was saved before there were weeks starts on Monday, with every day at "All day" and 100%, and one from before there were trays is loose.

- **Proved:** A "Keep dry" mark stays on its crate through a drag, a change of produce or of rounds, and adding, editing or removing another crate.
- **Proved:** A stand reads back from its saved text unchanged.

## What it assumes

The proofs are about a model of a shop. Its numbers are estimates that weren't measured in one, and those for each produce are in site/src/rules/produce.stet.

- Every day sells exactly as expected. Shoppers who find the shop shut don't come back on another day, beyond what its trade says.
- The stand stays up after the last planned day, so the last round fills it for the days that follow.
- Refills arrive fresh, and produce stays out while the shop is shut. Older pieces are put on top, and sell first.

## What's only tested

The proofs stop at the plan, and at the functions that change a stand. These jobs around them are only tested.

- **The controls.** Tests show that they make those changes, and to the stand as it now is. dry_marks.tests follows a mark through each setting, the fixes, a drag, undo, a reload, a second tab and full storage. views/number_field.tests compares random runs of typing, entering, undoing and redoing with a model.
- **What the page draws, says and prints,** apart from the stock table's balance and the word for mist. Page tests read back figures that were worked out by hand. sheet/followed.tests follows the printed sheet piece by piece, for 34 stands of up to 24 crates and 83 refills, and compares it with a model of its own. views/wording.tests holds what the checks say about trays, missed sales, mist and room against what happens on random stands.
- **The figures that the rules start from.** Those are the pieces in a layer, the number of layers, how a day's sales are spread over its hours, how many pieces shoppers bruise, and which produce rots when wet. So is how heat, mist and neighbors change a shelf life, other than for peaches and apricots. rules/stocking.tests compares the trading with a model that follows single pieces through random weeks, loose and in trays.
- **The rest of the checks and fixes.** Tests show that each of the other troubles is found, that a fix helps and is the best one allowed, and which days its round is for. They also count the pieces that spoil after the last closing with "All that fits".
- **The other figures and the layout.** Those are the day that each ordered piece falls under, the weights, how full a pile looks, solid heaps, the order of crates in a row, and where a dragged crate lands.
- **That nothing panics.** Most claims are about calls that return.

## Working on the code

To run the proofs and the tests:

    stet prove --thorough
    stet test --thorough --scripts

The code is in site/src.

- rules/ has the model and its claims, and no vars or views. A `Design` is what the manager asks for, and a `Plan` is what follows from it. promises.stet has most of the claims, under the headings above, and says where the others are.
- A fix goes through four files in rules/. change.stet has the kinds of change, proposals.stet picks those to try, ranking.stet scores them, and advice.stet chooses the best that's safe.
- editor.stet, selection.stet and playback.stet have the state, and keys.stet has the shortcuts.
- scene/ draws the shopper's view, sheet/ is the setup sheet, and views/ has the rest.
- A file's tests are beside it, and those that span several views are named for their subject, as fixes.tests is. Page tests share the steps in page_helpers.tests, and rules/helpers.tests builds stands. readme.tests runs the example above.

The spec functions and the tests' slow models look like copies of the code that they check. Keep them apart from it, so that one slip can't change both.

The page uses Stet's look, data_table, sortable, undo, icons, dialog, tabs, menus, toasts, tooltips and shortcuts. It leaves out three parts that might have fitted:

- It doesn't use combobox, since the 18 kinds of produce fit in one select, which already finds one by its first letters.
- It doesn't use zoomable, since the picture is meant to be seen whole, as a shopper would see it, and its counts are also in a table.
- It doesn't use panes, since the settings have one good width, and the page scrolls as a whole.
