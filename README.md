# Produce Stand Builder

A web page for planning a fruit and vegetable stand that looks full while holding only what will sell before it spoils. It runs in the browser with no server, and saves your stand there. It's written in Stet, whose pages are experimental, and has only been tried in Chromium.

    stet run --watch    # serves the page, and prints its address
    stet release        # writes the site to site/dist

## Using it

1. Press a crate in the picture to choose its produce, size, false bottom, expected sales, pieces per tray and mist. **Week** has the days to plan, with their hours, trade and extra rounds. **Stand** and **Refills** have the rest, and **Layout** moves crates by dragging.
2. Press Play (or P), or drag along the chart, to watch sales hollow out the piles. Each piece in a crate is drawn, and gets spots in the last quarter of its life.
3. Open **Checks** for crushing depth, ripening neighbors, blocked mist, trays that are too large, and crates that sell out, spoil or look thin. A crate that's too deep for its fruit is left looking hollow, and the checks say why. Most come with a fix: the best one that neither raises the stand's losses nor empties a crate, if there is one. You can still make any change by hand, and every change can be undone (Ctrl+Z) and redone (Ctrl+Shift+Z). Those keys work in the sales, tray and trade fields too, but if a figure is typed and not yet entered, either one only puts the field back to the plan's figure.
4. Print the **Setup sheet**, which has what to order each day, the opening quantities and each refill round.

A crate whose own nozzle is shut may still be wetted by another's, and its shelf life counts on that. Checks and the sheet then name each crate that its mist comes from.

For a quick tour, start from "Peach cart, the old way", play it, and then apply every fix. "Summer wall, a real week" has a busy Saturday and a short Sunday.

### The week

- A plan is 1 to 7 days from a first day, which can't be closed. Closed days count among them, and the plan ends at the last closing within them.
- Each weekday is open "All day" (08:00 to 20:00) or for the "Morning" (08:00 to 13:00), or is "Closed". It has a trade, from 10 to 300% of a usual day's, and may have rounds of its own besides those of every day. A time that's both is one round.
- A crate's sales for a day are its expected sales times that percentage, to the nearest piece, with halves going up. A morning sells what that day would have sold by 13:00, and the rest isn't missed.
- While the shop is shut, nothing is sold, bruised or refilled, but produce ages and spoils. A day keeps its trade and its rounds for when it's opened again.
- The week repeats after the plan ends, so "Only what will sell" runs short-lived produce down before a closure, even one that's past the last planned day.
- Where a crate misses sales on only one weekday, a round that's offered for that is for that weekday alone. Like any refill fix, it's offered only if it does enough good over the whole plan, so a few missed sales in a week may get none. No fix changes the hours, the trade or the first day.
- "To order", on the sheet, has the pieces of each produce that are put out on each open day, with the opening stock in the first. Each line ends with its own total, in pieces and kilograms.
- A stand that was saved before there were weeks starts on Monday, with every day at "All day" and 100%.

### Trays

- Each crate has its "Pieces per tray", from 1 to 200. It starts at 1, which means loose, as in every example and every stand that was saved before there were trays. Choosing another produce puts it back to 1, and no fix changes it.
- The opening stock and each refill are whole trays: as many as go in without passing the level that the round would fill the crate to if it were loose, even where one more would come nearer to it. That may be none, and the sales that this loses are missed. It's the same for "Only what will sell" and "All that fits".
- The picture, the figures, the checks and the fixes all follow the trays. "Solid heaps" are worked out loose.
- A crate has "Tray too large" exactly when the opening or a round leaves it empty though its level is above 0. The check gives the first such time and the level then, and has no fix.
- If a crate misses a sale before any piece has been put out in it, "Sells out" says that they "open with none", in place of when they first run out.
- On the sheet, a crate in trays opens with "150 (5 trays)", and a refill reads "+60 to 145 (2 trays)". With no trays they read "0" and "–". "To order" is in pieces. So that they fit the page, a stand with any trays has three rounds to a table, and not four.

### Limits

- "Thrown away" stops at the last closing. What's left then and will spoil is counted only in the checks.
- A crate with no room counts in no figure, so its sales are neither expected nor missed. Checks and the sheet name each such crate by its width, produce and row.
- "Start from" replaces the only saved stand, without asking. Undo brings it back, but doesn't outlast a reload or another tab's edit.
- A fix may leave shelf bare, or add rounds without counting the work.
- The browser has no lock on its storage, so if two tabs save within a few milliseconds, one change may be lost.
- A sales, tray or trade figure is saved only at Enter, or on leaving its field, so one that's typed but not entered is lost at a reload. Anything but a whole number from 0 to 5000 for sales, 1 to 200 for a tray, or 10 to 300 for trade, even a blank, is refused in those words, and the field goes back to the plan's figure.
- Where the chart has no room for "Wednesday", as with seven days on a phone, it shortens each name to three letters.

## The rules, and what's proved

The manager's choices are turned into one plan, which the picture, the figures and the sheet all read. These rules are proved for every plan, at every hour of it. Most of the claims are in promises.stet, and on the types `Plan`, `Display` and `Ledger`.

- **Opening stock plus refills equals sales, waste and what remains,** in whole pieces, for each crate and for the whole stand. Stock arrives only at opening time and on the rounds that were chosen. The sheet is given each of those rounds once, and they add up to all that's put out.
- **Each day's sales, made and missed, are exactly those expected** for its trade and its hours. Nothing is sold, missed, bruised or refilled while the shop is shut. The plan ends at the last closing within its days.
- **Each produce's daily orders add up to its opening stock plus refills,** over all its crates. Each produce on the stand has one order, with a figure for each open day, and no other produce has any.
- **No pile is deeper than its fruit can bear,** even if it's filled to its "At most" layers. A part layer counts as a whole one, and each degree of tilt adds 1.5 mm.
- **Mist never reaches produce that's marked to stay dry.** On a stand with water, a nozzle that's asked for opens exactly when it would wet no such crate. A crate is wet exactly when an open nozzle reaches it. Spray is taken to reach at least 15 cm to each side, in its own row, the next one behind and the next one down, and in every lower row from a tilt of 20°. It never reaches two rows behind.
- **Peaches and apricots lose a third of their life exactly when they touch apples, pears, bananas or avocados,** and only once.
- **No piece stays out past its shelf life.**
- **With "Only what will sell", nothing spoils, even after the last closing.** A crate never holds more than shoppers will take within its shelf life, going by the hours and trade of the days that come next. The pieces that shoppers bruise still count as waste.
- **A crate's opening stock and every refill are whole trays.** A crate's level is all that fits, or with "Only what will sell", what will sell if that's less. A round never goes over the level, and never stops a whole tray or more short of it. So a loose crate is filled exactly to its level, and an empty one whose tray is larger than its level stays empty. The sheet is given the right count of trays.
- **"Tray too large" is listed exactly when the opening or a round leaves a crate empty though its level is above 0.** The time that it finds is the first such, and the level then is less than a tray. Putting them into words is only tested.
- **The plan is the one that was asked for.** It has the chosen tilt, climate, rounds and week, and each crate has its chosen produce, size, false bottom, sales, pieces per tray and dry mark. A crate is left out only if it doesn't fit beside the others. None is planned twice, overlaps another or hangs off the stand.

These are proved of changes to a stand. "A fix" includes "Apply every fix".

- **No fix raises the stand's losses.** Those are the pieces that spoil, even after the last closing, plus the sales that are missed. Only their total is held down, so a fix may miss more sales in order to spoil less. A crate that has no room on the stand counts for nothing.
- **No fix empties a crate.** If any piece is put out in a crate during the plan, that's still so after a fix, whichever crate the fix is for. It may still be empty for part of the plan.
- **No fix changes a crate's produce or pieces per tray,** or the hours, the trade, the first day or the number of days.
- **A "Keep dry" mark stays on its crate** through a fix, a drag, a change of produce or of rounds, and adding, editing or removing another crate.
- **A new first day or new hours are refused exactly when the plan would start on a closed day.** A change to one weekday leaves the others alone.
- **A stand reads back from its saved text unchanged.**

### Where the proofs stop

These are only tested:

- **That the controls make those changes, and to the stand as it now is.** dry_marks.tests follows a mark through each setting, the fixes, a drag, undo, a reload, a second tab and full storage. A tab that has missed another's save catches up before it opens the sheet, and refuses one edit rather than save over it. views/number_field.tests compares random runs of typing, entering, undoing and redoing in each kind of field with a model.
- **All that the page draws, says or prints,** apart from two claims: a line of the stock table balances, and the sheet's word for mist is "On" just for an open nozzle. Page tests read back figures that were worked out by hand. sheet/followed.tests follows the printed sheet piece by piece, for 34 stands of up to 24 crates and 83 refills, and compares it with a model of its own. views/wording.tests holds what the checks say about trays, missed sales, mist and room against what happens on random stands.
- **The figures that the rules start from.** The trading is also compared with a model that follows single pieces through random weeks, loose and in trays.
  - What fits in a crate: the pieces in a layer, and the number of layers.
  - What will sell in a shelf life: how a day's sales are spread over its hours, and how many pieces shoppers bruise.
  - Shelf lives: how heat, mist and neighbors change them, other than for peaches and apricots.
  - Which produce rots when wet, and that mist goes no further sideways or downhill than it should.
- **The rest of the checks and fixes:** that the checks find each of the other troubles, that a fix helps and is the best one allowed, and which days its round is for. Also how many pieces spoil after the last closing with "All that fits", and that "Remove it" or "Remove them", for crates with no room, leaves the losses as they were and empties no other crate.
- **That a fix doesn't lower the losses by taking off the stand a crate that was never stocked.** No fix changes the expected sales or the climate either, but that has no claim or test of its own.
- **The other figures and the layout:** which day each ordered piece falls under, the order's weights and its alphabetical lines, how full a pile looks, that solid heaps are loose, the order of crates in a row, and where a dragged crate lands.
- **That nothing panics.** Most claims are about calls that return. A loaded stand is checked as the page runs: its ids are unique, its numbers are in range, its first day is open and its false bottoms fit. If it fails, the page says so, and shows another.

To run the proofs and the tests:

    stet prove --thorough
    stet test --thorough --scripts

## What it assumes

The proofs are about this model, and its numbers are estimates that weren't measured in a shop. Those for each produce are in site/src/rules/produce.stet.

- Every day sells exactly as expected, and the stand stays up after the last planned day, so the last round fills it for the days that follow. Shoppers who find the shop shut don't come back on another day, beyond what its trade says. The figures stop at the last closing, but the checks also count what's left then and will spoil.
- Refills arrive fresh, and produce stays out and ages while the shop is shut. Older pieces are put on top and sell first.
- Spray drifts 15 cm to each side and falls on the next row down. From a tilt of 20° it runs down every row. It also reaches the next row behind, across the same width, whatever the crates' depths and the tilt, but never two rows behind. Produce that rots when wet can't lose its dry mark.
- Neighbors that give off ethylene take a third off a sensitive produce's life, once however many there are, and mist adds half to a thirsty one's. Peaches and apricots are ripened only by apples, pears, bananas and avocados. Crates that only meet at a corner aren't neighbors.
- "Solid heaps" are the same crates kept looking full with fruit alone. That's only a figure to compare with, and ignores crushing.

## The code

In site/src, rules/ has the model and its claims, and no vars or views. editor.stet, selection.stet and playback.stet have the state, and keys.stet the shortcuts. scene/ draws the shopper's view, sheet/ is the setup sheet, and views/ has the rest.

It uses Stet's look, data_table, sortable, undo, icons, dialog, tabs, menus, toasts, tooltips and shortcuts. Three parts that might have fitted were left out:

- combobox, since the 18 kinds of produce fit in one select, which already finds one by its first letters.
- zoomable, since the picture is meant to be seen whole, as a shopper would see it, and its counts are also in a table.
- panes, since the settings have one good width, and the page scrolls as a whole.
