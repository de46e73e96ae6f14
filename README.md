# Produce Stand Builder

A web page for planning a fruit and vegetable stand that looks full while holding only what will sell before it spoils. It runs in the browser with no server, and saves your stand there. It's written in Stet, whose pages are experimental, and has only been tried in Chromium.

    stet run --watch    # serves the page, and prints its address
    stet release        # writes the site to site/dist

## Using it

1. Press a crate in the picture to choose its produce, size, false bottom, expected sales and mist. **Stand** and **Refills** have the rest, and **Layout** moves crates by dragging.
2. Press Play (or P), or drag along the chart, to watch sales hollow out the piles. Each piece in a crate is drawn, and gets spots in the last quarter of its life.
3. Open **Checks** for crushing depth, ripening neighbors, blocked mist, and crates that sell out, spoil or look thin. Most come with a fix, and every change can be undone (Ctrl+Z).
4. Print the **Setup sheet**, which has the opening quantities and each refill round.

For a quick tour, start from "Peach cart, the old way", play it, and then apply every fix.

## The rules, and what's proved

The manager may ask for anything. That `Design` is turned into a `Plan`, which the picture, the figures and the sheet all read. These are proved for every plan, at every hour of it:

- **Opening stock plus refills equals sales, waste and what remains,** in whole pieces, for each crate and for the stand. Stock arrives only at opening or on a round (ledger.stet, stocking.stet).
- **No pile is deeper than its fruit can bear,** counting a part layer as a whole one, and adding 1.5 mm for each degree of tilt. A crate that's too deep is left looking hollow, and the checks say why (pile.stet, display.stet).
- **Mist never reaches produce that's marked to stay dry.** On a stand with water, a nozzle that's asked for opens exactly when it would wet no such crate. Its reach always includes its own crate, and those that touch it beside or below (misting.stet, plan.stet).
- **With "Only what will sell", nothing spoils.** That isn't bought by cheating: no piece outstays its life, and a round holds nothing back that would both fit and sell (stocking.stet, plan.stet). Shoppers still bruise a few pieces, which count as waste.

Crates are also proved to stay on the stand and never overlap.

These are only tested: that each crate of the layout is planned, with the sales and rounds that were chosen, the sales forecast, shelf lives and ripening neighbors, how much further mist drifts and runs, how full a pile looks, the checks and their fixes, saving and undo, that making a plan doesn't panic, and all that the page draws or prints. The trading is compared with a model that follows single pieces, and page tests read back figures that were worked out by hand.

    stet prove --thorough
    stet test --thorough --scripts

## What it assumes

The proofs are about this model, and its numbers are estimates that weren't measured in a shop. Those for each produce are in site/src/rules/produce.stet.

- The shop opens from 08:00 to 20:00, every day sells exactly as expected, and trade goes on after the last planned day.
- Refills arrive fresh, and produce stays out and ages overnight. Older pieces are put on top and sell first.
- Spray drifts 15 cm to each side and falls on the next row down. From a tilt of 20° it runs down every row. Produce that rots when wet can't lose its dry mark.
- A neighbor that gives off ethylene takes a third off a sensitive produce's life, and mist adds half to a thirsty one's.
- "Solid heaps" are the same crates kept looking full with fruit alone. That's only a figure to compare with, and ignores crushing.

## The code

In site/src, rules/ has the model and its claims, and no vars or views. editor.stet, selection.stet and playback.stet have the state. scene/ draws the shopper's view, sheet/ is the setup sheet, and views/ has the rest.

It uses Stet's look, data_table, sortable, undo, icons, dialog, tabs, menus, toasts, tooltips and shortcuts. Three parts that might have fitted were left out:

- combobox, since the 18 kinds of produce fit in one select, which already finds one by its first letters.
- zoomable, since the picture is meant to be seen whole, as a shopper would see it, and its counts are also in a table.
- panes, since the settings have one good width, and the page scrolls as a whole.
