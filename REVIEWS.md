# Reviews

## 2027-01-08, at 54ac97a

One small bug, in what Checks and the sheet say about mist. No wrong count or panic was found.

Unless a case says otherwise, it's set up as in the ticket: a bench at 10°, Warm, a round at 14:00, "Only what will sell", one day from Monday, and a crate of 60 × 20 cm with a 12 cm false bottom and its produce's usual sales.

### What was tried

All of it was on the built page, in Chromium.

- **589 random stands,** loose and in trays, with closed days, mornings, sales of 0 to 5000 and crates with no room. The sheet's quantities, layers, mist, shelf lives, orders and closing counts all matched a separate model that follows single pieces.
- **1,083 presses of a fix or "Apply every fix"** on those stands. None raised the losses, took a crate off, did nothing, or changed a tray, a dry mark or expected sales.
- **Editing:** odd figures in English and French, a typed figure followed by another control or a drag, undo and redo, two tabs, a reload, a restart of the browser, and a save that's cut short. Two saves within milliseconds weren't tried.
- **The largest stands.** With 24 crates in trays for 7 days, "Apply every fix" takes under a second. Sheets with 83 refills of up to "+800 to 800 (400 trays)" fit across A4.

### Bug

**1. Checks and the printed sheet say that a crate gets no mist, while it's being misted.**

- Input: start from "Summer wall". Turn on "Keep dry" for the peppers (C2), and "Mist" for the radishes (C3). Open Checks, or the setup sheet.
- Right answer: the radishes' own nozzle stays shut, but they're still wet from the lettuces' nozzle (C4), since spray drifts 15 cm. The plan counts on that mist: it gives them 30 hours, where dry radishes last 20. The check shouldn't say that they get none.
- What it did: both say "The radishes (C3) get no mist, since it would wet the peppers (C2)." The same sheet has "Pull after 30 h" for them. So the manager is told to mend a lack of mist that isn't there, and staff aren't told that the 30 hours depend on the nozzle next door.
- Also seen on a bench of misted lettuces, misted lettuces and onions, for the crate in the middle.

### For the owner to decide

Each of these follows README.md, but could hurt a user.

1. **Rounds never round up, though the ticket asks for the nearest number of trays.** This is README's open question, and it costs most when a tray is just over the level.
   - Figs in trays of 26, for 7 days, have a level of 25 at most rounds. They're put out only on Wednesday and Friday, and miss 120 of 168 sales, to avoid spoiling about one fig a tray.
   - Lemons in trays of 100, with "All that fits", have a level of 96. None is put out, and all 40 sales are missed. A tray wouldn't crush or spoil, but it would pass the sheet's "At most 2 layers" by four lemons.
   - In both, Checks says that the crate runs out, and never that its tray is the reason.
2. **A fix can leave a crate in trays empty for the whole plan.** Take figs that sell 10 a day, in trays of 24, with "All that fits", for 3 days. "Apply every fix" switches to "Only what will sell", and then no fig is ever put out: the crate is 0% full, all 30 sales are missed, and no further fix is offered. That's allowed, since 30 missed is less than the 113 that spoiled. Should such a fix be offered?
3. **"Thrown away" stops at the last closing, and its label doesn't say so.** A 120 cm crate of pears that sell 5 a day, with "All that fits", for 2 days, shows "0.0 kg". Checks says that 113 of them, about 20 kg, will spoil afterward.
4. **A crate with no room is left out of "Sales missed".** With 120 cm of peaches, 120 cm of lemons and then tomatoes, it reads 0 "of 180 expected", though the tomatoes' 130 sales are lost. Checks and the sheet do say that they aren't stocked.
5. **"Start from" and then a reload loses the only saved stand.** The page doesn't ask first, and its notice says just "Undo brings your stand back". After a reload, Undo is disabled and no copy is left.

## 2027-01-08, at 914309f

A second review of the same code, which looked where the first didn't. It found one more small bug, in what Checks and the sheet say about a crate with no room. No wrong count or panic was found. Cases are set up as above.

### What was tried

All of it was on the built page, in Chromium.

- **6,500 random presses on 260 random stands.** After each, the page matched a separate model: the pieces and spots in the picture, the bin, the chart, how full it looks, solid heaps, the stock table, and Checks when it was open. Each Undo and Redo gave the right stand.
- **"Apply every fix" on 187 more.** None was left with a fix on offer.
- **Keys, mouse and touch:** drags to empty and full rows, a move by the keys, a crate removed while it's held, double clicks, shortcuts in lists and over the sheet, presses on the chart, and a phone's screen.
- **Saving:** full storage, blocked storage, a killed browser, and another tab's edit while the sheet is open. Two saves in the same millisecond lose one change with no warning, as README.md says, and both tabs then show the same stand.
- **Printing** to A4 in dark mode, after scrolling, and just after a notice. A stand of 4,800 carrots plays at full speed.

### Bug

**1. Checks and the printed sheet say that a produce isn't stocked, while the same sheet stocks it.**

- Input: start from "Summer wall". Change the lettuces (C4) to peaches, and under Stand, choose "Island". Open the setup sheet.
- Right answer: only the 60 cm crate of peaches in row C has no room. The 120 cm crate (A2) is on the stand, so the warning should tell them apart, as the other checks do.
- What it did: it says "The apples, peppers, radishes and peaches don't fit, so they aren't stocked." Below that, it orders 532 peaches and opens A2 with 160. Staff can't tell from the sheet that a second crate is meant.
- Also seen on a bench of 120 cm of peaches, 120 cm of lemons and then peaches again. Checks says "The peaches don't fit, so they aren't stocked", and offers "Remove them".

### For the owner to decide

1. **Fixes can leave most of the stand bare.** Take 120 cm each of pears and lettuces, both selling 20 a day, with "All that fits", for 3 days. "Apply every fix" cuts both crates to 30 cm, and "Looks full" falls from 90% to 22%, while waste falls from 8.5 kg to 0.5 kg. Checks says that 180 cm is bare, but not as a warning. The figure fell on 59 of the 187 random stands. Should a fix be allowed to cost that much?
2. **Fixes add rounds as if they cost no work.** In "Summer wall, a real week", "Apply every fix" adds a 12:00 round on all seven days, an hour after the one at 11:00. It's only for one 30 cm crate of figs that looks 66% full, yet on Monday it sends staff to all 11 crates. On some random stands it added all 11 daily rounds. Should there be a limit?
3. **Ctrl+Z in a figure's field changes the text, and not the plan,** though README.md says that it undoes every change. In "Summer wall", enter 55 as the peaches' sales, press Enter, and then Ctrl+Z. The field reads 140, but the plan keeps 55 until you leave the field, and a reload brings 55 back. Pressing Undo at that point also ends at 55.
