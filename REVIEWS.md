# Reviews

## 2027-01-08, at 54ac97a

One small bug, in what Checks and the sheet say about mist. No wrong count or panic was found.

Unless a case says otherwise, it's set up as in the ticket: a bench at 10°, Warm, a round at 14:00, "Only what will sell", one day from Monday, and a crate of 60 × 20 cm with a 12 cm false bottom and its produce's usual sales.

### What was tried

All of it was on the built page, in Chromium.

- **589 random stands,** loose and in trays, with closed days, mornings, sales of 0 to 5000 and crates with no room. The sheet's quantities, layers, mist, shelf lives, orders and closing counts all matched a separate model that follows single pieces.
- **1,083 presses of a fix or "Apply every fix"** on those stands. None raised the losses, took a crate off, did nothing, or changed a tray, a dry mark or expected sales.
- **Editing:** odd figures in English and French, a typed figure followed by another control or a drag, undo and redo, two tabs, a reload, a restart of the browser, and a save that's cut short. Two saves within milliseconds weren't tried.
- **The largest stands.** With 24 crates in trays for 7 days, "Apply every fix" takes under a second. Sheets with 83 refills of up to "+800 to 800 (400 trays)" fit across A4.

### Bug

**1. Checks and the printed sheet say that a crate gets no mist, while it's being misted.**

- Input: start from "Summer wall". Turn on "Keep dry" for the peppers (C2), and "Mist" for the radishes (C3). Open Checks, or the setup sheet.
- Right answer: the radishes' own nozzle stays shut, but they're still wet from the lettuces' nozzle (C4), since spray drifts 15 cm. The plan counts on that mist: it gives them 30 hours, where dry radishes last 20. The check shouldn't say that they get none.
- What it did: both say "The radishes (C3) get no mist, since it would wet the peppers (C2)." The same sheet has "Pull after 30 h" for them. So the manager is told to mend a lack of mist that isn't there, and staff aren't told that the 30 hours depend on the nozzle next door.
- Also seen on a bench of misted lettuces, misted lettuces and onions, for the crate in the middle.

### For the owner to decide

Each of these follows README.md, but could hurt a user.

1. **Rounds never round up, though the ticket asks for the nearest number of trays.** This is README's open question, and it costs most when a tray is just over the level.
   - Figs in trays of 26, for 7 days, have a level of 25 at most rounds. They're put out only on Wednesday and Friday, and miss 120 of 168 sales, to avoid spoiling about one fig a tray.
   - Lemons in trays of 100, with "All that fits", have a level of 96. None is put out, and all 40 sales are missed. A tray wouldn't crush or spoil, but it would pass the sheet's "At most 2 layers" by four lemons.
   - In both, Checks says that the crate runs out, and never that its tray is the reason.
2. **A fix can leave a crate in trays empty for the whole plan.** Take figs that sell 10 a day, in trays of 24, with "All that fits", for 3 days. "Apply every fix" switches to "Only what will sell", and then no fig is ever put out: the crate is 0% full, all 30 sales are missed, and no further fix is offered. That's allowed, since 30 missed is less than the 113 that spoiled. Should such a fix be offered?
3. **"Thrown away" stops at the last closing, and its label doesn't say so.** A 120 cm crate of pears that sell 5 a day, with "All that fits", for 2 days, shows "0.0 kg". Checks says that 113 of them, about 20 kg, will spoil afterward.
4. **A crate with no room is left out of "Sales missed".** With 120 cm of peaches, 120 cm of lemons and then tomatoes, it reads 0 "of 180 expected", though the tomatoes' 130 sales are lost. Checks and the sheet do say that they aren't stocked.
5. **"Start from" and then a reload loses the only saved stand.** The page doesn't ask first, and its notice says just "Undo brings your stand back". After a reload, Undo is disabled and no copy is left.
