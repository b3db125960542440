# Fish Pass Designer

Sketch a ladder of pools around a weir, and see which fish could climb it in each month of their migration. It's a web page with no server, written in Stet. Stet's pages are experimental, and this one has been tried only in Chromium.

It's for concepts, and not for construction. The example sites are made up, and the ready-made species' seasons and limits are only illustrations.

## Using it

    stet run --watch    # serves the page, and needs Node 22.15 or later
    stet test           # runs the tests, which need Chromium
    stet prove          # proves the claims
    stet release        # writes the site to site/dist

1. Under **River levels**, type, paste or drag each month's usual level above and below the barrier. Type or paste its low and high water too, if you know them.
2. Under **Species**, give each fish its migration months and its limits.
3. Under **Ladder**, pick the pools, the slots or notches, and the resting bends. The section shows the drop, speed and churn of every step, and a fish swims up as far as it can. Choose low, usual or high water beside the months. Click a cell of the chart to see that species in that month, at the water that stops it, or a pool in the plan to make it a bend. **Suggest a ladder** looks for a small one that opens more months, and isn't sized for a species that it can't pass at all.
4. Print the **Concept sheet**, or download its schedule and chart as CSV.

A typed or pasted level may have any number of decimals. It's rounded to the nearest centimeter, with halves away from zero, and then has to be from -500 to 9000 m. A comma counts as the point, so 14,425 is 14.43, except where it could mark thousands: one digit from 1 to 9, a comma and exactly three digits, such as 1,810 or -1,810, is refused. So is anything with two marks, such as 1,808.50. A paste with a refused level changes nothing.

In the table, an arrow keeps an entry and moves one cell that way, or stays at the table's edge, even if Shift or Control is held. A refused entry stays open with its message, as it does on Enter. In a cell that was opened by Enter, F2 or a double click, Left and Right move within the text.

A paste is kept only if each cell that falls on the Month column names that row's month, in full or by its first three or more letters, in any case, and ignoring spaces around it. Otherwise all of it is refused, and the message names the first such row. Whatever is pasted over the fall is ignored.

In the graph, a press that could catch two points takes the one whose middle is nearer, and the upstream one on a tie. A point follows only the finger or the mouse that took it, until that one lifts, and meanwhile no other changes anything on the graph.

One Undo takes back one change, and changes to two different controls are always separate steps. A whole drag is one step, and so is a name that's typed in one go, up to Enter or leaving its field. One that ends as it began is no step at all. If another control changes the design in the middle of a drag, as a second hand can, the drag is a step on each side of that.

The fish that you follow stays followed when others are removed. If it's removed itself, the first is followed, until Undo brings it back. An entry reaches only the species that it was made for, and changes nothing if another tab has since removed that one or opened another design.

The browser keeps one design, and saves it as you go. A level, a limit or a species' name is saved when you press Enter or leave its field, so a reload before that loses it. A browser that crashes may lose its last minute. **Save file** and **Open** are for keeping more. Undo lasts until the page is reloaded, or another tab changes the design.

## Low and high water

Each month has three *waters*: usual, low and high. The table's columns run in that order, each with upstream first, so six can be pasted at once. A low or high level may be blank, and then follows the usual level on its side. Dragging moves only a usual level.

- Each water is worked out and judged by the same rules, and a species passes a month only if it passes at all three. Otherwise the month's obstacle is the first one at the first water that stops it, trying usual, then low, then high. Every score counts months that way, and so does **Suggest a ladder**. Levels between the three aren't tried.
- Only the design month's usual water sets the beds and sills, and the design month's warnings go by it. Every wall clears all three waters, in every month, by 0.30 m.
- A low level above the usual one on its side, or a high one below it, is judged as it was entered. The levels screen, the concept sheet and the CSV file warn of it.
- The climb and the schedule show one water, which starts at Usual and stays when the month changes.
- A design with no low or high levels, such as one that was saved before there were any, has the same figures, verdicts, suggestions and CSV file as it had then, apart from the schedule's drops and water levels.

## The schedule's centimeters

On the concept sheet and in the CSV file, the schedule gives drops and water levels in meters, with two decimals. Sills, beds and wall tops have three.

- A water level is the pool's, which is worked out to the millimeter, and then rounded to the nearest centimeter, with a half going up, so -0.155 m is -0.15. A negative figure keeps its minus sign, and zero is always 0.00.
- A drop is the step between the levels on its two sides, as they're listed, with the river at each end. It isn't rounded by itself, because the drops have to add up to the fall: Alder Mill Weir's eleven drops of about 164 mm would each be 0.16, and make 1.76 m of a 1.80 m fall. So equal drops may be listed a centimeter apart, and there four of them are 0.17.
- Fish are judged on drops in millimeters, as the section's readings, the sentence under it and the species' limits give them. So a listed drop may look just over a limit that it meets, or just within one that it breaks.

## Limits

The owner has settled each of these, and the page stays as it is.

- **One side's high water isn't tried with the other's low.** Where the two sides move separately, as below a tidal weir, a month may pass though such a pair would stop the fish.
- **Still water passes, with no warning.** If the levels are equal, a fish passes so long as its limits are met, though no flow would draw it to the entrance.
- **A listed water level is rounded from its millimeter,** so 12.9645 m is listed as 12.97, by way of 12.965.
- **The CSV file doesn't carry the method.** Only the concept sheet explains why a listed drop may seem to disagree with a verdict.
- **A suggestion may not be the best.** A ladder that passes more months may exist, even when the page finds none.
- **A dry pool's listed level may be under its bed,** since it only makes the drops add up.
- **A swipe that starts on a slider may move it,** as well as scroll the page. Undo takes that back.

## The rules

The proofs hold for every design and every pair of river levels, but they stop in three places:

- **The hydraulics are only tested.** They give each pool's water level, the flow and the churn. Every drop, depth, speed, wall and verdict is proved to follow from those figures, and is only as right as they are.
- **The page is only tested.** That covers passing an entry to the rules, and putting their answers on the screen, on the sheet and in the files.
- **That no calculation panics is only tested.**

These are proved:

- **The drops add up to the difference between the river levels,** to the millimeter. Unless the river is higher below the barrier, none of them is negative.
- **The schedule's drops add up to it too,** in whole centimeters. Each is the step between two listed levels, and is less than a centimeter from the drop that fish are judged on. Each listed level is the level in millimeters, rounded to the nearest centimeter, with a half going up.
- **There's always one more drop than pools.**
- **What's judged is what was designed.** Each water of each month is judged at the river levels that were entered for it, with a blank following the usual level. The pools, bends and openings are the ones that were chosen, at their chosen sizes, and the count of openings starts again after each bend.
- **The beds and sills stay put all year,** where the design month's usual water sets them, to the nearest millimeter. No low or high level ever moves one.
- **A depth is the water's height above the bed or the sill,** to the nearest centimeter, and is zero where that's dry.
- **A jet's speed is √(2gΔh) for its own drop,** to the nearest centimeter a second, and is zero over a dry sill. This isn't proved for a river that runs backward.
- **A species passes at a water if, and only if, every pool and opening meets its limits.**
- **It passes a month if, and only if, it passes at usual, low and high water.** Otherwise the obstacle is at the first of those that stops it.
- **The first obstacle is named.** That place does break a limit, and no place downstream of it does. The reason is the first that's true there, in the order given below, and carries the right figure and limit.
- **No fish passes a dry pool, or a sill that the water on its upstream side doesn't top.** None passes if a sill is as high as the river above. And none passes a month if, at any of its three waters, the river runs backward, or the fall is more than the fish's highest drop times the number of openings.
- **A fish that keeps to the bed passes only slots, and only with its least water on both sides of every sill,** to the nearest centimeter.
- **No fish passes a slot that's more than half as wide as a straight pool.** Each is stopped at Slot 1.
- **The score** counts the months in which a species both migrates and passes, out of those in which it migrates.
- **Each wall is at least 0.30 m above the water on both its sides,** at all three waters of every month.
- **Toggling a bend or a migration month changes no other entry.** Setting the number of pools or bends changes no entry but the row of pools and bends. There are always as many pools as were asked for.
- **An entry for one species changes no other, and changes nothing if that one has gone.** Species are told apart by ids, and no two share one when a design is opened or reloaded.
- **The check of a paste's months finds the first row whose month isn't named,** and finds none if they all are. Which texts name a month, and which cells fall on the Month column, are only tested.
- **Of two ladders, Suggest a ladder keeps the one with more passable months,** by its own count, and never takes a new one whose slots are more than half as wide as a straight pool. That its count is the page's score is only tested.

These are only tested:

- **The hydraulics:** how the fall is shared among the openings, and so each pool's level, and the flow and churn. They're compared with answers worked out by hand, with two from a separate simulation, and with a slow, plain model on generated ladders at weirs of up to 20 m. On generated ladders, every opening also has to pass the same flow, and the design month's usual water has to have equal drops and the chosen depth. Nothing has been compared with a real fish pass.
- The number and spacing of the bends, which is tried for every count of pools and bends.
- How a typed or pasted level is read and rounded, which is tried on generated levels.
- That an entry does reach its own species, that an added species gets a new id, which is random, and that a removal takes just one.
- That a wall is no higher than it needs to be.
- Which levels are warned of, and that a design with no low or high levels has the suggestion that it used to, and the CSV file apart from its drops and water levels, which is tried on the first three examples.
- Which species **Suggest a ladder** aims for, how it breaks a tie, and how good its suggestion is. It may not be the best.
- That an entry, a paste or a drag changes only the levels that it was aimed at, that a refused one changes nothing, and that one Undo takes back one change. Those are tried on drawn runs of pastes, fingers and gestures, and with every arrow and way of opening an entry.
- All that the page shows and does, including its wording, drawings, schedule, files and Undo.

The ranges of levels, sizes and limits, and the counts of months and pools, are checked at run time, as they're entered or read from a file.

## What was decided where the brief is silent

- The bed is set so that the drops are equal, and the pools have their depth, at a *design month*'s usual water. At any other, the concrete stays put and the water finds its own levels. So changing the design month's usual levels moves the bed. No bed can do that if the notches' sills are above that month's water, or its river runs backward, and the controls, the concept sheet and the CSV file warn of both. The concept sheet gives the formulas, their fixed coefficients, and what they leave out.
- Steps are numbered from downstream, in the order that a fish meets them: Slot 1, Pool 1, Slot 2 and so on.
- An opening is judged by whether it runs backward, whether it leaves a wall, the water over its sill on the upstream side, its width, whether it reaches the bed, the water over its sill on the downstream side, its drop, its speed, and the openings since the last rest. A notch stops only a fish that keeps to the bed, and so does a slot that's *perched*, with less than that fish's least water on its downstream side. Any other fish is taken to leap, within its limits. A pool is judged by its depth at its middle, its length and its churn. If a place breaks several limits, the first in that order is given.
- A slot that's more than half as wide as a straight pool leaves *no wall* to make a drop. Such a ladder can be drawn, saved and opened, but the controls, the concept sheet and the CSV file warn that its figures can't be trusted. A notch may be as wide as its pool, since its sill is the wall.
- Figures are judged as they're shown, after rounding, with drops as the section shows them, and one that's exactly at its limit passes.
- A resting bend is one of the pools. It's as long as the others and twice as wide, counts twice in the unfolded length, and always gives a full rest. Moving the slider for pools or bends spaces the bends evenly again.
- A ladder has 1 to 40 pools, and its openings are all alike.
- A water whose downstream level is the higher one is accepted, and no fish passes in its month. Its fall is just shared equally, and its flow and churn are shown as 0. If the levels are equal, the water is still, and a fish passes if its limits are met.
- Where the flow is shown as 0 L/s, neither drawing has a jet, and the plan rings an opening that stops the fish.
- A single value that's pasted into a selected block fills it, so it has to name each month that the block covers in the Month column. A paste that's too long, and misnames a month too, gets the message about the month.
- The score counts each month once for each species that migrates in it.
- The table's fall, the graph's falls and the summary's slope are the usual water's. A blank cell shows the level that it follows, and is copied as a blank.
- The warning of a river that's higher downstream names each water, unless the design has no low or high levels. It leaves out a low or high water that just repeats the usual one.
- Outside a species' season, a cell that's lost at low or high water names the water, but stays gray.
- If a fish passes the water on show and both others stop it, the sentence gives the month's obstacle. Opening another design goes back to Usual.
- **Suggest a ladder** picks its design month by the usual water, since that sets the bed. It also tries pools that are deeper by as much as the river sinks below its lowest usual level while fish migrate.

## The code

In site/src, rules/ has the model and its claims, with no vars or views. Start with climb.stet, passage.stet and year.stet. geometry/ places things in the drawings, state/ has the open design, and views/ has the screens.

The page uses Stet's look, data tables and their grid, zoomable, undo, uploads' file button, icons, tabs, menus, dialog, toasts, tooltips and shortcuts. It leaves out these:

- **the grid's own line of news,** which doesn't name the month of a typed level that's refused.
- **panes,** since the controls need just one width, and on a phone they go between two other panels.
- **combobox and MultiSelect,** since nine species fit in a menu, and a season is quicker to read as twelve toggles in a row.
- **zoomable on the plan,** where a double click would also toggle a bend. On a phone the section scrolls instead of zooming, since its frame would be too low to read.
