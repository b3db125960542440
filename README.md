# Fish Pass Designer

A weir stops fish from swimming upstream. This page helps you to sketch a ladder of pools around it, and shows which fish could climb that in each month of their migration.

It's for concepts, and not for construction. The example sites are made up, and the ready-made species' seasons and limits are only illustrations.

- A **pool** is one step of the ladder. Water drops from each pool to the next, through an opening in the wall between them.
- A **slot** is a narrow opening that reaches down to the bed.
- A **notch** is an opening in the top of the wall, which the water spills through.
- A **sill** is the bottom edge of an opening. A slot's is at the bed, and a notch's is above it.
- **Churn** is how rough a pool is. It's the power of the water that falls into it, in watts for each cubic meter.

## Try it

The page is written in Stet, and has no server. Stet's pages are experimental, and this one has been tried only in Chromium. With Node 22.15 or later, run this, and open the address that it prints:

    stet run --watch

1. The page opens on Alder Mill Weir, with ten pools. If you've used it before, choose that under **Examples**. Its score is "11 of 23 migration months are passable".
2. In the chart **Who can pass**, click Atlantic salmon's cell for July. The page says "Atlantic salmon is stopped at Pool 1. The pool is 0.69 m deep, and it needs 0.80 m." The ladder's bed was set for May, and the river is lower in July.
3. Click **Suggest a ladder**. It gives 14 pools with 2 bends, each 2.70 by 1.80 by 0.80 m, and 0.30 m slots, with the bed set for July. Now 23 of 23 months are passable.
4. Open the **Concept sheet**, and click **Print**. Or click **Download CSV** for its schedule and chart, as "Alder Mill Weir.csv".

For a site of your own, type, paste or drag each month's levels under **River levels**, and give each fish its months and limits under **Species**. Then pick the pools, openings and resting bends under **Ladder**. The section there shows the drop, speed and churn of every step, and a fish swims up as far as it can.

## What's proved, and what's only tested

For every design and every pair of river levels, it's proved that the drops add up, that a fish passes just when its limits are met, and that its first obstacle is the one that's named. The rules below mark all that's proved with **Proved**, and the rest of them are only tested. The proofs stop in three places:

- **The hydraulics are only tested.** They give each pool's water level, the flow and the churn. Every drop, depth, speed, wall and verdict is proved to follow from those figures, and is only as right as they are. They're compared with answers worked out by hand, with two from a separate simulation, and with a slow, plain model on generated ladders at weirs of up to 20 m. On generated ladders, every opening also has to pass the same flow. Nothing has been compared with a real fish pass.
- **The page is only tested.** That covers passing an entry to the rules, and putting their answers on the screen, on the sheet and in the files. The tests include generated levels, and drawn runs of pastes, fingers and gestures.
- **That no calculation panics is only tested.**

The ranges of levels, sizes and limits, and the counts of months and pools, are checked at run time, as they're entered or read from a file.

## Limits

- **One side's high water isn't tried with the other's low.** Where the two sides move separately, as below a tidal weir, a month may pass though such a pair would stop the fish.
- **Still water passes, with no warning.** If the levels are equal, a fish passes so long as its limits are met, though no flow would draw it to the entrance.
- **A listed water level is rounded from its millimeter,** so 12.9645 m is listed as 12.97, by way of 12.965.
- **The CSV file doesn't carry the method.** Only the concept sheet explains why a listed drop may seem to disagree with a verdict.
- **A suggestion may not be the best.** A ladder that passes more months may exist, even when the page finds none.
- **A dry pool's listed level may be under its bed,** since it only makes the drops add up.
- **A swipe that starts on a slider may move it,** as well as scroll the page. Undo takes that back.

## The rules

### The river

- Each month has three *waters*: usual, low and high. Each has a level upstream and one downstream, and only a low or high level may be blank. Levels between the three aren't tried.
- **Proved:** Each water is judged at the levels that were entered for it, and a blank follows the usual level on its side. Setting one level changes no other entry in the river.
- A low level above the usual one on its side, or a high one below it, is warned of on the levels screen, the concept sheet and the CSV file.
- A water may be higher downstream, and then runs *backward*. Its fall is just shared equally, and its flow and churn are shown as 0. The warning of it names each water, unless the design has no low or high levels, and leaves out a low or high water that just repeats the usual one.

### The ladder

- A ladder has 1 to 40 pools, and its openings are all alike. They're numbered in the order that a fish meets them: Slot 1, Pool 1, Slot 2 and so on.
- A *resting bend* is one of the pools. It's as long as the others and twice as wide, counts twice in the unfolded length, and always gives a full rest. Clicking a pool in the plan toggles it, and moving the slider for pools or bends spaces the bends evenly again.
- The bed is set so that the drops are equal, and the pools have their depth, at the usual water of a *design month*. So changing those levels moves the bed. At any other water, the pools find their own levels, by the formulas on the concept sheet.
- No bed can do that if the notches' sills are above that water, or it runs backward. And a slot that's more than half as wide as a straight pool leaves *no wall* to make a drop, so its figures can't be trusted. Such ladders can be drawn, saved and opened, but the controls, the concept sheet and the CSV file warn of them. A notch may be as wide as its pool, since its sill is the wall.
- **Proved:** The pools, bends and openings that are judged are the ones that were chosen, at their chosen sizes, and the count of openings starts again after each bend.
- **Proved:** The beds and sills stay put all year, where the design month's usual water sets them, to the nearest millimeter. No low or high level ever moves one.
- **Proved:** Each wall is at least 0.30 m above the water on both its sides, at all three waters of every month. That it's no higher than it needs to be is only tested.
- **Proved:** Toggling a bend changes no other entry. Setting the number of pools or bends changes only the row of pools and bends, and there are always as many pools as were asked for.

### The water in the ladder

- **Proved:** There's always one more drop than pools, and the drops add up to the difference between the river levels, to the millimeter. Unless the river runs backward, none of them is negative.
- **Proved:** A depth is the water's height above the bed or the sill, to the nearest centimeter, and is zero where that's dry.
- **Proved:** Unless the river runs backward, a jet's speed is √(2gΔh) for its own drop, to the nearest centimeter a second, and is zero over a dry sill.

### Who passes

- An opening is judged, in order, by whether it runs backward, whether it leaves a wall, the water over its sill on the upstream side, its width, whether it reaches the bed, the water over its sill on the downstream side, its drop, its speed, and the openings since the last rest. A pool is judged by its depth at its middle, its length and its churn.
- Figures are judged as they're shown, after rounding, and one that's exactly at its limit passes. Drops are judged in millimeters, as the section shows them.
- **Proved:** A species passes at a water if, and only if, every pool and opening meets its limits. Otherwise the first obstacle is named. That place does break a limit, and no place downstream of it does. The reason is the first that's true there, in the order above, with the right figure and limit.
- **Proved:** It passes a month if, and only if, it passes at all three waters. Otherwise the obstacle is at the first that stops it, of usual, low and high.
- **Proved:** A fish that keeps to the bed passes only slots, and only with its least water on both sides of every sill, to the nearest centimeter. A slot with less on its downstream side is *perched*. Any other fish is taken to leap, within its limits.
- **Proved:** No fish passes a dry pool, a sill that the water on its upstream side doesn't top, or a sill as high as the river above. Slots that leave no wall stop every fish at Slot 1. And none passes a month if, at any of its waters, the river runs backward, or the fall is more than the fish's highest drop times the number of openings.
- **Proved:** The score counts the months in which a species both migrates and passes, out of those in which it migrates. A month counts once for each species.

### Suggest a ladder

- It looks for a small ladder that opens more months, and isn't sized for a species that it can't pass at all. Of two that pass as many, it keeps the one with less to dig.
- It picks its design month by the usual water. It also tries pools that are deeper by as much as the river sinks below its lowest usual level while fish migrate.
- **Proved:** Of two ladders, it keeps the one with more passable months, by its own count, and never takes a new one whose slots leave no wall. That its count is the page's score is only tested.

### Entering levels

- The table's columns run usual, low and high, each with upstream first, so six can be pasted at once. A blank cell shows the level that it follows, and is copied as a blank.
- A typed or pasted level may have any number of decimals. It's rounded to the nearest centimeter, with halves away from zero, and then has to be from -500 to 9000 m.
- A comma counts as the point, so 14,425 is 14.43. But one digit from 1 to 9, a comma and exactly three digits, such as 1,810 or -1,810, could mark thousands, and is refused. So is anything with two marks, such as 1,808.50.
- An entry, a paste or a drag changes only the levels that it's aimed at, and one that's refused changes nothing.
- An arrow keeps an entry and moves one cell, or stays at the table's edge, even if Shift or Control is held. A refused entry stays open with its message, as it does on Enter. In a cell that was opened by Enter, F2 or a double click, Left and Right move within the text.
- A paste is refused whole if any of its levels is, or if a cell that lands on the Month column doesn't name that row's month. A month is named in full or by its first three or more letters, in any case, and with any spaces around it. A single value fills the selected block, so it has to name each month that the block covers in that column. Whatever lands on the fall is ignored. The message names the first row whose month isn't named, even if the paste is also too long. **Proved:** The check finds that row, and finds none if all are named. Which texts name a month, and which cells land on that column, are only tested.
- Dragging in the graph moves only a usual level. A press that could catch two points takes the one whose middle is nearer, and the upstream one on a tie. A point follows only the finger or the mouse that took it, until that one lifts, and meanwhile no other changes anything on the graph.

### Species

- An entry reaches the species that it was made for, unless another tab has since removed that one or opened another design. An added species gets a new, random id, and a removal takes just one.
- **Proved:** An entry for one species changes no other, and changes nothing if that one has gone. Species are told apart by ids, and no two share one when a design is opened or reloaded. Toggling a migration month changes no other entry.
- The fish that you follow stays followed when others are removed. If it's removed itself, the first is followed, until Undo brings it back.

### What's shown

- The climb and the schedule show one water, which is chosen beside the months. It stays when the month changes, and is Usual at first and when another design is opened. If a fish passes that water and both others stop it, the sentence gives the month's obstacle.
- Clicking a cell of the chart shows that species in that month, at the water that stops it. Outside a species' season, a cell that's lost at low or high water names the water, but stays gray.
- The table's fall, the graph's falls and the summary's slope are the usual water's. The concept sheet and the CSV file list the river's low and high water only if the design has such a level.
- Where the flow is shown as 0 L/s, neither drawing has a jet, and the plan rings an opening that stops the fish.

### The schedule

- On the concept sheet and in the CSV file, drops and water levels are in meters with two decimals. Sills, beds and wall tops have three. A negative figure keeps its minus sign, and zero is always 0.00.
- **Proved:** A listed water level is the pool's level in millimeters, rounded to the nearest centimeter, with a half going up, so -0.155 m is -0.15.
- **Proved:** A listed drop is the step between the listed levels on its two sides, with the river at each end. So the listed drops add up to the fall, and each is less than a centimeter from the drop that fish are judged on.
- Equal drops may therefore be listed a centimeter apart: of Alder Mill Weir's eleven drops of about 164 mm, seven are 0.16 and four are 0.17. A listed drop may also look just over a limit that it meets, or just within one that it breaks.

### Undo

- One Undo takes back one change, and changes to two different controls are always separate steps.
- A whole drag is one step, and so is a name that's typed in one go, up to Enter or leaving its field. One that ends as it began is no step at all. If another control changes the design in the middle of a drag, the drag is a step on each side of that.
- Undo lasts until the page is reloaded, or another tab changes the design.

### Saving

- The browser keeps one design, and saves it as you go. **Save file** and **Open** are for keeping more.
- A level, a limit or a species' name is saved when you press Enter or leave its field, so a reload before that loses it. A browser that crashes may lose its last minute.
- Old saved designs still open, including those with no low or high water, or no ids for their species.

## The code

    stet test       # runs the tests, which need Chromium
    stet prove      # proves the claims
    stet release    # writes the site to site/dist

In site/src, rules/ has the model and its claims, with no vars or views. Start with climb.stet, passage.stet and year.stet. geometry/ places things in the drawings, state/ has the open design and Undo, and views/ has the screens.

A file's tests are beside it. They share sample designs in rules/samples.tests, steps on the page in helpers.tests, and steps in the table of levels in views/level_helpers.tests. rules/golden/ has the CSV files that three of the examples have to give.

The page uses Stet's look, data tables and their grid, zoomable, undo, uploads' file button, icons, tabs, menus, dialog, toasts, tooltips and shortcuts. It leaves out these:

- It hides **the grid's own line of news,** which doesn't name the month of a typed level that's refused.
- It has no **panes,** since the controls need just one width, and on a phone they go between two other panels.
- It has no **combobox or MultiSelect,** since nine species fit in a menu, and a season is quicker to read as twelve toggles in a row.
- It has no **zoomable on the plan,** where a double click would also toggle a bend. On a phone the section scrolls instead of zooming, since its frame would be too low to read.
