# Reviews

## 2027-01-08, at 0a49dca

One small bug was found, in the graph. No wrong verdict, figure or lost design was found.

### Bug: dragging an upstream point changes the downstream level, in a month with a small fall

- **Input.** Open Fenmouth Sluice in a window 1400 by 900. Under River levels, type 3.36 for January's usual downstream level, which leaves a fall of 0.06 m. In the graph, press on the very middle of January's upper, blue point, and drag it up 20 pixels.
- **The right answer.** The upstream level rises from 3.42 to 3.54, and the downstream one stays at 3.36. The graph says "Drag a point to change a usual level", both points can be seen, and the pointer was on the upstream one. A weir that's nearly drowned in winter is an ordinary site.
- **What it did.** Upstream stayed at 3.42, and downstream went to 3.48 and was saved. The page then warned that the river is higher downstream in January. A fall of 0.07 m does the same, and one of 0.10 m moves the right point.

### For the owner to decide

Each of these was seen, and all but the first are in README.md.

1. **A paste that starts in the Month column loses its first column, and keeps the rest.** The cursor starts there. At Alder Mill Weir, click "January" and paste twelve rows of upstream and downstream levels, such as 15.00 and 13.00. The downstream figures become the *upstream* levels, and the only notice is "Changed 12 cells. 12 cells can't be edited." Pasted month names are ignored too, so a table that runs from October to September puts October's levels in January. Should such a paste be refused?
2. **A month can pass though levels within its range stop the fish.** At Alder Mill Weir, give December a low water of 14.17 upstream and 12.42 downstream, and a high water of 14.60 and 13.20. Salmon and trout pass. But 14.60 with 12.42 stops the salmon at Pool 1 (churn), and the trout at Slot 1 (drop). That matters below a tidal weir, where the two sides move separately. Should one side's high be tried with the other's low?
3. **The CSV file can seem to contradict itself.** At Alder Mill Weir, with the salmon's highest drop at 163 mm, it's stopped in May at Slot 1, whose drop is listed as 0.16. At 165 mm it passes, though Slot 2 is listed as 0.17. The sheet explains this, but the file has neither the method nor the drops in millimeters. Should it carry the method's sentence?
4. **A ladder with no flow can pass.** At Fenmouth Sluice, with May at 3.18 on both sides, the flow is 0 L/s and every species passes, with no warning. Nothing would draw a fish to the entrance. Should that be warned of?
5. **A water level is rounded twice.** As Alder Mill Weir opens, Pool 4's is 12.9645 m, and is listed as 12.97, by way of 12.965. The nearest centimeter to the unrounded level is 12.96.

### What was tried

All of it was on the built page, in Chromium.

- **Figures and verdicts.** 148 random designs, in every month and at all three waters, with 1 to 40 pools, slots and notches, datums from -450 to 8900 m, and dry, drowned and backward rivers. The drops, flows, levels and churn agreed with a separate model of the sheet's method, wherever the river didn't run backward. The schedule's drops always added up, and every cell of the chart agreed with a separate reading of the rules.
- **Suggest a ladder.** About 200 varied designs. No species lost a month, and leaving out those that still couldn't pass never gave a much smaller ladder. The slowest that was timed took about 3 seconds.
- **Entries.** Pastes with blank lines, quotes, odd numbers and too many rows or columns; entries left half typed or refused; drags at five window widths; Undo in and out of fields; two tabs; and full storage.
- **Files and paper.** Files that were cut short, doubled, empty, out of range or opened twice; replacing a design and getting it back; names that look like formulas in the CSV file; and printing to PDF with 40 pools, with 25 species and in dark mode.

## 2027-01-08, a second review, at 7e41abe

This one looked where the first didn't, and above all at touch screens and the keyboard. Two small bugs were found. No wrong verdict was found. The code hasn't changed, so the first review's bug and questions still stand.

### Bug: a second finger on the graph takes over a drag, and saves a wrong level

- **Input.** Open Alder Mill Weir on a touch screen 1024 by 768, and go to River levels. Hold one finger still on May's upstream point. Put a second on the empty graph below January's downstream point, and move it 20 pixels down, as in a pinch to zoom.
- **The right answer.** May's upstream level stays at 14.11. The finger that holds it hasn't moved, and the other is on no point.
- **What it did.** The point jumped to the second finger's height, and 12.07 was saved. May is the design month, and the page then warned that its river is higher downstream. A phone 390 by 800 did the same. The touches were emulated by Chromium.

### Bug: undoing a slider's change also takes back the site's new name

- **Input.** At Alder Mill Weir, replace the site's name with "Otter Weir", and press Enter. Click the middle of the Pool count slider's track, which gives 21 pools. Click Undo once.
- **The right answer.** Otter Weir, with 10 pools. These are two separate changes, and that's what Undo gives if the slider's knob is dragged with the mouse instead.
- **What it did.** Alder Mill Weir, with 10 pools. Redo brings back both changes together, so the name can't be had back without the pools, except by typing it again. On a touch screen, a tap or a drag on the track does the same.

### For the owner to decide

Each of these was seen. Only the first is in README.md, which says that a suggestion may not be the best.

1. **Where high water is far above the usual, Suggest a ladder can miss half the months.** At Fenmouth Sluice, set every month's high upstream level 1.50 m above its usual one. It suggests 37 pools that pass 6 of 13 months, with none for the eel or the bullhead, and a second press says "No better ladder was found than this one." Yet pools of the same length and width pass 13 of 13, if there are 40, with 8 bends, 2.20 m deep, and July is the design month. A designer could give up on two species. Should it search further, or should the page say that a better ladder may exist?
2. **A dry pool is listed with a water level under its own bed.** At Alder Mill Weir, set May's low upstream level to 13.00, and show low water. Pool 6's bed is at 12.442, and its "Water level (m)" is 12.36. Slots 6 to 10 are dry, and list drops of 0.05 to 0.17. The depths, the flow and the verdict are right, but the method doesn't say that these levels only make the drops add up. Should such rows be marked as dry?
3. **The down arrow doesn't end a typed level, as it does in a spreadsheet.** At Alder Mill Weir, click July's usual upstream level, type 14, press the down arrow, type 13.95 for August, and press Enter. July is saved as 1413.95, with no warning, and August is unchanged. Two levels that both have a point run together too, but are refused. Should an arrow keep the entry and move on?
4. **On a phone, scrolling from a slider changes the design.** At Alder Mill Weir, a swipe up that began on the right of Pool count's track scrolled the page, and also saved 33 pools in place of 10. Chromium does that with any slider, but here they fill the screen's width. Should a swipe that scrolls leave them alone?

### What was tried

All of it was on the built page, in Chromium. Apart from the above, it behaved.

- **Touch.** Taps, double taps, swipes and two fingers, on the sliders, the graph, the table of levels, the section and the species' cards, at a phone's size and a tablet's.
- **The keyboard and the mouse.** Typing with no pauses on a processor slowed six times; copying, filling and clearing blocks of levels, blanks included; pasting into a cell that's being edited; 19 odd ways to write a level; the browser's own undo in a card whose species was replaced; a held Enter on Remove; and double clicks in the species menu.
- **The browser.** Blocked storage, a saved design that can't be read, and a tab that was frozen, or left and come back to, while another changed the design.
- **Files and paper.** Odd site names as file names, files in other encodings or edited by hand, printing from a phone with levels above 1800 m, and that the chart has all its rows for printing with up to 120 species.
- **Suggest a ladder.** About 40 designs, with mistyped levels, tides, floods or 45 species. Half were compared with a large ladder made by hand, and most of the rest were suggested for twice, which changed none. The slowest that was timed took under 4 seconds.
