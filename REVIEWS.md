# Reviews

## 2027-01-08, at 0a49dca

One small bug was found, in the graph. No wrong verdict, figure or lost design was found.

### Bug: dragging an upstream point changes the downstream level, in a month with a small fall

- **Input.** Open Fenmouth Sluice in a window 1400 by 900. Under River levels, type 3.36 for January's usual downstream level, which leaves a fall of 0.06 m. In the graph, press on the very middle of January's upper, blue point, and drag it up 20 pixels.
- **The right answer.** The upstream level rises from 3.42 to 3.54, and the downstream one stays at 3.36. The graph says "Drag a point to change a usual level", both points can be seen, and the pointer was on the upstream one. A weir that's nearly drowned in winter is an ordinary site.
- **What it did.** Upstream stayed at 3.42, and downstream went to 3.48 and was saved. The page then warned that the river is higher downstream in January. A fall of 0.07 m does the same, and one of 0.10 m moves the right point.

### For the owner to decide

Each of these was seen, and all but the first are in README.md.

1. **A paste that starts in the Month column loses its first column, and keeps the rest.** The cursor starts there. At Alder Mill Weir, click "January" and paste twelve rows of upstream and downstream levels, such as 15.00 and 13.00. The downstream figures become the *upstream* levels, and the only notice is "Changed 12 cells. 12 cells can't be edited." Pasted month names are ignored too, so a table that runs from October to September puts October's levels in January. Should such a paste be refused?
2. **A month can pass though levels within its range stop the fish.** At Alder Mill Weir, give December a low water of 14.17 upstream and 12.42 downstream, and a high water of 14.60 and 13.20. Salmon and trout pass. But 14.60 with 12.42 stops the salmon at Pool 1 (churn), and the trout at Slot 1 (drop). That matters below a tidal weir, where the two sides move separately. Should one side's high be tried with the other's low?
3. **The CSV file can seem to contradict itself.** At Alder Mill Weir, with the salmon's highest drop at 163 mm, it's stopped in May at Slot 1, whose drop is listed as 0.16. At 165 mm it passes, though Slot 2 is listed as 0.17. The sheet explains this, but the file has neither the method nor the drops in millimeters. Should it carry the method's sentence?
4. **A ladder with no flow can pass.** At Fenmouth Sluice, with May at 3.18 on both sides, the flow is 0 L/s and every species passes, with no warning. Nothing would draw a fish to the entrance. Should that be warned of?
5. **A water level is rounded twice.** As Alder Mill Weir opens, Pool 4's is 12.9645 m, and is listed as 12.97, by way of 12.965. The nearest centimeter to the unrounded level is 12.96.

### What was tried

All of it was on the built page, in Chromium.

- **Figures and verdicts.** 148 random designs, in every month and at all three waters, with 1 to 40 pools, slots and notches, datums from -450 to 8900 m, and dry, drowned and backward rivers. The drops, flows, levels and churn agreed with a separate model of the sheet's method, wherever the river didn't run backward. The schedule's drops always added up, and every cell of the chart agreed with a separate reading of the rules.
- **Suggest a ladder.** About 200 varied designs. No species lost a month, and leaving out those that still couldn't pass never gave a much smaller ladder. The slowest that was timed took about 3 seconds.
- **Entries.** Pastes with blank lines, quotes, odd numbers and too many rows or columns; entries left half typed or refused; drags at five window widths; Undo in and out of fields; two tabs; and full storage.
- **Files and paper.** Files that were cut short, doubled, empty, out of range or opened twice; replacing a design and getting it back; names that look like formulas in the CSV file; and printing to PDF with 40 pools, with 25 species and in dark mode.
