# Reviews

## 2027-01-09, at 1cf1cb9

I drove the built page in Chromium, at 1440×900.

- About 520 random floors of up to 10 tables and 18 trucks were checked against a separate model: their handlings, 402 plans and 378 suggestions. It checked each code's truck, overlaps, the gaps left on labels and the savings, and compared plans of up to four tables with every possible tree. All agreed.
- I also tried double clicks, leaving a field in several ways, two tabs, a restart, full storage, damaged scheme files, 20 odd forecasts, 41,700 volumes, printing to PDF, and the ribbon's pixels.

### Bugs, worst first

**1. When trucks list many five-digit codes, the page freezes for a minute or more, again and again.**

- Input: 30 tables, each with 5 spare bins and a capacity of 1,000,000. For n from 0 to 99, a truck serves the first 200 even codes from n × 1,000. There's one volume, 500,000 for 000–999. Plan the floor, Apply, Add a truck, Done, and reload.
- Right: a few seconds at most for each. The ticket says so of planning 30 tables and 100 trucks, README.md says so of suggestions on the largest floors, and neither limits a truck's ranges. A supervisor could paste in lists of the codes that are really in use.
- Seen: the page is frozen for 87 s at Apply, 78 s at Done and 83 s at the reload. With 100 codes a truck that's 30, 24 and 26 s, and with 50 it's 9, 6 and 10 s.
- Planning is slow too. Take 41,700 random codes with 1 to 40 parcels each, and give each truck 417 in order, which makes about 24,000 ranges in all. The preview takes 33 s, where README.md says three. Then Apply takes 43 s, Add a table 23 s and a reload 56 s.

**2. An entry that can't be read can be dropped with no warning.**

- Input: in the example, open Intake, type `25.000` as its capacity and press Enter, which brings up advice. Press Backspace, type `0` again, press Enter, and click Done.
- Right: the advice comes back at Enter, and Done warns that “25.000” wasn't saved, as it does without the retyping. README.md says of such text that "if its field goes away, a warning quotes it".
- Seen: after the second Enter the field shows 25.000 with no advice, as if it were accepted. Done gives no warning, and the capacity is still 30,000. The same happens with the label `000-39`, or the taken name `East`, after typing a character and deleting it.

**3. The ribbon hides a narrow misdirected run that comes just before unassigned codes.**

- Input: Intake's only labeled bin is `000-599, 606`, wired to a truck that serves 000–599. 5,000 parcels are expected for 60601.
- Right: a red mark at 606. README.md says that the ribbon has the color of its codes' outcome "however narrow the runs are", and that a run that isn't delivered is "widened, and drawn over its neighbors".
- Seen: the totals have 100 codes and 5,000 parcels misdirected, but a row of pixels across the ribbon has no red at all. The place has the color of unassigned codes. A misdirected run that comes just before delivered codes does show.

### For the owner to decide

README.md gives or implies each of these. I saw each, and each could hurt a user.

- **A shortened label can cost a suggestion.** Apply December's plan, and raise New England to 9,000. The best suggestion saves 6,200 handlings. Retype Northeast's first label as `000-005, 010-069`, and it saves 10,200.
- **Some gaps with no parcels stay on a label,** though the ticket would fill them, because rule 7 outranks it. A truck that serves 200–212 and 214–268 keeps both ranges on its bin, when no truck serves 213.
- **A plan can overload a table when splitting a truck's mail would not.** Intake, A and B have 2 bins each, and A and B a capacity of 900. Three trucks get 600 parcels each. The "best possible" plan puts A 300 over. Giving one truck a bin at both A and B overloads nothing.
- **Widened runs can blot out the delivered ones.** If every fifth area is unassigned and the rest are delivered, the whole ribbon has the color of unassigned codes.
- **A forecast can be misread with no warning.** `601,50`, which a spreadsheet makes of 00601, goes to area 601. `100,3,600 gifts` is 3 parcels. A bad first line such as `'00601,n/a` is skipped as a heading.
- **A replaced scheme can be lost sooner than the dialog says.** It says "Undo brings it back until you close the page", but a change in another tab ends Undo too.

And two that README.md doesn't mention:

- **A long bin card prints across sheets.** One of 43 ranges took three, with the bin's name only on the first and its destination only on the last. No range was lost.
- **A large forecast can fill the browser's storage.** 41,700 lines with 73-character notes import, and the page warns that it couldn't save. Later edits are then lost at a reload. With 22-character notes it fits.

## 2027-01-09, second review, at c3c2707

I drove the built page in Chromium, where the first review hadn't. I didn't retry its three bugs, and the code hasn't changed since.

- **Plans on larger floors.** 123 floors of 4 to 7 tables and 9 or 10 trucks, with tight capacities, matched an exact search for overload and handlings. 55 floors of up to 30 tables and 100 trucks, with ample capacity, matched a separate model. Another 32 were rightly refused for too few bins.
- **Suggestions that might be missed.** On 300 random floors, a model found 1,125 direct bins that need no swap. Each was offered, matched by a better one for its truck, or outside the top five.
- **Speed.** Seven floors whose trucks serve whole areas, with up to 100 tables, 300 trucks or 41,700 volumes, took under two seconds for each step.
- I also tried an emulated touch screen, Ctrl+Z after 13 kinds of change, 200 steps of Undo with 41,700 volumes, Back and Forward, a frozen tab, blocked storage, a killed browser, odd names and numbers, 18 more forecasts, and printing the preview and most tabs.

### Bugs, worst first

**1. On a touch screen, a wire can't be dragged unless the diagram is zoomed in, and trying can leave the page.**

- Input: open the example with a touch screen, at 1180×820 or 390×844, and don't zoom. Drag a finger from the ring of West's bin 3 to the Pacific truck.
- Right: the bin is wired to Pacific. README.md and the page's own hint both say "Drag from a bin's ring to wire it".
- Seen: the wire is dropped as the finger moves, nothing is wired, and nothing says so. Chromium takes the drag for a swipe. With its swipe to go back left on, a drag from Intake's bin 4 to Dallas at 1180×820 went back to the previous page. Forward brought the scheme back. Two taps do work, and so does a drag after Zoom in. The touches were emulated, and I had no real device.

**2. A printed preview of a large plan cuts the last digit off every planned load.**

- Input: the floor of the ticket's case 7. Click Plan the floor, and print the page with the preview open, on Letter or A4. I printed to PDF.
- Right: the figures that the preview has. Intake is planned for 338,350 parcels, and three of the small tables for 650, 204 and 30. Someone could well print this, since it's the only list of the bins to relabel.
- Seen: the Planned column reads `338,35`, `65`, `20` and `3`, and is blank where it should be 0. So a load under 1,000 looks like a true figure a tenth the size. The list of bins isn't cut off, and the example's one-sheet preview prints correctly.

### For the owner to decide

I saw each of these. README.md gives or implies the first three.

- **Tab can carry a volume off the page while it's being edited.** Import 40 volumes, for areas 100 to 139. Change 103 to 950, press Tab, and type new parcels. The row has gone to page 2, so the typing goes nowhere, and the old figure stays.
- **A click on "Every code" can do nothing.** In the example, type `150-199` as East's second label, and click the row 400–699. The label is saved, and no code is followed.
- **A large floor's view doesn't go to what's chosen.** In case 7's plan, follow 00100, or give the last truck the keyboard's focus. That truck stays far out of sight.
- **A reload drops what's being typed, with no warning.** Type 25000 as East's capacity and reload without leaving the field. It's still 10,000. Text that can't be read goes the same way.
- **Different names can look the same.** The trucks "Los Angeles AM" and "Los Angeles PM" are both "Los Angeles…" in the diagram, where wires are dragged to them. And "East" with a pasted zero-width space is accepted beside "East", and looks the same in the wire menus too.
- **The page is wider than a phone that has a touch screen.** At 360 or 390 pixels it's 408 wide, and the New button is partly off the edge.
