# Holiday Mail Sort Scheme

A page for planning a mail center's temporary sorting tables. You label each table's bins with ranges of postal codes, and wire each bin to another table or to a truck. The page follows all 100,000 codes, finds those that go nowhere, circle back or board the wrong truck, shows each table's workload, and suggests which busy ranges deserve a direct bin. It can also plan every label and wire for you.

It has no server, and keeps your scheme in the browser. It's written in Stet, whose pages are experimental, and it has only been tried in Chromium.

    stet run --watch    # serves it at http://127.0.0.1:8080 (needs Node 22.15 or later)
    stet prove          # proves the claims
    stet test           # runs the tests, some of them in Chromium
    stet test --scripts # also runs the scripts in test/ (needs Python 3.10 or later)
    stet release        # writes the site to site/dist

## Using it

It opens on an example that has one mistake of each kind, and an overloaded table.

- **Click a table or a truck** to edit it. Write a label as `100-149, 60601`, where three digits stand for every code that starts with them.
- **Drag from a bin's ring** to wire it, with the mouse or a finger, or click the ring and then the place, or choose in the editor.
- **Follow a code** by typing it, or by clicking a problem or the ribbon along the top.
- **Problems** lists what's wrong. **Suggestions** says what a direct bin would save, and which bins to relabel.
- **Plan the floor** works out every label and wire from the tables, trucks and volumes, and previews them. Nothing changes until Apply, and one Undo takes it all back.
- The other tabs have the **workload**, the expected **volumes** (which can be imported from CSV), an account of **every code**, and **bin cards** to print.
- **Undo**, or Ctrl+Z outside a text field, takes back a change, and **Download** saves the scheme as a file.

## The rules

1. Every code is accounted for exactly once, as delivered, misdirected, looping or unassigned.
2. Overlapping bins at one table are flagged.
3. A suggested change never exceeds a table's bins, or alters the truck that a correctly sorted code reaches.
4. No suggestion overloads a table, or adds to one that's overloaded.
5. No suggestion changes the bins or wires of a code that's in an overlap.
6. No two tables have the same name, and no two trucks do.
7. After a plan is applied, every code that a truck serves is delivered, none loops or is misdirected, and no bins overlap.
8. A plan changes only labels and wires, and never the truck of a code that's delivered today.
9. Apply gives exactly the scheme and figures that were previewed. A plan made for a scheme that has since changed is never applied.
10. Shortening a plan's labels changes no table's load, and not the count of handlings.
11. The shorter labels are the scheme's real ones: the preview, the diagram, the editor, the bin cards and a download all have the same.
12. A printed bin card or preview has every code and figure that it has on the screen, with none cut off or covered.
13. What's entered in a field is saved, or a warning says that it wasn't, unless you press Escape or leave the page.
14. On paper, a card's bin number is the one on the screen, and nothing else runs into it.

Its other rules and limits:

- Codes have five digits, and all mail starts at one table.
- Where bins overlap, the upper one gets the mail. Every figure assumes so, though a real sorter might not. So a suggestion leaves those codes alone at every table, even if their mail never reaches the overlap. The rest of that truck's mail can still get a direct bin, and the card names and counts only what moves.
- A truck lists the codes that it serves, and any other code that boards it is misdirected. Two trucks may serve the same code.
- A code is unassigned if no bin has it, or if its bin isn't wired.
- The ribbon has the color of its codes' outcome, as far as there's room. A run that isn't delivered is widened to 4 pixels, and drawn over the delivered ones, so many such runs can blot those out. It's hidden itself if it's narrow and another that isn't delivered comes just after it. With more than 1,000 runs, the ribbon draws only the last of each outcome that starts in each three-digit area. The totals, Problems and "Every code" always have them all, and any code can be followed by typing it.
- A looping parcel counts once at each table on its way, so a loop makes the real workload higher than what's shown.
- A volume is spread evenly over its codes, in whole parcels. Volumes that overlap add up.
- A forecast is a UTF-8 file with codes, parcels and an optional note on each line, and one bad line refuses it all. A note can't be a bare number, but `100,3,600 gifts` is read as 3 parcels. Blank lines, and empty cells at the end of a line, are ignored. The first line that isn't blank is a heading if neither of its first two cells starts with a digit.
- A heading's words aren't read. The columns are always codes, parcels and note, and three digits always mean an area. So "500,100" is 100 parcels for area 500, and if a spreadsheet has cut 00601 to 601, that's area 601.
- A bin is spare only if it has no label and no wire. One that's wired to a table isn't, even with no label.
- A suggestion uses a bin that already goes to the truck, or a spare one, or takes another truck's direct bin and has any mail that reached it sorted at another table. It never takes a bin whose label has a code that isn't delivered yet, or is in an overlap.
- A suggestion that lightens an overloaded table is offered, even if the table stays overloaded.
- Up to five suggestions are offered, each for a different truck, and one that's withheld takes no place. They're ranked by handlings saved, and not by which table is overloaded. It's one step at a time, so following them may not reach the best scheme there is.
- With 30 tables, 100 trucks that list 40,000 five-digit codes between them, and a volume for each code, planning, Apply, an edit, Undo, changing tabs and a reload each take up to about three seconds, during which the page waits. Larger floors take longer, and so do thousands of wide volumes that overlap.
- The browser has room for about 5 MB, which a planned floor of 40,000 scattered codes and their volumes can exceed, as can a large forecast with long notes. The page then warns that it couldn't save, and a reload loses the changes, so download the scheme.
- Names are compared without their capitals, or spaces at their ends, and a run of spaces of any kind counts as one. A name that's taken is refused, and an added table or truck gets one that isn't. A table and a truck may share a name. Two names can still look alike, if they differ by an invisible character, or only past where the diagram cuts them short.
- A saved scheme or a file that has twin names still opens. The first keeps its name, and each later one gets a space and the lowest number, from 2, that makes a name that no other of its kind has.
- When there are no problems, the Problems panel names any overloaded tables in place of celebrating. They aren't counted as problems.
- A floor that's too large to read whole opens at full size, with the intake in view. It stays that way through edits until you zoom or pan, and starts over when a scheme is opened, a plan is applied or you come back to the Floor tab. **Show all** fits it in the frame, and so does a printout. A floor about the example's size always opens whole, even on a phone, where a touch screen's larger buttons make the page a little too wide. The view doesn't move to a code that's followed, or to a card that gets the focus.
- Printouts are made for Letter or A4, upright, and each table's cards start a new sheet. A card of more than about 13 ranges is printed in two columns, and one of more than about 26 in parts, a sheet each, which name the table, the bin and where it goes, and say which part they are, as in "Part 2 of 2", on a line of its own. No other card has a part number, and nor does any on the screen. Long names leave room for fewer ranges, and names of several hundred letters may not fit a sheet at all.
- Text that can't be saved changes nothing, and Enter or leaving its field brings up advice. A warning quotes any unsaved text whose field goes away, or whose value is changed by Undo, a plan or another tab. That includes a new volume that hasn't been added. Escape puts back the old value, and a reload drops what's being typed, both with no warning.
- When a click saves a field, the volumes and the workload keep their order until the click is over, so it lands on the row that was pressed. The volumes also keep it while you click from field to field, and are sorted again at Enter, Tab or any other click. So Tab can move the row that's being edited to another page.
- On the "Every code" tab, a click that saves a label can miss, if the new label adds or removes a row above it.
- A finger's drag that starts on a ring wires it at any zoom, and never scrolls the page or goes back. A swipe that starts elsewhere is the browser's, or pans a diagram that's zoomed in. Touch has only been tried as Chromium emulates it.
- Undo goes back 200 steps. It lasts until the page is closed or reloaded, or until another tab changes the scheme.

### Plans

- A code that's delivered today keeps its truck. Any other goes to the truck that serves the fewest codes, among those that serve it, or on a tie to the one added first. A code that no truck serves stays unassigned, and any parcels that are expected for it are handled once, at the intake.
- Each truck that gets codes has exactly one bin, even if no parcels are expected. Each table in use, except the intake, is fed by exactly one bin. Every other bin is spare.
- A label has the codes that its bin's trucks get, and is then shortened. At every table, including the intake, two successive ranges are joined across the gap between them if no parcel for the gap's codes is expected at that table. Each gap is filled whole or left whole, and a label never grows past its first or last code. So a label may have codes that don't pass through its bin, or that no truck serves.
- **Rule 7 outranks that,** so two kinds of gap are left, though no parcel is expected:
  - One with a code that's on another bin at that table, since the two bins would overlap.
  - One on a truck's bin whose codes can reach that table, since they would be misdirected. No truck serves such codes, and no parcel is expected for them anywhere. The tables on the way still join across them, so they end up unassigned at the truck's table.
- Shorter labels don't make a plan better, so none is offered for their sake alone. Labels that are typed, opened from a file or written by a suggestion aren't shortened.
- A suggestion treats a shortened label like any other. If it takes a bin's mail away, the codes that filled the gaps stay behind, so the bin isn't spare, and a suggestion that needs it isn't offered. Planning again has no such limit.
- Unlike a suggestion, a plan relabels undelivered and overlapping codes too, and it may overload a table, with a warning.
- The better plan has fewer parcels over capacity, summed over the tables, then fewer handlings, and then fewer tables in use. A table is in use if any code reaches it.
- **The plan is the best possible** with one bin for each truck, though splitting a truck's mail might avoid an overload. That's so on a floor of up to five tables and eight trucks, and on any floor where each table could handle all the parcels. **Elsewhere it may fall short,** with more handlings than it needs, or an overload that some other plan would avoid. There it's the best of up to three million trials. On made-up floors of 30 tables and 100 trucks, that avoided every overload when each table had 1% to spare, and about half the time left a few parcels over when they had nothing to spare.
- The same scheme always gets the same plan. Among plans that tie, it keeps neighboring codes at one table where the capacities make that easy, and a bin keeps its wire if that's still wanted. It doesn't seek the fewest relabelings.
- The preview lists every table on one page, however many there are. A long one scrolls down, with Close and Apply in sight, and its table scrolls sideways only if the columns don't fit. While it's open, a printout has just the preview.
- If another tab changes the scheme, an open preview is withdrawn, and offers to plan again. It comes back if that change is undone.
- No plan is offered if no truck serves any code, or the bins are too few. Nor is one that's no better than today's scheme, if that has no problems except unassigned codes that no truck serves.

## What's proved

These hold for every scheme. They rest on plain definitions of what happens to one parcel, in [route.stet](site/src/rules/route.stet) and [fate.stet](site/src/rules/fate.stet), and of counting the codes one by one, in [census.stet](site/src/rules/census.stet). They have three limits:

- They're about the figures and lists that the page is given to draw. Reading what you type or import is only tested, and so is what appears on the screen or on paper.
- They assume that where bins overlap, the upper one gets the mail.
- The searches for suggestions and plans aren't proved. Their rules are checked on every one, and what's proved is that the checks are right, and that nothing is offered without passing them. That a good one is found, or any at all, is only tested.

**Every code is accounted for once**

- Each code is on exactly one of the rows that the ribbon and the "Every code" tab are drawn from. The row has the tables, bins and outcome that a parcel with that code would get, and the parcels that are expected for its codes.
- The ribbon is given only such rows, and all of them if there are 1,000 or fewer. For each that it isn't given, it gets one with the same outcome that starts in the same three-digit area. That it's the last of those is only tested.
- Working out the routes always ends, even with loops.
- A code has exactly one of the four outcomes. One that's called looping or unassigned never boards a truck, however often it's handled.
- Each of the four totals has just the codes with that outcome, and just their parcels. Together they have 100,000 codes, and all the expected parcels.
- A volume's parcels all go to its own codes, whose shares differ by one parcel at most.

**Problems**

- The list has every pair of bins at one table that share a code, every code that isn't delivered, and nothing else.
- Each problem is listed once, with just the codes that it affects and their parcels. An overlap counts all the parcels for its codes, even those that never reach its table.

**Workloads**

- The load of each table, bin and truck is the parcels of just the codes that reach it. The count of handlings is the sum of the tables' loads, in which a looping parcel counts once at each table.
- The counts of parcels that are handled once, twice and so on are right. They leave out the parcels that loop.
- A table's percentage is over 100 just when it's overloaded. A table with a capacity of 0 has no percentage.

**Suggestions**

- A suggestion changes only labels and wires, so it never needs an extra bin.
- Every code keeps its truck and its outcome, and no two bins come to share a code that they didn't before.
- A code that isn't delivered, or is in an overlap at any table, stays on the same bins at every table, and those bins keep their wires.
- Every table whose load rises ends at or under its capacity.
- A suggestion saves at least one handling, and exactly as many as it says. It lists just the tables whose loads change, with their true loads before and after.

**Plans**

- After a plan, every code that a truck serves is delivered, every other is unassigned, and no two bins at a table share a code.
- A plan changes only labels and wires, and a code that's delivered today keeps its truck.
- If today's scheme has no problems, a plan is offered only if it's [better](#plans). Unassigned codes that no truck serves don't count as problems here. A plan that mends a problem may take more handlings than today's scheme, or overload a table.
- Shortening a plan's labels changes no table's load, and not the count of handlings. It changes no wire and takes no code off a label. Any code that a label gains lies between two that it had, and no parcel for that code is expected at its table. Which gaps get filled is only tested.
- A scheme's handlings, loads, parcels over capacity, unneeded tables, trucks with no codes and unserved codes are worked out correctly. That the preview takes each from the right scheme, today's or the planned one, is only tested.

**Applying a suggestion or a plan**

- Apply gives the very scheme that was checked, and so does working through the list of bins to relabel. That list has only bins that change, and names each once.
- If the scheme has changed since the suggestion or plan was made, nothing is applied.

**Printing**

- A bin card's parts have its whole label between them, in order. That each fits its sheet, and names its bin and its part, is only tested.

**Editing**

- No wire leads to a table or a truck that isn't there.
- No two tables have the same name, and no two trucks do, after any edit or in any scheme that's opened. That names count as the same when only their capitals or spacing differ is only tested.

## What's only tested

- That suggestions are found at all, that none is withheld for an overload that it wouldn't cause, and that a card's heading names the mail that really moves, and the mail that gives up its bin.
- That a plan is the best possible, among those that give each truck one bin. Both exact searches are compared with trying every tree, on generated floors of five tables and up to eight trucks. On larger floors there are only the ticket's cases, and a few that are built to have a plan with no overload.
- Which truck a plan gives an undelivered code, that each truck and table has one bin, which has just its codes until it's shortened, that a plan is refused only for the reason given, and how many bins are lacking.
- That a plan's labels are shortened, a whole gap at a time and wherever the rules allow, and that no others are. That's compared with trying each gap in turn, on generated floors of five tables and five trucks.
- The wording. A test follows the written relabelings from their words alone.
- The order of the problems, and which table and bins each is shown at.
- Reading and writing ranges, CSV files and saved schemes, and that each edit changes what it should.
- That a name is refused only if it's taken, which number a twin gets, and that the rest of its scheme opens as it was.
- The layout, in which no cards overlap and no wire crosses a card, and the size that it opens at.
- All that the page shows and does, including that it draws the rows and problems that it's given and saves what Apply gives it, and dragging with a mouse or a finger, the warnings about unsaved text, undo, files, printing and two tabs at once.

The routes, rows, totals, loads, problems and suggestions are also compared with a slow model that walks one code at a time, which would catch a slip in the definitions above. It runs on generated schemes of five tables, whose labels lie at the lowest codes, at the highest, around the edge of a three-digit area, or across all 100,000.

The scripts in test/ print bin cards and previews to PDF in Chromium, and read each sheet for letters that are cut off, covered or run together. They also time each step on five floors of 20,000 to 41,700 five-digit codes, and allow it 12 seconds, for the sake of slower machines. Another looks on every tab and in the preview, at five sizes of window, for a sideways scroll bar that has nothing to show.

No test kills the browser or reads the ribbon's pixels. Both were tried by hand.

## The code

| In site/src | |
|-|-|
| rules/ | Schemes, routes, totals, suggestions and plans, with their claims. Start at route.stet, flow.stet, safety.stet and plans.stet. fate.stet, census.stet and adding_up.stet have only definitions and lemmas, and never run. lookups.stet and volume_index.stet make long lists quick to search. |
| planning/ | The search for a plan, which isn't proved. Start at drafting.stet and search.stet. |
| drawing/ | Where the cards and wires go, how far the diagram is zoomed when it opens, and how a bin card is split into sheets. |
| state/ | The saved scheme, its history, what's selected, followed, being wired or previewed, and the order that rows keep during a click. |
| views/ | The markup, with a style sheet and page tests beside it. |

It uses Stet's look, data_table, zoomable, undo, tabs, menus, dialog, toasts, tooltips, floating, shortcuts, uploads and icons. These parts were left out:

- **data_table's grid,** because a range needs its own reading and advice, which the volumes share with the bins' labels.
- **sortable,** because a bin is a fixed place on a table, and a wire is dragged to a target and not into an order.
- **panes,** because the side panel needs one width, and the diagram zooms.
- **range_slider,** because a label has several ranges, whose ends have to be exact among 100,000 codes.
- **combobox,** because a plain select is enough for a floor's tables and trucks.
