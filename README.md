# Holiday Mail Sort Scheme

A page for planning a mail center's temporary sorting tables. You label each table's bins with ranges of postal codes, and wire each bin to another table or to a truck. The page follows all 100,000 codes, finds those that go nowhere, circle back or board the wrong truck, shows each table's workload, and suggests which busy ranges deserve a direct bin.

It has no server, and keeps your scheme in the browser. It's written in Stet, whose pages are experimental, and it has only been tried in Chromium.

    stet run --watch    # serves it at http://127.0.0.1:8080 (needs Node 22.15 or later)
    stet prove          # proves the claims
    stet test           # runs the tests, some of them in Chromium
    stet release        # writes the site to site/dist

## Using it

It opens on an example that has one mistake of each kind, and an overloaded table.

- **Click a table or a truck** to edit it. Write a label as `100-149, 60601`, where three digits stand for every code that starts with them.
- **Drag from a bin's ring** to wire it, or click the ring and then the place, or choose in the editor.
- **Follow a code** by typing it, or by clicking a problem or the ribbon along the top.
- **Problems** lists what's wrong. **Suggestions** says what a direct bin would save, and which bins to relabel.
- The other tabs have the **workload**, the expected **volumes** (which can be imported from CSV), an account of **every code**, and **bin cards** to print.
- Ctrl+Z undoes a change, and **Download** saves the scheme as a file.

## The rules

1. Every code is accounted for exactly once, as delivered, misdirected, looping or unassigned.
2. Overlapping bins at one table are flagged.
3. A suggested change never exceeds a table's bins, or alters the truck that a correctly sorted code reaches.

The brief left these open, and this is how they were decided:

- Codes have five digits, and all mail starts at one table.
- Where bins overlap, the upper one gets the mail. Every figure and suggestion assumes so, though a real sorter might not.
- A truck lists the codes that it serves, and any other code that boards it is misdirected. Two trucks may serve the same code.
- A code is unassigned if no bin has it, or if its bin isn't wired.
- A looping parcel counts once at each table on its way, so a loop makes the real workload higher than what's shown.
- A volume is spread evenly over its codes, in whole parcels. Volumes that overlap add up.
- A suggestion uses a bin that already goes to the truck, or a spare one, or takes a quieter truck's direct bin and has that mail sorted at another table. It's one step at a time, so following them may not reach the best scheme there is. They're ranked by handlings saved, and not by which table is overloaded.
- Undo lasts until the page is closed, or until another tab changes the scheme.

## What's proved

These hold for every scheme. They're about the calculations, and not about what's drawn. The claims share the one-line definition of whether a range has a code, in codes.stet, so that is only tested.

- Each code is in exactly one of the ranges that are pushed through. That range's tables, bins and outcome are the ones that a single parcel with that code would get, by the plain definition in [route.stet](site/src/rules/route.stet). Working them out always ends, even with loops.
- A code that's called looping or unassigned never boards a truck, however often it's handled.
- The four totals add up to 100,000 codes, and to all the expected parcels.
- The search for overlaps at a table finds every pair of bins that share a code, with exactly the codes that they share, and no other pair.
- A suggestion adds no bin or table, and leaves every code boarding the truck that it did. Each one is checked for this before it's offered. It's the check that's proved, and not the search that drafts them.
- No wire leads to a table or a truck that isn't there.

## What's only tested

- That suggestions are found at all, what they save, and that they add no overlap.
- Reading and writing ranges, sharing a volume among its codes, which total an outcome goes in, the workloads, and gathering the list of problems. The routes, workloads and problems are also compared, on generated schemes, with a slow model that walks one code at a time.
- The layout, in which no cards overlap and no wire crosses a card.
- All that the page shows and does, including dragging, undo, files and two tabs at once. The largest scheme tried has 31 tables, 100 trucks and 1,000 volumes.

Printing has no test.

## The code

| In site/src | |
|-|-|
| rules/ | Schemes, routes, totals and suggestions, with their claims. Start at route.stet, flow.stet and safety.stet. |
| drawing/ | Where the cards and wires go. |
| state/ | The saved scheme, its history, and what's selected, followed or being wired. |
| views/ | The markup, with a style sheet and page tests beside it. |

It uses Stet's look, data_table, zoomable, undo, tabs, menus, dialog, toasts, tooltips, floating, shortcuts, uploads and icons. These parts were left out:

- **data_table's grid,** because a range needs its own reading and advice, which the volumes share with the bins' labels.
- **sortable,** because a bin is a fixed place on a table, and a wire is dragged to a target and not into an order.
- **panes,** because the side panel needs one width, and the diagram zooms.
- **range_slider,** because a label has several ranges, whose ends have to be exact among 100,000 codes.
- **combobox,** because a plain select is enough for a floor's tables and trucks.
