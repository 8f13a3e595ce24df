# Holiday Mail Sort Scheme

In December, a mail center adds temporary sorting tables that have only a few bins each. This page helps a supervisor decide what goes in each bin.

You label each bin with ranges of postal codes, and wire it to another table or to a truck. Those labels and wires are the *scheme*. The page follows all 100,000 codes through it, and finds those that go nowhere, circle back or board the wrong truck. It counts a *handling* each time that a table sorts a parcel, and shows each table's workload. It can suggest a direct bin for a busy range, or plan every label and wire for you.

## Starting it

You need Stet, and Node 22.15 or later. Run this in the project's folder, and open http://127.0.0.1:8080.

    stet run --watch

The page has no server of its own, and keeps your scheme in the browser. `stet release` writes it to site/dist, for any host of static files. Stet's pages are experimental, and this one has only been tried in Chromium.

## An example: putting December right

1. The page opens on the December example. If it shows something else, choose **New**, and then **The December example**. It has 4 problems, one of each kind, and takes 56,000 handlings a shift. The East table is at 118% of its capacity.
2. Type `10001` in **Follow a code**. The page says "Intake → East → Northeast → New York", so this busy mail is handled 3 times.
3. Click **Plan the floor**. The preview says "56,000 → 36,580 handlings a shift", "2 tables aren't needed: Central, West" and "14 bins to relabel". Nothing has changed yet.
4. Click **Apply**. Now there are no problems, no table is overloaded, and the scheme takes 36,580 handlings. Mail for 10001 goes "Intake → New York". One **Undo** would take it all back.
5. Open the **Bin cards** tab, and click **Print**. You get 10 cards to tape to the bins, on 3 sheets. The first is "Intake · Bin 1", which sends 000–069, 150–399 and 700–888 to the East table.

## Planning your own floor

1. Choose **New**, and then **An empty floor**.
2. Click **Add a truck** for each truck, and type the codes that it serves. Write them as `100-149, 60601`, where three digits stand for every code that starts with them.
3. Click **Add a table** for each table, and give it its bins and its capacity. Click any table or truck in the diagram to edit it again.
4. On the **Volumes** tab, enter the parcels that you expect in a shift, or import a forecast.
5. Click **Plan the floor**, or label and wire the bins yourself. To wire a bin, drag from its ring, or click the ring and then the place, or choose in the editor.

As you work, **Problems** lists what's wrong, and **Suggestions** says what a direct bin would save. Click a problem or the ribbon along the top to follow its codes. The **Workload** tab has each table's load, and **Every code** has each range's route. **Download** saves the scheme as a file, and **Open** reads one.

## Rules that always hold

1. Every code is accounted for exactly once, as delivered, misdirected, looping or unassigned.
2. Overlapping bins at one table are flagged.
3. A suggestion changes only labels and wires, so it never exceeds a table's bins. Every code keeps its truck and its outcome, and no overlap is added.
4. No suggestion overloads a table, or adds to one that's overloaded.
5. No suggestion changes the bins or wires of a code that isn't delivered, or that's in an overlap at any table.
6. A plan changes only labels and wires, and never the truck of a code that's delivered today. After it, every code that a truck serves is delivered, every other is unassigned, and no bins overlap.
7. Shortening a plan's labels changes neither any table's load nor the count of handlings.
8. Apply gives exactly the scheme and figures that were shown, and the preview, the diagram, the editor, the cards and a download all have the same labels. A plan or a suggestion is never applied to a scheme that has changed since it was made.
9. No two tables have the same name, and no two trucks do. No wire leads to a table or a truck that isn't there.
10. What's entered in a field is saved, or a warning says that it wasn't, unless you press Escape, reload or leave the page.
11. A printed bin card or preview has every code and figure that it has on the screen, with none cut off or covered. Nothing runs into a card's bin number.

## Other rules and limits

### Sorting and workloads

- Codes have five digits, and all mail starts at one table, the intake.
- A code is misdirected if it boards a truck that doesn't serve it. Two trucks may serve the same code.
- A code is unassigned if no bin has it, or if its bin isn't wired. A bin is spare only if it has neither a label nor a wire.
- Where bins overlap, every figure assumes that the upper one gets the mail, though a real sorter might choose either. The overlap's own count has all the parcels for its codes, even those that never reach its table.
- A looping parcel counts once at each table on its way, so the real workload is higher than what's shown.
- An overloaded table isn't counted as a problem. The Problems panel names such tables once it has no problems to list.

### Volumes and forecasts

- A volume is spread evenly over its codes, in whole parcels. Volumes that overlap add up.
- A forecast is a UTF-8 CSV file with codes, parcels and an optional note on each line. One bad line refuses it all, and a note can't be a bare number. Blank lines, and empty cells at the end of a line, are ignored.
- The first line that isn't blank is skipped as a heading if neither of its first two cells starts with a digit, even if it's really a mistyped volume. A heading's words aren't read, so the columns always have that order.
- A forecast can be misread with no warning. `500,100` is always 100 parcels for area 500, and `100,3,600 gifts` is 3 parcels. If a spreadsheet has cut 00601 to 601, that's area 601.

### Suggestions

- Up to five are offered, each for a different truck, and one that the rules forbid takes no place. They're ranked by handlings saved, and not by which table is overloaded. Each is a single step, so following them may not reach the best scheme.
- A suggestion uses a bin that already goes to the truck, or a spare one. Failing that, it takes another truck's direct bin, and has that mail sorted at another table.
- Rule 5 applies even to mail that never reaches the overlap, and no bin is taken that has such a code. The rest of a truck's mail can still get a direct bin, and the suggestion names and counts only what moves.
- A suggestion may lighten an overloaded table and still leave it overloaded.
- If a suggestion takes the mail off a shortened label, the codes that filled its gaps stay behind. That bin isn't spare, so a suggestion that needs it isn't offered. Planning again has no such limit.

### Plans

- A code that isn't delivered today goes to the truck that serves the fewest codes, among those that serve it, or on a tie to the one added first. Parcels for a code that no truck serves are handled once, at the intake.
- Each truck that gets codes has exactly one bin, even if no parcels are expected. Each table in use, except the intake, is fed by exactly one bin. Every other bin is spare.
- The better plan has fewer parcels over capacity, summed over the tables, then fewer handlings, and then fewer tables that any code reaches. A plan may overload a table, with a warning, even where giving a truck two bins would avoid that.
- The plan is the best possible with one bin for each truck, on a floor of up to five tables and eight trucks, or where each table could handle all the parcels.
- **Elsewhere a plan may fall short,** with needless handlings or an avoidable overload, since it's the best of up to three million trials. On made-up floors of 30 tables and 100 trucks, it avoided every overload when each table had 1% to spare. With nothing to spare, it left a few parcels over about half the time.
- The same scheme always gets the same plan. Among plans that tie, it keeps neighboring codes at one table where that's easy, and a bin keeps its wire if that's still wanted. It doesn't seek the fewest relabelings.
- No plan is offered if no truck serves any code, or if the bins are too few. Nor is one that's no better than today's scheme, unless it mends a problem, in which case it may even take more handlings. Unassigned codes that no truck serves aren't a problem that a plan can mend.
- If another tab changes the scheme, an open preview is withdrawn, and offers to plan again. It comes back if that change is undone.

### Shortened labels

- Only a plan shortens labels, and none is offered just to do so. It starts from the codes that a bin's trucks get, and fills each gap between two of their ranges if no parcel for the gap is expected at that table. A gap is filled whole or left whole. So a label may have codes that don't pass through its bin, or that no truck serves.
- Rule 6 outranks that, so two kinds of empty gap are left. One has a code that's on another bin at that table. The other is on a truck's bin, and has unserved codes that can reach that table and would board the truck. The tables on the way still fill that gap, so its codes end up unassigned at the truck's table.

### Names

- Names are compared without their capitals or outer spaces, and any run of spaces counts as one. A name that's taken is refused, and an added table or truck gets one that's free. A table and a truck may share a name.
- A saved scheme or a file that has twin names still opens. The first keeps its name, and each later one gets the lowest number, from 2, that makes a free name, as in "East 2".
- Two names can look alike, if they differ by an invisible character, or only past where the diagram cuts them short. A name that's one very long word can make the side panel scroll sideways.

### Typing and clicking

- Text that can't be saved changes nothing, and Enter or leaving its field brings up advice. Escape puts back the old value.
- A warning quotes any unsaved text whose field goes away, or whose value is changed by Undo, a plan or another tab. That includes a new volume that hasn't been added.
- When a click saves a field, the volumes and the workload keep their order until the click is over, so that it lands on the row that was pressed. The volumes also keep it while you click from field to field, until Enter, Tab or any other click.
- Tab can therefore move the volume that you're editing to another page, and what you type next goes nowhere. On the "Every code" tab, a click that saves a label can miss, if that adds or removes a row above it.

### Undo, storage and speed

- Undo, or Ctrl+Z outside a text field, goes back up to 200 steps. They're lost when the page is closed or reloaded, or when another tab changes the scheme. That includes the step that would bring back a scheme that you replaced, though the dialog only mentions closing the page.
- The browser has room for about 5 MB. A planned floor of 40,000 scattered codes can exceed that, and so can a large forecast with long notes. The page then warns that it couldn't save, and a reload loses the changes, so download the scheme.
- With 30 tables, 100 trucks that list 40,000 five-digit codes between them, and a volume for each code, each step holds up the page for up to about three seconds. Larger floors take longer, and so do thousands of wide volumes that overlap.

### On the screen

- The ribbon has the color of each run's outcome. A run that isn't delivered is widened to 4 pixels, so many such runs can blot out the delivered ones, and a narrow one is hidden if another comes just after it. With more than 1,000 runs, the ribbon draws only the last of each outcome that starts in each three-digit area. The totals, Problems and "Every code" always have them all.
- A floor about the example's size opens whole. One that's too large to read whole opens at full size, with the intake in view, and stays so through edits until you zoom or pan. **Show all** fits it in the frame. The view starts over when a scheme is opened, a plan is applied or you come back to the Floor tab. It doesn't move to a code that's followed, or to a card that gets the focus.
- A finger's drag from a ring wires it at any zoom, and never scrolls the page or goes back. Any other swipe is the browser's, or pans a diagram that's zoomed in. On a phone, the larger buttons make the page a little too wide, so New is partly off the edge. Touch has only been tried as Chromium emulates it.
- The preview lists every table on one page. A long one scrolls down, with Close and Apply in sight, and its table scrolls sideways only if the columns don't fit.

### On paper

- Printouts are made for Letter or A4, upright. The diagram is printed whole, and an open preview is printed alone.
- Each table's cards start a new sheet. A card of more than about 13 ranges is printed in two columns, and one of more than about 26 in parts, a sheet each. Each part names its table, its bin and where that goes, and has a line such as "Part 2 of 2", which only appears on paper.
- Long names leave room for fewer ranges, and names of several hundred letters may not fit a sheet at all.

## What's proved

Stet proves these for every scheme. The proofs rest on plain definitions of what happens to one parcel, in [route.stet](site/src/rules/route.stet) and [fate.stet](site/src/rules/fate.stet), and of counting the codes one by one, in [census.stet](site/src/rules/census.stet). They assume that the upper bin of an overlap gets the mail. They cover the figures and lists that the page is given to draw, and not the drawing.

- **Rule 1 is proved** of the four totals, and of the rows that the ribbon and "Every code" are drawn from. Each has just its own codes and their parcels, and each row has their true route. Working out the routes always ends, and a code that's called looping or unassigned never boards a truck.
- **Rule 2 is proved** of the list of problems, which also has every code that isn't delivered, and nothing else. Each problem is listed once, with just its own codes and their parcels.
- **Rules 3 to 6 are checked on every suggestion and plan,** since the searches for those aren't proved. What's proved is that the checks are right, and that nothing is offered without passing them. In the same way, a suggestion saves at least one handling, and a plan is better than today's scheme unless it mends a problem.
- **Rule 7 is proved.** Shortening also changes no wire and takes no code off a label, and a label only gains codes in its gaps that have no parcels at its table.
- **Rule 8 is proved of the scheme that Apply gives,** which is the very one that was checked, or none if the scheme has changed. Working through the list of bins to relabel gives the same, and that list names each bin that changes once, and no other.
- **Rule 9 is proved,** after any edit and of any scheme that's opened.
- **The figures are proved right.** They are each table's, bin's and truck's load, the handlings, the parcels over capacity, and how many parcels are handled once, twice and so on, apart from those that loop. So are a suggestion's saving and changed loads, and which tables aren't needed, which trucks get no codes and which codes no truck serves. A table's percentage is over 100 just when it's overloaded, and one with no capacity has none. A volume's parcels all go to its own codes, whose shares differ by one at most.
- **The ribbon is given only true rows,** and all of them if there are 1,000 or fewer. For any other, it gets one with the same outcome that starts in the same area.
- **A bin card's parts have its whole label** between them, in order.

## What's only tested

Everything else is only tested, including rules 10 and 11. In particular, that goes for:

- **All that the page shows and does,** on the screen and on paper. That includes the wording, the order and place of the problems, the layout, and that the preview takes each figure from the right scheme.
- **Reading and writing** ranges, forecasts and saved schemes, what each edit changes, and which names count as the same.
- **That suggestions are found at all,** that none is withheld needlessly, and that each names the mail that really moves.
- **That a plan is found, and is the best possible.** Both exact searches are compared with trying every tree, on generated floors of five tables and up to eight trucks. Larger floors have only a few cases whose answers are known.
- **A plan's other choices,** such as an undelivered code's truck, one bin for each truck, and the reason for a refusal. Which gaps are filled is compared with trying each in turn, on generated floors of five tables and five trucks.

The routes, totals, loads, problems and suggestions are also compared with a slow model that walks one code at a time, on generated schemes of five tables. That would catch a slip in the definitions that the proofs rest on.

The scripts in test/ drive Chromium. They read printed cards and previews, look for needless sideways scroll bars, and time each step on five floors of 20,000 to 41,700 codes, allowing it 12 seconds. No test kills the browser or reads the ribbon's pixels, though both were tried by hand.

## Working on the code

    stet prove          # proves the claims
    stet test           # runs the tests, some of them in Chromium
    stet test --scripts # also runs the scripts in test/ (needs Python 3.10 or later)

The code is in site/src, with its tests beside it.

| Folder | What it has |
|-|-|
| rules/ | Schemes, routes, totals, suggestions and plans, with their claims. Start at route.stet and flow.stet. Rules 3 to 5 are in suggestion_checks.stet, and rule 6 in plan_checks.stet. fate.stet, census.stet and adding_up.stet have only definitions and lemmas, and never run. |
| planning/ | The search for a plan. Start at drafting.stet and search.stet. |
| drawing/ | Where the cards and wires go, how far the diagram is zoomed, and how a bin card is split into sheets. |
| state/ | The saved scheme, its history, and what's selected, followed, being wired or previewed. Start at desk.stet. |
| views/ | The markup and its style sheets. |
| support/ | What the tests share: generated and sample schemes, the slow model, and steps that drive the page. |

In the code, a *floor* is a scheme's tables, trucks and volumes, whatever its labels and wires, and an *outline* is just a floor's numbers. A *flow* is a scheme with every code pushed through it, in *streams* of neighboring codes that take one route. A *candidate* is a suggestion that hasn't been checked, and a *draft* is a plan that hasn't been shortened.

The page uses Stet's look, data_table, zoomable, undo, tabs, menus, dialog, toasts, tooltips, floating, shortcuts, uploads and icons. It leaves out these parts:

- **data_table's grid,** because a range needs its own reading and advice, which the volumes share with the bins' labels.
- **sortable,** because a bin is a fixed place on a table, and a wire is dragged to a target and not into an order.
- **panes,** because the side panel needs one width, and the diagram zooms.
- **range_slider,** because a label has several ranges, whose ends have to be exact among 100,000 codes.
- **combobox,** because a plain select is enough for a floor's tables and trucks.
