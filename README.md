# Cart Ergonomic Picture Sheets

Saves a shaded PPM sheet of each shelf of each picking cart, and flags every part over 5 kg that's outside the picker's waist-to-shoulder band. It also checks shelves against their limits, and can rearrange each cart for you.

    stet build
    tmp/main examples/line-3.json tmp/sheets

That saves `cart-1-shelf-1.ppm` to `cart-1-shelf-4.ppm`, and lists three parts to move, such as:

    FLAGGED pick 4: Brake disc LH, 7,200 g. Move to shelf 2 or 3.

On a sheet, parts run from pale yellow for the cart's first pick to dark blue for its last. The shelf is amber below the waist, green within the band and violet above the shoulder. Flagged parts are outlined in red, and listed at the foot.

Names on a sheet are drawn in plain Latin letters without accents, with ASCII's digits and punctuation and the signs ° ± µ ² ³ ¼ ½ ¾ and ⌀. **Cyrillic, Chinese and other scripts can't be drawn,** and each of their characters is a solid box. A long name is drawn at half size on its part's box, and only loses its middle if it doesn't fit even then. The printed list has every name as it's written.

The exit code is 1 if a part is flagged or a shelf is over a limit, and otherwise 0. It's 2 for a bad plan or command line, and 3 if the output couldn't be saved. As with other commands, a closed pipe ends it with 141.

A run replaces **all** files named `cart-N-shelf-M.ppm` in the folder, so give each plan its own folder if you want to keep its sheets.

## The plan
A plan is a JSON file, or `-` for standard input:

    {"band": {"waist_mm": 900, "shoulder_mm": 1400},
     "carts": [{"name": "A", "shelves_mm": [300, 1000],
       "parts": [{"name": "Hub", "grams": 6000, "shelf": 1, "pick": 1}]}]}

Those fields are all required, and numbers are whole. A plan needs at least one cart, and each cart at least one shelf. Heights are millimeters above the floor. `shelf` counts from 1 along `shelves_mm`, and a cart's parts are picked in rising order of `pick`.

A cart may also have `max_grams`, `max_parts` or both, with a limit for each shelf, as in `"max_grams": [20000, 15000]`. Each flagged part is then sent to just one shelf. The heaviest goes first, to the nearest shelf in the band that has room left, so you can make all of the moves. A shelf that's over a limit says so on its sheet, and in the list:

    OVERLOADED: 21,000 g, limit 20,000 g.
    OVERFULL: 3 parts, limit 2.

A part that rides in a holder bolted to its shelf may have `"fixed": true`. With `false`, or without the field, it's an ordinary part, and any other value refuses the plan. A fixed part counts toward its shelf's limits, and its box has a black FIXED tag. Rearranging leaves it where it is, and nobody is asked to move it. If it's over 5 kg and outside the band, the picker still has to lift it, so **it's still flagged:**

    FLAGGED pick 1: Battery, 9,000 g. Fixed to this shelf.

## Rearranging
    tmp/main --rearrange tmp/new.json examples/line-3.json tmp/sheets

That moves each cart's flagged parts, heaviest first, to the nearest shelf in the band that has room. If none has, parts of 5000 g or less give way to shelves outside the band. If that isn't enough, the part stays flagged. Fixed parts never move. NOTES.md has the exact rules.

The list, the sheets and the exit code are those of the rearranged plan. A moved part's box is tagged with its old shelf, as in FROM 1, and the part is listed:

    MOVED pick 4: Brake disc LH, 7,200 g, from shelf 1 to shelf 2.

The new plan is saved in the file that you name, replacing any that's there. It's a copy of yours with just the `shelf` numbers changed. It can't be the plan's own file, or have a sheet's name in the sheets' folder. **A plan that's piped in can't be recognized,** so `cat plan.json | tmp/main --rearrange plan.json - out` does replace it.

## What's proved, and what's tested
The proofs start from the plan as it's decoded from JSON, and are about runs that don't crash, and that no signal or closed pipe ends.

**Proved of the plan:** it's used just as it was decoded, and it's refused if, and only if, it has no carts, a cart has no shelves, a part is on a shelf that its cart lacks, or a list of limits has the wrong length. Neither the folder nor the new plan's file is touched until the plan is accepted.

**Proved of rearranging:**
- It only happens if it's asked for, and it changes nothing but which of its cart's shelves a part is on.
- A part that has moved isn't flagged, and its new shelf ends within its limits. So no part becomes flagged.
- A fixed part stays on its shelf.
- Each cart is rearranged from just its own contents and the band, so fixing a part changes no move on another cart.
- That a flagged part does move when there's room is only tested, and so is which parts give way and where each goes. That's by examples, and against a slow model on 40,000 random carts, half of them with parts fixed at random.

In what follows, the plan is the rearranged one if there is one.

**Proved of the contents that are worked out for each sheet:**
- A part is flagged if, and only if, it's over 5000 g and its shelf is outside the band.
- Each shelf has one sheet, with the shelf's own height, zone, totals and limits. It has just that shelf's parts, in pick order, each as often as the plan lists it. No part is left off.
- Within a cart, a later pick never gets a place on the color ramp before an earlier pick's. The first pick starts the ramp, and the last ends it, unless they're the same.

**Proved of the advice on a cart with a limit:**
- Only a flagged part that isn't fixed is sent anywhere, and it's sent to one shelf within the band.
- Once all of those moves are made, each shelf that has gained a part is within its limits.
- A part is only told that there's no room if it would then fit on no shelf within the band.
- That the heaviest goes first, and each to the nearest shelf with room, is only tested. That's by examples, and against a slow model on over 5,000 random carts.

**Proved of a run that saves its sheets and prints its list:**
- The list is, byte for byte, what src/listing.stet works out from the plan. Every part over 5000 g outside the band has a FLAGGED line under its own shelf, and no other part does. A fixed part's line says "Fixed to this shelf." and gives no advice. On a cart with neither limit, any other part's line names just the shelves within the band. On a cart with a limit, it gives the advice below. The total is the number of flagged parts.
- A shelf has an OVERLOADED or OVERFULL line if, and only if, it's over that limit, and the last line counts those shelves.
- Every part whose shelf has changed has one MOVED line, and no other part does, so no fixed part has one. Nothing else in the list depends on where the parts were before.
- The exit code is 1 if the plan has a flagged part or a shelf over a limit, and 0 if it has neither.
- Every shelf's picture is saved under that shelf's file name, and is drawn from that shelf's contents. There's at least one, and no other sheet is saved.
- Every old sheet that was in the folder's listing has been removed.
- If a new plan was asked for, it's been saved under the name that was given, before any sheet. That it reads back as the rearranged plan is checked on every run, before it's saved.

**Proved of any run:**
- No list is printed until every sheet is saved.
- If the plan can't be read, or the output can't be saved or printed, the exit code is 2 or 3.
- Only files with a sheet's name are removed, and that comes before any sheet is saved.
- If the plan's own file is known, no old sheet is removed until it's been found that none of them is that file.
- If the plan's own file is known, nothing is changed until it's been found that the new plan's name doesn't lead to it. The name is checked again once the folder has been made and cleared, in case it now leads somewhere else, but that isn't proved.

**The proofs stop at the drawing, which is only tested.** The tests read the saved pixels back: the boxes' colors and red outlines, the ramp's colors at every step, the zones' tints on the shelf and in the side view, the shading of the shelf and the boxes, and the words on the boxes, tags, heading, badge, legend, side view and foot. test/large.py reads the box of each of 4,800 parts from the built program's sheets. Every Unicode character is tried in the lettering, and numbers of many forms are read back from long names, to see that none is cut. Random names are read back from their boxes, to see that none is shortened if it fits. That nothing is drawn off the edge of a sheet is checked as it's drawn.

These are only tested too:
- reading the plan's file and its JSON, and refusing its other mistakes
- the even spacing of picks along the ramp
- reading the command line, and joining the folder's path to a sheet's name
- that a sound plan gets through to the end, and which failure exits with 2 and which with 3
- that a sheet's foot gives the same advice as the list
- that a box's tag names its own part's old shelf
- that a fixed part's box is drawn with FIXED and not MOVE, and that the badge and the foot don't ask to move it
- that the new plan keeps the layout of the old one's file
- telling whether the new plan would have a sheet's name in the folder
- that an old sheet that's a link is removed, and not what it leads to
- finding out which file the plan came from, which can't be done if it comes through a pipe or `<>`
- what's left after a kill, a power cut or a failing disk, and that two runs take turns
