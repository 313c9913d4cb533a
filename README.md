# Cart Ergonomic Picture Sheets

This command is for planners who load parts onto picking carts. It saves a picture of each shelf of each cart, and flags every part over 5 kg that's outside the band between the picker's waist and shoulder. It also checks shelves against their limits, and can rearrange each cart for you.

## Running it
Build the program, and give it a plan and a folder for the sheets:

    stet build
    tmp/main examples/line-3.json tmp/sheets

That saves four pictures in tmp/sheets, and prints this list:

    Cart Front axle kit
      Shelf 1 (300 mm, below the waist): 6 parts, cart-1-shelf-1.ppm
        FLAGGED pick 4: Brake disc LH, 7,200 g. Move to shelf 2 or 3.
        FLAGGED pick 10: Drive shaft, 5,001 g. Move to shelf 2 or 3.
      Shelf 2 (900 mm, waist to shoulder): 3 parts, cart-1-shelf-2.ppm
      Shelf 3 (1250 mm, waist to shoulder): 2 parts, cart-1-shelf-3.ppm
      Shelf 4 (1600 mm, above the shoulder): 3 parts, cart-1-shelf-4.ppm
        FLAGGED pick 9: Strut assembly, 9,300 g. Move to shelf 2 or 3.
    3 parts over 5,000 g outside the waist-to-shoulder band.

**A run removes or replaces all files named `cart-N-shelf-M.ppm` in the folder,** so give each plan its own folder if you want to keep its sheets. N is the cart's place in the plan, and M is the shelf's number.

The exit code is 1 if a part is flagged or a shelf is over a limit, and otherwise 0. It's 2 for a bad plan or command line, and 3 if the output couldn't be saved. As with other commands, a closed pipe ends it with 141.

On a sheet, parts run from pale yellow for the cart's first pick to dark blue for its last. The shelf is amber below the waist, green within the band and violet above the shoulder. Flagged parts are outlined in red, and listed at the foot.

Names on a sheet are drawn in plain Latin letters without accents, with ASCII's digits and punctuation and the signs ° ± µ ² ³ ¼ ½ ¾ and ⌀. **Cyrillic, Chinese and other scripts can't be drawn,** and each of their characters is a solid box. A long name is drawn at half size on its part's box, and only loses its middle if it doesn't fit even then. The printed list has every name in full, as it's written.

## The plan
A plan is a JSON file like this one. To read it from standard input, give `-` as its name.

    {"band": {"waist_mm": 900, "shoulder_mm": 1400},
     "carts": [{"name": "A", "shelves_mm": [300, 1000],
       "parts": [{"name": "Hub", "grams": 6000, "shelf": 1, "pick": 1}]}]}

Those fields are all required, and numbers are whole. Heights are millimeters above the floor. `shelf` counts from 1 along `shelves_mm`, and a cart's parts are picked in rising order of `pick`.

A cart may also have `max_grams`, `max_parts` or both, with a limit for each shelf, as in `"max_grams": [20000, 15000]`. Without limits, the advice for a flagged part names every shelf in the band. With them, it names just one that has room, so you can make all of the moves. A shelf whose parts weigh or number more than its limit says so on its sheet, and in the list:

    OVERLOADED: 21,000 g, limit 20,000 g.
    OVERFULL: 3 parts, limit 2.

A part that rides in a holder bolted to its shelf may have `"fixed": true`. It counts toward its shelf's limits, and its box is tagged FIXED. It's never moved, and nobody is asked to move it. If it's over 5 kg and outside the band, the picker still has to lift it, so it's still flagged:

    FLAGGED pick 1: Battery, 9,000 g. Fixed to this shelf.

## Rearranging
With `--rearrange NEW`, the program makes the moves itself, and saves the new plan in the file NEW:

    tmp/main --rearrange tmp/new.json examples/line-3.json tmp/sheets

It moves each flagged part to a shelf in the band that has room. If none has, light parts give way, and if that isn't enough, the part stays flagged. NOTES.md has the exact rules. The list, the sheets and the exit code are those of the rearranged plan. A moved part's box is tagged with its old shelf, as in FROM 1, and the part is listed:

    MOVED pick 4: Brake disc LH, 7,200 g, from shelf 1 to shelf 2.

NEW is a copy of your plan, byte for byte, with just the `shelf` numbers changed. **It replaces any file of that name.** It can't be the plan's own file, but **a plan that's piped in can't be recognized,** so `cat plan.json | tmp/main --rearrange plan.json - out` does replace it.

## What's proved, and what's tested
These things are proved, starting from the plan as it's decoded from JSON, for runs that don't crash or get cut off:
- A part is flagged if, and only if, it's over 5000 g and its shelf is outside the band.
- Every part goes on its own shelf's sheet and no other, and a later pick never gets an earlier place on the color ramp.
- When a run exits with 0 or 1, the list and that code are exactly right for the plan, the old sheets have been removed, and every shelf's sheet and any NEW have been saved. src/listing.stet says what the right list is.
- On a cart with limits, making all of the advised moves leaves each shelf that gains a part within its limits, and a part is only told that there's no room if it would then fit nowhere in the band.
- Rearranging changes nothing but the parts' shelves, and never moves a fixed part. A part that has moved isn't flagged, and its new shelf is within its limits.
- No file is changed until the plan is accepted, only files with a sheet's name are removed, and no list is printed until every sheet is saved.
- If the plan's own file is known, nothing is removed until it's been found that neither NEW nor an old sheet is that file.

Every run checks that nothing is drawn off the edge of a sheet, and that NEW reads back as the rearranged plan before it's saved.

These things are only tested:
- The proofs cover what a sheet has to show, and stop at the drawing. Its colors, outlines and words are tested by reading the pixels back.
- Which shelf a part is sent or moved to, which parts give way, and that rearranging moves a part whenever there's room are tested against slow models on thousands of random carts.
- Reading the command line and the JSON, the error messages, and recognizing a file by another name are tested by examples.
- What's left after a kill, a power cut or a failing disk, and that two runs take turns, are tested on a simulated machine.

To check all of that, run `stet prove --thorough` and then `stet test --thorough --scripts`. To find your way in the code, start at `run` in src/main.stet. The claims for SPEC.md's rules are on `for_cart` in src/sheets.stet.
