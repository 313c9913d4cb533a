# Cart Ergonomic Picture Sheets

Saves a shaded PPM sheet of each shelf of each picking cart, and flags every part over 5 kg that's outside the picker's waist-to-shoulder band.

    stet build
    tmp/main examples/line-3.json tmp/sheets

That saves `cart-1-shelf-1.ppm` to `cart-1-shelf-4.ppm`, and lists three parts to move, such as:

    FLAGGED pick 4: Brake disc LH, 7,200 g. Move to shelf 2 or 3.

On a sheet, parts run from pale yellow for the cart's first pick to dark blue for its last. The shelf is amber below the waist, green within the band and violet above the shoulder. Flagged parts are outlined in red, and listed at the foot.

The exit code is 0 if nothing is flagged, 1 if something is, 2 for a bad plan or command line, and 3 if the output couldn't be saved.

A run replaces **all** files named `cart-N-shelf-M.ppm` in the folder, so give each plan its own folder if you want to keep its sheets.

## The plan
A plan is a JSON file, or `-` for standard input:

    {"band": {"waist_mm": 900, "shoulder_mm": 1400},
     "carts": [{"name": "A", "shelves_mm": [300, 1000],
       "parts": [{"name": "Hub", "grams": 6000, "shelf": 1, "pick": 1}]}]}

Every field is required, and numbers are whole. Heights are millimeters above the floor. `shelf` counts from 1 along `shelves_mm`, and a cart's parts are picked in rising order of `pick`.

## What's proved, and what's tested
These are proved of the contents that are worked out for each cart's sheets:
- A part is flagged if, and only if, it's over 5000 g and its shelf is outside the band.
- Each shelf has one sheet, which has just that shelf's parts, each as often as the plan lists it. No part is left off.
- Within a cart, a later pick never gets a place on the color ramp before an earlier pick's.

It's also proved that a plan is never accepted with a part on a shelf that its cart lacks.

The rest is only tested: reading the JSON, the even spacing of picks, the ramp's colors (at every step), drawing the sheets, the printed list, the exit codes, and saving and replacing files. That nothing is drawn off the edge of a sheet is checked as it's drawn.
