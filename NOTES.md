# Notes

## Open questions
- Is a shelf exactly at waist or shoulder height within the band? It's taken to be, so nothing on it is flagged.
- Is the height that counts the shelf's, or the grip's on top of the part? It's the shelf's, since a plan gives no sizes of parts.
- Does pick order run through one cart or the whole plan? Through one cart, so each cart uses the whole ramp.
- Is a plan with no carts a mistake? It's taken as sound, so it clears the folder's sheets and exits with 0. It could be refused.
- Should a closed pipe, as with `| head`, count as lost output? It ends the run quietly with 141, after every sheet is saved. It could exit with 3.
- Do names need more than ASCII on the sheets? A name in Cyrillic or Chinese is just a row of boxes there. Drawing it would take a larger font.
- Should a run clear what an interrupted one left? Ctrl-C or a kill may leave a hidden `.cart-N-shelf-M.ppm.*.saving~`, which stays unless that sheet is saved again. Clearing it would mean removing files that don't have a sheet's name.

## Rules that must always hold
1. A part over 5000 g on a shelf outside the waist-to-shoulder band is always flagged: outlined in red, and listed.
2. A part of 5000 g or less, or any part on a shelf within the band, is never flagged.
3. A later pick is never drawn earlier on the color ramp than an earlier pick of the same cart.
4. Every part in the plan appears on exactly one sheet, which is its own shelf's.
5. A plan with a mistake in it is refused whole, so no part is quietly left out.

## Other rules
- Picks may have gaps and ties. They're spread evenly along the ramp by rank, and tied picks share a color. If a cart has only one pick number, it gets the first color.
- On a cart with over 100 different picks, neighboring picks may share a color.
- A sheet shows parts in pick order, four to a row, since a plan doesn't say where on the shelf they stand. Ties keep the plan's order.
- An empty shelf gets a sheet too.
- Where shelves are too close for all their numbers to fit in the side view, the sheet's own shelf keeps its number, and then those that come first in the plan.
- Shelves may be listed in any order, and names may repeat. N in a file's name is the cart's place in the plan.
- A negative weight or height, a waist that isn't below the shoulder, and an unknown or repeated field are all mistakes. A refused plan leaves the folder as it was.
- A plan whose own file is one of the folder's `cart-N-shelf-M.ppm` is refused, whether it's named or redirected with `<`. One that comes through a pipe or `<>` can't be recognized.
- A named plan can't be a link that's in the sheets' folder and leads out of it. That exits with 2.
- An old sheet that's a link is removed like any other, and what it leads to is left alone.
- Old sheets are removed before any new one is saved, so a run that fails may leave too few sheets, but never those of two plans. The list is only printed once every sheet is saved. Runs into one folder take turns.
- Sheets draw only ASCII. Accents are dropped, and ligatures, full-width characters and other kinds of space are drawn as the plain ones. Any other character, such as ß, ² or ½, becomes one solid box. A name that's too long loses its middle. The printed list has names in full.
