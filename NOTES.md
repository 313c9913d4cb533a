# Notes

## Open questions
- Is a shelf exactly at waist or shoulder height within the band? It's taken to be, so nothing on it is flagged.
- Is the height that counts the shelf's, or the grip's on top of the part? It's the shelf's, since a plan gives no sizes of parts.
- Does pick order run through one cart or the whole plan? Through one cart, so each cart uses the whole ramp.

## Rules that must always hold
1. A part over 5000 g on a shelf outside the waist-to-shoulder band is always flagged: outlined in red, and listed.
2. A part of 5000 g or less, or any part on a shelf within the band, is never flagged.
3. A later pick is never drawn earlier on the color ramp than an earlier pick of the same cart.
4. Every part in the plan appears on exactly one sheet, which is its own shelf's.
5. A plan with a mistake in it is refused whole, so no part is quietly left out.

## Other rules
- Picks may have gaps and ties. They're spread evenly along the ramp by rank, and tied picks share a color. If a cart has only one pick number, it gets the first color.
- On a cart with over 100 different picks, neighboring picks may share a color.
- A sheet shows parts in pick order, four to a row, since a plan doesn't say where on the shelf they stand. Ties keep the plan's order.
- An empty shelf gets a sheet too.
- Where shelves are too close for all their numbers to fit in the side view, the sheet's own shelf keeps its number, and then those that come first in the plan.
- Shelves may be listed in any order, and names may repeat. N in a file's name is the cart's place in the plan.
- A negative weight or height, a waist that isn't below the shoulder, and an unknown or repeated field are all mistakes. A refused plan leaves the folder as it was.
- A plan whose own file is one of the folder's `cart-N-shelf-M.ppm` is refused, whether it's named or redirected with `<`. One that comes through a pipe or `<>` can't be recognized.
- An old sheet that's a link is removed like any other, and what it leads to is left alone.
- Old sheets are removed before any new one is saved, so a run that fails may leave too few sheets, but never those of two plans. The list is only printed once every sheet is saved. Runs into one folder take turns.
- Sheets draw only ASCII. Accents are dropped, and ligatures, full-width characters and other kinds of space are drawn as the plain ones. Any other character, such as ß, ² or ½, becomes one solid box. A name that's too long loses its middle. The printed list has names in full.
