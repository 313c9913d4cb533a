# Notes

## Open questions
- Is a shelf exactly at waist or shoulder height within the band? It's taken to be, so nothing on it is flagged.
- Is the height that counts the shelf's, or the grip's on top of the part? It's the shelf's, since a plan gives no sizes of parts.
- Does pick order run through one cart or the whole plan? Through one cart, so each cart uses the whole ramp.

## Rules that must always hold
1. A part over 5000 g on a shelf outside the waist-to-shoulder band is always flagged: outlined in red, and listed.
2. A part of 5000 g or less, or any part on a shelf within the band, is never flagged.
3. A later pick is never drawn earlier on the color ramp than an earlier pick of the same cart.
4. Every part in the plan appears on exactly one sheet, which is its own shelf's.
5. A plan with a mistake in it is refused whole, so no part is quietly left out.
