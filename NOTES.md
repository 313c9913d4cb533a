# Notes

## Open questions
None.

## Rules that must always hold
1. A part over 5000 g on a shelf outside the waist-to-shoulder band is always flagged: outlined in red, and listed.
2. A part of 5000 g or less, or any part on a shelf within the band, is never flagged.
3. A later pick is never drawn earlier on the color ramp than an earlier pick of the same cart.
4. Every part in the plan appears on exactly one sheet, which is its own shelf's.
5. A plan with a mistake in it is refused whole, so no part is quietly left out.
6. A plan is refused if, and only if, it has no carts, a cart with no shelves, or one of the other mistakes below, or its file can't be read or is one of the folder's sheets, or NEW would overwrite it or a sheet. So a run that exits with 0 or 1 has saved at least one sheet.
7. A number in a name never reads as a different number on a sheet.
8. After a run that exits with 0 or 1, the folder's sheets are just that plan's, as rearranged if that was asked for.
9. The plan's own file is never removed or overwritten, whether it's named or redirected with `<`.
10. Rearranging never makes a cart worse: no part becomes flagged, and every shelf that gains a part ends within its limits.
11. Rearranging changes nothing but which of its cart's shelves a part is on, and every such change is listed, once.
12. Running NEW without `--rearrange` gives the same exit code and list, less the MOVED lines.
13. A fixed part never changes shelf, and nobody is told to move it.
14. Marking a part as fixed changes nothing on any other cart.
15. If every move that the list advises is made, each shelf that gains a part ends within its limits.
16. A name that fits its box in half-size type is never shortened there.

## Other rules
- A shelf exactly at waist or shoulder height is within the band.
- The height that counts is the shelf's, and not the grip's on top of the part.
- Pick order runs through one cart, so each cart uses the whole ramp.
- Picks may have gaps and ties. They're spread evenly along the ramp by rank, and tied picks share a color. If a cart has only one pick number, it gets the first color.
- On a cart with over 100 different picks, neighboring picks may share a color.
- A sheet shows parts in pick order, four to a row, since a plan doesn't say where on the shelf they stand. Ties keep the plan's order.
- An empty shelf gets a sheet too.
- Where shelves are too close for all their numbers to fit in the side view, the sheet's own shelf keeps its number, and then those that come first in the plan.
- Shelves may be listed in any order, and names may repeat. N in a file's name is the cart's place in the plan.
- A plan's other mistakes are broken JSON, a missing, unknown or repeated field, a value of the wrong kind, a negative weight, height or limit, a list of limits that's null or doesn't have one for each shelf, a `fixed` that's null, a waist that isn't below the shoulder, and a part on a shelf that its cart lacks. A cart that has shelves and no parts is sound.
- A refused plan exits with 2, prints no list and leaves the folder as it was. The message says "no carts", or names the first cart that has "no shelves", even if a part is on a missing shelf too.
- A plan whose own file is one of the folder's `cart-N-shelf-M.ppm` is refused, whether it's named or redirected with `<`. One that comes through a pipe or `<>` can't be recognized.
- A named plan can't be a link that's in the sheets' folder and leads out of it. That exits with 2.
- An old sheet that's a link is removed like any other, and what it leads to is left alone.
- Old sheets are removed before any new one is saved, so a run that fails may leave too few sheets, but never those of two plans. The list is only printed once every sheet is saved. Runs into one folder take turns.
- A closed pipe, as with `| head`, ends a run quietly with 141, after every sheet is saved.
- A run doesn't clear the hidden `.cart-N-shelf-M.ppm.*.saving~` that an interrupted one left, unless it saves that sheet again.
- Sheets draw ASCII and ° ± µ ² ³ ¼ ½ ¾ as themselves, Greek μ as µ, and the ordinal sign º as °. Ø, ø and ⌀ are a diameter sign, which can't pass for a zero or an O.
- × is drawn as x, ß as ss, œ, Œ, æ and Æ as oe, OE, ae and AE, Ł as L and ł as l. U+2010 to U+2014 and the minus sign are a hyphen, ‘ ’ ′ a straight single quote, and “ ” ″ a straight double one. Accents are dropped, and ligatures, full-width characters and other kinds of space are drawn as the plain ones.
- Any other character, such as ⁶, a raised or lowered letter like ⁿ or ª, or one of Cyrillic, Chinese or another script, is one solid box on a sheet.
- A box holds 3 lines of 14 characters at full size, broken at spaces where it can be. A name that doesn't fit that way is drawn in half-size type, in up to 6 lines of 28. If it doesn't fit those either, each line is filled, even if that breaks a word.
- A name that's still too long for its box, or that's too long for the heading or the foot, loses its middle. The printed list has names in full, as they're written.
- A name is never broken or shortened within a number. A number includes its sign, decimals, power, fraction and groups of three digits, as in -2.5, 10³, 1 ½, 1-1/2 and 10 000, and its exponent, as in 2.2E6, 5e-3 and 2.2×10³. A ratio such as 1:10 or 1 : 10 is one number, but "Stage 1: 10 mm" has two. Where shortening would cut into one, that whole number is left out for the dots.

### Limits
- A shelf over a limit gets an OVERLOADED line, an OVERFULL line or both, in that order, before its FLAGGED lines. It counts once in the list's last line, which is left out if there's no such shelf, and it makes the exit code 1.
- Its sheet has the same lines at the foot, and a badge that says OVER A LIMIT and never "Nothing to move". They're black, since only a flag is red.
- On a cart with either limit, a flagged part that isn't fixed is sent to just one shelf, or told that none has room. The parts take turns as in rearranging, and each is sent to the nearest shelf in the band where it fits, along with what's there and what's already been sent there. Nothing gives way.
- On a cart with neither limit, the advice names every shelf in the band. On one with no shelf in the band, it says so, with or without limits.
- A sheet's foot gives the list's advice. Flagged parts with the same advice are listed together under it.

### Rearranging
- A cart's flagged parts, apart from fixed ones, get one turn each, heaviest first. Equal weights go in the plan's order. "Nearest" is by height from the shelf of the part that's moving, which may be one that gives way, with ties to the lower shelf number.
- In its turn, a part moves to the nearest shelf in the band where it fits. Failing that, it counts as gone from its old shelf, and room is tried for on each of the band's shelves, nearest first. Failing that, it stays, flagged.
- A part can give way if it isn't fixed, is 5000 g or less and fits on a shelf outside the band, and it goes to the nearest of those. The lightest that alone makes enough room moves. If none does, the heaviest moves, and so on. If enough room can't be made, those moves are undone.
- Nothing else moves, even off a shelf that's over a limit.
- MOVED lines come under their cart's line, in pick order, with ties in the plan's order. A moved part's box has a black tag such as FROM 1.
- NEW is the plan's file byte for byte, apart from the moved parts' `shelf` numbers. It's saved even if nothing moved.
- NEW is saved after the old sheets are removed and before the new ones are saved, so no sheet shows moves that NEW lacks. If it can't be saved, the run exits with 3, prints no list, and leaves an earlier NEW whole and the folder without sheets. NEW may be in FOLDER, but no other folder is made for it.
- If NEW is the plan's own file or has a sheet's name in FOLDER, or is a link to either, the run exits with 2 and changes nothing. A plan that comes through a pipe or `<>` can't be recognized here either. A refused plan leaves NEW alone.
- If NEW only comes to lead to a sheet once FOLDER has been made, or an old sheet that's a link removed, it's refused then. A NEW that's a link out of FOLDER, or into a folder that isn't there yet, can't be saved.

### Fixed parts
- A fixed part counts toward its shelf's limits like any other, and its box has a black FIXED tag.
- One that's over 5000 g and outside the band is outlined in red, has a FLAGGED line, counts in the list's total and makes the exit code 1. In place of advice, its line and the sheet's foot say "Fixed to this shelf.", and its box says FIXED and not MOVE.
- A badge such as 2 TO MOVE leaves out fixed parts. If all of a sheet's flagged parts are fixed, it says 2 FLAGGED, in red, and never "Nothing to move".
