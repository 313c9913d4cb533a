# Notes

## Open questions
None.

## Rules that must always hold
1. A part over 5000 g on a shelf outside the waist-to-shoulder band is always flagged: outlined in red, and listed.
2. A part of 5000 g or less, or any part on a shelf within the band, is never flagged.
3. A later pick is never drawn earlier on the color ramp than an earlier pick of the same cart.
4. Every part in the plan appears on exactly one sheet, which is its own shelf's.
5. A plan is refused if, and only if, there's one of the reasons under Refusals. It's refused whole, so no part is quietly left out.
6. After a run that exits with 0 or 1, the folder has at least one sheet, and its sheets are just that plan's, as rearranged if that was asked for.
7. The plan's own file is never removed or overwritten, whether it's named or redirected with `<`. Only a plan that comes through a pipe or `<>` can't be recognized.
8. Rearranging never makes a cart worse: no part becomes flagged, and every shelf that gains a part ends within its limits.
9. Rearranging changes nothing but which of its cart's shelves a part is on, and every such change is listed, once.
10. Running NEW without `--rearrange` gives the same exit code and list, less the MOVED lines.
11. If every move that the list advises is made, each shelf that gains a part ends within its limits.
12. A fixed part never changes shelf, and nobody is told to move it. Marking a part as fixed changes nothing on any other cart.
13. A number in a name never reads as a different number on a sheet.
14. A name that fits its box in half-size type is never shortened there.

## Other rules

### The plan
- A shelf exactly at waist or shoulder height is within the band. The height that counts is the shelf's, and not the grip's on top of the part.
- Shelves may be listed in any order, names may repeat, and a cart may have no parts.
- Picks may have gaps and ties. Tied parts keep the plan's order, on a sheet and in the list.

### Refusals
A refused run exits with 2, prints no list, and leaves the folder and NEW as they were. These are the reasons:
- The plan can't be read. A named plan that's a link in the sheets' folder can't be read if the link leads out of that folder.
- It has broken JSON, a missing, unknown or repeated field, a null or any other value of the wrong kind, a negative weight, height or limit, or a waist that isn't below the shoulder.
- It has no carts, or a cart with no shelves. The message says "no carts", or names the first cart that has "no shelves", even if a part is on a missing shelf too.
- It has a part on a shelf that its cart lacks, or a list of limits that doesn't have one for each shelf.
- The plan's own file is one of the folder's sheets.
- NEW is the plan's own file or has a sheet's name in the folder, or is a link to either. If NEW only comes to lead to a sheet once the folder has been made, or an old sheet that's a link removed, it's refused then, and those changes stay.

### Saving
- A run removes the old sheets, saves NEW, saves the new sheets and prints the list, in that order. So one that fails may leave too few sheets, but never those of two plans or with moves that NEW lacks, and one that a closed pipe ends, quietly, has saved them all.
- Runs into one folder take turns.
- An old sheet that's a link is removed like any other, and what it leads to is left alone.
- The hidden `.cart-N-shelf-M.ppm.*.saving~` that an interrupted run leaves is only cleared when that sheet is saved again.
- NEW is saved even if nothing moved. It may be in the sheets' folder, but no other folder is made for it, and it can't be saved if it's a link out of that folder or into one that isn't there yet.
- If NEW can't be saved, the run prints no list, and leaves an earlier NEW whole and the folder without sheets.

### Advice and rearranging
- A cart's flagged parts get one turn each, heaviest first, and equal weights go in the plan's order. In its turn, a part goes to the nearest shelf in the band where it fits, along with what's there and what has already gone there.
- "Nearest" is by height from the shelf of the part that's moving, with ties to the lower shelf number.
- The advice on a cart with either limit is just those turns. Nothing gives way, and a part that fits nowhere is told that no shelf has room. On a cart with no shelf in the band, the advice says so, with or without limits.
- In rearranging, a part that fits nowhere counts as gone from its old shelf, and room is tried for on each of the band's shelves, nearest first.
- A part can give way if it's 5000 g or less and fits on a shelf outside the band, and it goes to the nearest of those. The lightest that alone makes enough room moves. If none does, the heaviest moves, and so on. If enough room can't be made, those moves are undone.
- Nothing else moves, even off a shelf that's over a limit.

### The list
- MOVED lines come under their cart's line, in pick order.
- A shelf's OVERLOADED line, OVERFULL line and FLAGGED lines come in that order.
- The total counts every flagged part, fixed or not. A last line counts each shelf that's over a limit once, and is left out if there's none.

### A sheet
- It shows its parts in pick order, four to a row, since a plan doesn't say where on the shelf they stand. An empty shelf gets a sheet too.
- A cart's picks are spread evenly along the ramp by rank. Tied picks share a color, and neighboring ones may if the cart has over 100 different picks. If it has only one, that gets the first color.
- Where shelves are too close for all their numbers to fit in the side view, the sheet's own shelf keeps its number, and then those that come first in the plan.
- A flagged part's box is tagged MOVE, or FIXED if it's fixed. The badge counts the parts to move, as in 2 TO MOVE. If all of the flagged parts are fixed, it says 2 FLAGGED, in red. For a shelf that's over a limit, it says OVER A LIMIT. It only says "Nothing to move" if none of those applies.
- The foot has the list's OVERLOADED and OVERFULL lines, and its advice. Flagged parts with the same advice are listed together under it.
- Only a flag is red. What's said of limits is black, and so are the tags FROM and FIXED.

### Names on a sheet
- Greek μ is drawn as µ, and the ordinal sign º as °. Ø, ø and ⌀ are a diameter sign, which can't pass for a zero or an O.
- × is drawn as x, ß as ss, œ, Œ, æ and Æ as oe, OE, ae and AE, Ł as L and ł as l. U+2010 to U+2014 and the minus sign are a hyphen, ‘ ’ ′ a straight single quote, and “ ” ″ a straight double one. Ligatures, full-width characters and other kinds of space are drawn as the plain ones.
- Any other character that README.md doesn't list is one solid box, even ⁶ or a raised or lowered letter like ⁿ or ª.
- A box holds 3 lines of 14 characters at full size, broken at spaces where it can be. A name that doesn't fit that way is drawn in half-size type, in up to 6 lines of 28. If it doesn't fit those either, each line is filled, even if that breaks a word.
- A name that's too long for the heading or the foot loses its middle, as one on a box does.
- A name is never broken or shortened within a number. A number includes its sign, decimals, power, fraction and groups of three digits, as in -2.5, 10³, 1 ½, 1-1/2 and 10 000, and its exponent, as in 2.2E6, 5e-3 and 2.2×10³. A ratio such as 1:10 or 1 : 10 is one number, but "Stage 1: 10 mm" has two. Where shortening would cut into one, that whole number is left out for the dots.
