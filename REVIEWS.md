# Reviews

## 2027-01-07, at 941fdb6
**No bug found.**

### What was tried, on the built program
- 3,000 random carts with limits, ties, fixed parts and the edges of the band and of 5000 g, against a new model written from NOTES.md. NEW matched byte for byte. All 20,865 boxes had the right outline, color of tag and order of color. For 800 of the carts, running NEW gave the same list less its MOVED lines.
- About 50 odd or broken plans: other forms of number, other values of `fixed`, repeated and escaped fields, a byte order mark, UTF-16, a file cut short, and names that look like a `shelf` field or hold control characters.
- About 50 ways to name the plan, NEW and the folder: links, `..`, pipes, devices, closed streams, and one inside another. Also two runs at once, a kill in mid-run, and the program piped into itself.
- Sheets looked at by eye, with long names, numbers, other scripts, every kind of tag, and 26 shelves.
- Size: 3,000 parts on one cart (4 s, 565 MB), 300 shelves (5 s), 300 carts (20 s), names of a million characters, and the largest numbers.

### For the owner to decide
README.md or NOTES.md allows each of these, but they could hurt a user. Each was seen, and the worst come first.

1. **Two different parts can have the same name on their boxes.** "Suspension control arm lower LH with ball joint" and its RH twin both read "Suspension control arm lower ...joint". So do "Flexible hydraulic hose assembly 1 m with couplings" and the 2 m one, and Корпус and Втулка are each six solid boxes. Unless a part is flagged or moved, the list doesn't name it either, so the loader has only its pick number. Should a long name be drawn smaller, and in full?
2. **Following the list's advice can overload a shelf.** With `"shelves_mm": [300, 1000]`, `"max_grams": [20000, 10000]` and two 6,000 g parts on shelf 1, both lines say "Move to shelf 2." Doing so puts 12,000 g on it, and nothing warns of that until the plan is run again.
3. **A typo in NEW's folder costs the old sheets.** `--rearrange typo/new.json plan.json out` exits with 3, but only after it has removed every sheet in `out`. A NEW that's a folder does the same.
4. **A piped plan can be overwritten.** `cat plan.json | tmp/main --rearrange plan.json - out` replaces the plan without a word. So do `<> plan.json`, and naming `<(cat plan.json)` as the plan.
5. **A heavy fixed part outside the band makes every run exit with 1,** so the exit code alone can't show that the plan has a new problem. This is the open question in NOTES.md.
6. **A sound plan is refused if a link in the sheets' folder leads to it.** That includes a linked folder: if `plans` is a link to a folder elsewhere, `tmp/main plans/a.json .` exits with 2, and tells the planner to edit package.stet.

## 2027-01-07, second review, at c65511d
**Three small bugs found.** None loses data, or changes a flag, a move or the list.

### What was tried, on the built program
- About 45 names, read from the sheets by eye: other languages' letters, signs that look like the drawn ones, invisible characters, and other ways to write a number.
- 223 random plans of 40 parts, with names built from digits, signs and accents, and with extreme heights, weights and picks. None panicked or was refused.
- About 110 command lines: odd characters and bytes in paths, `.` and `..`, options in every order, hard links, nested folders, a slow pipe, a half-read standard input, and a full disk for the list or a size limit for the sheets. Also the plan or the folder renamed while a run waits its turn.
- 19 more odd forms of JSON, and rearranging NEW a second time.
- A cart where every try at making room fails, with 6,000 parts on 20 shelves (15 s).

### Bugs, worst first
The parts named below aren't flagged or moved.

1. **A number with an exponent is cut, and reads as another number.**
   - Input: a part named `High voltage bleeder resistor rated at 2.2E6 ohm`.
   - Right: the box has 2.2E6 whole, in half-size type. NOTES.md says that a number in a name never reads as a different number (rule 7), and that a number includes its power. A name that ends `10^6 ohm` does get that.
   - Seen: the box reads "High voltage / bleeder / resist...6 ohm". The list doesn't name the part, so nothing gives the real value. `1e6` is cut in the same way, and `Temperature sensor bracket thickness 5e-3 m` ends "thickn...e-3 m". A ratio is cut too, though NOTES.md doesn't call it one number: `Planetary gearbox for lift drive ratio 1:10 LH` ends "lift d...10 LH".
2. **A folder whose path ends in `/.` can't be used.**
   - Input: `mkdir out; tmp/main plan.json out/.` with a sound plan. A script gets such a path from `"sheets/$(dirname plan.json)"`.
   - Right: the sheets are saved and the list is printed, as they are for `out`, `out/./`, `out/..` and `.`. The folder is there and can be written.
   - Seen: exit 3, no list and no sheets. The message doesn't name the folder: `not all sheets were saved: "(an invalid path, such as one with a name that's empty, . or .., or contains a slash)": the path or the operation is invalid`. `./.`, `../.` and `"$PWD/."` do the same. Old sheets are left as they were.
3. **Some characters aren't drawn as NOTES.md says.**
   - Input: parts named `Codo 45º` and `Écrou à œil M8`. The first has the ordinal sign U+00BA, which is often typed for degrees.
   - Right: º is a solid box, as "any other character" is, or else a raised ring. The ligature œ is "oe", since ligatures are drawn as the plain letters.
   - Seen: "Codo 45o", with a round letter on the digits' line that can pass for 450, and "Ecrou a ■il M8". `ª`, `ⁿ` and `ᵏ` drop to the line too, so `2ⁿ` reads "2n". Œ is a box as well.

### For the owner to decide
README.md or NOTES.md allows each of these, and each was seen. They're in addition to the first review's six.

1. **Swapping NEW and the plan loses the plan.** NEW comes first on the command line, unlike the target of `cp`. Run `--rearrange new.json plan.json out`, edit plan.json, and then type `--rearrange plan.json new.json out`. The edited plan is replaced by the old rearranged one, without a word.
2. **Rearranging can leave a part flagged that a second run would move.** Take `"shelves_mm": [300, 1000, 1300, 1600]` and `"max_grams": [7000, 9000, 6000, 6000]`, with 9,000 g and 4,000 g on shelf 1, 4,000 g on shelf 2 and 6,000 g on shelf 4. The 9,000 g part stays, with "No shelf within the band has room", and shelf 1 stays overloaded. Rearranging NEW clears both. Should turns be repeated until nothing moves?
3. **Two carts with one name can't be told apart on paper.** A cart's number is only in the file's name. With two carts named A that differ only on shelf 2, the sheets of shelf 1 are identical, and nothing on those of shelf 2 says which cart it's for.
