# Reviews

## 2027-01-07, at 941fdb6
**No bug found.**

### What was tried, on the built program
- 3,000 random carts with limits, ties, fixed parts and the edges of the band and of 5000 g, against a new model written from NOTES.md. NEW matched byte for byte. All 20,865 boxes had the right outline, color of tag and order of color. For 800 of the carts, running NEW gave the same list less its MOVED lines.
- About 50 odd or broken plans: other forms of number, other values of `fixed`, repeated and escaped fields, a byte order mark, UTF-16, a file cut short, and names that look like a `shelf` field or hold control characters.
- About 50 ways to name the plan, NEW and the folder: links, `..`, pipes, devices, closed streams, and one inside another. Also two runs at once, a kill in mid-run, and the program piped into itself.
- Sheets looked at by eye, with long names, numbers, other scripts, every kind of tag, and 26 shelves.
- Size: 3,000 parts on one cart (4 s, 565 MB), 300 shelves (5 s), 300 carts (20 s), names of a million characters, and the largest numbers.

### For the owner to decide
README.md or NOTES.md allows each of these, but they could hurt a user. Each was seen, and the worst come first.

1. **Two different parts can have the same name on their boxes.** "Suspension control arm lower LH with ball joint" and its RH twin both read "Suspension control arm lower ...joint". So do "Flexible hydraulic hose assembly 1 m with couplings" and the 2 m one, and Корпус and Втулка are each six solid boxes. Unless a part is flagged or moved, the list doesn't name it either, so the loader has only its pick number. Should a long name be drawn smaller, and in full?
2. **Following the list's advice can overload a shelf.** With `"shelves_mm": [300, 1000]`, `"max_grams": [20000, 10000]` and two 6,000 g parts on shelf 1, both lines say "Move to shelf 2." Doing so puts 12,000 g on it, and nothing warns of that until the plan is run again.
3. **A typo in NEW's folder costs the old sheets.** `--rearrange typo/new.json plan.json out` exits with 3, but only after it has removed every sheet in `out`. A NEW that's a folder does the same.
4. **A piped plan can be overwritten.** `cat plan.json | tmp/main --rearrange plan.json - out` replaces the plan without a word. So do `<> plan.json`, and naming `<(cat plan.json)` as the plan.
5. **A heavy fixed part outside the band makes every run exit with 1,** so the exit code alone can't show that the plan has a new problem. This is the open question in NOTES.md.
6. **A sound plan is refused if a link in the sheets' folder leads to it.** That includes a linked folder: if `plans` is a link to a folder elsewhere, `tmp/main plans/a.json .` exits with 2, and tells the planner to edit package.stet.
