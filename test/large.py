#!/usr/bin/env python3
"""Runs large random plans through $PROGRAM, and checks the list and the pixels against SPEC.md."""
import json
import math
import os
import random
import re
import subprocess
from collections import Counter

WAIST, SHOULDER = 900, 1400
HEIGHTS = [0, 899, 900, 1150, 1400, 1401, 1900]

# Where src/picture.stet and src/deck.stet put the parts.
FIRST_CELL, CELL_SIZE, COLUMNS = (267, 123), (224, 184), 4
FOOT_LEFT, FOOT_BELOW_CELLS, LINE_HEIGHT = 248, 121, 24
INK = (0x14, 0x18, 0x1F)


def make_cart(rng, name, size):
    shelves = rng.sample(HEIGHTS, 4)
    parts = [
        {
            "name": f"{name}-{number}",
            "grams": rng.choice([0, 120, 4999, 5000, 5001, 23000]),
            "shelf": rng.randint(1, len(shelves)),
            "pick": rng.randint(1, 3 * size),
        }
        for number in range(size)
    ]
    return {"name": name, "shelves_mm": shelves, "parts": parts}


def must_flag(cart, part):
    return part["grams"] > 5000 and not WAIST <= cart["shelves_mm"][part["shelf"] - 1] <= SHOULDER


def parts_on(cart, shelf):
    return [part for part in cart["parts"] if part["shelf"] == shelf]


def run_program(carts, exit_code, options=()):
    """Saves the carts' sheets in sheets/, and returns the list."""
    plan = json.dumps({"band": {"waist_mm": WAIST, "shoulder_mm": SHOULDER}, "carts": carts})
    command = [os.environ["PROGRAM"], *options, "-", "sheets"]
    run = subprocess.run(command, input=plan, capture_output=True, text=True)
    assert (run.returncode, run.stderr) == (exit_code, ""), run.stderr
    return run.stdout


def read_ppm(path):
    with open(path, "rb") as file:
        magic, size, levels, pixels = file.read().split(b"\n", 3)
    width, height = map(int, size.split())
    assert (magic, levels, len(pixels)) == (b"P6", b"255", 3 * width * height), path
    return height, lambda x, y: tuple(pixels[3 * (y * width + x) : 3 * (y * width + x + 1)])


def read_font():
    """Returns the character for each pattern of dots."""
    path = os.path.join(os.path.dirname(__file__), "..", "src", "font.txt")
    with open(path, encoding="utf-8") as file:
        lines = file.read().splitlines()
    font = {}
    for top in range(0, len(lines), 10):
        glyphs = zip(*(line.split() for line in lines[top : top + 10]))
        for label, *rows in glyphs:
            font["".join(rows)] = " " if label == "blank" else label
    return font


FONT = read_font()


def read_text(pixel, left, top, scale, columns):
    background = pixel(left - 1, top)
    text = ""
    for x in range(left, left + 6 * scale * columns, 6 * scale):
        dots = (pixel(x + dx * scale, top + dy * scale) for dy in range(9) for dx in range(5))
        text += FONT.get("".join("." if dot == background else "#" for dot in dots), "\ufffd")
    return text.strip()


def read_label(pixel, x, y):
    return (
        read_text(pixel, x + 18, y + 50, 3, 9),
        read_text(pixel, x + 18, y + 79, 2, 14),
        read_text(pixel, x + 18, y + 143, 2, 14),
    )


def foot_top(parts):
    """Where the foot starts on the sheet of a shelf with these parts."""
    rows = max(math.ceil(len(parts) / COLUMNS), 2)
    return FIRST_CELL[1] + rows * CELL_SIZE[1] + FOOT_BELOW_CELLS


def check_foot(pixel, height, top, flagged):
    """The foot has a line of advice, then one for each flagged part, and then the sheet ends."""
    for row, part in enumerate(flagged, 1):
        line = f"- pick {part['pick']}: {part['name']}, {part['grams']:,} g"
        assert read_text(pixel, FOOT_LEFT, top + row * LINE_HEIGHT, 2, 40) == line, part
    assert (height - top) // LINE_HEIGHT == (len(flagged) + 1 if flagged else 0)


def check_sheets(number, cart, moved_from={}):
    colors = []
    for shelf in range(1, len(cart["shelves_mm"]) + 1):
        height, pixel = read_ppm(f"sheets/cart-{number}-shelf-{shelf}.ppm")
        parts = sorted(parts_on(cart, shelf), key=lambda part: part["pick"])
        for at, part in enumerate(parts):
            x = FIRST_CELL[0] + at % COLUMNS * CELL_SIZE[0]
            y = FIRST_CELL[1] + at // COLUMNS * CELL_SIZE[1]
            red, green, blue = pixel(x + 1, y + 100)
            assert (red > 180 and green < 70 and blue < 70) == must_flag(cart, part), part
            colors.append((part["pick"], pixel(x + 13, y + 100)))
            label = (f"#{part['pick']}", part["name"], f"{part['grams']:,} g")
            assert read_label(pixel, x, y) == label, part
            old_shelf = moved_from.get(part["name"])
            tab = "MOVE" if must_flag(cart, part) else f"FROM {old_shelf}" if old_shelf else ""
            if part.get("fixed"):
                tab = "FIXED"
            assert read_text(pixel, x + 12, y + 5, 2, len(tab)) == tab, part
            assert (pixel(x + 8, y + 8) == INK) == bool(old_shelf or part.get("fixed")), part

        flagged = [part for part in parts if must_flag(cart, part)]
        check_foot(pixel, height, foot_top(parts), flagged)

    colors.sort()
    assert colors[0][1] == (0xFB, 0xF3, 0xC4) and colors[-1][1] == (0x16, 0x28, 0x6C)
    for (pick, color), (next_pick, next_color) in zip(colors, colors[1:]):
        assert all(level >= next_level for level, next_level in zip(color, next_color))
        assert pick != next_pick or color == next_color


def check_flags(carts):
    """Just the right parts are listed, and every part is drawn on its own shelf's sheet."""
    printed = run_program(carts, 1)
    flagged = [part["name"] for cart in carts for part in cart["parts"] if must_flag(cart, part)]
    assert sorted(re.findall(r"FLAGGED pick \d+: (\S+),", printed)) == sorted(flagged)
    assert printed.splitlines()[-1].startswith(f"{len(flagged)} parts over")
    assert len(os.listdir("sheets")) == sum(len(cart["shelves_mm"]) for cart in carts)
    for number, cart in enumerate(carts, 1):
        check_sheets(number, cart)


def check_swaps(full):
    """Every flagged part of the cart has to swap places with a light one, unless it's fixed."""
    flagged = [part for part in full["parts"] if must_flag(full, part)]
    stuck = [part for part in flagged if part.get("fixed")]
    printed = run_program([full], 1 if stuck else 0, ["--rearrange", "new.json"])

    with open("new.json") as file:
        (cart,) = json.load(file)["carts"]
    pairs = list(zip(full["parts"], cart["parts"], strict=True))
    assert all(old | {"shelf": new["shelf"]} == new for old, new in pairs)
    assert Counter(old["shelf"] for old, _ in pairs) == Counter(new["shelf"] for _, new in pairs)

    moves = [(old, new) for old, new in sorted(pairs, key=lambda pair: pair[0]["pick"]) if old != new]
    assert len(moves) == 2 * (len(flagged) - len(stuck))
    assert not any(old.get("fixed") for old, _ in moves)
    assert re.findall(r"FLAGGED pick \d+: (\S+), \S+ g\. (.*)", printed) == [
        (part["name"], "Fixed to this shelf.")
        for part in sorted(stuck, key=lambda part: (part["shelf"], part["pick"]))
    ]
    assert re.findall(r"MOVED pick \d+: (\S+),.* from shelf (\d) to shelf (\d)", printed) == [
        (old["name"], str(old["shelf"]), str(new["shelf"])) for old, new in moves
    ]
    check_sheets(1, cart, {old["name"]: old["shelf"] for old, _ in moves})


def check_advice(cart):
    """Makes every move that the list advises, and reads the same advice from each sheet's foot."""
    printed = run_program([cart], 1)
    advice = dict(re.findall(r"FLAGGED pick \d+: (\S+), \S+ g\. (.*)", printed))
    moves = {"Move to shelf 2.": 2, "Move to shelf 3.": 3}
    assert set(advice.values()) == {*moves, "No shelf within the band has room."}
    loads = Counter()
    for part in cart["parts"]:
        loads[moves.get(advice.get(part["name"]), part["shelf"])] += part["grams"]
    assert all(load <= cart["max_grams"][shelf - 1] for shelf, load in loads.items())

    at_foot = {}
    for shelf in (1, 4):
        height, pixel = read_ppm(f"sheets/cart-1-shelf-{shelf}.ppm")
        for top in range(foot_top(parts_on(cart, shelf)), height - LINE_HEIGHT, LINE_HEIGHT):
            line = read_text(pixel, FOOT_LEFT, top, 2, 70)
            if listed := re.match(r"- pick \d+: (\S+),", line):
                at_foot[listed[1]] = heading
            else:
                heading = line.removeprefix("Too heavy for this height. ")
    assert at_foot == advice


def main():
    rng = random.Random(1)
    small = [make_cart(rng, f"C{number}", 30) for number in range(10)]
    check_flags(small + [make_cart(rng, "Huge", 1500)])

    # Every shelf of this cart has as many parts as it may.
    full = make_cart(rng, "Full", 1500) | {"shelves_mm": [300, 900, 1400, 1900]}
    shelves = [parts_on(full, shelf) for shelf in (1, 2, 3, 4)]
    full["max_parts"] = [len(parts) for parts in shelves]
    check_swaps(full)
    check_swaps(full | {"parts": [part | {"fixed": rng.random() < 0.2} for part in full["parts"]]})

    # These limits leave room for only some of the flagged parts.
    max_grams = [sum(part["grams"] for part in parts) + 1_000_000 for parts in shelves]
    check_advice(full | {"max_parts": [1500] * 4, "max_grams": max_grams})


if __name__ == "__main__":
    main()
