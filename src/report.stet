// The printed list of shelves and flagged parts.
import printf
import ./advice
import ./capacity { Load }
import ./folder
import ./listing
import ./plan { Band, Cart, Entry, Part, Plan }
import ./reach { must_be_flagged }
import ./sheets { Sheet, Tile, show_entries }
import ./verdict { Verdict }

pub fn describe_part(part: Part) -> Text {
  "pick {part.pick}: {printf.replace_control_chars(part.name)}, {part.grams.with_commas()} g"
}

pub fn describe_place(sheet: Sheet) -> Text { "{sheet.height} mm, {sheet.zone.label}" }

// Returns a sentence for each limit that the shelf is over.
pub fn describe_excess(load: Load) -> List<Text> {
  var sentences = List<Text>()
  if load.max_grams is some(limit) and load.grams > limit {
    total = load.grams.text().with_commas()
    sentences.push("OVERLOADED: {total} g, limit {limit.with_commas()} g.")
  }

  if load.max_parts is some(limit) and load.parts > limit {
    total = load.parts.with_noun("part", "parts")
    sentences.push("OVERFULL: {total}, limit {limit.with_commas()}.")
  }

  sentences
}

// `given` is the plan before any rearranging.
pub fn for_plan(given: Plan, loading: Plan, plan_sheets: [List<Sheet>], findings: Verdict) -> Text {
  proved require sheets.show_plan(plan_sheets, loading) and findings.is_of(loading)
  claim result == listing.of_plan(given, loading)

  var text = ""
  for at, cart in loading.carts {
    invariant text == listing.of_carts(given.carts, loading.carts[..at], loading.band)

    text.add(for_cart(at + 1, given.carts[at], cart, loading.band, plan_sheets[at]))
  }

  text + summary(findings.flagged_parts, findings.shelves_over)
}

// `given` is the cart before any rearranging.
pub fn for_cart(
  cart_number: Int,
  given: Cart,
  cart: Cart,
  band: Band,
  cart_sheets: [Sheet],
) -> Text {
  proved require sheets.show_cart(cart_sheets, cart, band)
  claim result == listing.of_cart(cart_number, given, cart, band)

  heading = "Cart {printf.replace_control_chars(cart.name)}\n" + move_lines(given, cart)
  var shelves = ""
  for at, sheet in cart_sheets {
    invariant shelves == listing.of_shelves(cart_number, cart, band, at)

    shelves.add(shelf_line(cart_number, sheet))
    shelves.add(limit_lines(sheet.load))
    shelves.add(flag_lines(sheet, cart, band))
  }

  heading + shelves
}

fn move_lines(given: Cart, cart: Cart) -> Text {
  claim result == listing.move_lines(listing.moved(given, cart), given)

  moved = cart.entries()
    .filter(entry => entry.part.shelf != given.parts[entry.index].shelf)
    .sorted_by(entry => entry.part.pick)
  proof stable_sorts_agree(
    moved,
    listing.moved(given, cart),
    cart.entries().filter(entry => listing.has_moved(entry, given)),
    (a, b) => a.part.pick < b.part.pick,
  )

  var text = ""
  for done, Entry { index, part } in moved {
    invariant text == listing.move_lines(moved[..done], given)

    from = given.parts[index].shelf
    text.add("  MOVED {describe_part(part)}, from shelf {from} to shelf {part.shelf}.\n")
  }

  text
}

fn shelf_line(cart_number: Int, sheet: Sheet) -> Text {
  claim every cart: Cart {
    every band: Band {
      if sheet.shows(cart, band, sheet.shelf) {
        result == listing.shelf_line(cart_number, cart, band, sheet.shelf)
      }
    }
  }

  parts = sheet.tiles.size.with_noun("part", "parts")
  file = folder.sheet_name(cart_number, sheet.shelf)
  "  Shelf {sheet.shelf} ({describe_place(sheet)}): {parts}, {file}\n"
}

fn limit_lines(load: Load) -> Text {
  claim every cart: Cart {
    every shelf: Int {
      if load.is_of(cart, shelf) { result == listing.limit_lines(cart, shelf) }
    }
  }

  describe_excess(load).map(sentence => "    {sentence}\n").join("")
}

fn flag_lines(sheet: Sheet, cart: Cart, band: Band) -> Text {
  proved require sheet.shows(cart, band, sheet.shelf)
  claim result == listing.flag_lines(listing.flagged_on(cart, band, sheet.shelf), cart, band)

  spec entries = listing.flagged_on(cart, band, sheet.shelf)
  proof flags_pick_out_entries(sheet.tiles, cart.entries_in_pick_order(sheet.shelf), cart, band)

  var text = ""
  for done, Tile { part, sent_to, .. } in sheet.flagged_tiles() {
    invariant text == listing.flag_lines(entries[..done], cart, band)

    text.add("    FLAGGED {describe_part(part)}. {advice.sentence(part, sent_to, cart, band)}\n")
  }

  text
}

proof fn flags_pick_out_entries(tiles: [Tile], entries: [Entry], cart: Cart, band: Band) {
  require show_entries(tiles, entries, cart, band)
  claim show_entries(
    tiles.filter(tile => tile.is_flagged),
    entries.filter(entry => must_be_flagged(entry.part, cart, band)),
    cart,
    band,
  )

  if not tiles.is_empty() {
    flags_pick_out_entries(tiles[..tiles.size - 1], entries[..tiles.size - 1], cart, band)
  }
}

fn summary(flagged: Int, shelves_over: Int) -> Text {
  claim result == listing.total(flagged) + listing.total_over(shelves_over)

  rule = "over {reach.heavy_above_grams.with_commas()} g outside the waist-to-shoulder band"
  parts = if flagged == 0 { "No part" } else { flagged.with_noun("part", "parts") }
  if shelves_over == 0 { return "{parts} {rule}.\n" }
  "{parts} {rule}.\n{shelves_over.with_noun("shelf", "shelves")} over a limit.\n"
}

test "a shelf's total is exact, even if it's too large for an Int" {
  part = Part { name: "Anvil", grams: Int.max_value(), shelf: 1, pick: 1 }
  cart = Cart { name: "A", shelves_mm: [0], parts: List.filled(1001, part) }
  loads = capacity.loads_of(Cart { ..cart, max_grams: [Int.max_value()], max_parts: [1000] })
  expect describe_excess(loads[0]) == [
    "OVERLOADED: 9,232,595,408,891,630,582,807 g, limit 9,223,372,036,854,775,807 g.",
    "OVERFULL: 1,001 parts, limit 1,000.",
  ]
}

test "each moved part is listed once, in pick order and then the plan's, even if it has a twin" {
  hub = Part { name: "Hub", grams: 6000, shelf: 1, pick: 7 }
  parts: List<Part> = [
    Part { ..hub, shelf: 3 },
    hub,
    hub,
    hub,
    Part { ..hub, name: "Cap", pick: 2 },
  ]
  given = Cart { name: "A", shelves_mm: [300, 1000, 1600], parts }
  var cart = copy given
  for index in [0, 1, 3, 4] { cart.parts[index].shelf = 2 }
  expect move_lines(given, given) == ""
  expect move_lines(given, cart).lines() == [
    "  MOVED pick 2: Cap, 6,000 g, from shelf 1 to shelf 2.",
    "  MOVED pick 7: Hub, 6,000 g, from shelf 3 to shelf 2.",
    "  MOVED pick 7: Hub, 6,000 g, from shelf 1 to shelf 2.",
    "  MOVED pick 7: Hub, 6,000 g, from shelf 1 to shelf 2.",
  ]
}

test "a name can't start a line of its own or control the terminal" {
  line = describe_part(Part { name: "a\nb\r\u{1b}[2J", grams: 1, shelf: 1, pick: 1 })
  expect line.bytes.all(byte => byte >= ' ')
}
