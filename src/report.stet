// The printed list of parts to move.
import printf
import ./folder
import ./listing
import ./plan { Band, Cart, Part }
import ./reach { must_move }
import ./sheets { Sheet, Tile }

pub fn describe_part(part: Part) -> Text {
  "pick {part.pick}: {printf.replace_control_chars(part.name)}, {part.grams.with_commas()} g"
}

pub fn describe_place(sheet: Sheet) -> Text { "{sheet.height} mm, {sheet.zone.label}" }

// Says where on this cart a heavy part can go.
pub fn advice(cart: Cart, band: Band) -> Text {
  claim result == listing.advice(cart, band)

  var shelves = List<Text>()
  for at, height in cart.shelves_mm {
    invariant shelves.join(" or ") == listing.shelves_in_band(cart.shelves_mm[..at], band)
    invariant shelves.is_empty() == listing.shelves_in_band(cart.shelves_mm[..at], band).is_empty()

    if reach.zone(band, height) is :safe { shelves.push("{at + 1}") }
  }

  if shelves.is_empty() { return "No shelf of this cart is within the band." }
  "Move to shelf {shelves.join(" or ")}."
}

pub fn for_cart(cart_number: Int, cart: Cart, band: Band, cart_sheets: [Sheet]) -> Text {
  proved require cart_sheets.size == cart.shelves_mm.size
  proved require every at, sheet in cart_sheets { sheet.shows(cart, band, at + 1) }
  claim result == listing.of_cart(cart_number, cart, band)

  var text = "Cart {printf.replace_control_chars(cart.name)}\n"
  spec heading = text
  for at, sheet in cart_sheets {
    invariant text == heading.bytes + listing.of_shelves(cart_number, cart, band, at)

    prove sheet.shows(cart, band, at + 1)
    prove sheet.zone.label == listing.zone(sheet.height, band)
    prove sheet.tiles.size == cart.parts.count(part => part.shelf == at + 1)
    text.add("  Shelf {sheet.shelf} ({describe_place(sheet)}): ")
    text.add("{sheet.tiles.size.with_noun("part", "parts")}, ")
    text.add("{folder.sheet_name(cart_number, sheet.shelf)}\n")
    spec above = text
    prove above
      == heading.bytes
        + listing.of_shelves(cart_number, cart, band, at)
        + listing.shelf_line(cart_number, cart, band, at + 1)
    parts = sheet.flagged_parts()
    prove parts == listing.to_move(cart, band, at + 1) by {
      flags_pick_out_parts(sheet.tiles, cart, band)
    }

    for done, part in parts {
      invariant text == above.bytes + listing.flag_lines(parts[..done], cart, band)

      text.add("    FLAGGED {describe_part(part)}. {advice(cart, band)}\n")
    }
  }

  text
}

proof fn flags_pick_out_parts(tiles: [Tile], cart: Cart, band: Band) {
  require every tile in tiles { tile.is_flagged == must_move(tile.part, cart, band) }
  claim tiles.filter(tile => tile.is_flagged).map(tile => tile.part)
    == tiles.map(tile => tile.part).filter(part => must_move(part, cart, band))

  if not tiles.is_empty() { flags_pick_out_parts(tiles[..tiles.size - 1], cart, band) }
}

pub fn summary(flagged: Int) -> Text {
  claim result == listing.total(flagged)

  rule = "over {reach.heavy_above_grams.with_commas()} g outside the waist-to-shoulder band"
  if flagged == 0 { "No part {rule}.\n" } else { "{flagged.with_noun("part", "parts")} {rule}.\n" }
}

test "the advice names every shelf within the band, or says that there's none" {
  band = Band { waist_mm: 900, shoulder_mm: 1400 }
  cart = Cart { name: "A", shelves_mm: [1400, 300, 900], parts: [] }
  expect advice(cart, band) == "Move to shelf 1 or 3."
  expect advice(Cart { ..cart, shelves_mm: [899, 1401] }, band)
    == "No shelf of this cart is within the band."
}

test "a name can't start a line of its own or control the terminal" {
  line = describe_part(Part { name: "a\nb\r\u{1b}[2J", grams: 1, shelf: 1, pick: 1 })
  expect line.bytes.all(byte => byte >= ' ')
}
