// The printed list of parts to move.
import printf
import ./folder
import ./plan { Band, Cart, Part }
import ./reach
import ./sheets { Sheet }

pub fn describe_part(part: Part) -> Text {
  "pick {part.pick}: {printf.replace_control_chars(part.name)}, {part.grams.with_commas()} g"
}

pub fn describe_place(sheet: Sheet) -> Text { "{sheet.height} mm, {sheet.zone.label}" }

// Says where on this cart a heavy part can go.
pub fn advice(cart: Cart, band: Band) -> Text {
  var shelves = List<Text>()
  for at, height in cart.shelves_mm {
    if reach.zone(band, height) is :safe { shelves.push("{at + 1}") }
  }

  if shelves.is_empty() { return "No shelf of this cart is within the band." }
  "Move to shelf {shelves.join(" or ")}."
}

pub fn for_cart(cart_number: Int, cart: Cart, band: Band, cart_sheets: [Sheet]) -> Text {
  var text = "Cart {printf.replace_control_chars(cart.name)}\n"
  for sheet in cart_sheets {
    text.add("  Shelf {sheet.shelf} ({describe_place(sheet)}): ")
    text.add("{sheet.tiles.size.with_noun("part", "parts")}, ")
    text.add("{folder.sheet_name(cart_number, sheet.shelf)}\n")
    for part in sheet.flagged_parts() {
      text.add("    FLAGGED {describe_part(part)}. {advice(cart, band)}\n")
    }
  }

  text
}

pub fn summary(flagged: Int) -> Text {
  rule = "over {reach.heavy_above_grams.with_commas()} g outside the waist-to-shoulder band"
  if flagged == 0 { "No part {rule}.\n" } else { "{flagged.with_noun("part", "parts")} {rule}.\n" }
}

test "the advice names every shelf within the band, or says that there's none" {
  band = Band { waist_mm: 900, shoulder_mm: 1400 }
  cart = Cart { name: "A", shelves_mm: [1400, 300, 900], parts: [] }
  expect advice(cart, band) == "Move to shelf 1 or 3."
  expect advice(Cart { ..cart, shelves_mm: [899, 1401] }, band)
    == "No shelf of this cart is within the band."
}

test "a name can't start a line of its own or control the terminal" {
  line = describe_part(Part { name: "a\nb\r\u{1b}[2J", grams: 1, shelf: 1, pick: 1 })
  expect line.bytes.all(byte => byte >= ' ')
}
