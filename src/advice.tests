import ./sheets

const band = Band { waist_mm: 900, shoulder_mm: 1400 }

// The advice for a cart's only part, by way of its sheet.
fn for_only_part(cart: Cart) -> Text {
  tile = sheets.for_cart(cart, band)[cart.parts[0].shelf - 1].tiles[0]
  sentence(tile.part, tile.sent_to, cart, band)
}

test "the advice names every shelf within the band, or says that there's none" {
  hub = Part { name: "Hub", grams: 6000, shelf: 2, pick: 1 }
  cart = Cart { name: "A", shelves_mm: [1400, 300, 900], parts: [hub] }
  expect for_only_part(cart) == "Move to shelf 1 or 3."

  outside = Cart { ..cart, shelves_mm: [899, 1401] }
  limited = Cart { ..outside, max_parts: [9, 9] }
  for given in [outside, limited] {
    expect for_only_part(given) == "No shelf of this cart is within the band."
  }
}

test "a fixed part gets no advice to move, whatever room there is in the band" {
  hub = Part { name: "Hub", grams: 6000, shelf: 1, pick: 1, fixed: true }
  (height, room) = each((1000, 1), (1000, 0), (1401, 1))
  cart = Cart { name: "A", shelves_mm: [300, height], max_parts: [1, room], parts: [hub] }
  expect for_only_part(cart) == "Fixed to this shelf."
}
