const band = Band { waist_mm: 900, shoulder_mm: 1400 }

test "parts go on their own shelves in pick order, and the unsafe ones are flagged" {
  hub = Part { name: "Hub", grams: 5001, shelf: 1, pick: 7 }
  cap = Part { name: "Cap", grams: 5000, shelf: 1, pick: 2 }
  axle = Part { name: "Axle", grams: 20_000, shelf: 3, pick: 2 }
  cart = Cart { name: "A", shelves_mm: [1500, 200, 900], parts: [hub, axle, cap, hub] }

  result = for_cart(cart, band)
  expect result.map(sheet => sheet.zone) == [:high, :low, :safe]
  expect result.map(sheet => sheet.parts()) == [[cap, hub, hub], [], [axle]]
  expect result.map(sheet => sheet.flagged_tiles().map(tile => tile.part)) == [[hub, hub], [], []]
}

test "the ramp runs through the whole cart, and doesn't start again on each shelf" {
  parts = [(1, 30), (2, 20), (1, 10)].map(((shelf, pick)) => {
    Part { name: "Clip", grams: 1, shelf, pick }
  })

  result = for_cart(Cart { name: "A", shelves_mm: [200, 900], parts }, band)
  expect result.map(sheet => sheet.tiles.map(tile => Int(tile.step))) == [[0, 1000], [500]]
}
