import ./plan { Part }

const band = Band { waist_mm: 900, shoulder_mm: 1400 }

// Each part is given as its grams and its shelf. Picks run against the plan's order.
fn cart_with(shelves_mm: List<plan.Millimeters>, parts: [(Grams, Int)]) -> Cart {
  Cart {
    name: "A",
    shelves_mm,
    parts: List.filled_by(parts.size, at => {
      Part { name: "Part {at}", grams: parts[at].0, shelf: parts[at].1, pick: -at }
    }),
  }
}

fn shelves_after(cart: Cart) -> List<Int> { one_cart(cart, band).parts.map(part => part.shelf) }

test "a flagged part goes to the nearest shelf in the band, and a tie to the lower number" {
  cart = cart_with([300, 1400, 900, 1400, 1401], [(5001, 1), (5001, 5), (5000, 1), (9000, 4)])
  expect shelves_after(cart) == [3, 2, 1, 4]
}

test "the heaviest goes first, and equal weights go in the plan's order" {
  cart = cart_with([300, 1000, 1100, 1200], [(6000, 1), (7000, 1), (7000, 1), (8000, 1)])
  expect shelves_after(Cart { ..cart, max_parts: [9, 1, 1, 1] }) == [1, 3, 4, 2]
}

test "a part fits if it takes a shelf just to its limits" {
  cart = cart_with([300, 1000], [(6000, 1), (7000, 2)])
  (grams, parts, shelf) = each((13_000, 2, 2), (12_999, 2, 1), (13_000, 1, 1))
  expect shelves_after(Cart { ..cart, max_grams: [0, grams], max_parts: [0, parts] }) == [shelf, 2]
}

test "nothing else moves, even off a shelf that's over a limit" {
  cart = cart_with([300, 1000, 1100, 1600], [(5000, 1), (9000, 2), (100, 2)])
  expect shelves_after(Cart { ..cart, max_parts: [0, 0, 9, 9] }) == [1, 2, 2]
}

test "the largest weights and heights don't overflow" {
  most = Int.max_value()
  cart = cart_with([0, 1000, most], [(most, 1), (most, 3), (most, 3)])
  expect shelves_after(cart) == [2, 2, 2]
  expect shelves_after(Cart { ..cart, max_grams: [most, most, most] }) == [2, 3, 3]
}
