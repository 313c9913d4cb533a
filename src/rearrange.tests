import random
import ./sample_carts { band, cart_with, indexes_of, random_cart, with_fixed }
import ./slow_model

fn shelves_after(cart: Cart) -> List<Int> { one_cart(cart, band).parts.map(part => part.shelf) }

test "a flagged part goes to the nearest shelf in the band, and a tie to the lower number" {
  cart = cart_with([300, 1400, 900, 1400, 1401], [(5001, 1), (5001, 5), (5000, 1), (9000, 4)])
  expect shelves_after(cart) == [3, 2, 1, 4]
}

test "the heaviest goes first, and equal weights go in the plan's order" {
  cart = cart_with([300, 1000, 1100, 1200], [(6000, 1), (7000, 1), (7000, 1), (8000, 1)])
  expect shelves_after(Cart { ..cart, max_parts: [9, 1, 1, 1] }) == [1, 3, 4, 2]
}

test "a part fits if it takes a shelf just to its limits" {
  cart = cart_with([300, 1000], [(6000, 1), (7000, 2)])
  (grams, parts, shelf) = each((13_000, 2, 2), (12_999, 2, 1), (13_000, 1, 1))
  expect shelves_after(Cart { ..cart, max_grams: [0, grams], max_parts: [0, parts] }) == [shelf, 2]
}

test "a shelf that has room is used before a nearer one is cleared" {
  cart = cart_with([300, 900, 1400], [(6000, 1), (100, 2)])
  expect shelves_after(Cart { ..cart, max_parts: [9, 1, 1] }) == [3, 2]
}

test "the lightest part that's enough gives way, or else the heaviest, and so on" {
  cart = cart_with([300, 1000], [(6000, 1), (1000, 2), (3000, 2), (3000, 2), (1000, 2), (5001, 2)])
  (excess, shelves) = each(
    (1000, [2, 1, 2, 2, 2, 2]),
    (1001, [2, 2, 1, 2, 2, 2]),
    (3001, [2, 1, 1, 2, 2, 2]),
    (4001, [2, 2, 1, 1, 2, 2]),
    (8000, [2, 1, 1, 1, 1, 2]),
    (8001, [1, 2, 2, 2, 2, 2]),
  )

  expect shelves_after(Cart { ..cart, max_grams: [99_000, 19_001 - excess] }) == shelves
}

test "a part that gives way goes by the height of its own shelf, and may take the old place" {
  cart = cart_with([300, 1400, 1500], [(6000, 1), (5000, 2)])
  (room_above, shelf) = each((1, 3), (0, 1))
  expect shelves_after(Cart { ..cart, max_parts: [1, 1, room_above] }) == [2, shelf]
}

test "moves that don't make enough room are undone before the next shelf is tried" {
  cart = cart_with([300, 900, 1400], [(6000, 1), (4000, 2), (7000, 2), (4000, 3)])
  expect shelves_after(Cart { ..cart, max_grams: [4000, 12_000, 6000] }) == [3, 2, 2, 1]
}

test "nothing else moves, even off a shelf that's over a limit" {
  cart = cart_with([300, 1000, 1100, 1600], [(5000, 1), (9000, 2), (100, 2)])
  expect shelves_after(Cart { ..cart, max_parts: [0, 0, 9, 9] }) == [1, 2, 2]
}

test "a fixed part is passed over, whether it's the lightest that's enough or the heaviest" {
  cart = cart_with([300, 1000], [(6000, 1), (1000, 2), (2000, 2), (3000, 2)])
  (excess, fixed, shelves) =
    each((1000, 1, [2, 2, 1, 2]), (3000, 3, [2, 1, 1, 2]), (3001, 3, [1, 2, 2, 2]))

  expect shelves_after(with_fixed(Cart { ..cart, max_grams: [99_000, 12_000 - excess] }, [fixed]))
    == shelves
}

test "a flagged part that's fixed stays, and leaves the room in the band to another" {
  cart = cart_with([each(300, 1500), 1000], [(9000, 1), (6000, 1), (100, 2)])
  (room, shelves) = each((9, [1, 2, 2]), (1, [1, 2, 1]))
  expect shelves_after(with_fixed(Cart { ..cart, max_parts: [9, room] }, [0])) == shelves
  expect shelves_after(with_fixed(Cart { ..cart, max_parts: [9, room] }, [0, 1])) == [1, 1, 2]
}

test "the largest weights and heights don't overflow" {
  most = Int.max_value()
  cart = cart_with([0, 1000, most], [(most, 1), (most, 3), (most, 3)])
  expect shelves_after(cart) == [2, 2, 2]
  expect shelves_after(Cart { ..cart, max_grams: [most, most, most] }) == [2, 3, 3]
}

test "many carts are rearranged just as the model does it" {
  var rng = random.new(1), with_parts_that_gave_way = 0
  for _ in 0..20_000 {
    given = random_cart(edit rng)
    cart = one_cart(given, band)
    expect (given, cart) == (given, slow_model.rearranged(given))
    moves = indexes_of(cart).filter(index => cart.parts[index] != given.parts[index])
    if moves.count(index => cart.parts[index].grams <= 5000) > 1 { with_parts_that_gave_way += 1 }
  }

  expect with_parts_that_gave_way > 1000
}

test "many carts with fixed parts are rearranged as the model does it, and no fixed part moves" {
  var rng = random.new(2), with_other_moves = 0
  for _ in 0..20_000 {
    loose = random_cart(edit rng)
    fixed = indexes_of(loose).filter(_ => rng.below(4) == 0)
    given = with_fixed(loose, fixed)
    cart = one_cart(given, band)
    expect (given, cart) == (given, slow_model.rearranged(given))
    expect fixed.all(index => cart.parts[index] == given.parts[index])
    if shelves_after(given) != shelves_after(loose) { with_other_moves += 1 }
  }

  expect with_other_moves > 1000
}
