import random
import ./report
import ./sample_carts { band, indexes_of, random_cart, with_fixed }
import ./sheets
import ./slow_model

// The advice for a cart's only part, by way of its sheet.
fn for_only_part(cart: Cart) -> Text {
  tile = sheets.for_cart(cart, band)[cart.parts[0].shelf - 1].tiles[0]
  sentence(tile.part, tile.sent_to, cart, band)
}

// What the cart's printed list says to do with each part, by the part's index.
fn printed_advice(cart: Cart) -> List<Text?> {
  var advice: List<Text?> = List.filled(cart.parts.size, none)
  for line in report.for_cart(1, cart, cart, band, sheets.for_cart(cart, band)).lines() {
    flagged = line.strip_prefix("    FLAGGED pick ") else continue
    pick = flagged.cut(':').0.to_int() else panic("a pick is a number")
    advice[-pick] = "{flagged.cut_text(" g. ").1 else panic("advice follows the weight")}"
  }

  advice
}

test "the advice names every shelf within the band, or says that there's none" {
  hub = Part { name: "Hub", grams: 6000, shelf: 2, pick: 1 }
  cart = Cart { name: "A", shelves_mm: [1400, 300, 900], parts: [hub] }
  expect for_only_part(cart) == "Move to shelf 1 or 3."

  outside = Cart { ..cart, shelves_mm: [899, 1401] }
  limited = Cart { ..outside, max_parts: [9, 9] }
  for given in [outside, limited] {
    expect for_only_part(given) == "No shelf of this cart is within the band."
  }
}

test "a fixed part gets no advice to move, whatever room there is in the band" {
  hub = Part { name: "Hub", grams: 6000, shelf: 1, pick: 1, fixed: true }
  (height, room) = each((1000, 1), (1000, 0), (1401, 1))
  cart = Cart { name: "A", shelves_mm: [300, height], max_parts: [1, room], parts: [hub] }
  expect for_only_part(cart) == "Fixed to this shelf."
}

test "making every move that the list advises takes no shelf over a limit" {
  var rng = random.new(3), with_several_moves = 0
  for _ in 0..5000 {
    given = random_cart(edit rng)
    var cart = copy given, moves = 0
    for index, advice in printed_advice(given) {
      choices = advice?.strip_prefix("Move to shelf ") else continue
      shelves = choices.trim_suffix(".").words().filter_map(word => word.to_int())
      shelf = shelves[rng.below(shelves.size)]
      expect slow_model.is_in_band(cart, shelf)
        and slow_model.fits(cart, cart.parts[index].grams, shelf)
      cart = slow_model.moved(cart, index, shelf)
      moves += 1
    }

    has_limits = given.max_grams is not none or given.max_parts is not none
    if has_limits and moves > 1 { with_several_moves += 1 }
  }

  expect with_several_moves > 100
}

test "many carts with limits get just the advice that the model gives" {
  var rng = random.new(4), compared = 0
  for _ in 0..10_000 {
    loose = random_cart(edit rng)
    given = with_fixed(loose, indexes_of(loose).filter(_ => rng.below(6) == 0))
    if given.max_grams is none and given.max_parts is none { continue }
    if not given.shelves_mm.any(height => 900 <= height <= 1400) { continue }
    expect (given, printed_advice(given)) == (given, slow_model.advice(given))
    compared += 1
  }

  expect compared > 5000
}
