import random
import ./plan { Grams, Part }
import ./report
import ./sheets

const band = Band { waist_mm: 900, shoulder_mm: 1400 }

// Each part is given as its grams and its shelf. Picks run against the plan's order.
fn cart_with(shelves_mm: List<plan.Millimeters>, parts: [(Grams, Int)]) -> Cart {
  Cart {
    name: "A",
    shelves_mm,
    parts: List.filled_by(parts.size, at => {
      Part { name: "Part {at}", grams: parts[at].0, shelf: parts[at].1, pick: -at }
    }),
  }
}

fn shelves_after(cart: Cart) -> List<Int> { one_cart(cart, band).parts.map(part => part.shelf) }

test "a flagged part goes to the nearest shelf in the band, and a tie to the lower number" {
  cart = cart_with([300, 1400, 900, 1400, 1401], [(5001, 1), (5001, 5), (5000, 1), (9000, 4)])
  expect shelves_after(cart) == [3, 2, 1, 4]
}

test "the heaviest goes first, and equal weights go in the plan's order" {
  cart = cart_with([300, 1000, 1100, 1200], [(6000, 1), (7000, 1), (7000, 1), (8000, 1)])
  expect shelves_after(Cart { ..cart, max_parts: [9, 1, 1, 1] }) == [1, 3, 4, 2]
}

test "a part fits if it takes a shelf just to its limits" {
  cart = cart_with([300, 1000], [(6000, 1), (7000, 2)])
  (grams, parts, shelf) = each((13_000, 2, 2), (12_999, 2, 1), (13_000, 1, 1))
  expect shelves_after(Cart { ..cart, max_grams: [0, grams], max_parts: [0, parts] }) == [shelf, 2]
}

test "a shelf that has room is used before a nearer one is cleared" {
  cart = cart_with([300, 900, 1400], [(6000, 1), (100, 2)])
  expect shelves_after(Cart { ..cart, max_parts: [9, 1, 1] }) == [3, 2]
}

test "the lightest part that's enough gives way, or else the heaviest, and so on" {
  cart = cart_with([300, 1000], [(6000, 1), (1000, 2), (3000, 2), (3000, 2), (1000, 2), (5001, 2)])
  (excess, shelves) = each(
    (1000, [2, 1, 2, 2, 2, 2]),
    (1001, [2, 2, 1, 2, 2, 2]),
    (3001, [2, 1, 1, 2, 2, 2]),
    (4001, [2, 2, 1, 1, 2, 2]),
    (8000, [2, 1, 1, 1, 1, 2]),
    (8001, [1, 2, 2, 2, 2, 2]),
  )

  expect shelves_after(Cart { ..cart, max_grams: [99_000, 19_001 - excess] }) == shelves
}

test "a part that gives way goes by the height of its own shelf, and may take the old place" {
  cart = cart_with([300, 1400, 1500], [(6000, 1), (5000, 2)])
  (room_above, shelf) = each((1, 3), (0, 1))
  expect shelves_after(Cart { ..cart, max_parts: [1, 1, room_above] }) == [2, shelf]
}

test "moves that don't make enough room are undone before the next shelf is tried" {
  cart = cart_with([300, 900, 1400], [(6000, 1), (4000, 2), (7000, 2), (4000, 3)])
  expect shelves_after(Cart { ..cart, max_grams: [4000, 12_000, 6000] }) == [3, 2, 2, 1]
}

test "nothing else moves, even off a shelf that's over a limit" {
  cart = cart_with([300, 1000, 1100, 1600], [(5000, 1), (9000, 2), (100, 2)])
  expect shelves_after(Cart { ..cart, max_parts: [0, 0, 9, 9] }) == [1, 2, 2]
}

fn with_fixed(take cart: Cart, indexes: [Int]) -> Cart {
  for index in indexes { cart.parts[index].fixed = true }
  cart
}

test "a fixed part is passed over, whether it's the lightest that's enough or the heaviest" {
  cart = cart_with([300, 1000], [(6000, 1), (1000, 2), (2000, 2), (3000, 2)])
  (excess, fixed, shelves) =
    each((1000, 1, [2, 2, 1, 2]), (3000, 3, [2, 1, 1, 2]), (3001, 3, [1, 2, 2, 2]))

  expect shelves_after(with_fixed(Cart { ..cart, max_grams: [99_000, 12_000 - excess] }, [fixed]))
    == shelves
}

test "a flagged part that's fixed stays, and leaves the room in the band to another" {
  cart = cart_with([each(300, 1500), 1000], [(9000, 1), (6000, 1), (100, 2)])
  (room, shelves) = each((9, [1, 2, 2]), (1, [1, 2, 1]))
  expect shelves_after(with_fixed(Cart { ..cart, max_parts: [9, room] }, [0])) == shelves
  expect shelves_after(with_fixed(Cart { ..cart, max_parts: [9, room] }, [0, 1])) == [1, 1, 2]
}

test "the largest weights and heights don't overflow" {
  most = Int.max_value()
  cart = cart_with([0, 1000, most], [(most, 1), (most, 3), (most, 3)])
  expect shelves_after(cart) == [2, 2, 2]
  expect shelves_after(Cart { ..cart, max_grams: [most, most, most] }) == [2, 3, 3]
}

// The rest is a slow model, in the ticket's words. It shares no code with what it checks.
fn is_in_band(cart: Cart, shelf: Int) -> Bool { 900 <= cart.shelves_mm[shelf - 1] <= 1400 }

fn fits(cart: Cart, grams: Int, shelf: Int) -> Bool {
  there = cart.parts.filter(part => part.shelf == shelf)
  total = there.sum(part => part.grams) + grams
  not (cart.max_grams is some(limits) and total > limits[shelf - 1])
    and not (cart.max_parts is some(limits) and there.size + 1 > limits[shelf - 1])
}

fn by_distance(cart: Cart, from: Int) -> List<Int> {
  List.filled_by(cart.shelves_mm.size, at => at + 1).sorted_by(shelf => {
    ((cart.shelves_mm[shelf - 1] - cart.shelves_mm[from - 1]).abs(), shelf)
  })
}

// Shelf 0 stands for a part that counts as gone.
fn moved(take cart: Cart, index: Int, shelf: Int) -> Cart {
  cart.parts[index].shelf = shelf
  cart
}

fn indexes_of(cart: Cart) -> List<Int> { List.filled_by(cart.parts.size, index => index) }

fn refuge(cart: Cart, part: Part) -> Int? {
  if part.fixed or part.grams > 5000 { return none }
  by_distance(cart, part.shelf).first_where(shelf => {
    not is_in_band(cart, shelf) and fits(cart, part.grams, shelf)
  })
}

fn with_room(cart: Cart, grams: Int, shelf: Int) -> Cart? {
  if fits(cart, grams, shelf) { return cart }
  able = indexes_of(cart).filter(index => {
    cart.parts[index].shelf == shelf and refuge(cart, cart.parts[index]) is not none
  })

  enough = able.filter(index => fits(moved(cart, index, 0), grams, shelf))
  lightest = enough.min_by(index => (cart.parts[index].grams, index))
  heaviest = able.min_by(index => (-cart.parts[index].grams, index))
  giver = try (lightest else heaviest)
  with_room(moved(cart, giver, try refuge(cart, cart.parts[giver])), grams, shelf)
}

fn after_turn(cart: Cart, index: Int) -> Cart {
  part = cart.parts[index]
  if part.fixed { return cart }
  shelves = by_distance(cart, part.shelf).filter(shelf => is_in_band(cart, shelf))
  for shelf in shelves {
    if fits(cart, part.grams, shelf) { return moved(cart, index, shelf) }
  }

  for shelf in shelves {
    if with_room(moved(cart, index, 0), part.grams, shelf) is some(cleared) {
      return moved(cleared, index, shelf)
    }
  }

  cart
}

fn model(given: Cart) -> Cart {
  flagged = indexes_of(given).filter(index => {
    given.parts[index].grams > 5000 and not is_in_band(given, given.parts[index].shelf)
  })

  var cart = given
  for index in flagged.sorted_by(index => (-given.parts[index].grams, index)) {
    cart = after_turn(cart, index)
  }

  cart
}

// It has few weights and heights, so that there are ties, and limits near the shelves' loads.
fn random_cart(edit rng: random.Rng) -> Cart {
  heights = [300, 600, 899, 900, 1150, 1150, 1400, 1401, 1700]
  weights = [0, 1000, 1000, 2000, 3000, 5000, 5001, 6000, 6000, 9000]
  shelves = 1 + rng.below(6)
  var cart = cart_with(
    List.filled_by(shelves, _ => heights[rng.below(heights.size)]),
    List.filled_by(rng.below(20), _ => (weights[rng.below(weights.size)], 1 + rng.below(shelves))),
  )

  on = List.filled_by(shelves, at => cart.parts.filter(part => part.shelf == at + 1))
  grams = on.map(parts => Grams(max(parts.sum(part => part.grams) + 1000 * (rng.below(12) - 3), 0)))
  counts = on.map(parts => plan.Count(max(parts.size + rng.below(5) - 2, 0)))
  if rng.below(4) > 0 { cart.max_grams = grams }
  if rng.below(2) > 0 { cart.max_parts = counts }
  cart
}

test "many carts are rearranged just as the model does it" {
  var rng = random.new(1), with_parts_that_gave_way = 0
  for _ in 0..20_000 {
    given = random_cart(edit rng)
    cart = one_cart(given, band)
    expect (given, cart) == (given, model(given))
    moves = indexes_of(cart).filter(index => cart.parts[index] != given.parts[index])
    if moves.count(index => cart.parts[index].grams <= 5000) > 1 { with_parts_that_gave_way += 1 }
  }

  expect with_parts_that_gave_way > 1000
}

test "so are many carts with fixed parts, and none of those parts moves" {
  var rng = random.new(2), with_other_moves = 0
  for _ in 0..20_000 {
    loose = random_cart(edit rng)
    fixed = indexes_of(loose).filter(_ => rng.below(4) == 0)
    given = with_fixed(loose, fixed)
    cart = one_cart(given, band)
    expect (given, cart) == (given, model(given))
    expect fixed.all(index => cart.parts[index] == given.parts[index])
    if shelves_after(given) != shelves_after(loose) { with_other_moves += 1 }
  }

  expect with_other_moves > 1000
}

// What the cart's printed list says to do with each part, by the part's index.
fn printed_advice(cart: Cart) -> List<Text?> {
  var advice: List<Text?> = List.filled(cart.parts.size, none)
  for line in report.for_cart(1, cart, cart, band, sheets.for_cart(cart, band)).lines() {
    flagged = line.strip_prefix("    FLAGGED pick ") else continue
    pick = flagged.cut(':').0.to_int() else panic("a pick is a number")
    advice[-pick] = "{flagged.cut_text(" g. ").1 else panic("advice follows the weight")}"
  }

  advice
}

test "making every move that the list advises takes no shelf over a limit" {
  var rng = random.new(3), with_several_moves = 0
  for _ in 0..5000 {
    given = random_cart(edit rng)
    var cart = copy given, moves = 0
    for index, advice in printed_advice(given) {
      choices = advice?.strip_prefix("Move to shelf ") else continue
      shelves = choices.trim_suffix(".").words().filter_map(word => word.to_int())
      shelf = shelves[rng.below(shelves.size)]
      expect is_in_band(cart, shelf) and fits(cart, cart.parts[index].grams, shelf)
      cart = moved(cart, index, shelf)
      moves += 1
    }

    has_limits = given.max_grams is not none or given.max_parts is not none
    if has_limits and moves > 1 { with_several_moves += 1 }
  }

  expect with_several_moves > 100
}

// The slow model of the advice, for a cart that has limits and a shelf in the band.
fn model_advice(given: Cart) -> List<Text?> {
  var cart = copy given, advice: List<Text?> = List.filled(given.parts.size, none)
  for index in indexes_of(given).sorted_by(index => (-given.parts[index].grams, index)) {
    part = given.parts[index]
    if part.grams <= 5000 or is_in_band(given, part.shelf) { continue }
    if part.fixed {
      advice[index] = "Fixed to this shelf."
      continue
    }

    advice[index] = "No shelf within the band has room."
    shelf = by_distance(cart, part.shelf)
        .first_where(shelf => { is_in_band(cart, shelf) and fits(cart, part.grams, shelf) })
      else continue

    advice[index] = "Move to shelf {shelf}."
    cart = moved(cart, index, shelf)
  }

  advice
}

test "many carts with limits get just the advice that the model gives" {
  var rng = random.new(4), compared = 0
  for _ in 0..10_000 {
    loose = random_cart(edit rng)
    given = with_fixed(loose, indexes_of(loose).filter(_ => rng.below(6) == 0))
    if given.max_grams is none and given.max_parts is none { continue }
    if not given.shelves_mm.any(height => 900 <= height <= 1400) { continue }
    expect (given, printed_advice(given)) == (given, model_advice(given))
    compared += 1
  }

  expect compared > 5000
}
