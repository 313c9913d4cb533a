// Carts for the tests of rearranging and of the advice.
import random
import ./plan { Band, Cart, Grams, Part }

pub const band = Band { waist_mm: 900, shoulder_mm: 1400 }

// Each part is given as its grams and its shelf. Picks run against the plan's order.
pub fn cart_with(shelves_mm: List<plan.Millimeters>, parts: [(Grams, Int)]) -> Cart {
  Cart {
    name: "A",
    shelves_mm,
    parts: List.filled_by(parts.size, at => {
      Part { name: "Part {at}", grams: parts[at].0, shelf: parts[at].1, pick: -at }
    }),
  }
}

pub fn with_fixed(take cart: Cart, indexes: [Int]) -> Cart {
  for index in indexes { cart.parts[index].fixed = true }
  cart
}

pub fn indexes_of(cart: Cart) -> List<Int> { List.filled_by(cart.parts.size, index => index) }

// It has few weights and heights, so that there are ties, and limits near the shelves' loads.
pub fn random_cart(edit rng: random.Rng) -> Cart {
  heights = [300, 600, 899, 900, 1150, 1150, 1400, 1401, 1700]
  weights = [0, 1000, 1000, 2000, 3000, 5000, 5001, 6000, 6000, 9000]
  shelves = 1 + rng.below(6)
  var cart = cart_with(
    List.filled_by(shelves, _ => heights[rng.below(heights.size)]),
    List.filled_by(rng.below(20), _ => (weights[rng.below(weights.size)], 1 + rng.below(shelves))),
  )

  on = List.filled_by(shelves, at => cart.parts.filter(part => part.shelf == at + 1))
  grams = on.map(parts => Grams(max(parts.sum(part => part.grams) + 1000 * (rng.below(12) - 3), 0)))
  counts = on.map(parts => plan.Count(max(parts.size + rng.below(5) - 2, 0)))
  if rng.below(4) > 0 { cart.max_grams = grams }
  if rng.below(2) > 0 { cart.max_parts = counts }
  cart
}
