// How much is on each shelf, against its limits.
import ./plan { Cart, Count, Grams, Part }

// The rules in README.md's words. They share nothing with the code that they check.
pub spec fn grams_on(cart: Cart, shelf: Int) -> Int {
  cart.parts.sum(part => if part.shelf == shelf { part.grams } else { 0 })
}

pub spec fn count_on(cart: Cart, shelf: Int) -> Int {
  cart.parts.count(part => part.shelf == shelf)
}

pub spec fn gram_limit(cart: Cart, shelf: Int) -> Grams? { (try cart.max_grams).get(shelf - 1) }
pub spec fn part_limit(cart: Cart, shelf: Int) -> Count? { (try cart.max_parts).get(shelf - 1) }

spec fn allows(cart: Cart, shelf: Int, grams: Int, count: Int) -> Bool {
  (if gram_limit(cart, shelf) is some(limit) { grams <= limit })
    and (if part_limit(cart, shelf) is some(limit) { count <= limit })
}

pub spec fn is_within_limits(cart: Cart, shelf: Int) -> Bool {
  allows(cart, shelf, grams_on(cart, shelf), count_on(cart, shelf))
}

pub spec fn fits(part: Part, cart: Cart, shelf: Int) -> Bool {
  allows(cart, shelf, grams_on(cart, shelf) + part.grams, count_on(cart, shelf) + 1)
}

pub spec fn shelves_over_a_limit(cart: Cart) -> Int {
  claim result >= 0
  claim (result > 0) == any shelf in 1..=cart.shelves_mm.size { not is_within_limits(cart, shelf) }

  places = range_list(0, cart.shelves_mm.size)
  prove every shelf in 1..=cart.shelves_mm.size { places[shelf - 1] + 1 == shelf }
  places.count(at => not is_within_limits(cart, at + 1))
}

pub spec fn count_over_a_limit(carts: [Cart]) -> Int {
  carts.sum(cart => shelves_over_a_limit(cart))
}

pub spec fn has_shelf_over_a_limit(carts: [Cart]) -> Bool {
  any cart in carts {
    any shelf in 1..=cart.shelves_mm.size { not is_within_limits(cart, shelf) }
  }
}

// One shelf's totals and limits. A plan may give any weight, so their sum needn't fit in an Int.
pub data Load { grams: i128, parts: Int, max_grams: Grams?, max_parts: Count? }

pub spec fn Load.is_of(self, cart: Cart, shelf: Int) -> Bool {
  @grams == grams_on(cart, shelf)
    and @parts == count_on(cart, shelf)
    and @max_grams == gram_limit(cart, shelf)
    and @max_parts == part_limit(cart, shelf)
}

pub fn Load.is_over(self) -> Bool {
  (@max_grams is some(limit) and @grams > limit) or (@max_parts is some(limit) and @parts > limit)
}

pub fn Load.with_part(self, grams: Grams) -> Load {
  Load { ..self, grams: @grams + grams, parts: @parts + 1 }
}

pub fn Load.without_part(self, grams: Grams) -> Load {
  Load { ..self, grams: @grams - grams, parts: @parts - 1 }
}

pub fn Load.has_room_for(self, grams: Grams) -> Bool { not @with_part(grams).is_over() }

// Returns one for each shelf.
pub fn loads_of(cart: Cart) -> List<Load> {
  claim result.size == cart.shelves_mm.size
  claim every at, load in result { load.is_of(cart, at + 1) }

  var loads = List.filled_by(cart.shelves_mm.size, at => Load {
    grams: 0,
    parts: 0,
    max_grams: cart.max_grams.map(limits => limits[at]),
    max_parts: cart.max_parts.map(limits => limits[at]),
  })

  for part in cart.parts {
    loads[part.shelf - 1] = loads[part.shelf - 1].with_part(part.grams)
  }

  loads
}

test "a shelf is over a limit only once it's past it" {
  part = Part { name: "Hub", grams: 6000, shelf: 2, pick: 1 }
  (max_grams, max_parts, is_over) =
    each((12_000, 2, false), (11_999, 2, true), (12_000, 1, true), (0, 0, true))

  cart = Cart { name: "A", shelves_mm: [300, 1000], parts: [part, part] }
  limited = Cart { ..cart, max_grams: [0, max_grams], max_parts: [0, max_parts] }
  expect loads_of(limited).map(load => load.is_over()) == [false, is_over]
  expect not loads_of(cart).any(load => load.is_over())
}
