// Slow models of rearranging and of the advice, written from NOTES.md's rules. They share no code
// with what they check. The band is always 900 to 1400 mm.
import ./plan { Cart, Part }
import ./sample_carts { indexes_of }

// What both models use

pub fn is_in_band(cart: Cart, shelf: Int) -> Bool { 900 <= cart.shelves_mm[shelf - 1] <= 1400 }

pub fn fits(cart: Cart, grams: Int, shelf: Int) -> Bool {
  there = cart.parts.filter(part => part.shelf == shelf)
  total = there.sum(part => part.grams) + grams
  not (cart.max_grams is some(limits) and total > limits[shelf - 1])
    and not (cart.max_parts is some(limits) and there.size + 1 > limits[shelf - 1])
}

fn by_distance(cart: Cart, from: Int) -> List<Int> {
  List.filled_by(cart.shelves_mm.size, at => at + 1).sorted_by(shelf => {
    ((cart.shelves_mm[shelf - 1] - cart.shelves_mm[from - 1]).abs(), shelf)
  })
}

// Shelf 0 stands for a part that counts as gone.
pub fn moved(take cart: Cart, index: Int, shelf: Int) -> Cart {
  cart.parts[index].shelf = shelf
  cart
}

// Rearranging

fn refuge(cart: Cart, part: Part) -> Int? {
  if part.fixed or part.grams > 5000 { return none }
  by_distance(cart, part.shelf).first_where(shelf => {
    not is_in_band(cart, shelf) and fits(cart, part.grams, shelf)
  })
}

fn with_room(cart: Cart, grams: Int, shelf: Int) -> Cart? {
  if fits(cart, grams, shelf) { return cart }
  able = indexes_of(cart).filter(index => {
    cart.parts[index].shelf == shelf and refuge(cart, cart.parts[index]) is not none
  })

  enough = able.filter(index => fits(moved(cart, index, 0), grams, shelf))
  lightest = enough.min_by(index => (cart.parts[index].grams, index))
  heaviest = able.min_by(index => (-cart.parts[index].grams, index))
  giver = try (lightest else heaviest)
  with_room(moved(cart, giver, try refuge(cart, cart.parts[giver])), grams, shelf)
}

fn after_turn(cart: Cart, index: Int) -> Cart {
  part = cart.parts[index]
  if part.fixed { return cart }
  shelves = by_distance(cart, part.shelf).filter(shelf => is_in_band(cart, shelf))
  for shelf in shelves {
    if fits(cart, part.grams, shelf) { return moved(cart, index, shelf) }
  }

  for shelf in shelves {
    if with_room(moved(cart, index, 0), part.grams, shelf) is some(cleared) {
      return moved(cleared, index, shelf)
    }
  }

  cart
}

pub fn rearranged(given: Cart) -> Cart {
  flagged = indexes_of(given).filter(index => {
    given.parts[index].grams > 5000 and not is_in_band(given, given.parts[index].shelf)
  })

  var cart = given
  for index in flagged.sorted_by(index => (-given.parts[index].grams, index)) {
    cart = after_turn(cart, index)
  }

  cart
}

// The advice

// Returns each part's advice by its index, for a cart that has limits and a shelf in the band.
pub fn advice(given: Cart) -> List<Text?> {
  var cart = copy given, sentences: List<Text?> = List.filled(given.parts.size, none)
  for index in indexes_of(given).sorted_by(index => (-given.parts[index].grams, index)) {
    part = given.parts[index]
    if part.grams <= 5000 or is_in_band(given, part.shelf) { continue }
    if part.fixed {
      sentences[index] = "Fixed to this shelf."
      continue
    }

    sentences[index] = "No shelf within the band has room."
    shelf = by_distance(cart, part.shelf)
        .first_where(shelf => { is_in_band(cart, shelf) and fits(cart, part.grams, shelf) })
      else continue

    sentences[index] = "Move to shelf {shelf}."
    cart = moved(cart, index, shelf)
  }

  sentences
}
