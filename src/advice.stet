// What the list and the sheets tell the planner to do with each flagged part.
import ./capacity { fits, is_within_limits }
import ./layout { Layout }
import ./listing
import ./plan { Band, Cart, Part }
import ./reach { is_within_band, must_be_flagged }

// The cart as it would be if each part went where it's sent.
spec fn after_moves(cart: Cart, sent_to: [Int?]) -> Cart {
  parts = cart.entries().map(entry => {
    if sent_to.get(entry.index) is some(some(shelf)) {
      Part { ..entry.part, shelf }
    } else {
      entry.part
    }
  })

  Cart { ..cart, parts }
}

// Returns the one shelf that each part is sent to, if any, by the part's index. The parts take the
// same turns as in rearranging, but nothing gives way.
pub fn destinations(cart: Cart, band: Band) -> List<Int?> {
  proved require cart.has_a_shelf_for_every_part()
  claim result.size == cart.parts.size

  // Only a flagged part that isn't fixed is sent anywhere, and only on a cart that has limits.
  claim every index, part in cart.parts {
    if result[index] is not none {
      must_be_flagged(part, cart, band) and not part.fixed and cart.has_limits()
    }
  }

  // It's sent into the band, to a shelf that's within its limits once all the moves are made.
  claim every to in result {
    if to is some(shelf) {
      cart.shelves_mm.get(shelf - 1) is some(height)
        and is_within_band(height, band)
        and is_within_limits(after_moves(cart, result), shelf)
    }
  }

  // Such a part is only sent nowhere if the band would then have no room for it.
  claim every index, part in cart.parts {
    if must_be_flagged(part, cart, band)
        and not part.fixed
        and cart.has_limits()
        and result[index] is none {
      every at, height in cart.shelves_mm {
        if is_within_band(height, band) { not fits(part, after_moves(cart, result), at + 1) }
      }
    }
  }

  // With no limits, any shelf in the band will do, and the advice names them all.
  if not cart.has_limits() { return List.filled(cart.parts.size, none) }

  var current = Layout.of(cart)
  turns = current.turns(cart, band)
  for done, index in turns {
    invariant every other, part in cart.parts {
      turns[..done].has(other) or current.spots[other].shelf == part.shelf
    }

    invariant every earlier in turns[..done] {
      current.spots[earlier].shelf != cart.parts[earlier].shelf
        or current.band_is_too_full(cart.parts[earlier].grams, cart, band)
    }

    _ = current.move_into_band(index, cart, band)
  }

  sent_to: List<Int?> = List.filled_by(cart.parts.size, index => {
    shelf = current.spots[index].shelf
    if shelf != cart.parts[index].shelf { shelf } else { none }
  })

  // Making these moves gives the layout's own cart, so the layout's loads are that cart's.
  spec moved = current.applied_to(cart)
  prove after_moves(cart, sent_to).parts == moved.parts
  sent_to
}

// The shelf that the part at `index` is sent to, if it's sent anywhere.
pub spec fn destination(index: Int, cart: Cart, band: Band) -> Int? {
  if not cart.has_a_shelf_for_every_part() { return none }
  try destinations(cart, band).get(index)
}

// Says where on this cart a flagged part should go, or why it can't.
pub fn sentence(part: Part, sent_to: Int?, cart: Cart, band: Band) -> Text {
  claim result == listing.advice_on(part, sent_to, cart, band)
  claim if part.fixed { not result.starts_with("Move") }

  if part.fixed { return "Fixed to this shelf." }
  if not cart.shelves_mm.any(height => reach.zone(band, height) is :safe) {
    return "No shelf of this cart is within the band."
  }

  if cart.has_limits() {
    shelf = sent_to else return "No shelf within the band has room."
    return "Move to shelf {shelf}."
  }

  var shelves = List<Text>()
  for at, height in cart.shelves_mm {
    invariant shelves.join(" or ") == listing.shelves_in_band(cart, band, at)
    invariant shelves.is_empty() == listing.shelves_in_band(cart, band, at).is_empty()

    if reach.zone(band, height) is :safe { shelves.push("{at + 1}") }
  }

  "Move to shelf {shelves.join(" or ")}."
}
