// What the printed list has to say, byte for byte, worked out straight from the plan. It's only for
// claims, and shares no code with the sheets or with report.stet, which it checks. Where a part is
// sent comes from `advice.destinations`, which has claims of its own.
import printf
import ./advice { destination }
import ./capacity { count_on, count_over_a_limit, gram_limit, grams_on, part_limit }
import ./plan { Band, Cart, Entry, Part, Plan, differs_only_in_shelves }
import ./reach { count_flagged, must_be_flagged }
import ./rearrange { keeps_fixed_parts }

// `given` is the plan as it was read, and `loading` is the same plan after any rearranging.
pub spec fn of_plan(given: Plan, loading: Plan) -> [u8] {
  of_carts(given.carts, loading.carts, loading.band)
    + total(count_flagged(loading.carts, loading.band))
    + total_over(count_over_a_limit(loading.carts))
}

pub spec fn of_carts(given: [Cart], carts: [Cart], band: Band) -> [u8] {
  last = carts.last() else return []
  as_given = given.get(carts.size - 1) else return []
  of_carts(given, carts[..carts.size - 1], band) + of_cart(carts.size, as_given, last, band)
}

pub spec fn of_cart(cart_number: Int, given: Cart, cart: Cart, band: Band) -> [u8] {
  "Cart {printf.replace_control_chars(cart.name)}\n".bytes
    + move_lines(moved(given, cart), given)
    + of_shelves(cart_number, cart, band, cart.shelves_mm.size)
}

pub spec fn has_moved(entry: Entry, given: Cart) -> Bool {
  given.parts.get(entry.index)?.shelf != entry.part.shelf
}

// The parts whose shelf has changed, in pick order.
pub spec fn moved(given: Cart, cart: Cart) -> [Entry] {
  // Each is there once, and no other part is.
  claim is_permutation(result, cart.entries().filter(entry => has_moved(entry, given)))

  cart.entries().filter(entry => has_moved(entry, given)).sorted_by(entry => entry.part.pick)
}

pub spec fn move_lines(entries: [Entry], given: Cart) -> [u8] {
  entry = entries.last() else return []
  as_given = given.parts.get(entry.index) else return []
  move_lines(entries[..entries.size - 1], given)
    + "  MOVED pick {entry.part.pick}: {printf.replace_control_chars(entry.part.name)}, ".bytes
    + decimal_with_commas(entry.part.grams)
    + " g, from shelf {as_given.shelf} to shelf {entry.part.shelf}.\n".bytes
}

// Only the MOVED lines depend on `given`. So a run of NEW, which is its own given plan, prints what
// the rearranging run did, less those.
pub proof fn nothing_moves_by_itself(cart: Cart) {
  claim move_lines(moved(cart, cart), cart).is_empty()
}

pub proof fn no_fixed_part_is_listed_as_moved(given: Cart, cart: Cart) {
  require differs_only_in_shelves(given, cart), keeps_fixed_parts(given, cart)
  claim every entry in moved(given, cart) { not entry.part.fixed }
}

// The lines for shelves 1 to `last`.
pub spec fn of_shelves(cart_number: Int, cart: Cart, band: Band, last: Int) -> [u8] {
  if not 1 <= last <= cart.shelves_mm.size { return [] }
  of_shelves(cart_number, cart, band, last - 1)
    + shelf_line(cart_number, cart, band, last)
    + limit_lines(cart, last)
    + flag_lines(flagged_on(cart, band, last), cart, band)
}

pub spec fn shelf_line(cart_number: Int, cart: Cart, band: Band, shelf: Int) -> [u8] {
  height = cart.shelves_mm.get(shelf - 1) else return []
  parts = cart.parts.count(part => part.shelf == shelf)
  "  Shelf {shelf} ({height} mm, ".bytes
    + zone(height, band)
    + "): ".bytes
    + counted(parts)
    + ", cart-{cart_number}-shelf-{shelf}.ppm\n".bytes
}

pub spec fn zone(height: Int, band: Band) -> [u8] {
  if height < band.waist_mm { return "below the waist".bytes }
  if height > band.shoulder_mm { "above the shoulder".bytes } else { "waist to shoulder".bytes }
}

pub spec fn limit_lines(cart: Cart, shelf: Int) -> [u8] {
  overloaded(cart, shelf) + overfull(cart, shelf)
}

spec fn overloaded(cart: Cart, shelf: Int) -> [u8] {
  limit = gram_limit(cart, shelf) else return []
  if grams_on(cart, shelf) <= limit { return [] }
  "    OVERLOADED: ".bytes
    + decimal_with_commas(grams_on(cart, shelf))
    + " g, limit ".bytes
    + decimal_with_commas(limit)
    + " g.\n".bytes
}

spec fn overfull(cart: Cart, shelf: Int) -> [u8] {
  limit = part_limit(cart, shelf) else return []
  if count_on(cart, shelf) <= limit { return [] }
  "    OVERFULL: ".bytes
    + counted(count_on(cart, shelf))
    + ", limit ".bytes
    + decimal_with_commas(limit)
    + ".\n".bytes
}

// A shelf's flagged parts, in pick order.
pub spec fn flagged_on(cart: Cart, band: Band, shelf: Int) -> [Entry] {
  // Each is there as often as in the plan, and no other part is.
  claim is_permutation(
    result.map(entry => entry.part),
    cart.parts.filter(part => part.shelf == shelf and must_be_flagged(part, cart, band)),
  )

  cart.entries_in_pick_order(shelf).filter(entry => must_be_flagged(entry.part, cart, band))
}

pub spec fn flag_lines(entries: [Entry], cart: Cart, band: Band) -> [u8] {
  Entry { index, part } = entries.last() else return []
  flag_lines(entries[..entries.size - 1], cart, band)
    + "    FLAGGED pick {part.pick}: {printf.replace_control_chars(part.name)}, ".bytes
    + decimal_with_commas(part.grams)
    + " g. ".bytes
    + advice_on(part, destination(index, cart, band), cart, band)
    + "\n".bytes
}

pub spec fn advice_on(part: Part, sent_to: Int?, cart: Cart, band: Band) -> [u8] {
  if part.fixed { return "Fixed to this shelf.".bytes }
  if not cart.shelves_mm.any(height => band.waist_mm <= height <= band.shoulder_mm) {
    return "No shelf of this cart is within the band.".bytes
  }

  if cart.max_grams is none and cart.max_parts is none {
    return "Move to shelf ".bytes + shelves_in_band(cart, band, cart.shelves_mm.size) + ".".bytes
  }

  shelf = sent_to else return "No shelf within the band has room.".bytes
  "Move to shelf ".bytes + signed_decimal(shelf) + ".".bytes
}

// Those of shelves 1 to `last` that are within the band.
pub spec fn shelves_in_band(cart: Cart, band: Band, last: Int) -> [u8] {
  if not 1 <= last <= cart.shelves_mm.size { return [] }
  earlier = shelves_in_band(cart, band, last - 1)
  if not band.waist_mm <= cart.shelves_mm[last - 1] <= band.shoulder_mm { return earlier }
  if earlier.is_empty() {
    signed_decimal(last)
  } else {
    earlier + " or ".bytes + signed_decimal(last)
  }
}

pub spec fn total(parts: Int) -> [u8] {
  (if parts == 0 { "No part".bytes } else { counted(parts) })
    + " over 5,000 g outside the waist-to-shoulder band.\n".bytes
}

pub spec fn total_over(shelves: Int) -> [u8] {
  if shelves == 0 { return [] }
  decimal_with_commas(shelves)
    + (if shelves == 1 { " shelf".bytes } else { " shelves".bytes })
    + " over a limit.\n".bytes
}

spec fn counted(parts: Int) -> [u8] {
  decimal_with_commas(parts) + if parts == 1 { " part".bytes } else { " parts".bytes }
}
