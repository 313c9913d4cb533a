// Moves each cart's flagged parts into the band, as far as its limits and fixed parts allow.
import ./capacity { is_within_limits }
import ./layout { Layout, is_movable, is_safe, nearest_first }
import ./plan { Band, Cart, Plan, differs_only_in_shelves }
import ./reach { must_be_flagged }

// A part that has moved isn't flagged, and its new shelf is within its limits.
spec fn is_no_worse(given: Cart, cart: Cart, band: Band) -> Bool {
  every index, part in cart.parts {
    given.parts.get(index) == part
      or (not must_be_flagged(part, cart, band) and is_within_limits(cart, part.shelf))
  }
}

pub spec fn keeps_fixed_parts(given: Cart, cart: Cart) -> Bool {
  every index, part in given.parts {
    if part.fixed { cart.parts.get(index) == part }
  }
}

pub fn whole_plan(given: Plan) -> Plan {
  proved require given.is_sound()
  claim result.is_sound() and result.band == given.band and result.carts.size == given.carts.size
  claim every at, cart in result.carts { differs_only_in_shelves(given.carts[at], cart) }
  claim every at, cart in result.carts { is_no_worse(given.carts[at], cart, given.band) }
  claim every at, cart in result.carts { keeps_fixed_parts(given.carts[at], cart) }

  // What becomes of a cart depends on no other cart.
  claim every at, cart in result.carts { cart == one_cart(given.carts[at], given.band) }

  var carts = List<Cart>()
  for cart in given.carts { carts.push(one_cart(cart, given.band)) }
  Plan { band: given.band, carts }
}

fn one_cart(given: Cart, band: Band) -> Cart {
  proved require given.has_a_shelf_for_every_part()
  claim differs_only_in_shelves(given, result)
  claim is_no_worse(given, result, band)
  claim keeps_fixed_parts(given, result)

  var current = Layout.of(given)
  for index in current.turns(given, band) { take_turn(edit current, index, given, band) }

  current.applied_to(given)
}

// What every turn preserves. The `crowded` shelf may be over its limits while room is made on it.
spec fn keeps_the_rules(current: Layout, cart: Cart, band: Band, crowded: Int?) -> Bool {
  current.is_of(cart)
    and current.is_no_worse(cart, band, crowded)
    and current.keeps_fixed_parts(cart)
}

fn take_turn(edit current: Layout, heavy: Int, cart: Cart, band: Band) {
  proved require keeps_the_rules(current, cart, band, none) and is_movable(heavy, cart)
  claim keeps_the_rules(current, cart, band, none)

  if current.move_into_band(heavy, cart, band) { return }

  for shelf in nearest_first(cart, current.spots[heavy].shelf, band, in_band: true) {
    // The part moves first, so that those that give way can use the room that it leaves.
    var trial = current
    trial.move(heavy, shelf)
    relieve(edit trial, shelf, cart, band)
    if not trial.loads[shelf - 1].is_over() {
      current = trial
      return
    }
  }
}

// Moves light parts out of the band until the shelf is within its limits, or none can go.
// One pass will do: the other shelves only fill up, so a part that can't give way now never can.
fn relieve(edit current: Layout, shelf: Int, cart: Cart, band: Band) {
  proved require keeps_the_rules(current, cart, band, shelf)
  claim keeps_the_rules(current, cart, band, shelf)

  outside = nearest_first(cart, shelf, band, in_band: false)
  light = current.movable_heaviest_first(cart, spot => {
    spot.shelf == shelf and spot.grams <= reach.heavy_above_grams
  })

  for at, heaviest in light {
    invariant current.is_of(cart) and current.is_no_worse(cart, band, shelf)
    invariant every index in light { is_movable(index, cart) }
    invariant every index in light { cart.parts.get(index) is some(part) and part.grams <= 5000 }

    if not current.loads[shelf - 1].is_over() { return }
    if current.first_with_room(outside, heaviest) is none { continue }

    giver = lightest_that_is_enough(current, shelf, light[at..]) else heaviest
    to = current.first_with_room(outside, giver)
      else panic("a lighter part fits where a heavier one does")
    prove is_safe(current.spots[giver].grams, to, cart, band)
    current.move(giver, to)
  }
}

// Of some parts that come heaviest first, returns the lightest whose going would bring the shelf
// within its limits.
fn lightest_that_is_enough(current: Layout, shelf: Int, parts: [Int]) -> Int? {
  load = current.loads[shelf - 1]
  enough =
    parts.partition_point(index => not load.without_part(current.spots[index].grams).is_over())
  parts[..enough].min_by(index => current.spots[index].grams)
}
