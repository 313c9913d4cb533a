// Moves each cart's flagged parts into the band, as far as its limits and fixed parts allow.
import ./capacity { Load, gram_limit, is_within_limits, part_limit }
import ./plan { Band, Cart, Grams, Part, Plan }
import ./reach { is_within_band, must_flag, must_be_flagged }

// Nothing has changed but which of the cart's shelves its parts are on.
pub spec fn differs_only_in_shelves(given: Cart, cart: Cart) -> Bool {
  cart == Cart { ..given, parts: cart.parts }
    and cart.has_a_shelf_for_every_part()
    and cart.parts.size == given.parts.size
    and every index, part in cart.parts { part == Part { ..given.parts[index], shelf: part.shelf } }
}

pub spec fn has_same_parts(given: Plan, loading: Plan) -> Bool {
  loading.carts.size == given.carts.size
    and every at, cart in loading.carts { differs_only_in_shelves(given.carts[at], cart) }
}

// A part that has moved isn't flagged, and its new shelf is within its limits.
spec fn is_no_worse(given: Cart, cart: Cart, band: Band) -> Bool {
  every index, part in cart.parts {
    given.parts.get(index) == part
      or (not must_be_flagged(part, cart, band) and is_within_limits(cart, part.shelf))
  }
}

pub spec fn keeps_fixed_parts(given: Cart, cart: Cart) -> Bool {
  every index, part in given.parts {
    if part.fixed { cart.parts.get(index) == part }
  }
}

pub fn whole_plan(given: Plan) -> Plan {
  proved require given.is_sound()
  claim result.is_sound() and result.band == given.band and result.carts.size == given.carts.size
  claim every at, cart in result.carts { differs_only_in_shelves(given.carts[at], cart) }
  claim every at, cart in result.carts { is_no_worse(given.carts[at], cart, given.band) }
  claim every at, cart in result.carts { keeps_fixed_parts(given.carts[at], cart) }

  // What becomes of a cart depends on no other cart.
  claim every at, cart in result.carts { cart == one_cart(given.carts[at], given.band) }

  var carts = List<Cart>()
  for cart in given.carts { carts.push(one_cart(cart, given.band)) }
  Plan { band: given.band, carts }
}

fn one_cart(given: Cart, band: Band) -> Cart {
  proved require given.has_a_shelf_for_every_part()
  claim differs_only_in_shelves(given, result)
  claim is_no_worse(given, result, band)
  claim keeps_fixed_parts(given, result)

  var layout = Layout.of(given)
  for index in layout.turns(given, band) { layout.take_turn(index, given, band) }

  layout.applied_to(given)
}

// Returns the cart as it would be if each flagged part went where it's sent. They take the same
// turns as in rearranging, but nothing gives way.
pub fn as_advised(given: Cart, band: Band) -> Cart {
  proved require given.has_a_shelf_for_every_part()
  claim differs_only_in_shelves(given, result)
  claim is_no_worse(given, result, band)
  claim keeps_fixed_parts(given, result)

  // No part has moved but those that the list has a line for.
  claim every index, part in given.parts {
    must_be_flagged(part, given, band) or result.parts[index] == part
  }

  // A part is only left flagged if it's fixed, or if the band has no room for it.
  claim every part in result.parts {
    if must_be_flagged(part, result, band) and not part.fixed {
      every at, height in result.shelves_mm {
        if is_within_band(height, band) { not capacity.fits(part, result, at + 1) }
      }
    }
  }

  var layout = Layout.of(given)
  turns = layout.turns(given, band)
  for done, index in turns {
    invariant every other, part in given.parts {
      turns[..done].has(other) or layout.spots[other].shelf == part.shelf
    }

    invariant every earlier in turns[..done] {
      layout.spots[earlier].shelf != given.parts[earlier].shelf
        or layout.band_is_too_full(given.parts[earlier].grams, given, band)
    }

    _ = layout.move_into_band(index, given, band)
  }

  layout.applied_to(given)
}

// The shelf that the part at `index` is sent to, if it's sent anywhere.
pub spec fn destination(index: Int, cart: Cart, band: Band) -> Int? {
  if not cart.has_a_shelf_for_every_part() { return none }
  to = (try as_advised(cart, band).parts.get(index)).shelf
  if cart.parts.get(index)?.shelf != to { to } else { none }
}

// Where a part is. It leaves out the name, so that a layout is cheap to copy.
data Spot { grams: Grams, shelf: Int }

// `spots` go by a part's index in the cart, and `loads` by shelf.
data Layout { spots: List<Spot>, loads: List<Load> }

spec fn grams_on(spots: [Spot], shelf: Int) -> Int {
  spots.sum(spot => if spot.shelf == shelf { spot.grams } else { 0 })
}

// It has the cart's parts and limits, and each load is the total of what's on that shelf now.
spec fn Layout.is_of(self, cart: Cart) -> Bool {
  @spots.size == cart.parts.size
    and @loads.size == cart.shelves_mm.size
    and (every index, spot in @spots {
      spot.grams == cart.parts[index].grams and 1 <= spot.shelf <= @loads.size
    })
    and every at, load in @loads {
      load.grams == grams_on(@spots, at + 1)
        and load.parts == @spots.count(spot => spot.shelf == at + 1)
        and load.max_grams == gram_limit(cart, at + 1)
        and load.max_parts == part_limit(cart, at + 1)
    }
}

// The `crowded` shelf may be over its limits, while room is being made on it.
spec fn Layout.is_no_worse(self, cart: Cart, band: Band, crowded: Int?) -> Bool {
  every index, spot in @spots {
    cart.parts.get(index)?.shelf == spot.shelf
      or (is_safe(spot.grams, spot.shelf, cart, band)
        and (crowded == spot.shelf
          or (@loads.get(spot.shelf - 1) is some(load) and not load.is_over())))
  }
}

spec fn Layout.keeps_fixed_parts(self, cart: Cart) -> Bool {
  every index, spot in @spots {
    if cart.parts.get(index) is some(part) and part.fixed { spot.shelf == part.shelf }
  }
}

spec fn Layout.band_is_too_full(self, grams: Grams, cart: Cart, band: Band) -> Bool {
  every at, load in @loads {
    if cart.shelves_mm.get(at) is some(height) and is_within_band(height, band) {
      (load.max_grams is some(limit) and load.grams + grams > limit)
        or (load.max_parts is some(limit) and load.parts + 1 > limit)
    }
  }
}

spec fn is_movable(index: Int, cart: Cart) -> Bool {
  cart.parts.get(index) is some(part) and not part.fixed
}

spec fn is_safe(grams: Int, shelf: Int, cart: Cart, band: Band) -> Bool {
  cart.shelves_mm.get(shelf - 1) is some(height) and not must_flag(grams, height, band)
}

fn Layout.of(cart: Cart) -> Layout {
  proved require cart.has_a_shelf_for_every_part()
  claim result.is_of(cart)
  claim every index, spot in result.spots { spot.shelf == cart.parts[index].shelf }

  spots = cart.parts.map(part => Spot { grams: part.grams, shelf: part.shelf })
  Layout { spots, loads: capacity.loads_of(cart) }
}

fn Layout.applied_to(self, given: Cart) -> Cart {
  proved require @is_of(given)
  claim differs_only_in_shelves(given, result)
  claim every index, spot in @spots { result.parts[index].shelf == spot.shelf }
  claim every at, load in @loads { load.is_of(result, at + 1) }

  var cart = given
  for index, spot in @spots { cart.parts[index].shelf = spot.shelf }

  cart
}

// Returns the indexes of the flagged parts that may move, in the order of their turns.
fn Layout.turns(self, cart: Cart, band: Band) -> List<Int> {
  proved require @is_of(cart)
  proved require every index, spot in @spots { spot.shelf == cart.parts[index].shelf }
  claim every index in result { result.count(other => other == index) == 1 }
  claim every index in result {
    is_movable(index, cart) and must_be_flagged(cart.parts[index], cart, band)
  }

  claim every index, part in cart.parts {
    if must_be_flagged(part, cart, band) and not part.fixed { result.has(index) }
  }

  @movable_heaviest_first(cart, spot => {
    reach.is_unsafe(spot.grams, reach.zone(band, cart.shelves_mm[spot.shelf - 1]))
  })
}

// Returns the indexes of the chosen parts that aren't fixed. Equal weights keep the plan's order.
fn Layout.movable_heaviest_first(self, cart: Cart, is_chosen: fn(Spot) -> Bool) -> List<Int> {
  var indexes = List<Int>()
  for index, spot in @spots {
    invariant every earlier in indexes {
      earlier < index and indexes.count(other => other == earlier) == 1
    }

    if is_chosen(spot) and not cart.parts[index].fixed { indexes.push(index) }
  }

  indexes.sorted_by(index => -@spots[index].grams)
}

fn Layout.first_with_room(self, shelves: [Int], index: Int) -> Int? {
  shelves.first_where(shelf => @loads[shelf - 1].has_room_for(@spots[index].grams))
}

fn Layout.move(edit self, index: Int, to: Int) {
  claim every cart: Cart {
    if (old self).is_of(cart) { @is_of(cart) }
  }

  Spot { grams, shelf } = @spots[index]
  @loads[shelf - 1] = @loads[shelf - 1].without_part(grams)
  @loads[to - 1] = @loads[to - 1].with_part(grams)
  @spots[index].shelf = to
}

// Moves a part to the nearest shelf in the band that has room. Returns false if none has.
fn Layout.move_into_band(edit self, heavy: Int, cart: Cart, band: Band) -> Bool {
  proved require @is_of(cart) and @is_no_worse(cart, band, none) and is_movable(heavy, cart)
  claim @is_of(cart) and @is_no_worse(cart, band, none)
  claim every index, spot in @spots { index == heavy or spot == (old self).spots[index] }
  claim if result {
    is_within_band(cart.shelves_mm[@spots[heavy].shelf - 1], band)
  } else {
    self == old self and @band_is_too_full(cart.parts[heavy].grams, cart, band)
  }

  // A part that comes from outside the band makes no room within it.
  claim if not is_within_band(cart.shelves_mm[(old self).spots[heavy].shelf - 1], band) {
    every grams: Grams {
      if (old self).band_is_too_full(grams, cart, band) { @band_is_too_full(grams, cart, band) }
    }
  }

  targets = nearest_first(cart, @spots[heavy].shelf, band, in_band: true)
  shelf = @first_with_room(targets, heavy) else return false
  @move(heavy, shelf)
  true
}

fn Layout.take_turn(edit self, heavy: Int, cart: Cart, band: Band) {
  proved require @is_of(cart) and @is_no_worse(cart, band, none)
  proved require @keeps_fixed_parts(cart) and is_movable(heavy, cart)
  claim @is_of(cart) and @is_no_worse(cart, band, none) and @keeps_fixed_parts(cart)

  if @move_into_band(heavy, cart, band) { return }

  for shelf in nearest_first(cart, @spots[heavy].shelf, band, in_band: true) {
    // The part moves first, so that those that give way can use the room that it leaves.
    var trial = self
    trial.move(heavy, shelf)
    trial.relieve(shelf, cart, band)
    if not trial.loads[shelf - 1].is_over() {
      self = trial
      return
    }
  }
}

// Moves light parts out of the band until the shelf is within its limits, or none can go.
// One pass will do: the other shelves only fill up, so a part that can't give way now never can.
fn Layout.relieve(edit self, shelf: Int, cart: Cart, band: Band) {
  proved require @is_of(cart) and @is_no_worse(cart, band, shelf) and @keeps_fixed_parts(cart)
  claim @is_of(cart) and @is_no_worse(cart, band, shelf) and @keeps_fixed_parts(cart)

  outside = nearest_first(cart, shelf, band, in_band: false)
  light = @movable_heaviest_first(cart, spot => {
    spot.shelf == shelf and spot.grams <= reach.heavy_above_grams
  })

  for at, heaviest in light {
    invariant @is_of(cart) and @is_no_worse(cart, band, shelf)
    invariant every index in light { is_movable(index, cart) }
    invariant every index in light { cart.parts.get(index) is some(part) and part.grams <= 5000 }

    if not @loads[shelf - 1].is_over() { return }
    if @first_with_room(outside, heaviest) is none { continue }

    giver = @lightest_that_is_enough(shelf, light[at..]) else heaviest
    to = @first_with_room(outside, giver) else panic("a lighter part fits where a heavier one does")
    prove is_safe(@spots[giver].grams, to, cart, band)
    @move(giver, to)
  }
}

// Of some parts that come heaviest first, returns the lightest whose going would bring the shelf
// within its limits.
fn Layout.lightest_that_is_enough(self, shelf: Int, parts: [Int]) -> Int? {
  load = @loads[shelf - 1]
  enough = parts.partition_point(index => not load.without_part(@spots[index].grams).is_over())
  parts[..enough].min_by(index => @spots[index].grams)
}

// Returns the shelves within the band, or those outside it. Ties go to the lower number.
fn nearest_first(cart: Cart, from: Int, band: Band, in_band: Bool) -> List<Int> {
  claim every shelf in result {
    cart.shelves_mm.get(shelf - 1) is some(height) and is_within_band(height, band) == in_band
  }

  claim every at, height in cart.shelves_mm {
    if is_within_band(height, band) == in_band { result.has(at + 1) }
  }

  heights = cart.shelves_mm
  List
    .filled_by(heights.size, at => at + 1)
    .filter(shelf => (reach.zone(band, heights[shelf - 1]) is :safe) == in_band)
    .sorted_by(shelf => (heights[shelf - 1] - heights[from - 1]).abs())
}
