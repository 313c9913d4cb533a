// Where a cart's parts are while they take their turns. The advice and rearranging both use it.
import ./capacity { Load, gram_limit, part_limit }
import ./plan { Band, Cart, Grams, differs_only_in_shelves }
import ./reach { is_within_band, must_flag, must_be_flagged }

// Where a part is. It leaves out the name, so that a layout is cheap to copy.
pub data Spot { grams: Grams, shelf: Int }

// `spots` go by a part's index in the cart, and `loads` by shelf.
pub data Layout { spots: List<Spot>, loads: List<Load> }

spec fn grams_on(spots: [Spot], shelf: Int) -> Int {
  spots.sum(spot => if spot.shelf == shelf { spot.grams } else { 0 })
}

// It has the cart's parts and limits, and each load is the total of what's on that shelf now.
pub spec fn Layout.is_of(self, cart: Cart) -> Bool {
  @spots.size == cart.parts.size
    and @loads.size == cart.shelves_mm.size
    and (every index, spot in @spots {
      spot.grams == cart.parts[index].grams and 1 <= spot.shelf <= @loads.size
    })
    and every at, load in @loads {
      load.grams == grams_on(@spots, at + 1)
        and load.parts == @spots.count(spot => spot.shelf == at + 1)
        and load.max_grams == gram_limit(cart, at + 1)
        and load.max_parts == part_limit(cart, at + 1)
    }
}

// The `crowded` shelf may be over its limits, while room is being made on it.
pub spec fn Layout.is_no_worse(self, cart: Cart, band: Band, crowded: Int?) -> Bool {
  every index, spot in @spots {
    cart.parts.get(index)?.shelf == spot.shelf
      or (is_safe(spot.grams, spot.shelf, cart, band)
        and (crowded == spot.shelf
          or (@loads.get(spot.shelf - 1) is some(load) and not load.is_over())))
  }
}

pub spec fn Layout.keeps_fixed_parts(self, cart: Cart) -> Bool {
  every index, spot in @spots {
    if cart.parts.get(index) is some(part) and part.fixed { spot.shelf == part.shelf }
  }
}

pub spec fn Layout.band_is_too_full(self, grams: Grams, cart: Cart, band: Band) -> Bool {
  every at, load in @loads {
    if cart.shelves_mm.get(at) is some(height) and is_within_band(height, band) {
      (load.max_grams is some(limit) and load.grams + grams > limit)
        or (load.max_parts is some(limit) and load.parts + 1 > limit)
    }
  }
}

pub spec fn is_movable(index: Int, cart: Cart) -> Bool {
  cart.parts.get(index) is some(part) and not part.fixed
}

pub spec fn is_safe(grams: Int, shelf: Int, cart: Cart, band: Band) -> Bool {
  cart.shelves_mm.get(shelf - 1) is some(height) and not must_flag(grams, height, band)
}

pub fn Layout.of(cart: Cart) -> Layout {
  proved require cart.has_a_shelf_for_every_part()
  claim result.is_of(cart)
  claim every index, spot in result.spots { spot.shelf == cart.parts[index].shelf }

  spots = cart.parts.map(part => Spot { grams: part.grams, shelf: part.shelf })
  Layout { spots, loads: capacity.loads_of(cart) }
}

pub fn Layout.applied_to(self, given: Cart) -> Cart {
  proved require @is_of(given)
  claim differs_only_in_shelves(given, result)
  claim every index, spot in @spots { result.parts[index].shelf == spot.shelf }
  claim every at, load in @loads { load.is_of(result, at + 1) }

  var cart = given
  for index, spot in @spots { cart.parts[index].shelf = spot.shelf }

  cart
}

// Returns the indexes of the flagged parts that may move, in the order of their turns.
pub fn Layout.turns(self, cart: Cart, band: Band) -> List<Int> {
  proved require @is_of(cart)
  proved require every index, spot in @spots { spot.shelf == cart.parts[index].shelf }
  claim every index in result { result.count(other => other == index) == 1 }
  claim every index in result {
    is_movable(index, cart) and must_be_flagged(cart.parts[index], cart, band)
  }

  claim every index, part in cart.parts {
    if must_be_flagged(part, cart, band) and not part.fixed { result.has(index) }
  }

  @movable_heaviest_first(cart, spot => {
    reach.is_unsafe(spot.grams, reach.zone(band, cart.shelves_mm[spot.shelf - 1]))
  })
}

// Returns the indexes of the chosen parts that aren't fixed. Equal weights keep the plan's order.
pub fn Layout.movable_heaviest_first(self, cart: Cart, is_chosen: fn(Spot) -> Bool) -> List<Int> {
  var indexes = List<Int>()
  for index, spot in @spots {
    invariant every earlier in indexes {
      earlier < index and indexes.count(other => other == earlier) == 1
    }

    if is_chosen(spot) and not cart.parts[index].fixed { indexes.push(index) }
  }

  indexes.sorted_by(index => -@spots[index].grams)
}

pub fn Layout.first_with_room(self, shelves: [Int], index: Int) -> Int? {
  shelves.first_where(shelf => @loads[shelf - 1].has_room_for(@spots[index].grams))
}

pub fn Layout.move(edit self, index: Int, to: Int) {
  claim every cart: Cart {
    if (old self).is_of(cart) { @is_of(cart) }
  }

  Spot { grams, shelf } = @spots[index]
  @loads[shelf - 1] = @loads[shelf - 1].without_part(grams)
  @loads[to - 1] = @loads[to - 1].with_part(grams)
  @spots[index].shelf = to
}

// Moves a part to the nearest shelf in the band that has room. Returns false if none has.
pub fn Layout.move_into_band(edit self, heavy: Int, cart: Cart, band: Band) -> Bool {
  proved require @is_of(cart) and @is_no_worse(cart, band, none) and is_movable(heavy, cart)
  claim @is_of(cart) and @is_no_worse(cart, band, none)
  claim every index, spot in @spots { index == heavy or spot == (old self).spots[index] }
  claim if result {
    is_within_band(cart.shelves_mm[@spots[heavy].shelf - 1], band)
  } else {
    self == old self and @band_is_too_full(cart.parts[heavy].grams, cart, band)
  }

  // A part that comes from outside the band makes no room within it.
  claim if not is_within_band(cart.shelves_mm[(old self).spots[heavy].shelf - 1], band) {
    every grams: Grams {
      if (old self).band_is_too_full(grams, cart, band) { @band_is_too_full(grams, cart, band) }
    }
  }

  targets = nearest_first(cart, @spots[heavy].shelf, band, in_band: true)
  shelf = @first_with_room(targets, heavy) else return false
  @move(heavy, shelf)
  true
}

// Returns the shelves within the band, or those outside it. Ties go to the lower number.
pub fn nearest_first(cart: Cart, from: Int, band: Band, in_band: Bool) -> List<Int> {
  claim every shelf in result {
    cart.shelves_mm.get(shelf - 1) is some(height) and is_within_band(height, band) == in_band
  }

  claim every at, height in cart.shelves_mm {
    if is_within_band(height, band) == in_band { result.has(at + 1) }
  }

  heights = cart.shelves_mm
  List
    .filled_by(heights.size, at => at + 1)
    .filter(shelf => (reach.zone(band, heights[shelf - 1]) is :safe) == in_band)
    .sorted_by(shelf => (heights[shelf - 1] - heights[from - 1]).abs())
}
