// What each shelf's sheet shows. The picture and the printed list both come from this.
import ./advice { destination }
import ./capacity { Load }
import ./plan { Band, Cart, Entry, Millimeters, Part, Plan }
import ./ramp { PickOrder, Step }
import ./reach { Zone, must_flag, must_be_flagged }

// One part as it's drawn. `moved_from` is its old shelf, if rearranging has moved it. `sent_to` is
// the shelf that the advice sends it to, which it only does on a cart that has limits.
pub data Tile { part: Part, step: Step, is_flagged: Bool, moved_from: Int?, sent_to: Int? }

// `shelf` counts from 1, and `tiles` are in pick order.
pub data Sheet { shelf: Int, height: Millimeters, zone: Zone, load: Load, tiles: List<Tile> }

pub fn Sheet.parts(self) -> List<Part> { @tiles.map(tile => tile.part) }

pub fn Sheet.flagged_tiles(self) -> List<Tile> { @tiles.filter(tile => tile.is_flagged) }

// It has the entry's part, flagged if it must be, and with its own destination.
spec fn Tile.shows(self, entry: Entry, cart: Cart, band: Band) -> Bool {
  @part == entry.part
    and @is_flagged == must_be_flagged(entry.part, cart, band)
    and @sent_to == destination(entry.index, cart, band)
}

pub spec fn show_entries(tiles: [Tile], entries: [Entry], cart: Cart, band: Band) -> Bool {
  tiles.size == entries.size and every at, tile in tiles { tile.shows(entries[at], cart, band) }
}

// It has the shelf's height, zone and load, and a tile for each of its parts, in pick order.
pub spec fn Sheet.shows(self, cart: Cart, band: Band, shelf: Int) -> Bool {
  @shelf == shelf
    and cart.shelves_mm.get(shelf - 1) == @height
    and (@zone is :low) == (@height < band.waist_mm)
    and (@zone is :high) == (@height > band.shoulder_mm)
    and @load.is_of(cart, shelf)
    and show_entries(@tiles, cart.entries_in_pick_order(shelf), cart, band)
}

pub spec fn show_cart(cart_sheets: [Sheet], cart: Cart, band: Band) -> Bool {
  cart_sheets.size == cart.shelves_mm.size
    and every at, sheet in cart_sheets { sheet.shows(cart, band, at + 1) }
}

pub spec fn show_plan(plan_sheets: [List<Sheet>], loading: Plan) -> Bool {
  plan_sheets.size == loading.carts.size
    and every at, cart in loading.carts { show_cart(plan_sheets[at], cart, loading.band) }
}

// The cart's first pick starts the ramp, and its last one ends it, if that's a different pick.
spec fn ends_are_kept(cart: Cart, pick: Int, step: Int) -> Bool {
  if cart.parts.all(part => pick <= part.pick) { return step == 0 }
  step == ramp.last_step or cart.parts.any(part => pick < part.pick)
}

// Returns each cart's sheets. `given` is the plan before any rearranging.
pub fn for_plan(given: Plan, loading: Plan) -> List<List<Sheet>> {
  proved require plan.has_same_parts(given, loading)
  claim show_plan(result, loading)
  claim every at, cart in loading.carts {
    result[at] == for_cart(cart, loading.band, given.carts[at])
  }

  List.filled_by(
    loading.carts.size,
    at => for_cart(loading.carts[at], loading.band, given.carts[at]),
  )
}

// Returns a sheet for every shelf, even an empty one. `given` is the cart before any rearranging.
pub fn for_cart(cart: Cart, band: Band, given: read Cart? = none) -> List<Sheet> {
  proved require cart.has_a_shelf_for_every_part()
  proved require if given is some(as_given) { as_given.parts.size == cart.parts.size }
  claim show_cart(result, cart, band)

  // The rest are SPEC.md's rules. A part is flagged just if it's over 5000 g and outside the band.
  claim every sheet in result {
    every tile in sheet.tiles {
      tile.is_flagged == must_flag(tile.part.grams, sheet.height, band)
    }
  }

  // Every part is on exactly one sheet: each has its own shelf's parts, as often as the plan does,
  // and no others, and no part is left off.
  claim every sheet in result {
    is_permutation(sheet.parts(), cart.parts.filter(part => part.shelf == sheet.shelf))
  }

  claim every part in cart.parts { result[part.shelf - 1].parts().has(part) }

  // A later pick is never earlier on the ramp, even from one shelf to another.
  claim every sheet in result {
    every other_sheet in result {
      every tile in sheet.tiles {
        every other in other_sheet.tiles {
          if tile.part.pick <= other.part.pick { tile.step <= other.step }
        }
      }
    }
  }

  // The color runs from the first pick to the last.
  claim every sheet in result {
    every tile in sheet.tiles { ends_are_kept(cart, tile.part.pick, tile.step) }
  }

  cart_tiles = tiles_of(given else cart, cart, band)
  loads = capacity.loads_of(cart)
  List.filled_by(loads.size, at => for_shelf(cart, band, at + 1, loads[at], cart_tiles))
}

// Returns a tile for each of the cart's parts, in the plan's order.
fn tiles_of(given: Cart, cart: Cart, band: Band) -> List<Tile> {
  proved require cart.has_a_shelf_for_every_part() and given.parts.size == cart.parts.size
  claim show_entries(result, cart.entries(), cart, band)

  // These are steps toward `for_cart`'s rules about the ramp.
  claim every tile in result { ends_are_kept(cart, tile.part.pick, tile.step) }
  claim every tile in result {
    every other in result {
      if tile.part.pick <= other.part.pick { tile.step <= other.step }
    }
  }

  order = pick_order(cart)
  prove every a in order.picks {
    every b in order.picks {
      if a <= b { order.step(a) <= order.step(b) }
    }
  } by {
    if a <= b { ramp.steps_follow_picks(order, a, b) }
  }

  sent_to = advice.destinations(cart, band)
  List.filled_by(cart.parts.size, index => {
    part = cart.parts[index]
    from = given.parts[index].shelf
    Tile {
      part,
      step: order.step(part.pick),
      is_flagged: reach.is_unsafe(part.grams, reach.zone(band, cart.shelves_mm[part.shelf - 1])),
      moved_from: if from != part.shelf { from } else { none },
      sent_to: sent_to[index],
    }
  })
}

fn pick_order(cart: Cart) -> PickOrder {
  claim every part in cart.parts { result.picks.has(part.pick) }
  claim every pick in result.picks {
    any part in cart.parts { part.pick == pick }
  }

  PickOrder.of(cart.parts.map(part => part.pick))
}

fn for_shelf(cart: Cart, band: Band, shelf: Int, load: Load, cart_tiles: [Tile]) -> Sheet {
  require 1 <= shelf <= cart.shelves_mm.size
  proved require load.is_of(cart, shelf) and show_entries(cart_tiles, cart.entries(), cart, band)
  claim result.shows(cart, band, shelf)

  // These are steps toward `for_cart`'s rules.
  claim result.parts() == cart.entries_in_pick_order(shelf).map(entry => entry.part)
  claim every tile in result.tiles { tile.part.shelf == shelf and cart_tiles.has(tile) }

  height = cart.shelves_mm[shelf - 1]
  tiles = entries_on(cart, shelf).map(entry => cart_tiles[entry.index])
  Sheet { shelf, height, zone: reach.zone(band, height), load, tiles }
}

fn entries_on(cart: Cart, shelf: Int) -> List<Entry> {
  claim result == cart.entries_in_pick_order(shelf)

  entries =
    cart.entries().filter(entry => entry.part.shelf == shelf).sorted_by(entry => entry.part.pick)
  spec unsorted = cart.entries().filter(entry => entry.part.shelf == shelf)
  proof stable_sorts_agree(
    entries,
    unsorted.sorted_by(entry => entry.part.pick),
    unsorted,
    (a, b) => a.part.pick < b.part.pick,
  )
  entries
}
