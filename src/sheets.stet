// What each shelf's sheet shows. The picture and the printed list both come from this.
import ./advice { destination }
import ./capacity { Load }
import ./plan { Band, Cart, Entry, Millimeters, Part, Plan }
import ./ramp { PickOrder, Step }
import ./reach { Zone, must_flag, must_be_flagged }

// One part as it's drawn. `moved_from` is its old shelf, if rearranging has moved it. `sent_to` is
// the shelf that the advice sends it to, which it only does on a cart that has limits.
pub data Tile { part: Part, step: Step, is_flagged: Bool, moved_from: Int?, sent_to: Int? }

// `shelf` counts from 1, and `tiles` are in pick order.
pub data Sheet { shelf: Int, height: Millimeters, zone: Zone, load: Load, tiles: List<Tile> }

pub fn Sheet.parts(self) -> List<Part> { @tiles.map(tile => tile.part) }

pub spec fn Sheet.flag_count(self) -> Int { @tiles.count(tile => tile.is_flagged) }

pub fn Sheet.flagged_tiles(self) -> List<Tile> { @tiles.filter(tile => tile.is_flagged) }

pub fn Sheet.flagged_parts(self) -> List<Part> {
  claim result.size == @flag_count()
  claim every tile in @tiles {
    if tile.is_flagged { result.has(tile.part) }
  }

  claim every part in result {
    any tile in @tiles { tile.is_flagged and tile.part == part }
  }

  @flagged_tiles().map(tile => tile.part)
}

// The sheet has the shelf's height, zone and load, and its parts in pick order with the right
// ones flagged, each with its own destination.
pub spec fn Sheet.shows(self, cart: Cart, band: Band, shelf: Int) -> Bool {
  @shelf == shelf
    and cart.shelves_mm.get(shelf - 1) == @height
    and (@zone is :low) == (@height < band.waist_mm)
    and (@zone is :high) == (@height > band.shoulder_mm)
    and @load.is_of(cart, shelf)
    and @tiles.map(tile => tile.part) == cart.shelf_in_pick_order(shelf)
    and @tiles.map(tile => tile.sent_to)
      == cart.entries_in_pick_order(shelf).map(entry => destination(entry.index, cart, band))
    and every tile in @tiles { tile.is_flagged == must_be_flagged(tile.part, cart, band) }
}

// The cart's first pick starts the ramp, and its last one ends it, if that's a different pick.
spec fn ends_are_kept(cart: Cart, pick: Int, step: Int) -> Bool {
  if cart.parts.all(part => pick <= part.pick) { return step == 0 }
  step == ramp.last_step or cart.parts.any(part => pick < part.pick)
}

// There's a list for each cart, with a sheet that shows each of its shelves.
pub spec fn show_plan(plan_sheets: [List<Sheet>], loading: Plan) -> Bool {
  plan_sheets.size == loading.carts.size
    and every at, cart in loading.carts { show_cart(plan_sheets[at], cart, loading.band) }
}

pub spec fn show_cart(cart_sheets: [Sheet], cart: Cart, band: Band) -> Bool {
  cart_sheets.size == cart.shelves_mm.size
    and every at, sheet in cart_sheets { sheet.shows(cart, band, at + 1) }
}

// Returns each cart's sheets. `given` is the plan before any rearranging.
pub fn for_plan(given: Plan, loading: Plan) -> List<List<Sheet>> {
  proved require plan.has_same_parts(given, loading)
  claim show_plan(result, loading)
  claim every at, cart in loading.carts {
    result[at] == for_cart(cart, loading.band, given.carts[at])
  }

  List.filled_by(
    loading.carts.size,
    at => for_cart(loading.carts[at], loading.band, given.carts[at]),
  )
}

// Returns a sheet for every shelf, even an empty one. `given` is the cart before any rearranging.
pub fn for_cart(cart: Cart, band: Band, given: read Cart? = none) -> List<Sheet> {
  proved require cart.has_a_shelf_for_every_part()
  proved require if given is some(as_given) { as_given.parts.size == cart.parts.size }
  claim result.size == cart.shelves_mm.size
  claim every at, sheet in result {
    sheet.shelf == at + 1 and sheet.height == cart.shelves_mm[at]
  }

  claim every at, sheet in result { sheet.shows(cart, band, at + 1) }

  // A sheet has its own shelf's parts, each as often as the plan does, and no others.
  claim every sheet in result {
    is_permutation(sheet.parts(), cart.parts.filter(part => part.shelf == sheet.shelf))
  }

  // No part is left off.
  claim every part in cart.parts { result[part.shelf - 1].parts().has(part) }

  claim every sheet in result {
    every tile in sheet.tiles {
      tile.is_flagged == must_flag(tile.part.grams, sheet.height, band)
    }
  }

  // The sheets have as many flags between them as the cart has parts to flag.
  claim result.sum(sheet => sheet.flag_count())
    == cart.parts.count(part => must_be_flagged(part, cart, band))

  // A later pick is never earlier on the ramp, even from one shelf to another.
  claim every sheet in result {
    every other_sheet in result {
      every tile in sheet.tiles {
        every other in other_sheet.tiles {
          if tile.part.pick <= other.part.pick { tile.step <= other.step }
        }
      }
    }
  }

  claim every sheet in result {
    every tile in sheet.tiles { ends_are_kept(cart, tile.part.pick, tile.step) }
  }

  order = pick_order(cart)
  prove every a in order.picks {
    every b in order.picks {
      if a <= b { order.step(a) <= order.step(b) }
    }
  } by {
    if a <= b { ramp.steps_follow_picks(order, a, b) }
  }

  loads = capacity.loads_of(cart)
  sent_to = advice.destinations(cart, band)
  cart_sheets = List.filled_by(loads.size, at => {
    for_shelf(given else cart, cart, sent_to, band, order, at + 1, loads[at])
  })

  proof flags_add_up(cart, band, cart_sheets)
  cart_sheets
}

// Counting shelf by shelf counts each part once.
proof fn flags_add_up(cart: Cart, band: Band, first_sheets: [Sheet]) {
  require every at, sheet in first_sheets {
    sheet.flag_count()
      == cart.parts.count(part => part.shelf == at + 1 and must_be_flagged(part, cart, band))
  }

  claim first_sheets.sum(sheet => sheet.flag_count()) == cart.parts.count(
    part => part.shelf <= first_sheets.size and must_be_flagged(part, cart, band)
  )

  if not first_sheets.is_empty() {
    flags_add_up(cart, band, first_sheets[..first_sheets.size - 1])
  }
}

pub fn pick_order(cart: Cart) -> PickOrder {
  claim every part in cart.parts { result.picks.has(part.pick) }
  claim every pick in result.picks {
    any part in cart.parts { part.pick == pick }
  }

  PickOrder.of(cart.parts.map(part => part.pick))
}

fn for_shelf(
  given: Cart,
  cart: Cart,
  sent_to: [Int?],
  band: Band,
  order: PickOrder,
  shelf: Int,
  load: Load,
) -> Sheet {
  require 1 <= shelf <= cart.shelves_mm.size
  proved require given.parts.size == cart.parts.size and load.is_of(cart, shelf)
  proved require cart.has_a_shelf_for_every_part() and sent_to == advice.destinations(cart, band)
  proved require every part in cart.parts { order.picks.has(part.pick) }
  claim every tile in result.tiles {
    order.picks.has(tile.part.pick) and tile.step == order.step(tile.part.pick)
  }

  claim result.shows(cart, band, shelf)
  claim is_permutation(result.parts(), cart.parts.filter(part => part.shelf == shelf))
  claim every tile in result.tiles {
    tile.is_flagged == must_flag(tile.part.grams, result.height, band)
  }

  claim result.flag_count()
    == cart.parts.count(part => part.shelf == shelf and must_be_flagged(part, cart, band))

  height = cart.shelves_mm[shelf - 1]
  zone = reach.zone(band, height)
  entries = entries_on(cart, shelf)
  tiles = entries.map(entry => {
    from = given.parts[entry.index].shelf
    Tile {
      part: entry.part,
      step: order.step(entry.part.pick),
      is_flagged: reach.is_unsafe(entry.part.grams, zone),
      moved_from: if from != shelf { from } else { none },
      sent_to: sent_to[entry.index],
    }
  })

  prove tiles.map(tile => tile.part) == entries.map(entry => entry.part)
  prove tiles.count(tile => tile.is_flagged)
    == tiles.map(tile => tile.part).count(part => must_be_flagged(part, cart, band))
  prove tiles.map(tile => tile.part).count(part => must_be_flagged(part, cart, band))
    == cart.parts
      .filter(part => part.shelf == shelf)
      .count(part => must_be_flagged(part, cart, band))
  Sheet { shelf, height, zone, load, tiles }
}

fn entries_on(cart: Cart, shelf: Int) -> List<Entry> {
  claim result == cart.entries_in_pick_order(shelf)
  claim result.map(entry => entry.part) == cart.shelf_in_pick_order(shelf)
  claim is_permutation(
    result.map(entry => entry.part),
    cart.parts.filter(part => part.shelf == shelf),
  )
  claim every entry in result { cart.parts.get(entry.index) == entry.part }

  entries =
    cart.entries().filter(entry => entry.part.shelf == shelf).sorted_by(entry => entry.part.pick)
  spec unsorted = cart.entries().filter(entry => entry.part.shelf == shelf)
  proof stable_sorts_agree(
    entries,
    unsorted.sorted_by(entry => entry.part.pick),
    unsorted,
    (a, b) => a.part.pick < b.part.pick,
  )
  entries
}
