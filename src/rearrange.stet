// Moves each cart's flagged parts into the band, as far as its shelves' limits allow.
import ./capacity { Load }
import ./plan { Band, Cart, Grams, Plan }
import ./reach

pub fn whole_plan(given: Plan) -> Plan {
  Plan { ..given, carts: given.carts.map(cart => one_cart(cart, given.band)) }
}

fn one_cart(given: Cart, band: Band) -> Cart {
  var layout = Layout.of(given)
  flagged = layout.heaviest_first(spot => {
    reach.is_unsafe(spot.grams, reach.zone(band, given.shelves_mm[spot.shelf - 1]))
  })

  for index in flagged { layout.take_turn(index, given, band) }

  var cart = given
  for index, spot in layout.spots { cart.parts[index].shelf = spot.shelf }
  cart
}

// Where a part is. It leaves out the name, so that a layout is cheap to copy.
data Spot { grams: Grams, shelf: Int }

// `spots` go by a part's index in the cart, and `loads` by shelf.
data Layout { spots: List<Spot>, loads: List<Load> }

fn Layout.of(cart: Cart) -> Layout {
  spots = cart.parts.map(part => Spot { grams: part.grams, shelf: part.shelf })
  Layout { spots, loads: capacity.loads_of(cart) }
}

// Returns the indexes of the chosen parts. Equal weights keep the plan's order.
fn Layout.heaviest_first(self, is_chosen: fn(Spot) -> Bool) -> List<Int> {
  var indexes = List<Int>()
  for index, spot in @spots {
    if is_chosen(spot) { indexes.push(index) }
  }

  indexes.sorted_by(index => -@spots[index].grams)
}

fn Layout.first_with_room(self, shelves: [Int], index: Int) -> Int? {
  shelves.first_where(shelf => @loads[shelf - 1].has_room_for(@spots[index].grams))
}

fn Layout.move(edit self, index: Int, to: Int) {
  Spot { grams, shelf } = @spots[index]
  @loads[shelf - 1] = @loads[shelf - 1].without_part(grams)
  @loads[to - 1] = @loads[to - 1].with_part(grams)
  @spots[index].shelf = to
}

fn Layout.take_turn(edit self, heavy: Int, cart: Cart, band: Band) {
  targets = nearest_first(cart, @spots[heavy].shelf, band, in_band: true)
  if @first_with_room(targets, heavy) is some(shelf) { return @move(heavy, shelf) }

  for shelf in targets {
    // The part moves first, so that those that give way can use the room that it leaves.
    var trial = self
    trial.move(heavy, shelf)
    trial.relieve(shelf, nearest_first(cart, shelf, band, in_band: false))
    if not trial.loads[shelf - 1].is_over() {
      self = trial
      return
    }
  }
}

// Moves light parts to the `outside` shelves until this one is within its limits, or none can go.
// One pass will do: those shelves only fill up, so a part that can't give way now never can.
fn Layout.relieve(edit self, shelf: Int, outside: [Int]) {
  light = @heaviest_first(spot => spot.shelf == shelf and spot.grams <= reach.heavy_above_grams)
  for at, heaviest in light {
    if not @loads[shelf - 1].is_over() { return }
    if @first_with_room(outside, heaviest) is none { continue }

    giver = @lightest_that_is_enough(shelf, light[at..]) else heaviest
    to = @first_with_room(outside, giver) else panic("a lighter part fits where a heavier one does")
    @move(giver, to)
  }
}

// Of some parts that come heaviest first, returns the lightest whose going would bring the shelf
// within its limits.
fn Layout.lightest_that_is_enough(self, shelf: Int, parts: [Int]) -> Int? {
  load = @loads[shelf - 1]
  enough = parts.partition_point(index => not load.without_part(@spots[index].grams).is_over())
  parts[..enough].min_by(index => @spots[index].grams)
}

// Returns the shelves within the band, or those outside it. Ties go to the lower number.
fn nearest_first(cart: Cart, from: Int, band: Band, in_band: Bool) -> List<Int> {
  heights = cart.shelves_mm
  List
    .filled_by(heights.size, at => at + 1)
    .filter(shelf => (reach.zone(band, heights[shelf - 1]) is :safe) == in_band)
    .sorted_by(shelf => (heights[shelf - 1] - heights[from - 1]).abs())
}
