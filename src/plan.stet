// A loading plan, as the planner writes it in JSON.
import json { Json }

// A height above the floor.
pub type Millimeters = Int where it >= 0, "can't be negative"
pub type Grams = Int where it >= 0, "can't be negative"
pub type Count = Int where it >= 0, "can't be negative"

// The heights between which a picker can safely lift something heavy.
pub data Band { waist_mm: Millimeters, shoulder_mm: Millimeters }
  where waist_mm < shoulder_mm, "the waist must be lower than the shoulder"

// `shelf` counts from 1 along the cart's `shelves_mm`. Parts are picked in rising order of `pick`.
// A `fixed` part rides in a holder that's bolted to its shelf.
pub data Part { name: Text, grams: Grams, shelf: Int, pick: Int, fixed: Bool = false }

// `max_grams` and `max_parts` have a limit for each shelf, or are missing if there's none.
pub data Cart {
  name: Text,
  shelves_mm: List<Millimeters>,
  max_grams: List<Grams>? = none,
  max_parts: List<Count>? = none,
  parts: List<Part>,
}

pub data Plan { band: Band, carts: List<Cart> }

pub Plan is Json
pub Cart is Json { null_is_none = false }

// Why a plan was refused, and where.
pub data Invalid { message: Text }

pub fn Cart.has_limits(self) -> Bool { @max_grams is not none or @max_parts is not none }

pub spec fn Cart.has_a_shelf_for_every_part(self) -> Bool {
  every part in @parts { 1 <= part.shelf <= @shelves_mm.size }
}

spec fn Cart.has_limits_that_match_its_shelves(self) -> Bool {
  (if @max_grams is some(limits) { limits.size == @shelves_mm.size })
    and (if @max_parts is some(limits) { limits.size == @shelves_mm.size })
}

// There's something to check in every cart, a place for every part, and a shelf for every limit.
pub spec fn Plan.is_sound(self) -> Bool {
  @carts.size > 0 and every cart in @carts {
    cart.shelves_mm.size > 0
      and cart.has_a_shelf_for_every_part()
      and cart.has_limits_that_match_its_shelves()
  }
}

// Nothing has changed but which of the cart's shelves its parts are on.
pub spec fn differs_only_in_shelves(given: Cart, cart: Cart) -> Bool {
  cart == Cart { ..given, parts: cart.parts }
    and cart.has_a_shelf_for_every_part()
    and cart.parts.size == given.parts.size
    and every index, part in cart.parts { part == Part { ..given.parts[index], shelf: part.shelf } }
}

pub spec fn has_same_parts(given: Plan, loading: Plan) -> Bool {
  loading.carts.size == given.carts.size
    and every at, cart in loading.carts { differs_only_in_shelves(given.carts[at], cart) }
}

// A part with its index in the cart, which is all that tells it from an identical one.
pub data Entry { index: Int, part: Part }

pub fn Cart.entries(self) -> List<Entry> {
  claim result.size == @parts.size
  claim every at, entry in result { entry.index == at and entry.part == @parts[at] }

  List.filled_by(@parts.size, index => Entry { index, part: @parts[index] })
}

// A shelf's parts. Ties keep the plan's order.
pub spec fn Cart.entries_in_pick_order(self, shelf: Int) -> [Entry] {
  claim is_permutation(result.map(entry => entry.part), @parts.filter(part => part.shelf == shelf))

  entries = @entries().filter(entry => entry.part.shelf == shelf)
  sorted = entries.sorted_by(entry => entry.part.pick)
  proof filters_agree(@entries(), @parts, shelf)
  proof permutation_map(sorted, entries, entry => entry.part)
  sorted
}

proof fn filters_agree(entries: [Entry], parts: [Part], shelf: Int) {
  require entries.size == parts.size, every at, entry in entries { entry.part == parts[at] }
  claim entries.filter(entry => entry.part.shelf == shelf).map(entry => entry.part)
    == parts.filter(part => part.shelf == shelf)

  if not parts.is_empty() {
    filters_agree(entries[..parts.size - 1], parts[..parts.size - 1], shelf)
  }
}

// Unknown fields are refused, since a misspelled or made-up one would otherwise be ignored.
pub fn parse(source: [u8]) -> Plan {
  claim if succeeds { result.is_sound() }

  // The plan is just what the JSON says, and only one that isn't sound is refused besides.
  claim if succeeds {
    json.decode_strict<Plan>(source) returns written and result == written
  }

  claim if json.decode_strict<Plan>(source) returns written { succeeds == written.is_sound() }

  plan = json.decode_strict<Plan>(source) catch e { fail Invalid { message: describe(e, source) } }
  check_not_empty(plan.carts)
  for cart in plan.carts {
    check_shelves(cart)
    if cart.max_grams is some(limits) { check_limit_count(cart, "max_grams", limits.size) }
    if cart.max_parts is some(limits) { check_limit_count(cart, "max_parts", limits.size) }
  }

  plan
}

// The message gives the cart's place too, since names may repeat.
fn check_not_empty(carts: [Cart]) {
  if carts.is_empty() { fail Invalid { message: "the plan has no carts" } }
  at = carts.find_where(cart => cart.shelves_mm.is_empty()) else return
  fail Invalid {
    message: "cart {carts[at].name} has no shelves (it's cart {at + 1} of {carts.size})",
  }
}

fn check_shelves(cart: Cart) {
  claim succeeds == cart.has_a_shelf_for_every_part()

  shelves = cart.shelves_mm.size
  stray = cart.parts.first_where(part => not 1 <= part.shelf <= shelves) else return
  fail Invalid {
    message: "{stray.name} is on shelf {stray.shelf}, "
      + "but cart {cart.name} has {shelves.with_noun("shelf", "shelves")}",
  }
}

fn check_limit_count(cart: Cart, field: Str, count: Int) {
  shelves = cart.shelves_mm.size
  if count == shelves { return }
  fail Invalid {
    message: "{field} has {count.with_noun("limit", "limits")}, "
      + "but cart {cart.name} has {shelves.with_noun("shelf", "shelves")}",
  }
}

fn describe(problem: json.Error, source: [u8]) -> Text {
  // A few of the library's reasons give the line themselves.
  if "{problem.reason}".starts_with("line ") { return "{problem}" }

  offset = problem.offset else return "{problem}"
  line = source.first_items(offset).count(byte => byte == '\n') + 1
  "line {line}: {problem}"
}
