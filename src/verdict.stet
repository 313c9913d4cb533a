// How much is wrong with a plan. The list's last lines and the exit code both come from this.
import ./capacity { count_over_a_limit, has_shelf_over_a_limit, shelves_over_a_limit }
import ./plan { Band, Cart, Plan }
import ./reach { count_flagged, has_flagged_part, must_be_flagged }

// The rule in README.md's words. It shares nothing with the code that it checks.
pub spec fn due_exit_code(loading: Plan) -> Int {
  has_fault = has_flagged_part(loading.carts, loading.band) or has_shelf_over_a_limit(loading.carts)
  if has_fault { 1 } else { 0 }
}

pub data Verdict { flagged_parts: Int, shelves_over: Int }

pub spec fn Verdict.is_of(self, loading: Plan) -> Bool {
  @flagged_parts == count_flagged(loading.carts, loading.band)
    and @shelves_over == count_over_a_limit(loading.carts)
}

pub fn Verdict.of(loading: Plan) -> Verdict {
  claim result.is_of(loading)
  claim result.exit_code() == due_exit_code(loading)

  Verdict {
    flagged_parts: loading.carts.sum(cart => count_unsafe_parts(cart, loading.band)),
    shelves_over: loading.carts.sum(cart => count_shelves_over(cart)),
  }
}

pub fn Verdict.exit_code(self) -> u8 {
  if @flagged_parts > 0 or @shelves_over > 0 { 1 } else { 0 }
}

fn count_unsafe_parts(cart: Cart, band: Band) -> Int {
  claim result == cart.parts.count(part => must_be_flagged(part, cart, band))

  cart.parts.count(part => {
    reach.is_unsafe(part.grams, reach.zone(band, cart.shelves_mm[part.shelf - 1]))
  })
}

fn count_shelves_over(cart: Cart) -> Int {
  claim result == shelves_over_a_limit(cart)

  capacity.loads_of(cart).count(load => load.is_over())
}
