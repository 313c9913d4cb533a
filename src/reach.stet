// The ergonomic rule: where a picker can reach, and which parts are unsafe there.
import ./plan { Band, Cart, Grams, Millimeters, Part }

pub const heavy_above_grams = 5000

pub table Zone | label: Str {
  low          | "below the waist"
  safe         | "waist to shoulder"
  high         | "above the shoulder"
}

pub fn zone(band: Band, height: Millimeters) -> Zone {
  claim (result is :low) == (height < band.waist_mm)
  claim (result is :high) == (height > band.shoulder_mm)

  if height < band.waist_mm { :low } else if height > band.shoulder_mm { :high } else { :safe }
}

// The rules in SPEC.md's words. They share nothing with the code that they check.
pub spec fn is_within_band(height: Int, band: Band) -> Bool {
  band.waist_mm <= height <= band.shoulder_mm
}

pub spec fn must_flag(grams: Int, height: Int, band: Band) -> Bool {
  grams > 5000 and not is_within_band(height, band)
}

pub spec fn must_be_flagged(part: Part, cart: Cart, band: Band) -> Bool {
  cart.shelves_mm.get(part.shelf - 1) is some(height) and must_flag(part.grams, height, band)
}

pub spec fn count_flagged(carts: [Cart], band: Band) -> Int {
  carts.sum(cart => cart.parts.count(part => must_be_flagged(part, cart, band)))
}

pub spec fn has_flagged_part(carts: [Cart], band: Band) -> Bool {
  any cart in carts {
    any part in cart.parts { must_be_flagged(part, cart, band) }
  }
}

pub fn is_unsafe(grams: Grams, zone: Zone) -> Bool {
  grams > heavy_above_grams and zone is not :safe
}

test "the waist and the shoulder themselves are within the band" {
  band = Band { waist_mm: 900, shoulder_mm: 1400 }
  expect [899, 900, 1400, 1401].map(height => zone(band, height)) == [:low, :safe, :safe, :high]
}

test "only a part over 5000 g outside the band is unsafe" {
  expect is_unsafe(5001, each(:low, :high))
  expect not is_unsafe(5000, each(Zone.all))
  expect not is_unsafe(Int.max_value(), :safe)
}
