// What each shelf's sheet shows. The picture and the printed list both come from this.
import ./plan { Band, Cart, Millimeters, Part }
import ./reach { Zone, must_flag }

// One part as it's drawn.
pub data Tile { part: Part, is_flagged: Bool }

// `shelf` counts from 1, and `tiles` are in pick order.
pub data Sheet { shelf: Int, height: Millimeters, zone: Zone, tiles: List<Tile> }

pub fn Sheet.parts(self) -> List<Part> { @tiles.map(tile => tile.part) }

pub fn Sheet.flagged_parts(self) -> List<Part> {
  claim every tile in @tiles {
    if tile.is_flagged { result.has(tile.part) }
  }

  claim every part in result {
    any tile in @tiles { tile.is_flagged and tile.part == part }
  }

  @tiles.filter(tile => tile.is_flagged).map(tile => tile.part)
}

// Returns a sheet for every shelf, even an empty one.
pub fn for_cart(cart: Cart, band: Band) -> List<Sheet> {
  proved require cart.has_a_shelf_for_every_part()
  claim result.size == cart.shelves_mm.size
  claim every at, sheet in result {
    sheet.shelf == at + 1 and sheet.height == cart.shelves_mm[at]
  }

  // A sheet has its own shelf's parts, each as often as the plan does, and no others.
  claim every sheet in result {
    is_permutation(sheet.parts(), cart.parts.filter(part => part.shelf == sheet.shelf))
  }

  // No part is left off.
  claim every part in cart.parts { result[part.shelf - 1].parts().has(part) }

  claim every sheet in result {
    every tile in sheet.tiles {
      tile.is_flagged == must_flag(tile.part.grams, sheet.height, band)
    }
  }

  List.filled_by(cart.shelves_mm.size, at => for_shelf(cart, band, at + 1))
}

fn for_shelf(cart: Cart, band: Band, shelf: Int) -> Sheet {
  require 1 <= shelf <= cart.shelves_mm.size
  claim is_permutation(result.parts(), cart.parts.filter(part => part.shelf == shelf))

  height = cart.shelves_mm[shelf - 1]
  zone = reach.zone(band, height)
  parts = cart.parts.filter(part => part.shelf == shelf).sorted_by(part => part.pick)
  tiles = parts.map(part => Tile { part, is_flagged: reach.is_unsafe(part.grams, zone) })
  prove tiles.map(tile => tile.part) == parts
  Sheet { shelf, height, zone, tiles }
}
