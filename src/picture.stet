// Lays out and draws a whole sheet.
import shading { white }
import ./canvas { Canvas, Rect }
import ./deck
import ./lettering { write }
import ./palette { faint_ink, flag_red, ink, paper }
import ./plan { Band, Cart }
import ./report
import ./sheets { Sheet }
import ./side_view

const margin = 24
const heading_height = 80
const width = side_view.width + deck.width + 3 * margin

fn deck_area(sheet: Sheet) -> Rect {
  Rect {
    x: width - margin - deck.width,
    y: margin + heading_height,
    width: deck.width,
    height: deck.height(sheet),
  }
}

pub fn draw(cart: Cart, band: Band, sheet: Sheet) -> Canvas {
  shelf = deck_area(sheet)
  var canvas = Canvas(width, shelf.bottom() + margin, paper)
  draw_heading(edit canvas, cart, sheet)
  side = Rect { x: margin, y: shelf.y, width: side_view.width, height: side_view.height }
  side_view.draw(edit canvas, cart, band, sheet, side)
  deck.draw(edit canvas, sheet, shelf)
  canvas
}

fn draw_heading(edit canvas: Canvas, cart: Cart, sheet: Sheet) {
  badge = Rect { x: width - margin - 240, y: margin, width: 240, height: 60 }
  titles = Rect { ..badge, x: margin, width: badge.x - 2 * margin }
  write(edit canvas, "Cart: {cart.name}", titles.strip(0, 36), ink)
  place = "Shelf {sheet.shelf} of {cart.shelves_mm.size}: {report.describe_place(sheet)}"
  write(edit canvas, place, titles.strip(46, 18), faint_ink)

  flagged = sheet.flagged_parts().size
  if flagged == 0 {
    canvas.outline(badge, 2, faint_ink)
    write(edit canvas, "Nothing to move", badge.strip(23, 18), faint_ink, :center)
  } else {
    canvas.fill(badge, flag_red)
    write(edit canvas, "{flagged} TO MOVE", badge.strip(20, 27), white, :center)
  }
}
