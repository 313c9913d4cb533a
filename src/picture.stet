// Lays out and draws a whole sheet.
import shading { Rgb, white }
import ./advice
import ./canvas { Canvas, Rect }
import ./deck
import ./lettering { write }
import ./palette { faint_ink, flag_red, ink, paper }
import ./plan { Band, Cart }
import ./ramp
import ./report
import ./sheets { Sheet }
import ./side_view

const margin = 24
const heading_height = 80
const legend_height = 44
const line_height = 24
const width = side_view.width + deck.width + 3 * margin

fn deck_area(sheet: Sheet) -> Rect {
  Rect {
    x: width - margin - deck.width,
    y: margin + heading_height,
    width: deck.width,
    height: deck.height(sheet),
  }
}

pub fn draw(cart: Cart, band: Band, sheet: Sheet) -> Canvas {
  shelf = deck_area(sheet)
  side = Rect { x: margin, y: shelf.y, width: side_view.width, height: side_view.height }
  legend = Rect { ..shelf, y: max(shelf.bottom(), side.bottom()) + 16, height: legend_height }
  excess = report.describe_excess(sheet.load)
  lines = excess + flag_lines(cart, band, sheet)
  list = Rect { ..shelf, y: legend.bottom() + 12, height: lines.size * line_height }

  var canvas = Canvas(width, list.bottom() + margin / 2, paper)
  draw_heading(edit canvas, cart, sheet)
  side_view.draw(edit canvas, cart, band, sheet, side)
  deck.draw(edit canvas, sheet, shelf)
  draw_legend(edit canvas, cart, legend)
  for at, line in lines {
    color = if at < excess.size { ink } else { flag_red }
    write(edit canvas, line, list.strip(at * line_height, 18), color)
  }

  canvas
}

fn draw_heading(edit canvas: Canvas, cart: Cart, sheet: Sheet) {
  badge = Rect { x: width - margin - 240, y: margin, width: 240, height: 60 }
  titles = Rect { ..badge, x: margin, width: badge.x - 2 * margin }
  write(edit canvas, "Cart: {cart.name}", titles.strip(0, 36), ink)
  place = "Shelf {sheet.shelf} of {cart.shelves_mm.size}: {report.describe_place(sheet)}"
  write(edit canvas, place, titles.strip(46, 18), faint_ink)
  draw_badge(edit canvas, sheet, badge)
}

fn draw_badge(edit canvas: Canvas, sheet: Sheet, badge: Rect) {
  flagged = sheet.flagged_tiles()
  to_move = flagged.count(tile => not tile.part.fixed)
  var warnings = List<(Text, Rgb)>()
  if to_move > 0 {
    warnings.push(("{to_move} TO MOVE", flag_red))
  } else if not flagged.is_empty() {
    warnings.push(("{flagged.size} FLAGGED", flag_red))
  }

  if sheet.load.is_over() { warnings.push(("OVER A LIMIT", ink)) }
  if warnings.is_empty() {
    canvas.outline(badge, 2, faint_ink)
    write(edit canvas, "Nothing to move", badge.strip(23, 18), faint_ink, :center)
    return
  }

  height = badge.height / warnings.size
  for at, (text, color) in warnings {
    share = badge.strip(at * height, height)
    canvas.fill(share, color)
    write(edit canvas, text, share.strip(height / 2 - 10, 27), white, :center)
  }
}

fn draw_legend(edit canvas: Canvas, cart: Cart, area: Rect) {
  bar = area.strip(0, 18)
  for column in 0..bar.width {
    color = ramp.color(column * ramp.last_step / (bar.width - 1))
    canvas.fill(Rect { ..bar, x: bar.x + column, width: 1 }, color)
  }

  canvas.outline(bar.grown(1), 1, faint_ink)
  title = Rect { x: margin, y: bar.y + 2, width: side_view.width, height: 18 }
  write(edit canvas, "Pick order", title, ink, :right)

  picks = cart.parts.map(part => part.pick)
  first = picks.min() else return
  labels = area.strip(26, 18)
  write(edit canvas, "first: #{first}", labels, faint_ink)
  if picks.max() is some(last) and last != first {
    write(edit canvas, "last: #{last}", labels, faint_ink, :right)
  }
}

// The sheet lists its own flagged parts, so that it can be used without the printed list. Those
// with the same advice go together under it.
fn flag_lines(cart: Cart, band: Band, sheet: Sheet) -> List<Text> {
  groups =
    sheet.flagged_tiles().group_by(tile => advice.sentence(tile.part, tile.sent_to, cart, band))
  var lines = List<Text>()
  for sentence, tiles in groups {
    lines.push("Too heavy for this height. {sentence}")
    for tile in tiles { lines.push("- {report.describe_part(tile.part)}") }
  }

  lines
}
