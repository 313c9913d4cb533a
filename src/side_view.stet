// Draws the cart from the side against the reach zones, to show where a sheet's shelf is.
import shading { smoothstep, white }
import ./canvas { Canvas, Rect }
import ./lettering { write }
import ./palette { faint_ink, ink, tint }
import ./plan { Band, Cart, Millimeters }
import ./sheets { Sheet }

pub const width = 200
pub const height = 436

const headroom = 48
const floor_depth = 46  // Room for the wheels and the waist's label, even at 0 mm.
const post_width = 4

// How near a shelf's number may be to another, and to the tag, from middle to middle.
const number_spacing = 16
const tag_spacing = 20

// Turns heights into rows of pixels.
data Scale { area: Rect, tallest: Millimeters }

fn Scale.row(self, millimeters: Millimeters) -> Int {
  rise = millimeters.mul_div(@area.height - headroom - floor_depth, @tallest, :half_even)
    else panic("no height is above the tallest")
  @area.bottom() - floor_depth - rise
}

pub fn draw(edit canvas: Canvas, cart: Cart, band: Band, sheet: Sheet, area: Rect) {
  top_shelf = cart.shelves_mm.max() else panic("a cart that has a sheet has a shelf")
  scale = Scale { area, tallest: max(top_shelf, band.shoulder_mm) }
  draw_zones(edit canvas, band, scale)

  top = scale.row(top_shelf) - 14
  frame = Rect { x: area.x + 112, y: top, width: 60, height: area.bottom() - 20 - top }
  draw_frame(edit canvas, frame)
  rows = cart.shelves_mm.map(shelf_height => scale.row(shelf_height))
  draw_shelves(edit canvas, frame, rows, sheet.shelf)
  canvas.outline(area, 2, faint_ink)
}

fn draw_zones(edit canvas: Canvas, band: Band, scale: Scale) {
  area = scale.area
  shoulder = scale.row(band.shoulder_mm)
  waist = scale.row(band.waist_mm)
  canvas.fill(Rect { ..area, height: shoulder - area.y }, tint(:high))
  canvas.fill(Rect { ..area, y: shoulder, height: waist - shoulder }, tint(:safe))
  canvas.fill(Rect { ..area, y: waist, height: area.bottom() - waist }, tint(:low))

  // The labels are outside the band, so that they can't overlap however narrow it is.
  label = Rect { x: area.x + 8, y: shoulder - 42, width: 100, height: 18 }
  write(edit canvas, "shoulder", label, ink)
  write(edit canvas, "{band.shoulder_mm} mm", label.strip(22, 18), ink)

  waist_label = Rect { ..label, y: waist + 6 }
  write(edit canvas, "waist", waist_label, ink)
  write(edit canvas, "{band.waist_mm} mm", waist_label.strip(20, 18), ink)
}

fn draw_frame(edit canvas: Canvas, frame: Rect) {
  canvas.outline(frame, post_width, faint_ink)
  for x in [frame.x, frame.right() - 18] {
    wheel = Rect { x, y: frame.bottom(), width: 18, height: 18 }
    center = wheel.size() / 2
    canvas.shade(wheel, at => {
      distance = (at - center).length()
      ink.mix(white, smoothstep(3.5, 2.5, distance)).with_alpha(smoothstep(9, 8, distance))
    })
  }
}

// A number is left out if it would run into the current shelf's tag, or into an earlier number.
fn draw_shelves(edit canvas: Canvas, frame: Rect, rows: [Int], current: Int) {
  current_row = rows[current - 1]
  var numbered_rows = List<Int>()
  for at, row in rows {
    canvas.fill(Rect { ..frame, y: row - 2, height: 4 }, faint_ink)
    if (row - current_row).abs() >= tag_spacing
        and numbered_rows.all(other => (row - other).abs() >= number_spacing) {
      write(edit canvas, "{at + 1}", number_area(frame, row), faint_ink, :center)
      numbered_rows.push(row)
    }
  }

  draw_current_shelf(edit canvas, frame, current_row, current)
}

fn draw_current_shelf(edit canvas: Canvas, frame: Rect, row: Int, shelf: Int) {
  canvas.fill(Rect { ..frame, y: row - 4, height: 8 }, ink)
  canvas.fill(Rect { x: frame.right(), y: row - 11, width: 28, height: 22 }, ink)
  write(edit canvas, "{shelf}", number_area(frame, row), white, :center)
}

fn number_area(frame: Rect, row: Int) -> Rect {
  Rect { x: frame.right() + 2, y: row - 7, width: 24, height: 18 }
}
