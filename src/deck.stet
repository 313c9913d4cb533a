// Draws a shelf from above and in front, with its parts as boxes in pick order.
import shading { Rgb, Rgba, Vec2, black, smoothstep, transparent, white }
import ./canvas { Canvas, Rect }
import ./font
import ./lettering { write, write_wrapped }
import ./palette { faint_ink, flag_red, ink, ink_on }
import ./ramp
import ./sheets { Sheet, Tile }

const columns = 4
const cell_width = 224
const cell_height = 184
const padding = 16
const lip_height = 36  // The shelf's front edge.
const box_depth = 14
const flag_thickness = 5

pub const width = columns * cell_width + 2 * padding

// The shelf is drawn deeper when it needs more rows.
pub fn height(sheet: Sheet) -> Int {
  max(sheet.tiles.size.ceil_div(columns), 2) * cell_height + 2 * padding + lip_height
}

// The space for the sheet's tile at `index`, which is what a flag outlines.
pub fn cell(area: Rect, index: Int) -> Rect {
  Rect {
    x: area.x + padding + index % columns * cell_width,
    y: area.y + padding + index / columns * cell_height,
    width: cell_width,
    height: cell_height,
  }.grown(-3)
}

pub fn draw(edit canvas: Canvas, sheet: Sheet, area: Rect) {
  draw_shelf(edit canvas, sheet, area)
  for index, tile in sheet.tiles {
    space = cell(area, index)
    draw_box(edit canvas, tile, space)
    if tab_of(tile) is some((text, color)) { draw_tab(edit canvas, text, space, color) }

    // This comes last, so that a black tab can't break it.
    if tile.is_flagged { canvas.outline(space, flag_thickness, flag_red) }
  }
}

fn draw_shelf(edit canvas: Canvas, sheet: Sheet, area: Rect) {
  tint = palette.tint(sheet.zone)
  top = Rect { ..area, height: area.height - lip_height }
  canvas.fade(top, tint * 0.82, tint.mix(white, 0.2))

  // The rim shades the back and the left, as the light comes from there.
  canvas.shade(Rect { ..top, height: padding }, at => rim_shadow(at.y))
  canvas.shade(Rect { ..top, width: padding }, at => rim_shadow(at.x))

  lip = Rect { ..area, y: top.bottom(), height: lip_height }
  canvas.fade(lip, tint * 0.75, tint * 0.42)
  canvas.fill(Rect { ..lip, height: 2 }, tint.mix(white, 0.7))
  canvas.outline(area, 2, tint * 0.25)
  write(edit canvas, sheet.zone.label.upper_ascii(), lip.strip(11, 18), ink, :center)
  if sheet.tiles.is_empty() {
    write(edit canvas, "Empty shelf", top.strip(top.height / 2 - 12, 27), faint_ink, :center)
  }
}

fn rim_shadow(distance: F32) -> Rgba {
  black.with_alpha(0.35 * smoothstep(F32(padding), 0, distance))
}

// The front face has the ramp's color exactly, so that it can be matched against the legend.
fn draw_box(edit canvas: Canvas, tile: Tile, space: Rect) {
  color = ramp.color(tile.step)
  front = Rect { x: space.x + 10, y: space.y + 42, width: 184, height: 124 }
  draw_shadow(edit canvas, front)
  draw_top_and_side(edit canvas, front, color)
  canvas.fill(front, color)
  canvas.outline(front, 1, color * 0.25)

  label = front.grown(-8)
  text_color = ink_on(color)
  write(edit canvas, "#{tile.part.pick}", label.strip(0, 27), text_color)
  write_wrapped(edit canvas, tile.part.name, label.strip(29, 60), 2, text_color)
  weight = "{tile.part.grams.with_commas()} g"
  write(edit canvas, weight, label.strip(93, 18), text_color, :right)
}

fn draw_shadow(edit canvas: Canvas, front: Rect) {
  blur = 12
  area = Rect { ..front, x: front.x + blur, y: front.y + 2 }.grown(blur)
  center = area.size() / 2
  half_core = front.grown(-blur).size() / 2
  canvas.shade(area, at => {
    // Blending is slow, and the box is about to cover most of its own shadow.
    if at.x < F32(front.width) and F32(front.y) < F32(area.y) + at.y < F32(front.bottom()) {
      return transparent
    }

    outside = ((at - center).abs() - half_core).max(Vec2.zero()).length()
    black.with_alpha(0.55 * smoothstep(F32(2 * blur), 6, outside))
  })
}

// These two faces slant up and to the right of the front one.
fn draw_top_and_side(edit canvas: Canvas, front: Rect, color: Rgb) {
  for back in 1..=box_depth {
    distance = F32(back) / F32(box_depth)
    slice = Rect { ..front, x: front.x + back, y: front.y - back }
    top = (color * 1.3).min(white).mix(white, 0.08 - 0.06 * distance)
    canvas.fill(Rect { ..slice, height: 1 }, if back == box_depth { color * 0.25 } else { top })
    canvas.fill(Rect { ..slice, width: 1, height: 1 }, color * 0.25)
    canvas.fill(Rect { ..slice, x: slice.right() - 1, width: 1 }, color * (0.5 - 0.2 * distance))
  }
}

// A box needs only one tab, since a part that has moved is neither fixed nor flagged.
fn tab_of(tile: Tile) -> (Text, Rgb)? {
  claim if tile.part.fixed { result is some((text, _)) and text == "FIXED" }

  if tile.part.fixed { return ("FIXED", ink) }

  // The word is there for a gray print, and for people who can't tell red apart.
  if tile.is_flagged { return ("MOVE", flag_red) }
  ("FROM {try tile.moved_from}", ink)
}

fn draw_tab(edit canvas: Canvas, text: Str, space: Rect, color: Rgb) {
  tab = Rect { ..space, width: 2 * font.cell_width * (text.size + 2), height: 24 }
  canvas.fill(tab, color)
  write(edit canvas, text, tab.strip(5, 18), white, :center)
}
