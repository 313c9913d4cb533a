// Lays out text on a canvas.
import shading { Rgb }
import ./canvas { Canvas, Rect }
import ./font { cell_height, cell_width, glyphs, has_dot }
import ./numbers { splits_number }

// Returns at most `columns` glyphs. It's the middle that gives way to three dots, since part names
// often differ only at the end. A number is kept whole or left out whole.
fn shortened(line: [u8], columns: Int) -> List<u8> {
  require columns >= 3
  claim result.size <= columns

  if line.size <= columns { return copy line }
  kept = columns - 3
  var start = kept - kept / 2, end = line.size - kept / 2
  while splits_number(line, start) { start -= 1 }
  while splits_number(line, end) { end += 1 }
  concat([line[..start], "...", line[end..]])
}

// Never breaks within a number. With `keeps_words` it breaks at spaces where it can, and otherwise
// it fills each line. The last line has all that's left, which may be too much.
fn wrapped(text: [u8], columns: Int, max_lines: Int, keeps_words: Bool = true) -> List<List<u8>> {
  var lines = List<List<u8>>(), rest = text.trim()
  while rest.size > columns and lines.size < max_lines - 1 {
    breaks = List.filled_by(columns, at => at + 1).filter(at => not splits_number(rest, at))
    end = breaks.last_where(at => keeps_words and rest[at] == ' ') else breaks.last() else break
    lines.push(copy rest[..end])
    rest = rest[end..].trim_start()
  }

  lines.push(copy rest)
  lines
}

fn draw_line(edit canvas: Canvas, line: [u8], x: Int, y: Int, scale: Int, color: Rgb) {
  for at, glyph in line {
    for row in 0..cell_height {
      for column in 0..cell_width - 1 {
        if not has_dot(glyph, column, row) { continue }
        left = x + (at * cell_width + column) * scale
        canvas.fill(Rect { x: left, y: y + row * scale, width: scale, height: scale }, color)
      }
    }
  }
}

pub type Align = left | center | right

// Writes one line at the top of the area, as large as fits in it.
pub fn write(edit canvas: Canvas, text: Str, area: Rect, color: Rgb, align: Align = :left) {
  require area.height >= cell_height

  line = shortened(glyphs(text), area.width / cell_width)
  scale = min(area.height / cell_height, area.width / (cell_width * max(line.size, 1)))
  spare = area.width - line.size * cell_width * scale
  indent = match align {
    :left => 0
    :center => spare / 2
    :right => spare
  }

  draw_line(edit canvas, line, area.x + indent, area.y, scale, color)
}

// Writes as many lines as fit in the area. To keep the text whole, it first uses smaller type, and
// then breaks words.
pub fn write_wrapped(edit canvas: Canvas, text: Str, area: Rect, scale: Int, color: Rgb) {
  line_height = (cell_height + 1) * scale
  (columns, max_lines) = (area.width / (cell_width * scale), area.height / line_height)
  var lines = wrapped(glyphs(text), columns, max_lines)
  if lines.any(line => line.size > columns) {
    if scale > 1 {
      return write_wrapped(edit canvas, text, area, scale - 1, color)
    }

    lines = wrapped(glyphs(text), columns, max_lines, keeps_words: false)
  }

  for at, line in lines {
    y = area.y + at * line_height
    draw_line(edit canvas, shortened(line, columns), area.x, y, scale, color)
  }
}
