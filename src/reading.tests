// Reads a saved sheet as a person would: its colors, and the words on it. It shares the font's
// file with font.stet, and none of its code.
import ./canvas { Canvas, Rect }

pub data Image { width: Int, height: Int, bytes: List<u8> }

pub fn Image.of(canvas: Canvas) -> Image {
  file = canvas.to_ppm()
  bytes = copy file.last_items(3 * canvas.width * canvas.height)
  Image { width: canvas.width, height: canvas.height, bytes }
}

pub fn Image.at(self, x: Int, y: Int) -> List<u8> { copy @bytes[3 * (y * @width + x)..][..3] }

pub fn is_red(pixel: [u8]) -> Bool { pixel[0] > 180 and pixel[1] < 70 and pixel[2] < 70 }

pub fn Image.has_red(self) -> Bool { @bytes.chunks(3).any(pixel => is_red(pixel)) }

pub fn Image.brightness(self, x: Int, y: Int) -> Int {
  at = 3 * (y * @width + x)
  (3 * Int(@bytes[at]) + 6 * Int(@bytes[at + 1]) + Int(@bytes[at + 2])) / 10
}

// Returns the lines of text in the area, whatever their size and alignment. Only what stands out
// from the area's top left corner is seen, and marks that aren't text are "(unreadable)".
pub fn Image.lines_in(self, area: Rect) -> List<Text> {
  background = @brightness(area.x, area.y)
  ink = Ink {
    rows: List.filled_by(area.height, y => List.filled_by(area.width, x => {
      (@brightness(area.x + x, area.y + y) - background).abs() > 80
    })),
  }

  var lines = List<Text>(), y = 0
  while y < area.height {
    if not ink.rows[y].has(true) {
      y += 1
      continue
    }

    line = ink.line_through(y) else return lines + ["(unreadable)"]
    lines.push(line.text)
    y = line.bottom
  }

  lines
}

const glyph_width = 6
const glyph_height = 9
const font_file: Str = embed "font.txt"

// From a glyph's dots, row by row, to the label that's above it in the font's file.
const font: Map<Text, Text> = read_font()

fn read_font() -> Map<Text, Text> {
  var labels = Map<Text, Text>()
  for block in font_file.lines().chunks(glyph_height + 1) {
    for at, label in block[0].words().list() {
      dots = block[1..].map(row => "{row[at * glyph_width..][..glyph_width - 1]}.").join("")
      labels[dots] = match label {
        "blank" => " "
        "other" => "□"
        else => "{label}"
      }
    }
  }

  labels
}

data Ink { rows: List<List<Bool>> }
data Line { text: Text, bottom: Int }

fn Ink.has(self, x: Int, y: Int) -> Bool { @rows.get(y) is some(row) and row.get(x) == true }

// Tries each size and position of a line whose highest ink is in row `y`.
fn Ink.line_through(self, y: Int) -> Line? {
  for scale in reverse 1..5 {
    for blank_rows in 0..glyph_height {
      top = y - blank_rows * scale
      bottom = top + glyph_height * scale
      rows = @rows[y..min(bottom, @rows.size)]
      left = try rows.filter_map(row => row.find(true)).min()
      right = try rows.filter_map(row => row.find_last_where(is_ink => is_ink)).max()
      for blank_columns in 0..glyph_width {
        if @text_at(left - blank_columns * scale, right, top, scale) is some(text) {
          return Line { text, bottom }
        }
      }
    }
  }

  none
}

fn Ink.text_at(self, left: Int, right: Int, top: Int, scale: Int) -> Text? {
  var text = "", x = left
  while x <= right {
    text.add(try font.get(try @dots_at(x, top, scale)))
    x += glyph_width * scale
  }

  text
}

// Returns none unless each dot is a whole square, so that every pixel is accounted for.
fn Ink.dots_at(self, left: Int, top: Int, scale: Int) -> Text? {
  var dots = ""
  for row in 0..glyph_height {
    for column in 0..glyph_width {
      (x, y) = (left + column * scale, top + row * scale)
      is_ink = @has(x, y)
      for pixel in 1..scale * scale {
        if @has(x + pixel % scale, y + pixel / scale) != is_ink { return none }
      }

      dots.push(if is_ink { '#' } else { '.' })
    }
  }

  dots
}
