import shading { black, white }
import ./reading { Image }

pub fn wrap(text: Str, columns: Int, max_lines: Int) -> List<Text> {
  wrapped(glyphs(text), columns, max_lines).map(line => shortened(line, columns).utf8_lossy())
}

test "a name is broken at spaces, and loses its middle if it's still too long" {
  expect wrap("Brake disc left", 10, 3) == ["Brake disc", "left"]
  expect wrap("ABCDEFGHIJKLM", 10, 3) == ["ABCDEFGHIJ", "KLM"]
  expect wrap("Front suspension strut LH", 10, 2) == ["Front", "susp... LH"]
  expect wrap("", 10, 3) == [""]
}

type Letter = a | b | space

test "wrapping loses no letter of a name, unless dots show where" (letters: List<Letter>) {
  name = letters.map(letter => if letter is :space { " " } else { "{letter.name}" }).join("")
  lines = wrap(name, 5, 3)
  expect lines.size <= 3 and lines.all(line => line.size <= 5)

  (start, end) = (lines.join("").replace(" ", "")).cut_text("...")
  whole = name.replace(" ", "")
  if end is some(rest) {
    expect whole.starts_with(start) and whole.ends_with(rest)
  } else {
    expect start == whole
  }
}

// The canvas is just as large as the area, and panics at anything outside it.
test "any text stays inside its area" (text: Text, extra_width: u8, align: Align) {
  area = Rect { x: 0, y: 0, width: 36 + Int(extra_width), height: 40 }
  var canvas = Canvas(area.width, area.height, white)
  write(edit canvas, text, area, black, align)
  write_wrapped(edit canvas, text, area, 2, black)
}

test "every character reads back as it was written, at each size and alignment" {
  text = List.filled_by(94, at => "{Char(u8(at + '!'))}").join("") + " end"
  area = Rect { x: 1, y: 1, width: 2400, height: each(1..=4) * cell_height }
  var canvas = Canvas(area.right() + 1, area.bottom() + 1, white)
  write(edit canvas, text, area, black, each(Align.all))
  expect Image.of(canvas).lines_in(area.grown(1)) == [text]
}

test "text that's faint or drawn over doesn't read back" {
  area = Rect { x: 1, y: 1, width: 60, height: 18 }
  var canvas = Canvas(62, 20, white)
  write(edit canvas, "Hub", area, white * 0.7)
  expect Image.of(canvas).lines_in(area.grown(1)).is_empty()

  write(edit canvas, "Hub", area, black)
  canvas.fill(Rect { x: 16, y: 2, width: 1, height: 1 }, black)
  expect Image.of(canvas).lines_in(area.grown(1)) == ["(unreadable)"]
}
