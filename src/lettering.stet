// Text on a canvas, in a small bitmap font.
import shading { Rgb }
import unicode
import ./canvas { Canvas, Rect }

// The font has blocks of 16 glyphs, each block under a line of labels. After ASCII comes a box that
// stands for any character that the font lacks, and then the signs.
const font_file: Str = embed "font.txt"
const font_lines: List<Text> = font_file.lines().map(line => "{line}")
const glyphs_per_block = 16
const other_glyph = 0x7f
const signs: List<Char> = "°±µ⌀²³¼½¾".char_list()

// The size of a character at scale 1, with the gap after it and the room for descenders.
pub const cell_width = 6
pub const cell_height = 9

fn is_accent(char: Char) -> Bool { char is '\u{300}'..='\u{36f}' }

fn is_raised_or_lowered_letter(char: Char) -> Bool {
  char == 'ª' or unicode.category(char) is :modifier_letter
}

// Returns the character in ASCII, if it means the same there. Kühler can be read as Kuhler, but
// 10⁶ isn't 106, 2ⁿ isn't 2n, and ≠ isn't =.
fn plain_form(char: Char) -> List<u8>? {
  if char is ' '..='~' { return [u8(Int(char))] }
  if is_raised_or_lowered_letter(char) { return none }

  var plain = List<u8>()
  for piece in unicode.nfkd("{char}").chars {
    if piece is ' '..='~' {
      plain.push(u8(Int(piece)))
    } else if not is_accent(piece) {
      return none
    }
  }

  if unicode.is_letter(char) and plain.all(byte => byte.is_letter()) { return plain }
  is_full_width = char is '！'..='～'
  if is_full_width or unicode.is_digit(char) or char.is_space() { plain } else { none }
}

// The font's characters that are drawn in place of this one, whatever Unicode says of it.
fn stand_in(char: Char) -> Str? {
  match char {
    'Ø' | 'ø' => "⌀"
    '\u{3bc}' => "µ"  // Greek mu is drawn as the micro sign.
    '\u{ba}' => "°"   // The ordinal sign is often typed for degrees.
    '×' => "x"
    'ß' => "ss"
    'œ' => "oe"
    'Œ' => "OE"
    'æ' | 'ǣ' | 'ǽ' => "ae"
    'Æ' | 'Ǣ' | 'Ǽ' => "AE"
    'Ł' => "L"
    'ł' => "l"
    '\u{2010}'..='\u{2014}' | '\u{2212}' => "-"
    '\u{2018}' | '\u{2019}' | '\u{2032}' => "'"
    '\u{201c}' | '\u{201d}' | '\u{2033}' => "\""
    else => none
  }
}

fn glyphs_of(char: Char) -> List<u8> {
  if stand_in(char) is some(text) { return text.char_list().flat_map(each => glyphs_of(each)) }
  if signs.find(char) is some(at) { return [u8(other_glyph + 1 + at)] }
  plain_form(char) else [other_glyph]
}

fn glyphs(text: Str) -> List<u8> {
  var result = List<u8>(), previous = Char(' ')
  for char in text.chars {
    if not is_accent(char) {
      result.extend(glyphs_of(char))
    } else if result.last() is some(base) and (not base.is_letter() or previous == '×') {
      result[result.size - 1] = other_glyph  // Only a letter can do without its mark.
    }

    previous = char
  }

  result
}

fn has_dot(glyph: u8, column: Int, row: Int) -> Bool {
  index = Int(glyph) - ' '
  line = font_lines[index / glyphs_per_block * (cell_height + 1) + 1 + row]
  line[index % glyphs_per_block * cell_width + column] == '#'
}

const numerals: List<u8> = glyphs("0123456789²³¼½¾")
const fractions: List<u8> = glyphs("¼½¾")
const digits = ascii_set("0123456789")

// These belong to a number that comes right after them, as in -5, 2.5 and 3/8.
const marks: List<u8> = glyphs("+-±.,'/^")

fn starts_with_number(line: [u8]) -> Bool {
  line.first_items(3).first_where(glyph => not marks.has(glyph)) is some(glyph)
    and numerals.has(glyph)
}

// A box counts, since it may stand for a fraction that the font lacks.
fn starts_with_fraction(line: [u8]) -> Bool {
  end = line.skip(0, digits)
  next = line.get(end) else return false
  next == other_glyph or if end == 0 { fractions.has(next) } else { next == '/' }
}

// Whether the glyph at `at` is a space or a hyphen within one number, as in 10 000 or 1-1/2.
fn is_link(line: [u8], at: Int) -> Bool {
  if at == 0 or not line[at - 1].is_digit() { return false }
  rest = line[at + 1..]
  match line[at] {
    ' ' => starts_with_fraction(rest) or rest.skip(0, digits) == 3
    '-' => starts_with_fraction(rest)
    else => false
  }
}

// These tie a number to its exponent, or to the next term of a ratio, as in 2.2E6 and 1:10.
const ties: List<Text> = ["e", "E", ".e", ".E", ":", " : "]

// These tie it to a power of ten, as in 2.2x10³, but not to any other number, as in M12x140.
const times_signs: List<Text> = ["x", " x ", "*", " * "]
const power_starts: List<u8> = glyphs("^²³") + [other_glyph]

fn starts_with_power_of_ten(line: [u8]) -> Bool {
  line.starts_with("10") and line.get(2) is some(next) and power_starts.has(next)
}

// The size of the tie that the line starts with, if more of the number comes after it.
fn tie_size(line: [u8]) -> Int? {
  if times_signs.first_where(sign => line.starts_with(sign)) is some(sign) {
    return if starts_with_power_of_ten(line[sign.size..]) { sign.size } else { none }
  }

  tie = try ties.first_where(tie => line.starts_with(tie))
  rest = line[tie.size..]
  if starts_with_number(rest) or rest.first() == other_glyph { tie.size } else { none }
}

// Whether a cut just before `at` is within a tie, or at either end of it. No tie has over 3 glyphs.
fn splits_tie(line: [u8], at: Int) -> Bool {
  for start in max(at - 3, 1)..=at {
    follows_number = numerals.has(line[start - 1]) or line[start - 1] == other_glyph
    if follows_number and tie_size(line[start..]) is some(size) and at <= start + size {
      return true
    }
  }

  false
}

// Whether cutting the line just before `at` would leave a piece that reads as a different number.
fn splits_number(line: [u8], at: Int) -> Bool {
  if not 0 < at < line.size { return false }
  if is_link(line, at - 1) or is_link(line, at) or splits_tie(line, at) { return true }

  (last, next) = (line[at - 1], line[at])
  if next == other_glyph { return numerals.has(last) }
  if not starts_with_number(line[at..]) { return false }
  if marks.has(next) { return last != ' ' }  // Cut off, the hyphen of A-5 would be a minus.
  if last == '-' and at >= 2 and line[at - 2].is_digit() { return false }  // 12-34 is two numbers.
  numerals.has(last) or marks.has(last) or last == other_glyph
}

// Returns at most `columns` glyphs. It's the middle that gives way to three dots, since part names
// often differ only at the end. A number is kept whole or left out whole.
fn shortened(line: [u8], columns: Int) -> List<u8> {
  require columns >= 3
  claim result.size <= columns

  if line.size <= columns { return copy line }
  kept = columns - 3
  var start = kept - kept / 2, end = line.size - kept / 2
  while splits_number(line, start) { start -= 1 }
  while splits_number(line, end) { end += 1 }
  concat([line[..start], "...", line[end..]])
}

// Never breaks within a number. With `keeps_words` it breaks at spaces where it can, and otherwise
// it fills each line. The last line has all that's left, which may be too much.
fn wrapped(text: [u8], columns: Int, max_lines: Int, keeps_words: Bool = true) -> List<List<u8>> {
  var lines = List<List<u8>>(), rest = text.trim()
  while rest.size > columns and lines.size < max_lines - 1 {
    breaks = List.filled_by(columns, at => at + 1).filter(at => not splits_number(rest, at))
    end = breaks.last_where(at => keeps_words and rest[at] == ' ') else breaks.last() else break
    lines.push(copy rest[..end])
    rest = rest[end..].trim_start()
  }

  lines.push(copy rest)
  lines
}

fn draw_line(edit canvas: Canvas, line: [u8], x: Int, y: Int, scale: Int, color: Rgb) {
  for at, glyph in line {
    for row in 0..cell_height {
      for column in 0..cell_width - 1 {
        if not has_dot(glyph, column, row) { continue }
        left = x + (at * cell_width + column) * scale
        canvas.fill(Rect { x: left, y: y + row * scale, width: scale, height: scale }, color)
      }
    }
  }
}

pub type Align = left | center | right

// Writes one line at the top of the area, as large as fits in it.
pub fn write(edit canvas: Canvas, text: Str, area: Rect, color: Rgb, align: Align = :left) {
  require area.height >= cell_height

  line = shortened(glyphs(text), area.width / cell_width)
  scale = min(area.height / cell_height, area.width / (cell_width * max(line.size, 1)))
  spare = area.width - line.size * cell_width * scale
  indent = match align {
    :left => 0
    :center => spare / 2
    :right => spare
  }

  draw_line(edit canvas, line, area.x + indent, area.y, scale, color)
}

// Writes as many lines as fit in the area. To keep the text whole, it first uses smaller type, and
// then breaks words.
pub fn write_wrapped(edit canvas: Canvas, text: Str, area: Rect, scale: Int, color: Rgb) {
  line_height = (cell_height + 1) * scale
  (columns, max_lines) = (area.width / (cell_width * scale), area.height / line_height)
  var lines = wrapped(glyphs(text), columns, max_lines)
  if lines.any(line => line.size > columns) {
    if scale > 1 {
      return write_wrapped(edit canvas, text, area, scale - 1, color)
    }

    lines = wrapped(glyphs(text), columns, max_lines, keeps_words: false)
  }

  for at, line in lines {
    y = area.y + at * line_height
    draw_line(edit canvas, shortened(line, columns), area.x, y, scale, color)
  }
}
