// A small bitmap font, and which of its glyphs each character is drawn as.
import unicode

// The font has blocks of 16 glyphs, each block under a line of labels. After ASCII comes a box that
// stands for any character that the font lacks, and then the signs.
const font_file: Str = embed "font.txt"
const font_lines: List<Text> = font_file.lines().map(line => "{line}")
const glyphs_per_block = 16
pub const other_glyph = 0x7f
const signs: List<Char> = "°±µ⌀²³¼½¾".char_list()

// The size of a character at scale 1, with the gap after it and the room for descenders.
pub const cell_width = 6
pub const cell_height = 9

fn is_accent(char: Char) -> Bool { char is '\u{300}'..='\u{36f}' }

fn is_raised_or_lowered_letter(char: Char) -> Bool {
  char == 'ª' or unicode.category(char) is :modifier_letter
}

// Returns the character in ASCII, if it means the same there. Kühler can be read as Kuhler, but
// 10⁶ isn't 106, 2ⁿ isn't 2n, and ≠ isn't =.
fn plain_form(char: Char) -> List<u8>? {
  if char is ' '..='~' { return [u8(Int(char))] }
  if is_raised_or_lowered_letter(char) { return none }

  var plain = List<u8>()
  for piece in unicode.nfkd("{char}").chars {
    if piece is ' '..='~' {
      plain.push(u8(Int(piece)))
    } else if not is_accent(piece) {
      return none
    }
  }

  if unicode.is_letter(char) and plain.all(byte => byte.is_letter()) { return plain }
  is_full_width = char is '！'..='～'
  if is_full_width or unicode.is_digit(char) or char.is_space() { plain } else { none }
}

// The font's characters that are drawn in place of this one, whatever Unicode says of it.
fn stand_in(char: Char) -> Str? {
  match char {
    'Ø' | 'ø' => "⌀"
    '\u{3bc}' => "µ"  // Greek mu is drawn as the micro sign.
    '\u{ba}' => "°"   // The ordinal sign is often typed for degrees.
    '×' => "x"
    'ß' => "ss"
    'œ' => "oe"
    'Œ' => "OE"
    'æ' | 'ǣ' | 'ǽ' => "ae"
    'Æ' | 'Ǣ' | 'Ǽ' => "AE"
    'Ł' => "L"
    'ł' => "l"
    '\u{2010}'..='\u{2014}' | '\u{2212}' => "-"
    '\u{2018}' | '\u{2019}' | '\u{2032}' => "'"
    '\u{201c}' | '\u{201d}' | '\u{2033}' => "\""
    else => none
  }
}

fn glyphs_of(char: Char) -> List<u8> {
  if stand_in(char) is some(text) { return text.char_list().flat_map(each => glyphs_of(each)) }
  if signs.find(char) is some(at) { return [u8(other_glyph + 1 + at)] }
  plain_form(char) else [other_glyph]
}

// A letter can do without its accent. Anything else that has one becomes a box, since a stroke
// through = or × changes its meaning. × is drawn as the letter x, and would pass for a letter.
pub fn glyphs(text: Str) -> List<u8> {
  var result = List<u8>(), previous = Char(' ')
  for char in text.chars {
    if not is_accent(char) {
      result.extend(glyphs_of(char))
    } else if result.last() is some(base) and (not base.is_letter() or previous == '×') {
      result[result.size - 1] = other_glyph
    }

    previous = char
  }

  result
}

pub fn has_dot(glyph: u8, column: Int, row: Int) -> Bool {
  index = Int(glyph) - ' '
  line = font_lines[index / glyphs_per_block * (cell_height + 1) + 1 + row]
  line[index % glyphs_per_block * cell_width + column] == '#'
}
