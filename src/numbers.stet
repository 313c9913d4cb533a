// Where a line of glyphs may be cut, so that no number in it reads as a different one.
import ./font { glyphs, other_glyph }

const numerals: List<u8> = glyphs("0123456789²³¼½¾")
const fractions: List<u8> = glyphs("¼½¾")
const digits = ascii_set("0123456789")

// These belong to a number that comes right after them, as in -5, 2.5 and 3/8.
const marks: List<u8> = glyphs("+-±.,'/^")

fn starts_with_number(line: [u8]) -> Bool {
  line.first_items(3).first_where(glyph => not marks.has(glyph)) is some(glyph)
    and numerals.has(glyph)
}

// A box counts, since it may stand for a fraction that the font lacks.
fn starts_with_fraction(line: [u8]) -> Bool {
  end = line.skip(0, digits)
  next = line.get(end) else return false
  next == other_glyph or if end == 0 { fractions.has(next) } else { next == '/' }
}

// Whether the glyph at `at` is a space or a hyphen within one number, as in 10 000 or 1-1/2.
fn is_link(line: [u8], at: Int) -> Bool {
  if at == 0 or not line[at - 1].is_digit() { return false }
  rest = line[at + 1..]
  match line[at] {
    ' ' => starts_with_fraction(rest) or rest.skip(0, digits) == 3
    '-' => starts_with_fraction(rest)
    else => false
  }
}

// These tie a number to its exponent, or to the next term of a ratio, as in 2.2E6 and 1:10.
const ties: List<Text> = ["e", "E", ".e", ".E", ":", " : "]

// These tie it to a power of ten, as in 2.2x10³, but not to any other number, as in M12x140.
const times_signs: List<Text> = ["x", " x ", "*", " * "]
const power_starts: List<u8> = glyphs("^²³") + [other_glyph]

fn starts_with_power_of_ten(line: [u8]) -> Bool {
  line.starts_with("10") and line.get(2) is some(next) and power_starts.has(next)
}

// The size of the tie that the line starts with, if more of the number comes after it.
fn tie_size(line: [u8]) -> Int? {
  if times_signs.first_where(sign => line.starts_with(sign)) is some(sign) {
    return if starts_with_power_of_ten(line[sign.size..]) { sign.size } else { none }
  }

  tie = try ties.first_where(tie => line.starts_with(tie))
  rest = line[tie.size..]
  if starts_with_number(rest) or rest.first() == other_glyph { tie.size } else { none }
}

// Whether a cut just before `at` is within a tie, or at either end of it. No tie has over 3 glyphs.
fn splits_tie(line: [u8], at: Int) -> Bool {
  for start in max(at - 3, 1)..=at {
    follows_number = numerals.has(line[start - 1]) or line[start - 1] == other_glyph
    if follows_number and tie_size(line[start..]) is some(size) and at <= start + size {
      return true
    }
  }

  false
}

// Whether cutting the line just before `at` would leave a piece that reads as a different number.
pub fn splits_number(line: [u8], at: Int) -> Bool {
  if not 0 < at < line.size { return false }
  if is_link(line, at - 1) or is_link(line, at) or splits_tie(line, at) { return true }

  (last, next) = (line[at - 1], line[at])
  if next == other_glyph { return numerals.has(last) }
  if not starts_with_number(line[at..]) { return false }
  if marks.has(next) { return last != ' ' }  // Cut off, the hyphen of A-5 would be a minus.
  if last == '-' and at >= 2 and line[at - 2].is_digit() { return false }  // 12-34 is two numbers.
  numerals.has(last) or marks.has(last) or last == other_glyph
}
