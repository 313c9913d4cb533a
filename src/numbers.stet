// Where a line of glyphs may be cut, so that no number in it reads as a different one.
import ./font { glyphs, other_glyph }

const numerals: List<u8> = glyphs("0123456789²³¼½¾")
const fractions: List<u8> = glyphs("¼½¾")
const digits = ascii_set("0123456789")
const power_starts: List<u8> = glyphs("^²³") + [other_glyph]

// A prefix belongs to a number that comes right after it, as in -5, 2.5 and 3/8.
const prefixes: List<u8> = glyphs("+-±.,'/^")

// A number can have a sign and then a point, as in -.5. Any more of a run, such as a row of dots,
// is just punctuation.
const max_prefixes = 2

// What has to come after a joiner.
type Sequel = three_digits | fraction | number | power_of_ten

// A joiner makes one number of the number before it and the sequel after it.
data Joiner { text: Text, sequel: Sequel }

const joiners: List<Joiner> = [
  Joiner { text: " ", sequel: :three_digits },    // 10 000
  Joiner { text: " ", sequel: :fraction },        // 1 ½
  Joiner { text: "-", sequel: :fraction },        // 1-1/2
  Joiner { text: "e", sequel: :number },          // 5e-3
  Joiner { text: "E", sequel: :number },          // 2.2E6
  Joiner { text: ".e", sequel: :number },         // 5.e3
  Joiner { text: ".E", sequel: :number },         // 5.E3
  Joiner { text: ":", sequel: :number },          // 1:10
  Joiner { text: " : ", sequel: :number },        // 1 : 10
  Joiner { text: "x", sequel: :power_of_ten },    // 2.2x10³, but not M12x140
  Joiner { text: " x ", sequel: :power_of_ten },  // 2.2 x 10³
  Joiner { text: "*", sequel: :power_of_ten },    // 2.2*10^3
  Joiner { text: " * ", sequel: :power_of_ten },  // 2.2 * 10^3
]

const longest_joiner = joiners.map(joiner => joiner.text.size).max() else panic("there are joiners")

// Whether cutting the line just before `at` would leave a piece that reads as a different number.
pub fn splits_number(line: [u8], at: Int) -> Bool {
  if not 0 < at < line.size { return false }
  if splits_joiner(line, at) { return true }

  (last, next) = (line[at - 1], line[at])
  if next == other_glyph { return numerals.has(last) }
  if not starts_with_number(line[at..]) { return false }
  if prefixes.has(next) { return last != ' ' }  // Cut off, the hyphen of A-5 would be a minus.
  if last == '-' and at >= 2 and line[at - 2].is_digit() { return false }  // 12-34 is two numbers.
  may_be_numeral(last) or prefixes.has(last)
}

// Whether a cut just before `at` is within a joiner, or at either end of it.
fn splits_joiner(line: [u8], at: Int) -> Bool {
  for start in max(at - longest_joiner, 1)..=at {
    if not may_be_numeral(line[start - 1]) { continue }
    for Joiner { text, sequel } in joiners {
      end = start + text.size
      if at <= end
          and line[start..].starts_with(text)
          and sequel.fits(line[start - 1], line[end..]) {
        return true
      }
    }
  }

  false
}

// `before` is the glyph before the joiner, and `rest` is all that comes after it.
fn Sequel.fits(self, before: u8, rest: [u8]) -> Bool {
  match self {
    :three_digits => before.is_digit() and rest.skip(0, digits) == 3
    :fraction => before.is_digit() and starts_with_fraction(rest)
    :number => starts_with_number(rest) or rest.first() == other_glyph
    :power_of_ten => starts_with_power_of_ten(rest)
  }
}

// A box counts, since it may stand for a power or a fraction that the font lacks.
fn may_be_numeral(glyph: u8) -> Bool { numerals.has(glyph) or glyph == other_glyph }

fn starts_with_number(line: [u8]) -> Bool {
  line.first_items(max_prefixes + 1).first_where(glyph => not prefixes.has(glyph)) is some(glyph)
    and numerals.has(glyph)
}

fn starts_with_fraction(line: [u8]) -> Bool {
  end = line.skip(0, digits)
  next = line.get(end) else return false
  next == other_glyph or if end == 0 { fractions.has(next) } else { next == '/' }
}

fn starts_with_power_of_ten(line: [u8]) -> Bool {
  line.starts_with("10") and line.get(2) is some(next) and power_starts.has(next)
}
