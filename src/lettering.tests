import random
import shading { black, white }
import ./reading { Image }

fn wrap(text: Str, columns: Int, max_lines: Int) -> List<Text> {
  wrapped(glyphs(text), columns, max_lines).map(line => shortened(line, columns).utf8_lossy())
}

fn dots(glyph: u8) -> Text {
  rows = List.filled_by(cell_height, row => {
    List
      .filled_by(cell_width - 1, column => if has_dot(glyph, column, row) { "#" } else { "." })
      .join("")
  })

  rows.join(" ")
}

const all_glyphs: List<u8> = List.filled_by(96 + signs.size, at => u8(at + ' '))

test "every character has a glyph of its own" {
  expect dots('F') == "##### #.... #.... ####. #.... #.... #.... ..... ....."
  expect Set.of(all_glyphs.map(glyph => dots(glyph))).size == 105
}

// Whether two glyphs differ in no more than a third of a capital's 35 dots.
fn look_alike(first: u8, second: u8) -> Bool {
  (a, b) = (dots(first), dots(second))
  List.filled_by(a.size, at => a[at] != b[at]).count(differs => differs) <= 35 / 3
}

test "the box for other characters looks like no other glyph" {
  expect all_glyphs.filter(glyph => look_alike(glyph, other_glyph)) == [other_glyph]
}

test "the zero has no stroke through it, and doesn't look like an O" {
  expect dots('0') == ".##.. #..#. #..#. #..#. #..#. #..#. .##.. ..... ....."
  expect not look_alike('0', 'O')
}

test "a diameter sign or a fraction looks like no digit, no O and none of the others" {
  shapes = glyphs("0123456789OØ¼½¾")
  for sign in glyphs("Øø⌀¼½¾") {
    expect shapes.filter(other => look_alike(sign, other)) == [sign]
  }
}

test "a power or a degree sign ends well above the line that the digits stand on" {
  lowest_rows = glyphs("0123456789²³°").map(glyph => {
    dots(glyph).words().list().find_last_where(row => row.has('#')) else panic("it has dots")
  })

  expect lowest_rows == List.filled(10, 6) + [4, 4, 3]
  expect dots(glyphs("²")[0]).starts_with(".##.. #..#. ..#.. .#... ####.")
  expect dots(glyphs("³")[0]).starts_with("###.. ...#. .##.. ...#. ###..")
}

test "accents are dropped, and other characters become a box" {
  expect glyphs("Kühler é") == "Kuhler e".bytes
  expect glyphs("軸\n") == "\u{7f}\u{7f}".bytes
}

test "a power, a fraction or a struck-out sign isn't drawn as something that it's not" {
  expect glyphs("Filter 10⁶") == "Filter 10\u{7f}".bytes
  expect glyphs("Hose 1⅜ in") == "Hose 1\u{7f} in".bytes
  expect glyphs(each("≠ M8", "=\u{338} M8")) == "\u{7f} M8".bytes
}

test "a raised or lowered letter is a box, and doesn't drop to the line" {
  for char in "ªⁿⁱᵏˣᴬᴼᵒₐₒₓₙᵢⱼᴭꟹ".chars { expect read_back("2{char}") == ["2□"] }
}

test "another way to write a letter, a digit or a space is drawn as the plain one" {
  expect glyphs("Ｍ８－１\u{a0}ﬁn Ku\u{308}hler") == "M8-1 fin Kuhler".bytes
}

// Each of these characters is drawn as the text beside it.
const listed: List<(Text, Text)> = [
  ("°\u{ba}", "°"),
  ("±", "±"),
  ("\u{b5}\u{3bc}", "\u{b5}"),
  ("²", "²"),
  ("³", "³"),
  ("¼", "¼"),
  ("½", "½"),
  ("¾", "¾"),
  ("Øø⌀", "⌀"),
  ("×", "x"),
  ("ß", "ss"),
  ("œ", "oe"),
  ("Œ", "OE"),
  ("æǣǽ", "ae"),
  ("ÆǢǼ", "AE"),
  ("Ł", "L"),
  ("ł", "l"),
  ("\u{2010}\u{2011}\u{2012}\u{2013}\u{2014}\u{2212}", "-"),
  ("\u{2018}\u{2019}\u{2032}", "'"),
  ("\u{201c}\u{201d}\u{2033}", `"`),
]

// What's read back from a canvas that the text is written on.
fn read_back(text: Str) -> List<Text> {
  area = Rect { x: 1, y: 1, width: 300, height: cell_height }
  var canvas = Canvas(area.right() + 1, area.bottom() + 1, white)
  write(edit canvas, text, area, black)
  Image.of(canvas).lines_in(area.grown(1))
}

test "the characters that are common in names are drawn as they're listed" {
  for (chars, drawn) in listed {
    for char in chars.chars { expect read_back("A{char}1") == ["A{drawn}1"] }
  }
}

test "a listed sign with a mark on it is still a box" {
  expect read_back("8{each("×", "½", "Ø", "−", "\u{2033}")}\u{338}4") == ["8□4"]
}

// Whether someone who reads `drawn` in place of `char` would take it for the same thing.
fn means_the_same(char: Char, drawn: [u8]) -> Bool {
  if unicode.digit_value(char) is some(digit) { return drawn == "{digit}".bytes }
  if unicode.is_letter(char) {
    // Only capitals and small letters stand on the line. Raised and lowered ones are neither.
    stands_on_line =
      unicode.category(char) is :uppercase_letter | :lowercase_letter | :titlecase_letter
    return stands_on_line and not drawn.is_empty() and drawn.all(c => c.is_letter())
  }

  if char.is_space() { return drawn == " ".bytes }
  if char is '！'..='～' { return drawn == [u8(Int(char) - 0xfee0)] }
  if char is '\u{300}'..='\u{36f}' { return drawn.is_empty() }
  drawn == unicode.nfc("{char}").bytes
}

test "every other character of Unicode is drawn as what it means, or as one box" {
  tested_above = Set.of(listed.flat_map(((chars, _)) => chars.char_list()))
  var misdrawn = ""
  for code in 0..=0x10ffff {
    char = Char.of(u32(code)) else continue
    if tested_above.has(char) { continue }
    drawn = glyphs("{char}")
    if drawn != [other_glyph] and not means_the_same(char, drawn) { misdrawn.push_char(char) }
  }

  expect misdrawn.char_list().first_items(20) == []
}

test "a name is broken at spaces, and loses its middle if it's still too long" {
  expect wrap("Brake disc left", 10, 3) == ["Brake disc", "left"]
  expect wrap("ABCDEFGHIJKLM", 10, 3) == ["ABCDEFGHIJ", "KLM"]
  expect wrap("Front suspension strut LH", 10, 2) == ["Front", "susp... LH"]
  expect wrap("", 10, 3) == [""]
}

test "separate numbers may go on separate lines, and one that fits on no line is left out" {
  expect wrap("1234-5678-9012", 10, 3) == ["1234-5678-", "9012"]
  expect wrap("12345 67890", 10, 3) == ["12345", "67890"]
  expect wrap("No 12345678901 LH", 10, 3) == ["No", "... LH"]
}

test "an e, a colon or an x that isn't within a number doesn't hold a line together" {
  expect wrap("Stage 1: 10 mm", 10, 3) == ["Stage 1:", "10 mm"]
  expect wrap("ABCDEFG12elbow", 10, 3) == ["ABCDEFG12e", "lbow"]
  expect wrap("ABCDEFGHIe10", 10, 3) == ["ABCDEFGHIe", "10"]
  expect wrap("ABCDEFGH8x100", 10, 3) == ["ABCDEFGH8x", "100"]
}

type Letter = a | b | space

test "wrapping loses no letter of a name, unless dots show where" (letters: List<Letter>) {
  name = letters.map(letter => if letter is :space { " " } else { "{letter.name}" }).join("")
  lines = wrap(name, 5, 3)
  expect lines.size <= 3 and lines.all(line => line.size <= 5)

  (start, end) = (lines.join("").replace(" ", "")).cut_text("...")
  whole = name.replace(" ", "")
  if end is some(rest) {
    expect whole.starts_with(start) and whole.ends_with(rest)
  } else {
    expect start == whole
  }
}

// The canvas is just as large as the area, and panics at anything outside it.
test "any text stays inside its area" (text: Text, extra_width: u8, align: Align) {
  area = Rect { x: 0, y: 0, width: 36 + Int(extra_width), height: 40 }
  var canvas = Canvas(area.width, area.height, white)
  write(edit canvas, text, area, black, align)
  write_wrapped(edit canvas, text, area, 2, black)
}

test "every character reads back as it was written, at each size and alignment" {
  text = List.filled_by(94, at => "{Char(u8(at + '!'))}").join("") + " end"
  area = Rect { x: 1, y: 1, width: 2400, height: each(1..=4) * cell_height }
  var canvas = Canvas(area.right() + 1, area.bottom() + 1, white)
  write(edit canvas, text, area, black, each(Align.all))
  expect Image.of(canvas).lines_in(area.grown(1)) == [text]
}

test "text that's faint or drawn over doesn't read back" {
  area = Rect { x: 1, y: 1, width: 60, height: 18 }
  var canvas = Canvas(62, 20, white)
  write(edit canvas, "Hub", area, white * 0.7)
  expect Image.of(canvas).lines_in(area.grown(1)).is_empty()

  write(edit canvas, "Hub", area, black)
  canvas.fill(Rect { x: 16, y: 2, width: 1, height: 1 }, black)
  expect Image.of(canvas).lines_in(area.grown(1)) == ["(unreadable)"]
}

// Each of these reads as a different number, or as two, if it's cut anywhere.
const numbers: List<Text> = [
  "320",
  "2.5",
  "0,75",
  ".5",
  "-40",
  "-.5",
  "±0.1",
  "1½",
  "1 ¾",
  "3/8",
  "1 1/2",
  "1-1/4",
  "10 000",
  "10'000",
  "10³",
  "10^6",
  "10□³",
  "10□",
  "340123450000000017",
  "2.2E6",
  "1e6",
  "5e-3",
  "4E+2",
  "1:10",
]

// Writes the name on one line and then on several, and returns whatever is read there besides
// the letter z, spaces and the dots for a missing middle.
fn numbers_read(name: Str) -> List<Text> {
  area = Rect { x: 1, y: 1, width: 84, height: 40 }
  var canvas = Canvas(area.right() + 1, area.bottom() + 20, white)
  write_wrapped(edit canvas, name, area, 2, black)
  write(edit canvas, name, area.strip(area.height + 9, cell_height), black)
  text = Image.of(canvas).lines_in(Rect { x: 0, y: 0, width: canvas.width, height: canvas.height })
  pieces = text.join("z").replace("...", "z").split('z').map(piece => "{piece.trim()}")
  pieces.filter(piece => piece != "")
}

test "a number is read whole or not at all, wherever it comes in a name" {
  (number, gap) = (numbers[each(0..numbers.size)], each("", " "))
  for (before, after) in [(0, 0), (4, 60), (14, 0), (28, 60)] {
    for shift in 0..16 {
      for name in [
        ["z".repeat(before + shift), number, "z".repeat(after)].join(gap),
        ["z".repeat(after), number, "z".repeat(before + shift)].join(gap),
      ] {
        expect numbers_read(name).filter(seen => seen != number) == []
      }
    }
  }
}

data Piece { letters: u8, is_spaced: Bool, number: u8 }

test "whatever numbers are read on a sheet are the name's own" (pieces: List<Piece>) {
  var name = "", written = List<Text>()
  for piece in pieces {
    number = numbers[Int(piece.number) % numbers.size]
    gap = if piece.is_spaced { " " } else { "" }
    name.add("{"z".repeat(Int(piece.letters) % 16 + 1)}{gap}{number}{gap}")
    written.push(number)
  }

  expect numbers_read(name).filter(seen => not written.has(seen)) == []
}

fn one_of(edit rng: random.Rng, choices: [Str]) -> Text { "{choices[rng.below(choices.size)]}" }

fn random_term(edit rng: random.Rng) -> Text {
  sign = one_of(edit rng, ["", "", "-", "+", "±"])
  value = one_of(edit rng, ["1", "47", "2.2", "0,75", ".5", "10 000", "1½", "¾", "3/8", "1□"])
  exponent = if rng.below(2) == 0 {
    ""
  } else {
    one_of(edit rng, [
      "e6", "E6", "e-3", "E+2", "E12", ".e3", ".E-3", "x10^6", " x 10³", "x10□", "*10^-3",
    ])
  }

  sign + value + exponent
}

test "a number that's built of signs, exponents and ratios is read whole or not at all" {
  var rng = random.new(1), read_whole = 0
  for _ in 0..3000 {
    terms = List.filled_by(1 + rng.below(3), _ => random_term(edit rng))
    number = terms.join(one_of(edit rng, [":", " : "]))
    gap = one_of(edit rng, ["", " "])
    name = ["z".repeat(rng.below(70)), number, "z".repeat(rng.below(20))].join(gap)
    seen = numbers_read(name)
    expect (name, seen.filter(piece => piece != number)) == (name, [])
    read_whole += seen.size
  }

  expect read_whole > 1000
}
