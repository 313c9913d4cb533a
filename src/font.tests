import shading { black, white }
import ./canvas { Canvas, Rect }
import ./lettering { write }
import ./reading { Image }

// What's read back from a canvas that the text is written on.
fn read_back(text: Str) -> List<Text> {
  area = Rect { x: 1, y: 1, width: 300, height: cell_height }
  var canvas = Canvas(area.right() + 1, area.bottom() + 1, white)
  write(edit canvas, text, area, black)
  Image.of(canvas).lines_in(area.grown(1))
}

fn dots(glyph: u8) -> Text {
  rows = List.filled_by(cell_height, row => {
    List
      .filled_by(cell_width - 1, column => if has_dot(glyph, column, row) { "#" } else { "." })
      .join("")
  })

  rows.join(" ")
}

const all_glyphs: List<u8> = List.filled_by(96 + signs.size, at => u8(at + ' '))

test "every character has a glyph of its own" {
  expect dots('F') == "##### #.... #.... ####. #.... #.... #.... ..... ....."
  expect Set.of(all_glyphs.map(glyph => dots(glyph))).size == 105
}

// Whether two glyphs differ in no more than a third of a capital's 35 dots.
fn look_alike(first: u8, second: u8) -> Bool {
  (a, b) = (dots(first), dots(second))
  List.filled_by(a.size, at => a[at] != b[at]).count(differs => differs) <= 35 / 3
}

test "the box for other characters looks like no other glyph" {
  expect all_glyphs.filter(glyph => look_alike(glyph, other_glyph)) == [other_glyph]
}

test "the zero has no stroke through it, and doesn't look like an O" {
  expect dots('0') == ".##.. #..#. #..#. #..#. #..#. #..#. .##.. ..... ....."
  expect not look_alike('0', 'O')
}

test "a diameter sign or a fraction looks like no digit, no O and none of the others" {
  shapes = glyphs("0123456789OØ¼½¾")
  for sign in glyphs("Øø⌀¼½¾") {
    expect shapes.filter(other => look_alike(sign, other)) == [sign]
  }
}

test "a power or a degree sign ends well above the line that the digits stand on" {
  lowest_rows = glyphs("0123456789²³°").map(glyph => {
    dots(glyph).words().list().find_last_where(row => row.has('#')) else panic("it has dots")
  })

  expect lowest_rows == List.filled(10, 6) + [4, 4, 3]
  expect dots(glyphs("²")[0]).starts_with(".##.. #..#. ..#.. .#... ####.")
  expect dots(glyphs("³")[0]).starts_with("###.. ...#. .##.. ...#. ###..")
}

test "accents are dropped, and other characters become a box" {
  expect glyphs("Kühler é") == "Kuhler e".bytes
  expect glyphs("軸\n") == "\u{7f}\u{7f}".bytes
}

test "a power, a fraction or a struck-out sign isn't drawn as something that it's not" {
  expect glyphs("Filter 10⁶") == "Filter 10\u{7f}".bytes
  expect glyphs("Hose 1⅜ in") == "Hose 1\u{7f} in".bytes
  expect glyphs(each("≠ M8", "=\u{338} M8")) == "\u{7f} M8".bytes
}

test "a raised or lowered letter is a box, and doesn't drop to the line" {
  for char in "ªⁿⁱᵏˣᴬᴼᵒₐₒₓₙᵢⱼᴭꟹ".chars { expect read_back("2{char}") == ["2□"] }
}

test "another way to write a letter, a digit or a space is drawn as the plain one" {
  expect glyphs("Ｍ８－１\u{a0}ﬁn Ku\u{308}hler") == "M8-1 fin Kuhler".bytes
}

// Each of these characters is drawn as the text beside it.
const listed: List<(Text, Text)> = [
  ("°\u{ba}", "°"),
  ("±", "±"),
  ("\u{b5}\u{3bc}", "\u{b5}"),
  ("²", "²"),
  ("³", "³"),
  ("¼", "¼"),
  ("½", "½"),
  ("¾", "¾"),
  ("Øø⌀", "⌀"),
  ("×", "x"),
  ("ß", "ss"),
  ("œ", "oe"),
  ("Œ", "OE"),
  ("æǣǽ", "ae"),
  ("ÆǢǼ", "AE"),
  ("Ł", "L"),
  ("ł", "l"),
  ("\u{2010}\u{2011}\u{2012}\u{2013}\u{2014}\u{2212}", "-"),
  ("\u{2018}\u{2019}\u{2032}", "'"),
  ("\u{201c}\u{201d}\u{2033}", `"`),
]

test "the characters that are common in names are drawn as they're listed" {
  for (chars, drawn) in listed {
    for char in chars.chars { expect read_back("A{char}1") == ["A{drawn}1"] }
  }
}

test "a listed sign with an accent on it is still a box" {
  expect read_back("8{each("×", "½", "Ø", "−", "\u{2033}")}\u{338}4") == ["8□4"]
}

// Whether someone who reads `drawn` in place of `char` would take it for the same thing.
fn means_the_same(char: Char, drawn: [u8]) -> Bool {
  if unicode.digit_value(char) is some(digit) { return drawn == "{digit}".bytes }
  if unicode.is_letter(char) {
    // Only capitals and small letters stand on the line. Raised and lowered ones are neither.
    stands_on_line =
      unicode.category(char) is :uppercase_letter | :lowercase_letter | :titlecase_letter
    return stands_on_line and not drawn.is_empty() and drawn.all(c => c.is_letter())
  }

  if char.is_space() { return drawn == " ".bytes }
  if char is '！'..='～' { return drawn == [u8(Int(char) - 0xfee0)] }
  if char is '\u{300}'..='\u{36f}' { return drawn.is_empty() }
  drawn == unicode.nfc("{char}").bytes
}

test "every other character of Unicode is drawn as what it means, or as one box" {
  tested_above = Set.of(listed.flat_map(((chars, _)) => chars.char_list()))
  var misdrawn = ""
  for code in 0..=0x10ffff {
    char = Char.of(u32(code)) else continue
    if tested_above.has(char) { continue }
    drawn = glyphs("{char}")
    if drawn != [other_glyph] and not means_the_same(char, drawn) { misdrawn.push_char(char) }
  }

  expect misdrawn.char_list().first_items(20) == []
}
