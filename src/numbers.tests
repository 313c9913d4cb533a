import random
import shading { black, white }
import ./canvas { Canvas, Rect }
import ./font { cell_height }
import ./lettering { wrap, write, write_wrapped }
import ./reading { Image }

test "separate numbers may go on separate lines, and one that fits on no line is left out" {
  expect wrap("1234-5678-9012", 10, 3) == ["1234-5678-", "9012"]
  expect wrap("12345 67890", 10, 3) == ["12345", "67890"]
  expect wrap("No 12345678901 LH", 10, 3) == ["No", "... LH"]
}

test "an e, a colon or an x that isn't within a number doesn't hold a line together" {
  expect wrap("Stage 1: 10 mm", 10, 3) == ["Stage 1:", "10 mm"]
  expect wrap("ABCDEFG12elbow", 10, 3) == ["ABCDEFG12e", "lbow"]
  expect wrap("ABCDEFGHIe10", 10, 3) == ["ABCDEFGHIe", "10"]
  expect wrap("ABCDEFGH8x100", 10, 3) == ["ABCDEFGH8x", "100"]
}

// Each of these reads as a different number, or as two, if it's cut anywhere.
const numbers: List<Text> = [
  "320",
  "2.5",
  "0,75",
  ".5",
  "-40",
  "-.5",
  "±0.1",
  "1½",
  "1 ¾",
  "3/8",
  "1 1/2",
  "1-1/4",
  "10 000",
  "10'000",
  "10³",
  "10^6",
  "10□³",
  "10□",
  "340123450000000017",
  "2.2E6",
  "1e6",
  "5e-3",
  "4E+2",
  "1:10",
]

// Writes the name on one line and then on several, and returns whatever is read there besides
// the letter z, spaces and the dots for a missing middle.
fn numbers_read(name: Str) -> List<Text> {
  area = Rect { x: 1, y: 1, width: 84, height: 40 }
  var canvas = Canvas(area.right() + 1, area.bottom() + 20, white)
  write_wrapped(edit canvas, name, area, 2, black)
  write(edit canvas, name, area.strip(area.height + 9, cell_height), black)
  text = Image.of(canvas).lines_in(Rect { x: 0, y: 0, width: canvas.width, height: canvas.height })
  pieces = text.join("z").replace("...", "z").split('z').map(piece => "{piece.trim()}")
  pieces.filter(piece => piece != "")
}

test "a number is read whole or not at all, wherever it comes in a name" {
  (number, gap) = (numbers[each(0..numbers.size)], each("", " "))
  for (before, after) in [(0, 0), (4, 60), (14, 0), (28, 60)] {
    for shift in 0..16 {
      for name in [
        ["z".repeat(before + shift), number, "z".repeat(after)].join(gap),
        ["z".repeat(after), number, "z".repeat(before + shift)].join(gap),
      ] {
        expect numbers_read(name).filter(seen => seen != number) == []
      }
    }
  }
}

data Piece { letters: u8, is_spaced: Bool, number: u8 }

test "whatever numbers are read on a sheet are the name's own" (pieces: List<Piece>) {
  var name = "", written = List<Text>()
  for piece in pieces {
    number = numbers[Int(piece.number) % numbers.size]
    gap = if piece.is_spaced { " " } else { "" }
    name.add("{"z".repeat(Int(piece.letters) % 16 + 1)}{gap}{number}{gap}")
    written.push(number)
  }

  expect numbers_read(name).filter(seen => not written.has(seen)) == []
}

fn one_of(edit rng: random.Rng, choices: [Str]) -> Text { "{choices[rng.below(choices.size)]}" }

fn random_term(edit rng: random.Rng) -> Text {
  sign = one_of(edit rng, ["", "", "-", "+", "±"])
  value = one_of(edit rng, ["1", "47", "2.2", "0,75", ".5", "10 000", "1½", "¾", "3/8", "1□"])
  exponent = if rng.below(2) == 0 {
    ""
  } else {
    one_of(edit rng, [
      "e6", "E6", "e-3", "E+2", "E12", ".e3", ".E-3", "x10^6", " x 10³", "x10□", "*10^-3",
    ])
  }

  sign + value + exponent
}

test "a number that's built of signs, exponents and ratios is read whole or not at all" {
  var rng = random.new(1), read_whole = 0
  for _ in 0..3000 {
    terms = List.filled_by(1 + rng.below(3), _ => random_term(edit rng))
    number = terms.join(one_of(edit rng, [":", " : "]))
    gap = one_of(edit rng, ["", " "])
    name = ["z".repeat(rng.below(70)), number, "z".repeat(rng.below(20))].join(gap)
    seen = numbers_read(name)
    expect (name, seen.filter(piece => piece != number)) == (name, [])
    read_whole += seen.size
  }

  expect read_whole > 1000
}
