import shading { white }
import ./reading { Image }
import ./sheets

const band = Band { waist_mm: 900, shoulder_mm: 1400 }

fn view_of(shelves_mm: List<Millimeters>, shelf: Int) -> Image {
  cart = Cart { name: "A", shelves_mm, parts: [] }
  var canvas = Canvas(width, height, white)
  sheet = sheets.for_cart(cart, band)[shelf - 1]
  draw(edit canvas, cart, band, sheet, Rect { x: 0, y: 0, width, height })
  Image.of(canvas)
}

// The zone's color in one row, by README.md's names, which doesn't ask the palette.
fn tint_at(image: Image, row: Int) -> Str {
  pixel = image.at(4, row)
  (red, green, blue) = (pixel[0], pixel[1], pixel[2])
  if red > green > blue { return "amber" }
  if green > red > blue { return "green" }
  if blue > red > green { return "violet" }
  "other"
}

// The middle of the dark tag that has the sheet's own shelf's number.
fn marked_row(image: Image) -> Int {
  top = List.filled_by(height, row => image.at(173, row)[0]).find_where(red => red < 50)
  (top else panic("no shelf is marked")) + 11
}

test "only the band is green, with violet above it and amber below" {
  // With a top shelf at 1710 mm, the floor is row 390 and each row is 5 mm.
  image = view_of([1710], 1)
  for row in 2..height - 2 {
    millimeters = (390 - row) * 5
    expected = if millimeters > 1400 {
      "violet"
    } else if millimeters > 900 {
      "green"
    } else {
      "amber"
    }

    expect tint_at(image, row) == expected
  }
}

test "a shelf is marked against its own zone's color, however tall the cart is" {
  (shelf_mm, expected) =
    each((0, "amber"), (880, "amber"), (920, "green"), (1380, "green"), (1420, "violet"))

  image = view_of([each(0, 3000), shelf_mm], 2)
  expect tint_at(image, marked_row(image)) == expected
}

test "the shoulder's height is written above the band, and the waist's below it" {
  image = view_of([1710], 1)
  above = Rect { x: 4, y: 4, width: 106, height: 106 }
  expect image.lines_in(above) == ["shoulder", "1400 mm"]
  expect image.lines_in(Rect { ..above, y: 210 }) == ["waist", "900 mm"]
}

test "each shelf has the plan's number for it, and the sheet's own is the one that's marked" {
  image = view_of([1000, 1710, 100, 500], 3)
  marked = marked_row(image)
  expect image.lines_in(Rect { x: 173, y: 4, width: 24, height: marked - 16 }) == ["2", "1", "4"]
  expect image.lines_in(Rect { x: 173, y: marked - 10, width: 24, height: 20 }) == ["3"]
}

test "the numbers of shelves that are close together aren't drawn over each other" {
  image = view_of([1710, 1000, each(1000, 1040), 100], 4)
  above_marked = Rect { x: 173, y: 4, width: 24, height: marked_row(image) - 16 }
  expect image.lines_in(above_marked) == ["1", "2"]
}

type Rise = Int where 0 <= it <= 342
type Rises = List<Rise> where it.size <= 15

// The rows of each mark beside the cart, other than the tag of the sheet's own shelf.
fn marks_in(image: Image) -> List<Rect> {
  var marks = List<Rect>()
  for y in 2..height - 2 {
    pixels = List.filled_by(24, x => image.at(173 + x, y))
    if not pixels.any(pixel => 50 < pixel[0] < 120) { continue }
    if edit marks.last() is some(mark) and mark.bottom() == y {
      mark.height += 1
    } else {
      marks.push(Rect { x: 173, y, width: 24, height: 1 })
    }
  }

  marks
}

fn check_numbers(rises: [Rise], own: Int) {
  // As above, the floor is row 390 and each row is 5 mm.
  shelves_mm: List<Millimeters> = rises.map(rise => Millimeters(rise * 5)) + [1710]
  rows = shelves_mm.map(millimeters => 390 - millimeters / 5)
  own_shelf = own % rows.size + 1
  image = view_of(shelves_mm, own_shelf)
  tag = Rect { x: 173, y: rows[own_shelf - 1] - 10, width: 24, height: 20 }
  expect image.lines_in(tag) == ["{own_shelf}"]

  var numbered_rows: List<Int> = [rows[own_shelf - 1]]
  for mark in marks_in(image) {
    shelf = image.lines_in(mark).join("\n").to_int() else 0
    expect mark.height == 14 and rows.get(shelf - 1) == mark.y + 7
    numbered_rows.push(mark.y + 7)
  }

  expect rows.all(row => numbered_rows.any(numbered => (row - numbered).abs() < 20))
}

test "any cart's numbers are whole and level with their shelves, and only crowded ones are missing" (
  rises: Rises,
  own: u8,
) {
  check_numbers(rises, own)
}

test "two close shelves' numbers are whole and level with them, however small the gap" {
  check_numbers([100, each(75..=125)], each(0..3))
}
