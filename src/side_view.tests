import shading { white }
import ./reading { Image }
import ./sheets

const band = Band { waist_mm: 900, shoulder_mm: 1400 }

fn view_of(shelves_mm: List<Millimeters>, shelf: Int) -> Image {
  cart = Cart { name: "A", shelves_mm, parts: [] }
  var canvas = Canvas(width, height, white)
  sheet = sheets.for_cart(cart, band)[shelf - 1]
  draw(edit canvas, cart, band, sheet, Rect { x: 0, y: 0, width, height })
  Image.of(canvas)
}

// The zone's color in one row, by README.md's names, which doesn't ask the palette.
fn tint_at(image: Image, row: Int) -> Str {
  pixel = image.at(4, row)
  (red, green, blue) = (pixel[0], pixel[1], pixel[2])
  if red > green > blue { return "amber" }
  if green > red > blue { return "green" }
  if blue > red > green { return "violet" }
  "other"
}

// The middle of the dark tag that has the sheet's own shelf's number.
fn marked_row(image: Image) -> Int {
  top = List.filled_by(height, row => image.at(173, row)[0]).find_where(red => red < 50)
  (top else panic("no shelf is marked")) + 11
}

test "only the band is green, with violet above it and amber below" {
  // With a top shelf at 1710 mm, the floor is row 390 and each row is 5 mm.
  image = view_of([1710], 1)
  for row in 2..height - 2 {
    millimeters = (390 - row) * 5
    expected = if millimeters > 1400 {
      "violet"
    } else if millimeters > 900 {
      "green"
    } else {
      "amber"
    }

    expect tint_at(image, row) == expected
  }
}

test "a shelf is marked against its own zone's color, however tall the cart is" {
  (shelf_mm, expected) =
    each((0, "amber"), (880, "amber"), (920, "green"), (1380, "green"), (1420, "violet"))

  image = view_of([each(0, 3000), shelf_mm], 2)
  expect tint_at(image, marked_row(image)) == expected
}

test "the shoulder's height is written above the band, and the waist's below it" {
  image = view_of([1710], 1)
  above = Rect { x: 4, y: 4, width: 106, height: 106 }
  expect image.lines_in(above) == ["shoulder", "1400 mm"]
  expect image.lines_in(Rect { ..above, y: 210 }) == ["waist", "900 mm"]
}

test "each shelf has the plan's number for it, and the sheet's own is the one that's marked" {
  image = view_of([1000, 1710, 100, 500], 3)
  marked = marked_row(image)
  expect image.lines_in(Rect { x: 173, y: 4, width: 24, height: marked - 16 }) == ["2", "1", "4"]
  expect image.lines_in(Rect { x: 173, y: marked - 10, width: 24, height: 20 }) == ["3"]
}

test "the numbers of shelves that are close together aren't drawn over each other" {
  image = view_of([1710, 1000, each(1000, 1040), 100], 4)
  above_marked = Rect { x: 173, y: 4, width: 24, height: marked_row(image) - 16 }
  expect image.lines_in(above_marked) == ["1", "2"]
}
