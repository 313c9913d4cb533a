// These tests read the pixels back from the PPM file.
import random
import ./plan { Band, Part }
import ./ramp
import ./reading { Image, is_red }

const band = Band { waist_mm: 900, shoulder_mm: 1400 }

fn image_of(cart: Cart, sheet: Sheet) -> Image { Image.of(draw(cart, band, sheet)) }

// The share of the area's edge that's red.
fn Image.red_edge(self, area: Rect) -> F64 {
  var edge = List<List<u8>>()
  for x in area.x..area.right() { edge += [@at(x, area.y), @at(x, area.bottom() - 1)] }
  for y in area.y..area.bottom() { edge += [@at(area.x, y), @at(area.right() - 1, y)] }
  F64(edge.count(pixel => is_red(pixel))) / F64(edge.size)
}

fn bytes_of(color: Rgb) -> List<u8> { copy color.opaque().to_packed().le_bytes()[..3] }

fn cart_with(height: Int, weights: [Int]) -> Cart {
  parts = List.filled_by(weights.size, at => {
    Part { name: "Part", grams: weights[at], shelf: 1, pick: at + 1 }
  })

  Cart { name: "A", shelves_mm: [height], parts }
}

fn only_image(cart: Cart) -> Image { image_of(cart, sheets.for_cart(cart, band)[0]) }

test "every part is drawn in its pick's color, and just the unsafe ones are outlined" {
  (height, is_outside) = each((899, true), (900, false), (1400, false), (1401, true))
  weights: List<Int> = [5001, 5000, 0, 4999, 80_000, 5000, 1, 2, 5001]
  cart = cart_with(height, weights)
  sheet = sheets.for_cart(cart, band)[0]
  image = image_of(cart, sheet)

  for at, grams in weights {
    cell = deck.cell(deck_area(sheet), at)
    expect image.red_edge(cell) == if is_outside and grams > 5000 { 1.0 } else { 0.0 }
    expect image.at(cell.x + 13, cell.y + 100) == bytes_of(ramp.color(at * 125))
  }

  expect image.has_red() == is_outside
}

// The words on the front of the box that's at `index` on the shelf.
fn label_of(image: Image, sheet: Sheet, index: Int) -> List<Text> {
  cell = deck.cell(deck_area(sheet), index)
  image.lines_in(Rect { x: cell.x + 12, y: cell.y + 44, width: 180, height: 120 })
}

test "each box shows its own part's pick, name and weight, and there's no other box" {
  parts: List<Part> = [
    Part { name: "Lower control arm", grams: 5000, shelf: 2, pick: 70 },
    Part { name: "Kühler 軸", grams: 12_345, shelf: 2, pick: 41 },
    Part { name: "Elsewhere", grams: 9000, shelf: 1, pick: 5 },
    Part { name: "Clip", grams: 0, shelf: 2, pick: 41 },
    Part { name: "Front suspension strut with spring and mount LH", grams: 9, shelf: 2, pick: 99 },
    Part { name: "Bolt M14", grams: 640, shelf: 2, pick: -3 },
  ]

  cart = Cart { name: "A", shelves_mm: [1000, each(300, 1200)], parts }
  sheet = sheets.for_cart(cart, band)[1]
  image = image_of(cart, sheet)
  expect List.filled_by(8, index => label_of(image, sheet, index)) == [
    ["#-3", "Bolt M14", "640 g"],
    ["#41", "Kuhler □", "12,345 g"],
    ["#41", "Clip", "0 g"],
    ["#70", "Lower control", "arm", "5,000 g"],
    ["#99", "Front suspension strut with", "spring and mount LH", "9 g"],
    [],
    [],
    [],
  ]
}

test "a name's signs are drawn in the heading, on its box and at the foot" {
  (name, drawn) = each(
    ("Bolt M8×40", "Bolt M8x40"),
    ("Disc Ø320 ±0.1", "Disc ⌀320 ±0.1"),
    ("Elbow 45°", "Elbow 45°"),
    ("Elbow 45\u{ba}", "Elbow 45°"),
    ("Divider 2ⁿ", "Divider 2□"),
    ("Écrou à œil", "Ecrou a oeil"),
    ("Cable 2.5 mm²", "Cable 2.5 mm²"),
    ("Pipe 1½\u{2033}", `Pipe 1½"`),
    ("Pipe 1¼", "Pipe 1¼"),
    ("Stoßdämpfer", "Stossdampfer"),
    ("Kit – line 3", "Kit - line 3"),
  )

  cart = Cart { name, shelves_mm: [300], parts: [Part { name, grams: 7200, shelf: 1, pick: 4 }] }
  sheet = sheets.for_cart(cart, band)[0]
  image = image_of(cart, sheet)
  expect image.lines_in(Rect { x: 0, y: 0, width: 930, height: 66 }) == ["Cart: {drawn}"]
  expect label_of(image, sheet, 0) == ["#4", "{drawn}", "7,200 g"]
  expect image.lines_in(foot_of(image, sheet))[1] == "- pick 4: {drawn}, 7,200 g"
}

test "a long name isn't broken or shortened in the middle of a number" {
  (name, lines) = each(
    ("Schraube-M12×140", "Schraube-M12x|140"),
    ("Schlauchtülle1½", "Schlauchtulle|1½"),
    ("Copper pipe, 1 ½ in", "Copper pipe,|1 ½ in"),
    ("Serial 340123450000000017", "Serial 340123450000000017"),
    ("Front suspension strut with spring Ø320 LH", "Front suspension strut with|spring ⌀320 LH"),
  )

  expect name_on_box(name).join("|") == lines
}

test "a number keeps its exponent, and a ratio both of its terms" {
  (name, lines) = each(
    ("Bleeder-res2.2E6", "Bleeder-res|2.2E6"),
    ("Gearbox-ratio1:10", "Gearbox-ratio|1:10"),
    (
      "High voltage bleeder resistor rated at 2.2E6 ohm",
      "High voltage bleeder|resistor rated at 2.2E6 ohm",
    ),
    (
      "Planetary gearbox for lift drive ratio 1:10 LH",
      "Planetary gearbox for lift|drive ratio 1:10 LH",
    ),
  )

  expect name_on_box(name).join("|") == lines
}

// The lines of the name on the box of a part that's alone on its shelf.
fn name_on_box(name: Str) -> List<Text> {
  cart = Cart { name: "A", shelves_mm: [1000], parts: [Part { name, grams: 1, shelf: 1, pick: 1 }] }
  sheet = sheets.for_cart(cart, band)[0]
  label = label_of(image_of(cart, sheet), sheet, 0)
  expect label.first() == "#1" and label.last() == "1 g"
  copy label[1..label.size - 1]
}

test "long names that differ only in the middle can be told apart on their boxes" {
  side = each("LH", "RH")
  expect name_on_box("Suspension control arm lower {side} with ball joint")
    == ["Suspension control arm lower", "{side} with ball joint"]
}

test "words are broken before a name is shortened, and then it loses its middle" {
  word = "Abcdefghijklmno "
  expect name_on_box(word.repeat(6)) == List.filled(6, "Abcdefghijklmno")
  expect name_on_box(word.repeat(7) + "LH")[3..] == ["efghijklmno Abcdefghijklmno", "LH"]
  expect name_on_box("x".repeat(166) + "LH")[5] == "x".repeat(26) + "LH"
  expect name_on_box("x".repeat(167) + "LH")[5] == "xxxxxxxxxxxxx...xxxxxxxxxxLH"
}

// How many lines the pieces take, if each is kept whole and a space can go at the end of a line.
fn lines_needed(pieces: [Text], columns: Int) -> Int {
  var lines = 1, used = 0
  for piece in pieces {
    if piece != " " and used + piece.size > columns {
      lines += 1
      used = 0
    }

    used += piece.size
  }

  lines
}

// Returns a name as its letters, spaces and numbers, each of which has to be kept whole. It starts
// with an H, whose stem shows the size of the type.
fn random_name(edit rng: random.Rng) -> List<Text> {
  (size, longest_word) =
    (1 + rng.below(if rng.below(2) == 0 { 45 } else { 190 }), 2 + rng.below(30))
  var pieces: List<Text> = ["H"]
  while pieces.join("").size < size {
    for _ in 0..=rng.below(longest_word) { pieces.push(["a", "K", "m"][rng.below(3)]) }
    pieces.push(" ")
    if rng.below(4) == 0 { pieces.push("{rng.below(1_000_000)}") }
  }

  pieces
}

test "a name is whole if its box can hold it, and is at full size if its words fit at that" {
  var rng = random.new(each(1..=4)), seen = Set<Text>()
  names = List.filled_by(100, _ => random_name(edit rng))
  var cart = cart_with(1000, List.filled(names.size, 1))
  for at, pieces in names { cart.parts[at].name = pieces.join("") }
  sheet = sheets.for_cart(cart, band)[0]
  image = image_of(cart, sheet)

  for at, pieces in names {
    name = cart.parts[at].name
    label = label_of(image, sheet, at)
    drawn = label[1..label.size - 1].join("").replace(" ", "")
    Rect { x, y, .. } = deck.cell(deck_area(sheet), at)
    is_full_size = image.at(x + 19, y + 79) == image.at(x + 18, y + 79)
    words = name.words().list().flat_map(word => ["{word}", " "])
    if words.all(word => word.size <= 14) and lines_needed(words, 14) <= 3 {
      expect is_full_size
      seen.add("full size")
    }

    if lines_needed(pieces, 28) <= 6 {
      expect drawn == name.replace(" ", "")
      if lines_needed(words, 28) > 6 { seen.add("broken words") }
    } else {
      expect drawn.contains("...") and not is_full_size
      seen.add("too long")
    }
  }

  expect seen.size == 3
}

test "a box's words can be read on every part of the ramp" {
  cart = cart_with(1000, List.filled(21, 1))
  sheet = sheets.for_cart(cart, band)[0]
  image = image_of(cart, sheet)
  for at in 0..21 {
    expect label_of(image, sheet, at) == ["#{at + 1}", "Part", "1 g"]
  }
}

test "a shelf with nothing over 5000 g has no red anywhere" {
  expect not only_image(cart_with(each(0, 2000), [5000, 1])).has_red()
}

test "a shelf is amber below the band, green within it and violet above it" {
  strongest_channels = [899, 900, 1401].map(height => {
    pixel = only_image(cart_with(height, [])).at(width - 100, 200)
    pixel.find_max_by(level => level) else panic("a pixel has three channels")
  })

  expect strongest_channels == [0, 1, 2]
}

test "a box has a lighter top and a darker side, and casts a shadow on the shelf" {
  cart = cart_with(1000, List.filled(5, 1))
  sheet = sheets.for_cart(cart, band)[0]
  image = image_of(cart, sheet)
  bare_shelf = only_image(cart_with(1000, []))
  for at in 0..5 {
    Rect { x, y, .. } = deck.cell(deck_area(sheet), at)
    front = image.brightness(x + 13, y + 100)
    expect image.brightness(x + 100, y + 35) > front
    expect image.brightness(x + 200, y + 100) < front
    expect image.at(x + 100, y + 35) != bare_shelf.at(x + 100, y + 35)
    expect image.brightness(x + 200, y + 100) < bare_shelf.brightness(x + 200, y + 100) - 20
    expect image.brightness(x + 100, y + 168) < bare_shelf.brightness(x + 100, y + 168) - 20
  }
}

test "a shelf gets lighter from back to front, and its edge gets darker going down" {
  cart = cart_with(each(0, 1000, 2000), [])
  sheet = sheets.for_cart(cart, band)[0]
  image = image_of(cart, sheet)
  shelf = deck_area(sheet)
  [rim, back, middle, front, edge, lower_edge] = [3, 20, 200, 390, 404, 432].map(
    down => image.brightness(shelf.x + 100, shelf.y + down)
  ) else panic("six rows were read")

  expect rim < back < middle < front
  expect front > edge > lower_edge
}

// The claims take it for granted that drawing returns.
test "any part, band and cart can be drawn, with red just if the part is flagged" (
  any_band: Band,
  name: Text,
  shelves_mm: List<plan.Millimeters>,
  part: Part,
  last: plan.Millimeters,
) {
  shelf = shelves_mm.size + 1
  cart = Cart { name, shelves_mm: shelves_mm + [last], parts: [Part { ..part, shelf }] }
  image = Image.of(draw(cart, any_band, sheets.for_cart(cart, any_band)[shelf - 1]))
  expect image.has_red()
    == (part.grams > 5000 and not any_band.waist_mm <= last <= any_band.shoulder_mm)
}

test "the largest numbers and long names fit on a sheet" {
  name = "Wide name ".repeat(500)
  part = Part { name, grams: Int.max_value(), shelf: 1, pick: Int.min_value() }
  expect only_image(Cart { name, shelves_mm: [Int.max_value()], parts: [part] }).has_red()
}

test "the side view marks the sheet's own shelf, at its height" {
  cart = Cart { name: "A", shelves_mm: [1000, 0, 2000], parts: [] }
  marked_rows = sheets.for_cart(cart, band).map(sheet => {
    image = image_of(cart, sheet)
    top = deck_area(sheet).y
    rows = List.filled_by(side_view.height, row => image.at(margin + 140, top + row))
    rows.find(bytes_of(ink)) else panic("no shelf is marked")
  })

  expect marked_rows[2] < marked_rows[0]
  expect marked_rows[0] - marked_rows[2] == marked_rows[1] - marked_rows[0]
}

test "any band and any heights fit in the side view" {
  most = Int.max_value()
  (waist_mm, shoulder_mm) = each((0, 1), (0, most), (most - 1, most))
  cart = Cart { name: "", shelves_mm: [0, each(0, most)], parts: [] }
  extreme = Band { waist_mm, shoulder_mm }
  for sheet in sheets.for_cart(cart, extreme) { expect draw(cart, extreme, sheet).width == width }
}

test "the legend runs from the first pick's color to the last one's" {
  cart = cart_with(1000, [1, 1])
  sheet = sheets.for_cart(cart, band)[0]
  image = image_of(cart, sheet)
  shelf = deck_area(sheet)
  expect image.at(shelf.x, shelf.bottom() + 20) == bytes_of(ramp.color(sheet.tiles[0].step))
  expect image.at(shelf.right() - 1, shelf.bottom() + 20)
    == bytes_of(ramp.color(sheet.tiles[1].step))
}

test "a box's color is on the legend, as far along as its pick is in the order" {
  cart = cart_with(1000, List.filled(5, 1))
  sheet = sheets.for_cart(cart, band)[0]
  image = image_of(cart, sheet)
  shelf = deck_area(sheet)
  for at in 0..5 {
    cell = deck.cell(shelf, at)
    column = (at * (shelf.width - 1)).ceil_div(4)
    expect image.at(shelf.x + column, shelf.bottom() + 20) == image.at(cell.x + 13, cell.y + 100)
  }
}

test "the legend names the whole cart's first and last picks" {
  (picks, first, last) = each(([20, 30, 10], "first: #10", "last: #30"), ([7; 3], "first: #7", ""))
  parts = List.filled_by(3, at => Part { name: "Part", grams: 1, shelf: at + 1, pick: picks[at] })
  cart = Cart { name: "A", shelves_mm: [300, 1000, 1500], parts }
  sheet = sheets.for_cart(cart, band)[0]
  image = image_of(cart, sheet)
  left_half = Rect { x: 240, y: deck_area(sheet).bottom() + 38, width: 480, height: 26 }
  expect image.lines_in(left_half) == [first]
  expect image.lines_in(Rect { ..left_half, x: left_half.right() }).join("\n") == last
}

test "the heading names the cart and the shelf, and the shelf's edge names its zone" {
  (at, place, edge) = each(
    (0, "Shelf 1 of 3: 1401 mm, above the shoulder", "ABOVE THE SHOULDER"),
    (1, "Shelf 2 of 3: 899 mm, below the waist", "BELOW THE WAIST"),
    (2, "Shelf 3 of 3: 900 mm, waist to shoulder", "WAIST TO SHOULDER"),
  )

  cart = Cart { name: "Front axle kit", shelves_mm: [1401, 899, 900], parts: [] }
  sheet = sheets.for_cart(cart, band)[at]
  image = image_of(cart, sheet)
  shelf = deck_area(sheet)
  expect image.lines_in(Rect { x: 0, y: 0, width: 930, height: shelf.y })
    == ["Cart: Front axle kit", place]
  expect image.lines_in(shelf.grown(-4).strip(shelf.height - 34, 26)) == [edge]
}

test "only a shelf with no parts says that it's empty" {
  cart = Cart { ..cart_with(300, [1]), shelves_mm: [300, 300] }
  notices = sheets.for_cart(cart, band).map(sheet => {
    image_of(cart, sheet).lines_in(Rect { x: 560, y: 280, width: 300, height: 60 })
  })

  expect notices == [[], ["Empty shelf"]]
}

fn badge_of(image: Image) -> List<Text> {
  image.lines_in(Rect { x: 940, y: 28, width: 232, height: 52 })
}

// Everything below the legend.
fn foot_of(image: Image, sheet: Sheet) -> Rect {
  y = deck_area(sheet).bottom() + 64
  Rect { x: 0, y, width: image.width, height: image.height - y }
}

test "the badge counts the sheet's own flagged parts, and their boxes say MOVE" {
  var cart = Cart { ..cart_with(300, [6000, 5000, 5001]), shelves_mm: [300, 1000, 1500] }
  for shelf in [2, 3] {
    cart.parts.push(Part { name: "Hub", grams: 9000, shelf, pick: 4 })
  }

  (at, badge, tabs) =
    each((0, "2 TO MOVE", "MOVE,,MOVE"), (1, "Nothing to move", ""), (2, "1 TO MOVE", "MOVE"))

  sheet = sheets.for_cart(cart, band)[at]
  image = image_of(cart, sheet)
  expect badge_of(image) == [badge]
  expect is_red(image.at(940, 28)) == (tabs != "")

  words = List.filled_by(sheet.tiles.size, index => {
    image.lines_in(Rect { ..deck.cell(deck_area(sheet), index), width: 72, height: 24 }).join(" ")
  })

  expect words.join(",") == tabs
}

test "a sheet lists just its flagged parts, in red below the legend" {
  cart = Cart { ..cart_with(300, [6000, 5000, 5001]), shelves_mm: [300, 1000] }
  result = sheets.for_cart(cart, band)
  expect flag_lines(cart, band, result[1]).is_empty()
  expect flag_lines(cart, band, result[0]) == [
    "Too heavy for this height. Move to shelf 2.",
    "- pick 1: Part, 6,000 g",
    "- pick 3: Part, 5,001 g",
  ]

  images = result.map(sheet => image_of(cart, sheet))
  expect images[0].lines_in(foot_of(images[0], result[0])) == flag_lines(cart, band, result[0])
  expect images[1].lines_in(foot_of(images[1], result[1])).is_empty()
  expect images[0].bytes.last_items(3 * width * 2 * line_height)
    .chunks(3)
    .any(pixel => is_red(pixel))
}

test "the foot lists every flagged part of a deep shelf, and says if there's nowhere to put them" {
  cart = cart_with(1500, List.filled_by(13, at => 5001 + at))
  sheet = sheets.for_cart(cart, band)[0]
  image = image_of(cart, sheet)
  expect badge_of(image) == ["13 TO MOVE"]
  expect image.lines_in(foot_of(image, sheet))
    == ["Too heavy for this height. No shelf of this cart is within the band."]
      + List.filled_by(13, at => "- pick {at + 1}: Part, 5,{(at + 1).zero_pad(3)} g")
}

test "a long name doesn't push the pick or the weight out of the foot's list" {
  part = Part { name: "x".repeat(500), grams: 7200, shelf: 1, pick: 4 }
  cart = Cart { name: "A", shelves_mm: [300], parts: [part] }
  sheet = sheets.for_cart(cart, band)[0]
  image = image_of(cart, sheet)
  expect image.lines_in(foot_of(image, sheet))[1]
    == "- pick 4: {"x".repeat(66)}...{"x".repeat(66)}, 7,200 g"
}

test "the heading and the foot keep an exponent or a ratio with its number, or leave out both" {
  number = each("2.2E6", "5e-3", "1:10")
  for before in 58..74 {
    name = "x".repeat(before) + number + "x".repeat(200)
    cart = Cart { name, shelves_mm: [300], parts: [Part { name, grams: 7200, shelf: 1, pick: 4 }] }
    sheet = sheets.for_cart(cart, band)[0]
    image = image_of(cart, sheet)
    heading = image.lines_in(Rect { x: 0, y: 0, width: 930, height: 66 })[0].replace("x", "")
    foot = image.lines_in(foot_of(image, sheet))[1].replace("x", "")
    expect heading == "Cart: ..." or heading == "Cart: {number}..."
    expect foot == "- pick 4: ..., 7,200 g" or foot == "- pick 4: {number}..., 7,200 g"
  }
}

test "a shelf over a limit says so in its badge and at its foot, and nothing is red" {
  overloaded: Text = "OVERLOADED: 9,000 g, limit 8,999 g."
  overfull: Text = "OVERFULL: 2 parts, limit 1."
  (max_grams, max_parts, badge, foot): (Int, Int, Str, List<Text>) = each(
    (9000, 2, "Nothing to move", []),
    (8999, 2, "OVER A LIMIT", [overloaded]),
    (9000, 1, "OVER A LIMIT", [overfull]),
    (8999, 1, "OVER A LIMIT", [overloaded, overfull]),
  )

  cart = Cart { ..cart_with(300, [5000, 4000]), max_grams: [max_grams], max_parts: [max_parts] }
  sheet = sheets.for_cart(cart, band)[0]
  image = image_of(cart, sheet)
  expect badge_of(image) == [badge]
  expect image.lines_in(foot_of(image, sheet)) == foot
  expect not image.has_red()
}

test "a shelf that's over a limit and has a flagged part says both" {
  cart = Cart { ..cart_with(300, [6000]), max_parts: [0] }
  sheet = sheets.for_cart(cart, band)[0]
  image = image_of(cart, sheet)
  halves = [24, 54].map(y => image.lines_in(Rect { x: 940, y, width: 232, height: 30 }))
  expect halves == [["1 TO MOVE"], ["OVER A LIMIT"]]
  expect image.lines_in(foot_of(image, sheet)) == [
    "OVERFULL: 1 part, limit 0.",
    "Too heavy for this height. No shelf of this cart is within the band.",
    "- pick 1: Part, 6,000 g",
  ]
}

test "the foot puts each flagged part under the shelf that it's sent to, even apart from its twin" {
  var cart = Cart {
    ..cart_with(300, [7000, 6000, 7001, 6001]),
    shelves_mm: [300, 1000, 1300],
    max_grams: [99_000, 13_001, 6000],
  }

  cart.parts.push(cart.parts[1])
  sheet = sheets.for_cart(cart, band)[0]
  image = image_of(cart, sheet)
  expect image.lines_in(foot_of(image, sheet)) == [
    "Too heavy for this height. No shelf within the band has room.",
    "- pick 1: Part, 7,000 g",
    "- pick 4: Part, 6,001 g",
    "Too heavy for this height. Move to shelf 2.",
    "- pick 2: Part, 6,000 g",
    "- pick 3: Part, 7,001 g",
    "Too heavy for this height. Move to shelf 3.",
    "- pick 2: Part, 6,000 g",
  ]
}

test "the foot lists flagged parts that are fixed apart from those to move" {
  var cart = Cart { ..cart_with(300, [7000, 6000, 5001, 5000]), shelves_mm: [300, 1000] }
  for index in [0, 2, 3] { cart.parts[index].fixed = true }
  sheet = sheets.for_cart(cart, band)[0]
  image = image_of(cart, sheet)
  expect image.lines_in(foot_of(image, sheet)) == [
    "Too heavy for this height. Fixed to this shelf.",
    "- pick 1: Part, 7,000 g",
    "- pick 3: Part, 5,001 g",
    "Too heavy for this height. Move to shelf 2.",
    "- pick 2: Part, 6,000 g",
  ]
}

test "a moved part's box is tagged with its old shelf, not in red, and its twin's isn't" {
  hub = Part { name: "Hub", grams: 6000, shelf: 1, pick: 2 }
  parts: List<Part> = [hub, hub, hub, Part { ..hub, grams: 5000, pick: 1 }]
  cart = Cart { name: "A", shelves_mm: List.filled(120, 1000), parts }
  var given = copy cart
  given.parts[1].shelf = 120
  given.parts[3].shelf = 2

  sheet = sheets.for_cart(cart, band, given)[0]
  image = image_of(cart, sheet)
  tabs = List.filled_by(4, index => {
    width = if index == 2 { 120 } else { 96 }
    image.lines_in(Rect { ..deck.cell(deck_area(sheet), index), width, height: 24 }).join(" ")
  })

  expect tabs == ["FROM 2", "", "FROM 120", ""]
  expect label_of(image, sheet, 2) == ["#2", "Hub", "6,000 g"]
  expect not image.has_red()
}

// Where FIXED goes on the box that's at `index` on the shelf.
fn tag_area(sheet: Sheet, index: Int) -> Rect {
  Rect { ..deck.cell(deck_area(sheet), index), width: 84, height: 24 }
}

test "a fixed part's box is tagged FIXED in black, and nothing else on the sheet changes" {
  (height, grams) = each((300, 5000), (1000, 9000))
  loose = cart_with(height, [grams, grams, grams])
  var cart = copy loose
  cart.parts[1].fixed = true

  sheet = sheets.for_cart(cart, band)[0]
  tag = tag_area(sheet, 1)
  image = image_of(cart, sheet)
  expect image.lines_in(tag) == ["FIXED"] and image.at(tag.x, tag.y) == bytes_of(ink)

  with_tag_covered = [cart, loose].map(drawn => {
    var canvas = draw(drawn, band, sheets.for_cart(drawn, band)[0])
    canvas.fill(tag, ink)
    canvas.to_ppm()
  })

  expect with_tag_covered[0] == with_tag_covered[1]
}

test "a flagged part that's fixed keeps its whole red outline, and says FIXED and not MOVE" {
  var cart = cart_with(each(899, 1401), [5001])
  cart.parts[0].fixed = true
  sheet = sheets.for_cart(cart, band)[0]
  image = image_of(cart, sheet)
  tag = tag_area(sheet, 0)
  inside_outline = Rect { x: tag.x + 5, y: tag.y + 5, width: tag.width - 5, height: tag.height - 5 }
  expect image.red_edge(deck.cell(deck_area(sheet), 0)) == 1.0
  expect image.lines_in(inside_outline) == ["FIXED"]
  expect image.at(inside_outline.x, inside_outline.y) == bytes_of(ink)
  expect label_of(image, sheet, 0) == ["#1", "Part", "5,001 g"]
}

test "the badge counts no fixed part as one to move, and stays red while one is flagged" {
  (fixed, badge): (List<Int>, Str) =
    each(([2], "2 TO MOVE"), ([0], "1 TO MOVE"), ([0, 1], "2 FLAGGED"), ([0, 1, 2], "2 FLAGGED"))

  var cart = cart_with(300, [6000, 5001, 5000])
  for index in fixed { cart.parts[index].fixed = true }
  image = only_image(cart)
  expect badge_of(image) == [badge] and is_red(image.at(940, 28))
}
