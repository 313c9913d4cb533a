// These tests read the pixels back from the PPM file. The helpers come first, and then the tests of
// each area of a sheet.
import random
import ./plan { Band, Part }
import ./ramp
import ./reading { Image, is_red }

const band = Band { waist_mm: 900, shoulder_mm: 1400 }

// A cart with one shelf, and a part of each weight. They're picked in the order given.
fn cart_with(height: Int, weights: [Int]) -> Cart {
  parts = List.filled_by(weights.size, at => {
    Part { name: "Part", grams: weights[at], shelf: 1, pick: at + 1 }
  })

  Cart { name: "A", shelves_mm: [height], parts }
}

// A sheet, and the picture that's drawn from it.
data Page { sheet: Sheet, image: Image }

fn Page.of(cart: Cart, take sheet: Sheet) -> Page {
  Page { image: Image.of(draw(cart, band, sheet)), sheet }
}

fn page_of(cart: Cart, shelf: Int = 1) -> Page {
  Page.of(cart, sheets.for_cart(cart, band)[shelf - 1])
}

// The heading's first line, as far as the badge.
const title_area = Rect { x: 0, y: 0, width: 930, height: 66 }
const inside_badge = Rect { x: 940, y: 28, width: 232, height: 52 }
const middle_of_shelf = Rect { x: 560, y: 280, width: 300, height: 60 }

fn Page.title(self) -> List<Text> { @image.lines_in(title_area) }
fn Page.heading(self) -> List<Text> { @image.lines_in(Rect { ..title_area, height: @shelf().y }) }
fn Page.badge(self) -> List<Text> { @image.lines_in(inside_badge) }
fn Page.has_red_badge(self) -> Bool { is_red(@image.at(inside_badge.x, inside_badge.y)) }

fn Page.shelf(self) -> Rect { deck_area(@sheet) }

// The space for the box that's at `index` on the shelf.
fn Page.cell(self, index: Int) -> Rect { deck.cell(@shelf(), index) }

// The words on the front of the box.
fn Page.label(self, index: Int) -> List<Text> {
  cell = @cell(index)
  @image.lines_in(Rect { x: cell.x + 12, y: cell.y + 44, width: 180, height: 120 })
}

// A tag is as wide as its text needs, so it's looked for by a text of that length.
fn Page.tag_area(self, index: Int, as_wide_as: Str) -> Rect {
  Rect { ..@cell(index), width: 12 * as_wide_as.size + 24, height: 24 }
}

fn Page.tag(self, index: Int, as_wide_as: Str) -> Text {
  @image.lines_in(@tag_area(index, as_wide_as)).join(" ")
}

// All the words below the legend.
fn Page.foot(self) -> List<Text> {
  y = @shelf().bottom() + 64
  @image.lines_in(Rect { x: 0, y, width: @image.width, height: @image.height - y })
}

// The share of the area's edge that's red.
fn Image.red_edge(self, area: Rect) -> F64 {
  var edge = List<List<u8>>()
  for x in area.x..area.right() { edge += [@at(x, area.y), @at(x, area.bottom() - 1)] }
  for y in area.y..area.bottom() { edge += [@at(area.x, y), @at(area.right() - 1, y)] }
  F64(edge.count(pixel => is_red(pixel))) / F64(edge.size)
}

fn bytes_of(color: Rgb) -> List<u8> { copy color.opaque().to_packed().le_bytes()[..3] }

// The lines of the name on the box of a part that's alone on its shelf.
fn name_on_box(name: Str) -> List<Text> {
  cart = Cart { name: "A", shelves_mm: [1000], parts: [Part { name, grams: 1, shelf: 1, pick: 1 }] }
  label = page_of(cart).label(0)
  expect label.first() == "#1" and label.last() == "1 g"
  copy label[1..label.size - 1]
}

// How many lines the pieces take, if each is kept whole and a space can go at the end of a line.
fn lines_needed(pieces: [Text], columns: Int) -> Int {
  var lines = 1, used = 0
  for piece in pieces {
    if piece != " " and used + piece.size > columns {
      lines += 1
      used = 0
    }

    used += piece.size
  }

  lines
}

// Returns a name as its letters, spaces and numbers, each of which has to be kept whole. It starts
// with an H, whose stem shows the size of the type.
fn random_name(edit rng: random.Rng) -> List<Text> {
  (size, longest_word) =
    (1 + rng.below(if rng.below(2) == 0 { 45 } else { 190 }), 2 + rng.below(30))
  var pieces: List<Text> = ["H"]
  while pieces.join("").size < size {
    for _ in 0..=rng.below(longest_word) { pieces.push(["a", "K", "m"][rng.below(3)]) }
    pieces.push(" ")
    if rng.below(4) == 0 { pieces.push("{rng.below(1_000_000)}") }
  }

  pieces
}

// The boxes

test "every part is drawn in its pick's color, and just the unsafe ones are outlined" {
  (height, is_outside) = each((899, true), (900, false), (1400, false), (1401, true))
  weights: List<Int> = [5001, 5000, 0, 4999, 80_000, 5000, 1, 2, 5001]
  page = page_of(cart_with(height, weights))

  for at, grams in weights {
    cell = page.cell(at)
    expect page.image.red_edge(cell) == if is_outside and grams > 5000 { 1.0 } else { 0.0 }
    expect page.image.at(cell.x + 13, cell.y + 100) == bytes_of(ramp.color(at * 125))
  }

  expect page.image.has_red() == is_outside
}

test "a shelf with nothing over 5000 g has no red anywhere" {
  expect not page_of(cart_with(each(0, 2000), [5000, 1])).image.has_red()
}

test "each box shows its own part's pick, name and weight, and there's no other box" {
  parts: List<Part> = [
    Part { name: "Lower control arm", grams: 5000, shelf: 2, pick: 70 },
    Part { name: "Kühler 軸", grams: 12_345, shelf: 2, pick: 41 },
    Part { name: "Elsewhere", grams: 9000, shelf: 1, pick: 5 },
    Part { name: "Clip", grams: 0, shelf: 2, pick: 41 },
    Part { name: "Front suspension strut with spring and mount LH", grams: 9, shelf: 2, pick: 99 },
    Part { name: "Bolt M14", grams: 640, shelf: 2, pick: -3 },
  ]

  cart = Cart { name: "A", shelves_mm: [1000, each(300, 1200)], parts }
  page = page_of(cart, 2)
  expect List.filled_by(8, index => page.label(index)) == [
    ["#-3", "Bolt M14", "640 g"],
    ["#41", "Kuhler □", "12,345 g"],
    ["#41", "Clip", "0 g"],
    ["#70", "Lower control", "arm", "5,000 g"],
    ["#99", "Front suspension strut with", "spring and mount LH", "9 g"],
    [],
    [],
    [],
  ]
}

test "a box's words can be read on every part of the ramp" {
  page = page_of(cart_with(1000, List.filled(21, 1)))
  for at in 0..21 { expect page.label(at) == ["#{at + 1}", "Part", "1 g"] }
}

test "a box has a lighter top and a darker side, and casts a shadow on the shelf" {
  page = page_of(cart_with(1000, List.filled(5, 1)))
  bare_shelf = page_of(cart_with(1000, [])).image
  for at in 0..5 {
    Rect { x, y, .. } = page.cell(at)
    front = page.image.brightness(x + 13, y + 100)
    expect page.image.brightness(x + 100, y + 35) > front
    expect page.image.brightness(x + 200, y + 100) < front
    expect page.image.at(x + 100, y + 35) != bare_shelf.at(x + 100, y + 35)
    expect page.image.brightness(x + 200, y + 100) < bare_shelf.brightness(x + 200, y + 100) - 20
    expect page.image.brightness(x + 100, y + 168) < bare_shelf.brightness(x + 100, y + 168) - 20
  }
}

// Their tags

test "a moved part's box is tagged with its old shelf, not in red, and its twin's isn't" {
  hub = Part { name: "Hub", grams: 6000, shelf: 1, pick: 2 }
  parts: List<Part> = [hub, hub, hub, Part { ..hub, grams: 5000, pick: 1 }]
  cart = Cart { name: "A", shelves_mm: List.filled(120, 1000), parts }
  var given = copy cart
  given.parts[1].shelf = 120
  given.parts[3].shelf = 2

  page = Page.of(cart, sheets.for_cart(cart, band, given)[0])
  tags = List.filled_by(4, index => page.tag(index, if index == 2 { "FROM 120" } else { "FROM 2" }))
  expect tags == ["FROM 2", "", "FROM 120", ""]
  expect page.label(2) == ["#2", "Hub", "6,000 g"]
  expect not page.image.has_red()
}

test "a fixed part's box is tagged FIXED in black, and nothing else on the sheet changes" {
  (height, grams) = each((300, 5000), (1000, 9000))
  loose = cart_with(height, [grams, grams, grams])
  var cart = copy loose
  cart.parts[1].fixed = true

  page = page_of(cart)
  tag = page.tag_area(1, "FIXED")
  expect page.image.lines_in(tag) == ["FIXED"] and page.image.at(tag.x, tag.y) == bytes_of(ink)

  with_tag_covered = [cart, loose].map(drawn => {
    var canvas = draw(drawn, band, sheets.for_cart(drawn, band)[0])
    canvas.fill(tag, ink)
    canvas.to_ppm()
  })

  expect with_tag_covered[0] == with_tag_covered[1]
}

test "a flagged part that's fixed keeps its whole red outline, and says FIXED and not MOVE" {
  var cart = cart_with(each(899, 1401), [5001])
  cart.parts[0].fixed = true
  page = page_of(cart)
  tag = page.tag_area(0, "FIXED")
  inside_outline = Rect { x: tag.x + 5, y: tag.y + 5, width: tag.width - 5, height: tag.height - 5 }
  expect page.image.red_edge(page.cell(0)) == 1.0
  expect page.image.lines_in(inside_outline) == ["FIXED"]
  expect page.image.at(inside_outline.x, inside_outline.y) == bytes_of(ink)
  expect page.label(0) == ["#1", "Part", "5,001 g"]
}

// Names

test "a name's signs are drawn in the heading, on its box and at the foot" {
  (name, drawn) = each(
    ("Bolt M8×40", "Bolt M8x40"),
    ("Disc Ø320 ±0.1", "Disc ⌀320 ±0.1"),
    ("Elbow 45°", "Elbow 45°"),
    ("Elbow 45\u{ba}", "Elbow 45°"),
    ("Divider 2ⁿ", "Divider 2□"),
    ("Écrou à œil", "Ecrou a oeil"),
    ("Cable 2.5 mm²", "Cable 2.5 mm²"),
    ("Pipe 1½\u{2033}", `Pipe 1½"`),
    ("Pipe 1¼", "Pipe 1¼"),
    ("Stoßdämpfer", "Stossdampfer"),
    ("Kit – line 3", "Kit - line 3"),
  )

  cart = Cart { name, shelves_mm: [300], parts: [Part { name, grams: 7200, shelf: 1, pick: 4 }] }
  page = page_of(cart)
  expect page.title() == ["Cart: {drawn}"]
  expect page.label(0) == ["#4", "{drawn}", "7,200 g"]
  expect page.foot()[1] == "- pick 4: {drawn}, 7,200 g"
}

test "a long name isn't broken or shortened in the middle of a number" {
  (name, lines) = each(
    ("Schraube-M12×140", "Schraube-M12x|140"),
    ("Schlauchtülle1½", "Schlauchtulle|1½"),
    ("Copper pipe, 1 ½ in", "Copper pipe,|1 ½ in"),
    ("Serial 340123450000000017", "Serial 340123450000000017"),
    ("Front suspension strut with spring Ø320 LH", "Front suspension strut with|spring ⌀320 LH"),
  )

  expect name_on_box(name).join("|") == lines
}

test "a number keeps its exponent, and a ratio both of its terms" {
  (name, lines) = each(
    ("Bleeder-res2.2E6", "Bleeder-res|2.2E6"),
    ("Gearbox-ratio1:10", "Gearbox-ratio|1:10"),
    (
      "High voltage bleeder resistor rated at 2.2E6 ohm",
      "High voltage bleeder|resistor rated at 2.2E6 ohm",
    ),
    (
      "Planetary gearbox for lift drive ratio 1:10 LH",
      "Planetary gearbox for lift|drive ratio 1:10 LH",
    ),
  )

  expect name_on_box(name).join("|") == lines
}

test "long names that differ only in the middle can be told apart on their boxes" {
  side = each("LH", "RH")
  expect name_on_box("Suspension control arm lower {side} with ball joint")
    == ["Suspension control arm lower", "{side} with ball joint"]
}

test "words are broken before a name is shortened, and then it loses its middle" {
  word = "Abcdefghijklmno "
  expect name_on_box(word.repeat(6)) == List.filled(6, "Abcdefghijklmno")
  expect name_on_box(word.repeat(7) + "LH")[3..] == ["efghijklmno Abcdefghijklmno", "LH"]
  expect name_on_box("x".repeat(166) + "LH")[5] == "x".repeat(26) + "LH"
  expect name_on_box("x".repeat(167) + "LH")[5] == "xxxxxxxxxxxxx...xxxxxxxxxxLH"
}

test "a name is whole if its box can hold it, and is at full size if its words fit at that" {
  var rng = random.new(each(1..=4)), seen = Set<Text>()
  names = List.filled_by(100, _ => random_name(edit rng))
  var cart = cart_with(1000, List.filled(names.size, 1))
  for at, pieces in names { cart.parts[at].name = pieces.join("") }
  page = page_of(cart)

  for at, pieces in names {
    name = cart.parts[at].name
    label = page.label(at)
    drawn = label[1..label.size - 1].join("").replace(" ", "")
    Rect { x, y, .. } = page.cell(at)
    is_full_size = page.image.at(x + 19, y + 79) == page.image.at(x + 18, y + 79)
    words = name.words().list().flat_map(word => ["{word}", " "])
    if words.all(word => word.size <= 14) and lines_needed(words, 14) <= 3 {
      expect is_full_size
      seen.add("full size")
    }

    if lines_needed(pieces, 28) <= 6 {
      expect drawn == name.replace(" ", "")
      if lines_needed(words, 28) > 6 { seen.add("broken words") }
    } else {
      expect drawn.contains("...") and not is_full_size
      seen.add("too long")
    }
  }

  expect seen.size == 3
}

test "a long name doesn't push the pick or the weight out of the foot's list" {
  part = Part { name: "x".repeat(500), grams: 7200, shelf: 1, pick: 4 }
  cart = Cart { name: "A", shelves_mm: [300], parts: [part] }
  page = page_of(cart)
  expect page.foot()[1] == "- pick 4: {"x".repeat(66)}...{"x".repeat(66)}, 7,200 g"
}

test "the heading and the foot keep an exponent or a ratio with its number, or leave out both" {
  number = each("2.2E6", "5e-3", "1:10")
  for before in 58..74 {
    name = "x".repeat(before) + number + "x".repeat(200)
    cart = Cart { name, shelves_mm: [300], parts: [Part { name, grams: 7200, shelf: 1, pick: 4 }] }
    page = page_of(cart)
    heading = page.title()[0].replace("x", "")
    foot = page.foot()[1].replace("x", "")
    expect heading == "Cart: ..." or heading == "Cart: {number}..."
    expect foot == "- pick 4: ..., 7,200 g" or foot == "- pick 4: {number}..., 7,200 g"
  }
}

// The shelf and the side view

test "a shelf is amber below the band, green within it and violet above it" {
  strongest_channels = [899, 900, 1401].map(height => {
    pixel = page_of(cart_with(height, [])).image.at(width - 100, 200)
    pixel.find_max_by(level => level) else panic("a pixel has three channels")
  })

  expect strongest_channels == [0, 1, 2]
}

test "a shelf gets lighter from back to front, and its edge gets darker going down" {
  page = page_of(cart_with(each(0, 1000, 2000), []))
  shelf = page.shelf()
  [rim, back, middle, front, edge, lower_edge] = [3, 20, 200, 390, 404, 432].map(
    down => page.image.brightness(shelf.x + 100, shelf.y + down)
  ) else panic("six rows were read")

  expect rim < back < middle < front
  expect front > edge > lower_edge
}

test "only a shelf with no parts says that it's empty" {
  cart = Cart { ..cart_with(300, [1]), shelves_mm: [300, 300] }
  notices = [1, 2].map(shelf => page_of(cart, shelf).image.lines_in(middle_of_shelf))
  expect notices == [[], ["Empty shelf"]]
}

test "the side view marks the sheet's own shelf, at its height" {
  cart = Cart { name: "A", shelves_mm: [1000, 0, 2000], parts: [] }
  marked_rows = [1, 2, 3].map(shelf => {
    page = page_of(cart, shelf)
    top = page.shelf().y
    rows = List.filled_by(side_view.height, row => page.image.at(margin + 140, top + row))
    rows.find(bytes_of(ink)) else panic("no shelf is marked")
  })

  expect marked_rows[2] < marked_rows[0]
  expect marked_rows[0] - marked_rows[2] == marked_rows[1] - marked_rows[0]
}

// The legend

test "the legend runs from the first pick's color to the last one's" {
  page = page_of(cart_with(1000, [1, 1]))
  shelf = page.shelf()
  expect page.image.at(shelf.x, shelf.bottom() + 20)
    == bytes_of(ramp.color(page.sheet.tiles[0].step))
  expect page.image.at(shelf.right() - 1, shelf.bottom() + 20)
    == bytes_of(ramp.color(page.sheet.tiles[1].step))
}

test "a box's color is on the legend, as far along as its pick is in the order" {
  page = page_of(cart_with(1000, List.filled(5, 1)))
  shelf = page.shelf()
  for at in 0..5 {
    cell = page.cell(at)
    column = (at * (shelf.width - 1)).ceil_div(4)
    expect page.image.at(shelf.x + column, shelf.bottom() + 20)
      == page.image.at(cell.x + 13, cell.y + 100)
  }
}

test "the legend names the whole cart's first and last picks" {
  (picks, first, last) = each(([20, 30, 10], "first: #10", "last: #30"), ([7; 3], "first: #7", ""))
  parts = List.filled_by(3, at => Part { name: "Part", grams: 1, shelf: at + 1, pick: picks[at] })
  cart = Cart { name: "A", shelves_mm: [300, 1000, 1500], parts }
  page = page_of(cart)
  left_half = Rect { x: 240, y: page.shelf().bottom() + 38, width: 480, height: 26 }
  expect page.image.lines_in(left_half) == [first]
  expect page.image.lines_in(Rect { ..left_half, x: left_half.right() }).join("\n") == last
}

// The heading and the badge

test "the heading names the cart and the shelf, and the shelf's edge names its zone" {
  (number, place, edge) = each(
    (1, "Shelf 1 of 3: 1401 mm, above the shoulder", "ABOVE THE SHOULDER"),
    (2, "Shelf 2 of 3: 899 mm, below the waist", "BELOW THE WAIST"),
    (3, "Shelf 3 of 3: 900 mm, waist to shoulder", "WAIST TO SHOULDER"),
  )

  cart = Cart { name: "Front axle kit", shelves_mm: [1401, 899, 900], parts: [] }
  page = page_of(cart, number)
  shelf = page.shelf()
  expect page.heading() == ["Cart: Front axle kit", place]
  expect page.image.lines_in(shelf.grown(-4).strip(shelf.height - 34, 26)) == [edge]
}

test "the badge counts the sheet's own flagged parts, and their boxes say MOVE" {
  var cart = Cart { ..cart_with(300, [6000, 5000, 5001]), shelves_mm: [300, 1000, 1500] }
  for shelf in [2, 3] {
    cart.parts.push(Part { name: "Hub", grams: 9000, shelf, pick: 4 })
  }

  (number, badge, tags) =
    each((1, "2 TO MOVE", "MOVE,,MOVE"), (2, "Nothing to move", ""), (3, "1 TO MOVE", "MOVE"))

  page = page_of(cart, number)
  expect page.badge() == [badge]
  expect page.has_red_badge() == (tags != "")

  words = List.filled_by(page.sheet.tiles.size, index => page.tag(index, "MOVE"))
  expect words.join(",") == tags
}

test "the badge counts no fixed part as one to move, and stays red while one is flagged" {
  (fixed, badge): (List<Int>, Str) =
    each(([2], "2 TO MOVE"), ([0], "1 TO MOVE"), ([0, 1], "2 FLAGGED"), ([0, 1, 2], "2 FLAGGED"))

  var cart = cart_with(300, [6000, 5001, 5000])
  for index in fixed { cart.parts[index].fixed = true }
  page = page_of(cart)
  expect page.badge() == [badge] and page.has_red_badge()
}

test "a shelf over a limit says so in its badge and at its foot, and nothing is red" {
  overloaded: Text = "OVERLOADED: 9,000 g, limit 8,999 g."
  overfull: Text = "OVERFULL: 2 parts, limit 1."
  (max_grams, max_parts, badge, foot): (Int, Int, Str, List<Text>) = each(
    (9000, 2, "Nothing to move", []),
    (8999, 2, "OVER A LIMIT", [overloaded]),
    (9000, 1, "OVER A LIMIT", [overfull]),
    (8999, 1, "OVER A LIMIT", [overloaded, overfull]),
  )

  cart = Cart { ..cart_with(300, [5000, 4000]), max_grams: [max_grams], max_parts: [max_parts] }
  page = page_of(cart)
  expect page.badge() == [badge]
  expect page.foot() == foot
  expect not page.image.has_red()
}

test "a shelf that's over a limit and has a flagged part says both" {
  cart = Cart { ..cart_with(300, [6000]), max_parts: [0] }
  page = page_of(cart)
  halves = [24, 54].map(y => page.image.lines_in(Rect { ..inside_badge, y, height: 30 }))
  expect halves == [["1 TO MOVE"], ["OVER A LIMIT"]]
  expect page.foot() == [
    "OVERFULL: 1 part, limit 0.",
    "Too heavy for this height. No shelf of this cart is within the band.",
    "- pick 1: Part, 6,000 g",
  ]
}

// The foot

test "a sheet lists just its flagged parts, in red below the legend" {
  cart = Cart { ..cart_with(300, [6000, 5000, 5001]), shelves_mm: [300, 1000] }
  (low, safe) = (page_of(cart, 1), page_of(cart, 2))
  expect flag_lines(cart, band, safe.sheet).is_empty()
  expect flag_lines(cart, band, low.sheet) == [
    "Too heavy for this height. Move to shelf 2.",
    "- pick 1: Part, 6,000 g",
    "- pick 3: Part, 5,001 g",
  ]

  expect low.foot() == flag_lines(cart, band, low.sheet)
  expect safe.foot().is_empty()
  expect low.image.bytes.last_items(3 * width * 2 * line_height)
    .chunks(3)
    .any(pixel => is_red(pixel))
}

test "the foot lists every flagged part of a deep shelf, and says if there's nowhere to put them" {
  cart = cart_with(1500, List.filled_by(13, at => 5001 + at))
  page = page_of(cart)
  expect page.badge() == ["13 TO MOVE"]
  expect page.foot()
    == ["Too heavy for this height. No shelf of this cart is within the band."]
      + List.filled_by(13, at => "- pick {at + 1}: Part, 5,{(at + 1).zero_pad(3)} g")
}

test "the foot puts each flagged part under the shelf that it's sent to, even apart from its twin" {
  var cart = Cart {
    ..cart_with(300, [7000, 6000, 7001, 6001]),
    shelves_mm: [300, 1000, 1300],
    max_grams: [99_000, 13_001, 6000],
  }

  cart.parts.push(cart.parts[1])
  page = page_of(cart)
  expect page.foot() == [
    "Too heavy for this height. No shelf within the band has room.",
    "- pick 1: Part, 7,000 g",
    "- pick 4: Part, 6,001 g",
    "Too heavy for this height. Move to shelf 2.",
    "- pick 2: Part, 6,000 g",
    "- pick 3: Part, 7,001 g",
    "Too heavy for this height. Move to shelf 3.",
    "- pick 2: Part, 6,000 g",
  ]
}

test "the foot lists flagged parts that are fixed apart from those to move" {
  var cart = Cart { ..cart_with(300, [7000, 6000, 5001, 5000]), shelves_mm: [300, 1000] }
  for index in [0, 2, 3] { cart.parts[index].fixed = true }
  page = page_of(cart)
  expect page.foot() == [
    "Too heavy for this height. Fixed to this shelf.",
    "- pick 1: Part, 7,000 g",
    "- pick 3: Part, 5,001 g",
    "Too heavy for this height. Move to shelf 2.",
    "- pick 2: Part, 6,000 g",
  ]
}

// Extreme plans

// The claims take it for granted that drawing returns.
test "any part, band and cart can be drawn, with red just if the part is flagged" (
  any_band: Band,
  name: Text,
  shelves_mm: List<plan.Millimeters>,
  part: Part,
  last: plan.Millimeters,
) {
  shelf = shelves_mm.size + 1
  cart = Cart { name, shelves_mm: shelves_mm + [last], parts: [Part { ..part, shelf }] }
  image = Image.of(draw(cart, any_band, sheets.for_cart(cart, any_band)[shelf - 1]))
  expect image.has_red()
    == (part.grams > 5000 and not any_band.waist_mm <= last <= any_band.shoulder_mm)
}

test "the largest numbers and long names fit on a sheet" {
  name = "Wide name ".repeat(500)
  part = Part { name, grams: Int.max_value(), shelf: 1, pick: Int.min_value() }
  expect page_of(Cart { name, shelves_mm: [Int.max_value()], parts: [part] }).image.has_red()
}

test "any band and any heights fit in the side view" {
  most = Int.max_value()
  (waist_mm, shoulder_mm) = each((0, 1), (0, most), (most - 1, most))
  cart = Cart { name: "", shelves_mm: [0, each(0, most)], parts: [] }
  extreme = Band { waist_mm, shoulder_mm }
  for sheet in sheets.for_cart(cart, extreme) { expect draw(cart, extreme, sheet).width == width }
}
