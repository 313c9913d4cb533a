import tasks

const sample: Str = embed "../test/plans/one-hub.json"

// Returns why the sample is refused once `from` is changed to `to`.
fn refusal(from: Str, to: Str) -> Text {
  _ = parse(sample.replace(from, to)) catch e { return e.message }
  "accepted"
}

test "a plan is read as it's written" {
  hub = Part { name: "Hub", grams: 6000, shelf: 1, pick: 1 }
  expect parse(sample) == Plan {
    band: Band { waist_mm: 900, shoulder_mm: 1400 },
    carts: [Cart { name: "A", shelves_mm: [300, 1000], parts: [hub] }],
  }
}

test "a part on a shelf that the cart doesn't have is refused" {
  shelf = each(-1, 0, 3)
  expect refusal(`"shelf": 1`, "\"shelf\": {shelf}")
    == "Hub is on shelf {shelf}, but cart A has 2 shelves"
}

test "the first cart with no shelves is named, even if a part is on a missing shelf too" {
  Plan { band, carts } = parse(sample)
  stray = Cart { ..carts[0], parts: [Part { ..carts[0].parts[0], shelf: 3 }] }
  spare = Cart { name: "Spare", shelves_mm: [], parts: each([], carts[0].parts) }
  plan = Plan { band, carts: [each(carts[0], stray), spare, Cart { ..spare, name: "Later" }] }
  expect parse(json.encode(plan)) fails Invalid {
    message: "cart Spare has no shelves (it's cart 2 of 3)",
  }
}

test "a cart that has shelves and no parts is sound" {
  written = Plan { ..parse(sample), carts: [Cart { name: "Spare", shelves_mm: [0], parts: [] }] }
  expect parse(json.encode(written)) == written
}

test "any sound plan is read whole" (band: Band, carts: List<Cart>, last: Cart) {
  var written = Plan { band, carts: carts + [last] }
  for edit cart in written.carts {
    cart.shelves_mm.push(0)
    shelves = cart.shelves_mm.size
    for edit part in cart.parts { part.shelf = part.shelf.floor_mod(shelves) + 1 }
    if edit cart.max_grams is some(limits) {
      limits.grow_to(shelves, 0)
      limits.truncate(shelves)
    }

    if edit cart.max_parts is some(limits) {
      limits.grow_to(shelves, 0)
      limits.truncate(shelves)
    }
  }

  expect parse(json.encode(written)) == written
}

test "a cart may have either list of limits, or both" {
  (fields, max_grams, max_parts): (Str, List<Grams>?, List<Count>?) = each(
    (`"max_grams": [0, 9000]`, [0, 9000], none),
    (`"max_parts": [4, 0]`, none, [4, 0]),
    (`"max_parts": [1, 2], "max_grams": [3, 4]`, [3, 4], [1, 2]),
  )

  expect parse(sample.replace(`"parts"`, fields + `, "parts"`)).carts
    == [Cart { ..parse(sample).carts[0], max_grams, max_parts }]
}

test "limits are refused by name, unless they're a whole number of 0 or more for each shelf" {
  field = each("max_grams", "max_parts")
  (list, message) = each(
    ("[]", "{field} has 0 limits, but cart A has 2 shelves"),
    ("[4]", "{field} has 1 limit, but cart A has 2 shelves"),
    ("[4, 4, 4]", "{field} has 3 limits, but cart A has 2 shelves"),
    ("[4, -1]", "line 3: \"carts[0].{field}[1]\": can't be negative"),
    ("[4, 1.5]", "line 3: \"carts[0].{field}[1]\": must be a whole number"),
    ("[4, null]", "line 3: \"carts[0].{field}[1]\": is null"),
    ("null", "line 3: \"carts[0].{field}\": is null"),
  )

  expect refusal(`"parts"`, "\"{field}\": {list}, \"parts\"") == message
}

test "a part is fixed only if it says so" {
  (field, fixed) = each(("", false), (`"fixed": false, `, false), (`"fixed": true, `, true))
  expect parse(sample.replace(`"pick"`, field + `"pick"`)).carts[0].parts
    == [Part { name: "Hub", grams: 6000, shelf: 1, pick: 1, fixed }]
}

test "`fixed` is refused by name, unless it's true or false" {
  (value, reason) = each(
    ("null", "is null"),
    (each(`"yes"`, `"true"`, `""`, "0", "1", "[]", "[true]", `{}`), "must be true or false"),
    (`true, "fixed": false`, "appears twice"),
  )

  expect refusal(`"pick"`, "\"fixed\": {value}, \"pick\"")
    == "line 3: \"carts[0].parts[0].fixed\": {reason}"
}

test "a repeated list is refused, so that it can't hide the first one's parts" {
  expect refusal("}]}]}", `}], "parts": []}]}`) == `line 3: "carts[0].parts": appears twice`
  expect refusal("}]}]}", `}]}], "carts": []}`) == `line 3: "carts": appears twice`
}

test "a second plan after the first is refused, and isn't ignored" {
  expect parse(sample + sample) fails Invalid { .. }
}

test "a mistake is refused with its place" {
  expect refusal("6000", "-1") == `line 3: "carts[0].parts[0].grams": can't be negative`
  expect refusal("6000", "5000.5") == `line 3: "carts[0].parts[0].grams": must be a whole number`
  expect refusal("300", "-300") == `line 2: "carts[0].shelves_mm[0]": can't be negative`
  expect refusal("1400", "900") == `line 1: "band": the waist must be lower than the shoulder`
  expect refusal(`"grams": 6000, `, "") == `line 3: "carts[0].parts[0].grams": is needed`
  expect refusal(`"pick"`, `"grams"`) == `line 3: "carts[0].parts[0].grams": appears twice`
  expect refusal(`"pick"`, `"count"`)
    == `"carts[0].parts[0]": line 3: the name at column 57 isn't allowed here`
  expect refusal("]}]}", "") == "line 4: must be JSON, but ends too soon"
}

test "a damaged plan is read or refused, without a panic or a hang" (position: u16, byte: u8?) {
  var source = copy sample.bytes
  at = Int(position) % source.size
  if byte is some(new_byte) { source[at] = new_byte } else { source.truncate(at) }
  _ = tasks.isolated(
    limits: tasks.Limits { cpu: :total(1s), memory: 1 << 28 },
    () => parse(source).carts.size catch Invalid(_) { 0 },
  )
}
