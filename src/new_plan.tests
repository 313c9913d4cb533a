import ./plan { Cart, Part }

const sample: Str = embed "../test/plans/one-hub.json"

test "only the shelf numbers change, however the plan is laid out and whatever its names are" {
  written = "\u{feff}"
    + `{"carts":[{"parts":[{"shelf":<1>,"name":"shelf","grams":1,"pick":-0},`
    + "\r\n\t"
    + `{"pick": 1, "name": "\"shelf\": 1, \u00d8 Ø \\", "grams": 1, "\u0073helf" :  <2> }],`
    + `"max_parts":[1,1,1,1,1,1,1,1,1,1],"shelves_mm":[0,0,0,0,0,0,0,0,0,0],"name":""},`
    + `{"name":"shelf" ,"shelves_mm":[0],"parts":[]},`
    + `{"name":"C","shelves_mm":[0,0],"parts":[{"name":"","grams":1,"pick":1,"shelf":<3>}]}],`
    + `"band":{"shoulder_mm":2,"waist_mm":1}}`
    + "\n\n"

  given = written.replace("<1>", "1").replace("<2>", "10").replace("<3>", "2")
  wanted = written.replace("<1>", "10").replace("<2>", "9").replace("<3>", "1")
  expect contents(given, plan.parse(wanted)) == wanted.bytes
  expect contents(given, plan.parse(given)) == given.bytes
}

test "`fixed` is kept just as it was written, even if it's false" {
  field = each(`"fixed": true`, `"fixed":false`, `"\u0066ixed" :  true `)
  given = sample.replace(`"shelf"`, field + `, "shelf"`)
  wanted = given.replace(`"shelf": 1`, `"shelf": 2`)
  expect contents(given, plan.parse(wanted)) == wanted.bytes
}

test "any parts can be given new shelves" (name: Text, parts: List<(Part, u8, u8)>) {
  cart = Cart { name, shelves_mm: List.filled(256, 0), parts: [] }
  var given = Plan { ..plan.parse(sample), carts: [cart, cart] }, wanted = copy given
  for at, (part, from, to) in parts {
    given.carts[at % 2].parts.push(Part { ..part, shelf: Int(from) + 1 })
    wanted.carts[at % 2].parts.push(Part { ..part, shelf: Int(to) + 1 })
  }

  expect contents(json.pretty(json.encode(given)), wanted) == json.pretty(json.encode(wanted)).bytes
}
