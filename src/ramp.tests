fn steps_of(picks: List<Int>) -> List<Int> {
  order = PickOrder.of(picks)
  picks.map(pick => Int(order.step(pick)))
}

test "picks are spread evenly over the whole ramp, whatever their gaps, ties and order" {
  expect steps_of([1, 2, 3, 4, 5]) == [0, 250, 500, 750, 1000]
  expect steps_of([900, 10, 20, 10]) == [1000, 0, 500, 0]
  expect steps_of([Int.max_value(), Int.min_value(), 0]) == [1000, 0, 500]
  expect steps_of([7, 7]) == [0, 0]
  expect steps_of([]).is_empty()
}

test "a pick's step is its share of the different picks before it" (picks: List<Int>) {
  different = Set.of(picks)
  expect steps_of(picks) == picks.map(pick => {
    different.count(other => other < pick) * 1000 / max(different.size - 1, 1)
  })
}

fn saved_bytes(step: Step) -> [u8; 4] { color(step).opaque().to_packed().le_bytes() }

test "no channel of a saved color ever rises along the ramp, or jumps" {
  for step in 0..last_step {
    for channel in 0..3 {
      fall = Int(saved_bytes(step)[channel]) - Int(saved_bytes(step + 1)[channel])
      expect 0 <= fall <= 1
    }
  }
}

test "a cart of 100 picks has a different color for each" {
  for step in 0..=last_step - 10 { expect saved_bytes(step) != saved_bytes(step + 10) }
}
