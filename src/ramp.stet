// The color ramp for pick order, from pale for the first pick to dark for the last.
import shading { Rgb, srgb }

pub const last_step = 1000

// A place on the ramp.
pub type Step = Int where 0 <= it <= last_step

// A cart's pick numbers, each once. A pick's place on the ramp goes by its rank among them, so
// picks 10, 20 and 900 are spread as evenly as 1, 2 and 3.
pub type PickOrder { pub readonly picks: List<Int> }
  claim @picks.is_sorted()
  claim every at in 1..@picks.size { @picks[at - 1] < @picks[at] }

pub fn PickOrder.of(take picks: List<Int>) -> PickOrder {
  claim every pick in old picks { result.picks.has(pick) }
  claim every pick in result.picks { (old picks).has(pick) }

  picks.sort()
  picks.dedup()
  PickOrder { picks }
}

pub fn PickOrder.step(self, pick: Int) -> Step {
  proved require @picks.has(pick)

  // The first pick starts the ramp, and the last one ends it.
  claim if @picks.all(other => pick <= other) { result == 0 }
  claim if @picks.size > 1 and @picks.all(other => other <= pick) { result == last_step }

  if @picks.size == 1 { return 0 }
  rank = @picks.partition_point(other => other < pick)
  rank * last_step / (@picks.size - 1)
}

pub proof fn steps_follow_picks(order: PickOrder, earlier: Int, later: Int) {
  require order.picks.has(earlier), order.picks.has(later), earlier <= later
  claim order.step(earlier) <= order.step(later)
}

// Every channel falls from each stop to the next, so rounding to bytes can't make a later pick
// lighter. The stops are about equally far apart in lightness, and none is near the flags' red.
const stops = [srgb(0xfbf3c4), srgb(0x96d6b4), srgb(0x3aa0ac), srgb(0x22639c), srgb(0x16286c)]

pub fn color(step: Step) -> Rgb {
  steps_per_stop = last_step / (stops.size - 1)
  stop = step / steps_per_stop
  if step == last_step { return stops[stop] }
  stops[stop].mix(stops[stop + 1], F32(step % steps_per_stop) / F32(steps_per_stop))
}
