// The sheets' colors, apart from the pick order's ramp.
import shading { Rgb, srgb, white }
import ./reach { Zone }

pub const paper = srgb(0xfafaf8)
pub const ink = srgb(0x14181f)
pub const faint_ink = srgb(0x565e6b)

// Nothing but a flag is red.
pub const flag_red = srgb(0xd90f1c)

const amber = srgb(0xf3d3a0)
const green = srgb(0xaccf88)
const violet = srgb(0xd6cbf0)

pub fn tint(zone: Zone) -> Rgb {
  match zone {
    :low => amber
    :safe => green
    :high => violet
  }
}

// Returns whichever of dark and white text is easier to read.
pub fn ink_on(background: Rgb) -> Rgb {
  luminance = 0.2126 * background.r + 0.7152 * background.g + 0.0722 * background.b
  if luminance > 0.25 { ink } else { white }
}
