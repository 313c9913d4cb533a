// A picture in memory. Colors are blended in linear light, and kept as sRGB bytes.
import shading { Rgb, Rgba, Vec2, vec2 }

// In pixels, from the top left corner.
pub data Rect { x: Int, y: Int, width: Int, height: Int }

pub fn Rect.right(self) -> Int { @x + @width }
pub fn Rect.bottom(self) -> Int { @y + @height }

pub fn Rect.grown(self, margin: Int) -> Rect {
  Rect { x: @x - margin, y: @y - margin, width: @width + 2 * margin, height: @height + 2 * margin }
}

// Returns the full-width strip that starts `down` pixels below the top.
pub fn Rect.strip(self, down: Int, height: Int) -> Rect { Rect { ..self, y: @y + down, height } }

pub fn Rect.size(self) -> Vec2 { vec2(F32(@width), F32(@height)) }

// Drawing outside it panics, since a part that was clipped away would go unnoticed.
pub type Canvas { pub readonly width: Size, pub readonly height: Size, pixels: List<u32> }

pub fn Canvas.new(width: Size, height: Size, background: Rgb) -> Canvas {
  Canvas { width, height, pixels: List.filled(width * height, background.opaque().to_packed()) }
}

fn Canvas.contains(self, area: Rect) -> Bool {
  0 <= area.x <= area.right() <= @width and 0 <= area.y <= area.bottom() <= @height
}

pub fn Canvas.fill(edit self, area: Rect, color: Rgb) {
  require @contains(area)

  pixel = color.opaque().to_packed()
  for y in area.y..area.bottom() {
    for x in area.x..area.right() { @pixels[y * @width + x] = pixel }
  }
}

// Fills the area with a gradient from top to bottom.
pub fn Canvas.fade(edit self, area: Rect, top: Rgb, bottom: Rgb) {
  for row in 0..area.height {
    color = top.mix(bottom, F32(row) / F32(max(area.height - 1, 1)))
    @fill(Rect { ..area, y: area.y + row, height: 1 }, color)
  }
}

// Draws a frame just inside the area's edge.
pub fn Canvas.outline(edit self, area: Rect, thickness: Int, color: Rgb) {
  @fill(Rect { ..area, height: thickness }, color)
  @fill(Rect { ..area, y: area.bottom() - thickness, height: thickness }, color)
  @fill(Rect { ..area, width: thickness }, color)
  @fill(Rect { ..area, x: area.right() - thickness, width: thickness }, color)
}

// Lays the shader's colors over the area. It's given each pixel's center, from the area's corner.
pub fn Canvas.shade(edit self, area: Rect, shader: fn(Vec2) -> Rgba) {
  require @contains(area)

  for row in 0..area.height {
    for column in 0..area.width {
      paint = shader(vec2(F32(column), F32(row)) + 0.5)
      if paint.a == 0 { continue }
      edit pixel = @pixels[(area.y + row) * @width + area.x + column]
      pixel = Rgba.from_packed(pixel).rgb().mix(paint.rgb(), paint.a).opaque().to_packed()
    }
  }
}

// Returns a binary PPM file.
pub fn Canvas.to_ppm(self) -> List<u8> {
  var file = concat(["P6\n{@width} {@height}\n255\n"])
  file.reserve(3 * @pixels.size)
  for pixel in @pixels { file.extend(pixel.le_bytes()[..3]) }
  file
}
