import shading { black, srgb, white }

// One character for each pixel: # for black, . for white and + for anything else.
fn Canvas.rows(self) -> List<Text> {
  marks = @pixels.map(pixel => match pixel & 0xffffff {
    0 => "#"
    0xffffff => "."
    else => "+"
  })

  List.filled_by(@height, y => marks[y * @width..(y + 1) * @width].join(""))
}

test "a PPM has its header, and then red, green and blue bytes row by row" {
  var canvas = Canvas(2, 2, srgb(0x010203))
  canvas.fill(Rect { x: 1, y: 0, width: 1, height: 1 }, srgb(0xff8000))
  pixels: List<u8> = [1, 2, 3, 255, 128, 0, 1, 2, 3, 1, 2, 3]
  expect canvas.to_ppm() == concat(["P6\n2 2\n255\n", pixels])
}

test "an outline is closed, and stays inside its area" {
  var canvas = Canvas(6, 4, white)
  canvas.outline(Rect { x: 1, y: 1, width: 4, height: 3 }, 1, black)
  expect canvas.rows() == ["......", ".####.", ".#..#.", ".####."]
}

test "a gradient starts and ends on its two colors" {
  var canvas = Canvas(1, 3, white)
  canvas.fade(Rect { x: 0, y: 0, width: 1, height: 3 }, black, white)
  expect canvas.rows() == ["#", "+", "."]
}

test "a shader's alpha says how much of the picture it hides" {
  var canvas = Canvas(4, 1, white)
  canvas.shade(Rect { x: 1, y: 0, width: 3, height: 1 }, at => black.with_alpha((at.x - 0.5) / 2))
  expect canvas.rows() == ["..+#"]
}
