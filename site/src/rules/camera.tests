type Move = drag(i16, i16) | zoom(u8, u8, u8)

test "the forest covers the frame or is centered in it, however it's moved" (
  width: u16,
  height: u16,
  moves: List<Move>,
) {
  frame = Frame { width: F64(width) + 1.0, height: F64(height) + 1.0 }
  var camera = Camera { x: 0.0, y: 0.0 }.fitted(frame)
  for move in moves {
    camera = match move {
      :drag(across, down) => camera.dragged(frame, F64(across), F64(down))
      :zoom(factor, x, y) => camera.zoomed(frame, F64(factor) / 64.0, F64(x), F64(y))
    }

    seen = camera.extent(frame)
    covers_across = seen.left > -0.001 and seen.left + seen.width < 3000.001
    covers_down = seen.top > -0.001 and seen.top + seen.height < 2000.001
    expect covers_across or (covers_down and camera.x == 1500.0)
    expect covers_down or (covers_across and camera.y == 1000.0)
  }
}

const square = Frame { width: 860.0, height: 860.0 }

test "a drag moves the ground with the pointer" {
  camera = Camera { x: 1500.0, y: 1000.0, zoom: 2.0 }
  expect camera.dragged(square, 100.0, -40.0) == Camera { x: 1450.0, y: 1020.0, zoom: 2.0 }
}

test "a zoom keeps the same ground under the pointer, even when it's stopped at the closest" {
  camera = Camera { x: 1500.0, y: 1000.0 }
  expect camera.under(square, 30.0, 830.0) == (1100.0, 1400.0)
  for factor in [2.0, 50.0] {
    expect camera.zoomed(square, factor, 30.0, 830.0).under(square, 30.0, 830.0) == (1100.0, 1400.0)
  }
}
