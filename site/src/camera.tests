test "a wide window starts with the whole hill, unstretched" {
  (width, height) = each((720, 400), (1440, 900), (2400, 900))
  shown = Camera(width, height).shown()
  expect shown.top_left.x.abs() < 0.01 and shown.top_left.y < 0.01
  expect shown.size.x > 719.99 and shown.size.y > 399.99
  expect (shown.size.x / shown.size.y - F32(width) / F32(height)).abs() < 0.001
}

test "zooming keeps the same place under the pointer" {
  var camera = Camera(1440, 800)
  camera.follow(Motion { x: 400.0, y: 300.0, scale: 3.0 })
  expect (camera.place_at(400.0, 300.0) - vec2(200, 150)).length() < 0.01
  expect (camera.top_of_row(160) - 360.0).abs() < 0.01
}

test "a window with no size still has a camera" { expect Camera(0, 0).shown().size.x > 0 }
