fn cube(x: F64, y: F64, z: F64) -> Solid {
  solid(around(x, 1.0), around(y, 1.0), around(z, 1.0), :wood)
}

test "a solid hides the one that it's right of, in front of or on top of" {
  near = each(cube(2.0, 0.0, 0.0), cube(0.0, 2.0, 0.0), cube(0.0, 0.0, 2.0))
  expect hides(near, cube(0.0, 0.0, 0.0)) and not hides(cube(0.0, 0.0, 0.0), near)
  expect not hides(cube(20.0, 0.0, 0.0), near)
}

test "a stack is painted from the bottom up" {
  expect back_to_front([cube(0.0, 0.0, 4.0), cube(0.0, 0.0, 0.0), cube(0.0, 0.0, 2.0)]) == [1, 2, 0]
}

test "what's framed is in the middle of the canvas, and clear of its margin" {
  solids = [cube(50.0, -7.0, 3.0)]
  camera = Camera.framing(solids, Point { x: 200.0, y: 100.0 }, 10.0)
  middle = Point { x: 100.0, y: 50.0 }
  expect camera.project(solids[0].center()).distance(middle) < 0.001
  expect is_hidden(camera.backdrop(middle), solids)
  expect not is_hidden(camera.backdrop(Point { x: F64(each(0..200)), y: 9.0 }), solids)
}
