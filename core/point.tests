const origin = Point { x: 0, y: 0 }

test "a point exactly at the limit is within it" {
  expect origin.is_within(5, Point { x: -3, y: 4 })
  expect not origin.is_within(5, Point { x: 5, y: 1 })
  expect origin.is_within(0, origin)
}

test "a distance is rounded to the nearest meter" (a: Point, b: Point) {
  exact = F64(a.x - b.x).hypot(F64(a.y - b.y))
  expect (F64(a.distance(b)) - exact).abs() <= 0.5
}
