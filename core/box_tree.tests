import ./samples { at }

test "the tree finds what a scan finds" (corners: List<(i8, i8)>, x: i8, y: i8, eighths: u8) {
  var segments = List<(Point, Point)>(), from = at(0, 0)
  for (east, north) in corners + [(i8(9), i8(9))] {
    segments.push((from, at(east, north)))
    from = at(east, north)
  }

  reach = Int(eighths) / 8
  var expected = List<Int>(), found = List<Int>()
  for index, (a, b) in segments {
    if min(a.x, b.x) - reach <= x <= max(a.x, b.x) + reach
        and min(a.y, b.y) - reach <= y <= max(a.y, b.y) + reach {
      expected.push(index)
    }
  }

  BoxTree.new(segments).each_near(at(x, y), reach, index => found.push(index))
  expect found.sorted() == expected
}
