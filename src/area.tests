test "parts are joined if they're close, for their borders" {
  var parts = List<Area>()
  for left in [0, 20, 500] {
    add_part(edit parts, Area { left, top: 0, width: 8, height: 8 }, 16)
  }

  expect parts.map(part => (part.left, part.width)) == [(0, 28), (500, 8)]
}
