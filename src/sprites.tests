fn drawn(part: Part, pose: Pose, is_mirrored: Bool) -> Text {
  var frame = Frame.new((width, height))
  draw(edit frame, 0, 0, part, pose, is_mirrored)
  frame.text()
}

test "every picture is the same size" {
  strip = strips[Int(each(Part.all))]
  expect strip.size >= 4
  expect strip.all(rows => rows.size == height and rows.all(row => tui.display_width(row) == width))
}

test "every part moves while it fires" {
  part = each(Part.all)
  expect drawn(part, :firing(0), false) != drawn(part, :firing(part.ticks - 1), false)
}

test "a picture is turned around on a floor that runs leftward" {
  expect drawn(:kettle, :ready, false).contains(" ▟████▙▞")
  expect drawn(:kettle, :ready, true).contains("  ▚▟████▙")
}
