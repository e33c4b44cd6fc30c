// A Session runs the view with no terminal.

test "each part is shown between the motions that it accepts and delivers" {
  var session = ui.Session.new((80, 24))
  frame = session.render((edit provider) => with ui.View = edit provider { show() })
  expect frame.text().contains("●seesaw§") and frame.text().contains("▲kettle■")
}
