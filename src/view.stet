// What the screen shows, and what each key does.
import extra/term_ui as ui
import ./palette
import ./parts { Part }

pub fn show() {
  for part in Part.all { ui.styled_text(palette.tag(part)) }
  if ui.is_pressed(:char('q')) { ui.quit() }
}
