// Which key has just been pressed.
import extra/term_ui as ui
import extra/tui { Key }
import ./layout { Direction }

pub fn is_typed(char: Char) -> Bool { ui.is_pressed(:char(char)) }

table walking_keys(direction: Direction) -> (Key, Char) {
  :left  => (:left, 'a')
  :right => (:right, 'd')
  :up    => (:up, 'w')
  :down  => (:down, 's')
}

pub fn is_walking(direction: Direction) -> Bool {
  (arrow, letter) = walking_keys(direction)
  ui.is_pressed(arrow) or is_typed(letter)
}
