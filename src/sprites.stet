// The parts' pictures. In sprites.txt each name is followed by a strip of frames: the part at rest,
// some of it firing, and the part once it has fired. Motion goes through them from left to right.
import extra/tui { Color, Frame, Style }
import ./palette { motion_color }
import ./parts { Part }

pub const width = 10
pub const height = 3

// `firing` holds how many ticks ago it began.
pub type Pose = ready | firing(Int) | fired

type Picture = List<Text>

const sheet: [u8] = embed "sprites.txt"
const strips: List<List<Picture>> = Part.all.map(read_strip)

fn read_strip(part: Part) -> List<Picture> {
  lines = sheet.utf8_lossy().lines().map(line => "{line}")
  title = lines.find_where(line => line == part.name) else panic("a part has no picture")
  rows = lines[title + 1..title + 1 + height]
  List.filled_by(rows[0].count("|"), index => rows.map(row => "{row.split('|').list()[index]}"))
}

fn picture(part: Part, pose: Pose) -> read Picture {
  strip = strips[Int(part)]
  strip[
    match pose {
      :ready => 0
      :firing(ticks) => 1 + ticks * (strip.size - 2) / part.ticks
      :fired => strip.size - 1
    }
  ]
}

table tint(part: Part) -> u8 {
  :ramp or :seesaw or :trapdoor or :fuse   => 137
  :marble or :spoon or :pulley or :toaster => 109
  :skittle or :dominoes or :candle or :egg => 187
  :mug or :kettle                          => 73
  :boot or :teabag                         => 131
  :lighter or :balloon                     => 168
  :cannon                                  => 103
  :honey                                   => 214
  :tortoise                                => 71
}

// Marbles, flames, string, steam, ash and yolk have the same color in every picture.
fn color_of(char: Char, part: Part) -> Color {
  match char {
    '●' => motion_color(:roll)
    '▲' | '^' | '*' => motion_color(:heat)
    '┄' | '┊' => motion_color(:pull)
    '~' | '.' | ':' => :numbered(245)
    '@' => :numbered(220)
    else => :numbered(tint(part))
  }
}

// Each is followed by its mirror image.
const mirror_pairs: List<Char> = "\u{2571}\u{2572}╭╮╰╯▟▙▜▛▐▌▗▖▝▘▞▚┫┣()".char_list()

fn mirrored(char: Char) -> Char {
  if mirror_pairs.find(char) is some(at) { mirror_pairs[at ^ 1] } else { char }
}

pub fn draw(edit frame: Frame, left: Int, top: Int, part: Part, pose: Pose, is_mirrored: Bool) {
  is_done = pose is :fired and part is not :egg
  for row, line in picture(part, pose) {
    for column, char in line.char_list() {
      if char == ' ' { continue }
      style = Style { color: color_of(char, part), bold: pose is :firing(_), dim: is_done }
      if is_mirrored {
        frame.put(left + width - 1 - column, top + row, "{mirrored(char)}", style)
      } else {
        frame.put(left + column, top + row, "{char}", style)
      }
    }
  }
}
