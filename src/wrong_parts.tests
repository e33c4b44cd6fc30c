// What she sees once she has fitted a wrong part. hud.tests tries every such part against a model.
import system { FakeDisk }
import ./app { App }
import ./palette { danger, run }
import ./player { Player }
import ./samples { needs_detour, puzzle_of }
import ./week { MachineId }

with Fs, Disk, FileInfo, FileControl = FakeDisk.new()

// What follows "Needs", without the floors that the faults are on.
fn needs(screen: Str) -> Text {
  listed = screen.cut_text("Needs").1 else panic("it doesn't say what's needed")
  listed.cut('\n').0
    .words()
    .filter(word => not word.starts_with("↑") and not word.starts_with("↓"))
    .join(" ")
}

// Whether a shelf in the picture, and not just "Needs", has this name in red.
fn Player.shows_in_red(edit self, name: Str) -> Bool {
  @frame().runs().any(row => {
    row.any(piece => piece.text.contains("─")) and row.has(run("{name}", danger))
  })
}

test "a wrong part doesn't change what's needed" {
  var player = Player.on(:tuesday, 5)

  // She fits the skittle in the gap for the trapdoor.
  expect player.press("dddgddsaa1").contains("§trapdoor● in 11   ●seesaw§ in 13   +2")
}

test "a part is wrong if the machine has nothing that could follow it" {
  var player = Player.on(:monday, 103)
  screen = player.press("dsdg1")
  expect needs(screen) == "●ramp● in 19 ●seesaw§ in 21 ●skittle■ in 29"
  expect screen.contains("Space: take the skittle") and screen.contains("but should give a marble")
  expect player.shows_in_red("skittle")
  expect needs(player.press("awts ")) == "●ramp● in 14 ●skittle■ in 24"
  expect player.screen().contains("tick 10 ")
}

test "a part is wrong if all that could follow it fires too late" {
  var player = Player.on(:monday, 191)
  screen = player.press("ddgaasd1")
  expect needs(screen) == "●seesaw§ in 3 ●skittle■ in 20 ■spoon● in 22"
  expect screen.contains("Space: take the seesaw") and player.shows_in_red("seesaw")
}

test "a part is sound if one that could follow it has fired, or will in time" {
  var player = Player.on(:monday, 212)
  expect needs(player.press("sdddgaasa1")).contains("§?§ in 22")
  expect not player.screen().contains("Space: take") and not player.shows_in_red("seesaw")
  expect needs(player.press("dwawdddtaaasds ")) == "§trapdoor● in 9"
  player = Player.on(:monday, 244)
  expect needs(player.press("dgdssa1")) == "●skittle■ in 8 ■?▲ in 31"
}

// ## Once it has begun to fire

test "until it fires, she's still asked for the right part" {
  var player = Player.on(:monday, 103)
  expect needs(player.press("dsdg1{".".repeat(18)}")).starts_with("●ramp● in 1 ")
  expect needs(player.press(".")).starts_with("rewind! Jam in 2")
}

test "a wrong part on a hook has to come off, and once it has fired she has to rewind" {
  var stages = needs_detour()
  stages[1].spare = :mug
  var player = Player()
  player.app = App.of(:monday, 1, puzzle_of(stages, "g>>1<t>>>1"))
  expect player.press("dgd1").contains("Needs  bare hook in 1   ●skittle■ in 5")
  expect player.press(".").contains("Needs  rewind! Jam in 2   ●skittle■ in 4")
}

test "once a wrong part fires and nothing can follow it, both lines ask for a rewind" {
  var player = Player.on(:tuesday, 387)
  screen = player.press("....dssddgddwd1a")
  expect needs(screen).starts_with("rewind! Jam in 1")
  expect screen.contains("Nothing can mend this gap in time now. Press u to rewind.")
}

test "a gap that can't be mended keeps its ? in the picture" {
  var player = Player.coming_back(MachineId { day: :tuesday, seed: 387 })
  screen = player.press("....dssddgddwd1a")
  expect needs(screen).starts_with("rewind! Jam in 1") and screen.contains("▲────?───●")
}
