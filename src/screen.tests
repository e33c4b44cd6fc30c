// What the lines around the picture say.
import system { FakeDisk }
import ./player { Player }
import ./week { MachineId }

with Fs, Disk, FileInfo, FileControl = FakeDisk.new()

const readme: Str = embed "../README.md"

test "the example in README.md is what's drawn, and a wider screen has it in the middle" {
  (_, some(rest)) = readme.cut_text("```text\n") else panic("it has no picture")
  shown = rest.cut_text("```").0.lines()
  var player = Player.coming_back(MachineId { day: :tuesday, seed: 5 })
  expect player.press("dddgdgdd1").lines() == shown and shown.size == 24
  player.session.resize((120, 24))
  expect player.screen().lines().map(line => "{line}") == shown.map(line => " ".repeat(20) + line)
}

test "the lines say what's needed, what she holds and what Space would do" {
  var player = Player()
  screen = player.press("d....")
  expect screen.contains("Needs  ●skittle■ in 5") and screen.contains("Space: take the skittle")
  expect screen.contains("·Ö■─×0")
  expect player.press(" ").contains("1 ●skittle■    2 empty")
}

test "the overview shows where a wanted part can be had" {
  var player = Player()
  expect player.press("dd...").contains("·+■─×0")
}

test "each of the next faults has its own countdown, and says which floor it's on" {
  var player = Player.on(:tuesday, 5)
  expect player.screen().contains("●skittle■ in 14   §trapdoor● in 21 ↓1   ●seesaw§ in 23 ↓1   +2")
}

test "a refusal is explained, until her next move" {
  var player = Player()
  expect player.press("d ").contains("can't be taken until it has fired")
  expect player.press(".")
    .contains("The skittle stage takes a marble and gives a push, in 2 ticks.")
}

test "each refusal on Monday is explained and costs nothing, and the ladder is pointed out" {
  var player = Player.coming_back()
  expect player.press("a").contains("She can't go that way. Only a ladder leads to another floor.")
  expect player.press("1").contains("That hand is empty.")
  screen = player.press("t")
  expect screen.contains("That's built into the machine.") and screen.contains("tick 0   ★★★\n")
  expect screen.lines().first_where(line => line.contains("Hands"))?.ends_with("↓ ladder") == true
}

test "a jam is explained" {
  var player = Player()
  expect player.press(".".repeat(10))
    .contains("Jammed! The reaction died in the gap for the skittle.")
}
