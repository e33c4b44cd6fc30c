# Reviews

## 2027-01-06, at dfba876
Two minor bugs, both in what's shown when a best's file is damaged. I found none in the rules of play. WIN is the keys `dd.....tddddsgaaa2a1aawddddtddssaa1`. Each case starts with an empty book, on `monday 1` unless it says otherwise.

### Bugs
1. **A win that can't be saved over a damaged best isn't on the book's page.**
   - Input: type WIN, write `x` to monday-1.best, and press Enter twice, `b` and `p`.
   - Right: she can replay that win from the page. NOTES.md says of what can't be saved, "Meanwhile it's in the book's page, and she can go back to it."
   - Seen: the row says only "best can't be read", and `p` says "The book can't read that best."
2. **Breakfast still says that the best can't be read, after it has been saved.**
   - Input: as above, but stay at breakfast, remove monday-1.best and wait a second.
   - Right: the message goes, since she has done what README.md asks, and her win is now the best on disk.
   - Seen: "Not saved" goes, but "The book can't read the best." stays.

### For the owner to decide
I saw each of these. They're named gaps, or follow from the rules, but could hurt a player.
- **One key in an idle game replaces a long run.** Leave game A at tick 0, type WIN in game B and quit it, and press `.` in A. The 35 moves become 1, with no question.
- **A sound run that couldn't be opened is overwritten as soon as it can be.** Save 35 moves, move the file out of the book with a link in its place, start the game and press `.`. Put the file back, and within a second it has 1 move. So too if she takes over a best while the run is damaged, and then restores that run from a backup: its 30 moves went, and she was never asked.
- **`c` discards a second game's newest moves unasked.** While A replays the best, type `d..` in B, and `c` in A within half a second. B goes on showing tick 3 and quits without asking, but its run is gone.
- **With a damaged best, `q` loses the whole win.** In bug 1 it doesn't ask, as settled. But the saved run of 35 moves has been cleared too, so if she quits in order to move the damage away, she starts from the marble.
- **Damage after her last save goes unnoticed.** Play 30 moves, wait a second, and damage or remove the run's file. `q` quits without asking. `b` and Enter on that machine also drop the open run, for tick 0.
- **A hint can give up too soon.** On `friday 144`, `.h` says "rewind 1 tick with u. I see no way from here.", though the machine's own solution still wins from there. I tried one wasted tick in the first 12 on 1,050 machines, and only this one did so.

### Tried, with nothing wrong
- The built program on a terminal, for about 1,000 random actions against a model of ticks, stars and bests: moving, rewinding, hints, winning, quitting, reopening, and taking over with a yes or a no.
- `c` at 200 random moments of a replay, half of them while a stopped second game blocked every save, and after the game itself had been stopped. It always took the tick on the screen.
- Four signals, Ctrl-C and a closed terminal just after a move. Files cut short or linked, the book's folder linked, removed or replaced in mid-run, and an empty, odd or missing `$XDG_STATE_HOME`.
- Bad arguments, the largest seed, a list that scrolls, and resizing during a replay.
- About 25,000 hints after random mistakes, on 150 seeds of each day. None panicked or ran off the line, and the slowest took 33 ms. A fresh plan from each of those places cracked the egg, as did every machine that was called sound.

## 2027-01-06, second review, at 4024c6b
This one looked where the first didn't: at what's drawn and advised during play, a full disk, and the terminal's keys. It found three bugs, all in what she's told. None breaks a rule of play or loses a run. WIN is as above, and each case starts with an empty book, on a screen of 80 by 24.

### Bugs
1. **A wrong part just before a gap passes as a repair, and she's sent for a part that the machine doesn't have.**
   - Input: on `monday 103`, type `dsdg1`, which fits the skittle in the ramp's gap. Then type `awts` and Space, which brings a seesaw to the seesaw's gap next door.
   - Right: the skittle is red, and "Needs" asks for the ramp. NOTES.md says, "A wrong part is marked red in its own stage". It excuses neighbors that work together, but here only a mug could follow the skittle, and this machine has none, in a stage or on the floor.
   - Seen: the skittle is drawn as sound, its `×` goes, and Space won't take it back. "Needs" asks for `■?§`. With the right seesaw in hand, she's told "Nothing that she holds belongs here." The skittle is blamed only once she forces the seesaw in with `1`. A search of the first 11 moves on Monday to Wednesday, seeds 0 to 150, found about 20 more places like it.
2. **Once a wrong part has fired, "Needs" can ask for a part that doesn't exist.**
   - Input: on `tuesday 387`, type `....dssddgddwd1a`, which hangs the trapdoor on a hook just as the reaction arrives.
   - Right: it asks for a rewind, as it does when the next stage came with the machine. No part in the game turns a roll into heat, so the run can't be saved.
   - Seen: "Needs  ●?▲ in 1", and "This gap needs a part that takes a marble and gives heat."
3. **The book's page says "no best yet" under a machine that has one.** This is minor.
   - Input: on `monday 1`, type WIN, Enter twice, `n.bp`, and Down.
   - Right: the message about Tuesday goes when she chooses Monday.
   - Seen: "That machine has no best yet." stays, with Monday's "★★★ finish 35" chosen.

### For the owner to decide
- **A replay often doesn't show her.** It follows the reaction, and has no key to look elsewhere. In a win on `sunday 3`, she was out of the picture for 55 of its 238 frames, and only marked in the line under the title. That makes it hard to see where she wasted time, or when to press `c`.
- **Quitting can turn a winning hint into "no way".** On `friday 276`, `.hgdgdd1gd2gdd1sgaa2aaasa1h` says "go →↑↑, then take the seesaw", and the hints go on to the egg. Quit there and come back, and `h` says "rewind 3 ticks with u. I see no way from here." NOTES.md does say that advice isn't kept.
- **`h` costs two stars when there's nothing left to hint at.** WIN and `h` says "there's nothing left to repair", and turns ★★★ into ★ for that run, even if she rewinds or takes it over. `h` is next to `g`, and never asks.
- **`q` can ask when only a best is unsaved.** Type WIN, write `x` to monday-1.best, press Enter twice, type `rdd`, wait a second, and press `q`. It asks "Quit, and give up on this egg?", though both moves are saved. The ticket says that it doesn't ask then. NOTES.md says so too, but also that it asks in mid-run whenever the screen says "Not saved".
- **A best that was won while the clock was ahead stays at the top of the list.** I dated Monday's records a year ahead, and played Monday and then Tuesday. Monday was still first.

### Tried, with nothing wrong
- About 34,000 screens of the built program, on 140 machines, with random mistakes, jams and rewinds, against a separate model of the rules: each stage's name and marks, the parts on the floor, the countdowns in the picture, ladders, her place and hands, and "Every link is sound". So too the report and the finish at all 140 breakfasts.
- 3,500 machines, 700 of them with seeds near the largest. All were made, no two were alike, and each missing fuse lay on the floor. Following the hints from the marble mended every one, whichever hand she used when both held the same part.
- Writes that fail part way, as on a full disk, through a win and a change of machine. The old run stayed whole, and all was saved once there was room. Eight kills during fast typing lost 0.4 seconds at most.
- Ctrl-Z and `fg` in play and in a replay, pasted and non-ASCII text, control keys, the other code for an arrow, `NO_COLOR`, and small and wide screens.
- A book of 5,000 Sunday runs and bests, whose page opened in 0.3 seconds.
