# Reviews

## 2027-01-06, at dfba876
Two minor bugs, both in what's shown when a best's file is damaged. I found none in the rules of play. WIN is the keys `dd.....tddddsgaaa2a1aawddddtddssaa1`. Each case starts with an empty book, on `monday 1` unless it says otherwise.

### Bugs
1. **A win that can't be saved over a damaged best isn't on the book's page.**
   - Input: type WIN, write `x` to monday-1.best, and press Enter twice, `b` and `p`.
   - Right: she can replay that win from the page. NOTES.md says of what can't be saved, "Meanwhile it's in the book's page, and she can go back to it."
   - Seen: the row says only "best can't be read", and `p` says "The book can't read that best."
2. **Breakfast still says that the best can't be read, after it has been saved.**
   - Input: as above, but stay at breakfast, remove monday-1.best and wait a second.
   - Right: the message goes, since she has done what README.md asks, and her win is now the best on disk.
   - Seen: "Not saved" goes, but "The book can't read the best." stays.

### For the owner to decide
I saw each of these. They're named gaps, or follow from the rules, but could hurt a player.
- **One key in an idle game replaces a long run.** Leave game A at tick 0, type WIN in game B and quit it, and press `.` in A. The 35 moves become 1, with no question.
- **A sound run that couldn't be opened is overwritten as soon as it can be.** Save 35 moves, move the file out of the book with a link in its place, start the game and press `.`. Put the file back, and within a second it has 1 move. So too if she takes over a best while the run is damaged, and then restores that run from a backup: its 30 moves went, and she was never asked.
- **`c` discards a second game's newest moves unasked.** While A replays the best, type `d..` in B, and `c` in A within half a second. B goes on showing tick 3 and quits without asking, but its run is gone.
- **With a damaged best, `q` loses the whole win.** In bug 1 it doesn't ask, as settled. But the saved run of 35 moves has been cleared too, so if she quits in order to move the damage away, she starts from the marble.
- **Damage after her last save goes unnoticed.** Play 30 moves, wait a second, and damage or remove the run's file. `q` quits without asking. `b` and Enter on that machine also drop the open run, for tick 0.
- **A hint can give up too soon.** On `friday 144`, `.h` says "rewind 1 tick with u. I see no way from here.", though the machine's own solution still wins from there. I tried one wasted tick in the first 12 on 1,050 machines, and only this one did so.

### Tried, with nothing wrong
- The built program on a terminal, for about 1,000 random actions against a model of ticks, stars and bests: moving, rewinding, hints, winning, quitting, reopening, and taking over with a yes or a no.
- `c` at 200 random moments of a replay, half of them while a stopped second game blocked every save, and after the game itself had been stopped. It always took the tick on the screen.
- Four signals, Ctrl-C and a closed terminal just after a move. Files cut short or linked, the book's folder linked, removed or replaced in mid-run, and an empty, odd or missing `$XDG_STATE_HOME`.
- Bad arguments, the largest seed, a list that scrolls, and resizing during a replay.
- About 25,000 hints after random mistakes, on 150 seeds of each day. None panicked or ran off the line, and the slowest took 33 ms. A fresh plan from each of those places cracked the egg, as did every machine that was called sound.
