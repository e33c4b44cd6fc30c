# Ahead of the Egg

Ahead of the Egg is a puzzle game for the terminal. An inventor has already released the first marble when she notices that her egg-cracking machine has parts missing. You walk her through the machine while it runs, and repair each link just before the chain reaction arrives. The machine moves only when she does, so you can take your time to think.

## Running it
Build the game, and then start it in one of these ways.

    stet build
    tmp/main               # Go on where you left off, or begin with a new Monday machine.
    tmp/main sunday        # Play the largest machine, which has 77 stages and 21 gaps.
    tmp/main tuesday 5     # Choose a seed. A day and a seed always give the same machine.

## An example
This starts the game with an empty book of saved runs, and leaves yours alone.

    XDG_STATE_HOME=$(mktemp -d) tmp/main tuesday 5

Press Enter to close the help page, and then type `dddgdgdd1`. The inventor walks right, picks up a skittle and a tortoise, and fits the skittle in the first gap. A terminal of 80 by 24 then shows this.

```text
 Ahead of the Egg   Tuesday's breakfast   seed 5   tick 9   ★★★
 ·+·■──Ö∪──××────××+─0
  ╲ ╱                ▄▄              ╭──╮ ~~~                            O
   ║╲            ▄▄▀▀       o▄▖     ▟████▙▞~  ━━━━━━╲●╱  █▆▄▂           ▟█▙
   ║ ╲______ ▄▄▀▀╱╲     ┄┄┄╯███    ^▜████▛^      ╱╲      █████▇▅▃▂▁     ▜█▛
  ■─marble─●›●─seesaw─§›§lighter─▲›▲─kettle─■›■─spoon──●›●──ramp──●›●skittle─■╮
                                                                   ╭Ö◘        │
  ╓╖▁▁▁▁▁▁▁▁▁▁▁▁▁▁▁▁▁▁▁▁▁▁▁▁▁▁▁▁▁▁▁▁▁▁▁▁▁▁▁▁▁▁▁▁▁▁▁▁▁▁▁▁▁╓╖▁▁▁▁▁▁▁▁▟█▙trapdoor│
  ╟╢                    ┌╌╌╌╌╌╌╌╌┐ ┌╌╌╌╌╌╌╌╌┐   ╭┄(+)╮   ┄┄┄┄▐██▌╮      ┬     │
  ╟╢  ▗▄▖       ▗▄o┄┄┄┄ ╎ in 14  ╎ ╎ in 12  ╎   ┊    █   ╟╢  ▝██▘╯      │     │
  ┄┄┄┄╲▄╱       ███     └╌╌╌╌╌╌╌╌┘ └╌╌╌╌╌╌╌╌┘ ┄┄█    ╰┄┄ ╟╢   ▛▀▀▀▀     ╰╯    │
 ╭§─balloon▲‹▲─lighter§‹§─seesaw─●‹●trapdoor§‹§─pulley─§‹§───mug──■‹■──hook──■╯
 │╟╢                                                     ╟╢
 │╟╢▁▁▁▁▁▁▁▁▁╓╖▁▁▁▁▁▁▁▁▁▁▁▁▁▁▁▁▁▁▁▁▁▁▁▁▁▁▁▁▁▁▁╓╖▁▁▁▁▁▁▁▁▁╟╢▁▁▁▁▁▁▁▁▁▁▁▁▁▁▁▁▁▁▁
 │  ╭(+)┄╮   ┄┄╮  ●     ┌╌╌╌╌╌╌╌╌┐ ┌╌╌╌╌╌╌╌╌┐ ┄┄╮  ●          O     ━█ ▄██▄
 │  █    ┊   ╟▛╧━━━━━▜  ╎ in 25  ╎ ╎ in 27  ╎ ╟▛╧━━━━━▜      ▟█▙       ▀██▀
 │┄┄╯    █┄┄ ╟▌         └╌╌╌╌╌╌╌╌┘ └╌╌╌╌╌╌╌╌┘ ╟▌             ▜█▛    ━╲_______╱
 ╰§─pulley─§›§trapdoor●›●──ramp──●›●─seesaw─§›§trapdoor●›●skittle─■›■──egg───■
             ╟╢                               ╟╢
  ▁▁▁▁▁▁▁▁▁▁▁╟╢▁▁▁▁▁▁▁▁▁▁▁▁▁▁▁▁▁▁▁▁▁▁▁▁▁▁▁▁▁▁▁╟╢seesaw▁▁▁▁▁▁▁▁▁▁▁▁▁▁▁▁▁▁▁▁▁▁▁▁
 Needs  §trapdoor● in 12 ↓1   ●seesaw§ in 14 ↓1   ●ramp● in 25 ↓2   +1
 Hands  1 empty        2 ■tortoise■   Space: pick up the trapdoor
 The skittle stage takes a marble and gives a push, in 2 ticks.
 ←↑↓→ walk  Space take/fit  . wait  u rewind  h hint  [ ] look  b book  ? help
```

The inventor is `Ö`, and each dashed box is a gap, with the number of ticks until the reaction gets there. The line under the title is the whole chain, in which `×` is a gap or another fault, `∪` a hook, `+` a part that you need and `0` the egg. "Needs" lists the next three faults. Press `q` to quit.

## Playing
Each move that you make runs the machine on by one tick. Fill each gap before its countdown ends, or the machine jams.

- Each part accepts one kind of motion and delivers one: `●` roll, `■` push, `§` pull or `▲` heat. Any part with the right marks mends a gap, and a wrong part turns red.
- You can carry two parts. Some lie on the floor, and the rest have to be scavenged from stages that have fired. Those that you need turn green. Fuses and candles burn once.
- To buy time, hang a slow detour on a hook. The detours are honey, a tortoise, a teabag and a candle.
- A part of yours may change the motion that an empty gap will get, and "Needs" then asks for `?` between the new marks. Yours is sound only while such a part is *to be had*, which means that it's in your hands, on the floor, or in another stage that you could take it from before the reaction reaches the gap. Otherwise yours is wrong, and once it has begun to fire you're asked to rewind.
- When the egg cracks, the run is replayed from the marble on, and breakfast is served. The next day's machine is larger.
- During any replay, `c` takes over. You play on from the tick on the screen, and the later moves are gone. That counts as a rewind. On the last tick, where the machine has stopped, `c` does nothing.

| Key | What it does |
|-|-|
| Arrows, or `w` `a` `s` `d` | Walk, and climb ladders |
| Space | Take a part or fit one, whichever helps |
| `1` `2` | Fit that hand's part even if it's wrong, or put it down if the stage isn't open |
| `t` `g` | Take from the machine, or grab from the floor |
| `.` | Wait a tick |
| Enter | Let the machine run, once every link is sound |
| `[` `]` | Look at other floors |
| `u` `h` | Rewind a tick, or get a hint |
| `r` `n` `p` | Start again, get a new machine, or replay a run that has ended |
| `c` | Take over from a replay |
| `b` | Open the book |
| `?` `q` | Help, or quit |

### Stars
An egg earns ★★★ with no hint and no rewind, ★★ with rewinds but no hint, and otherwise ★. The top line shows what the run can still earn, and only starting afresh wins a star back. While "Needs" says "nothing more!", `h` only says so, and doesn't count as a hint.

A run's *finish* is the tick on which you last fitted a part. A machine's *best* is the win with the most stars, and then the earliest finish. A tie keeps the older one.

## The breakfast book
The book keeps each machine's unfinished run and its best, and it saves by itself, so you can quit at any time. However you open a machine, its run goes on where it stopped. With no arguments, the game opens the machine that you last had open, or the next in the week if you had just cracked its egg.

- `b` opens the book's page, which lists your machines with the most recently played first. Up and down choose one, Enter opens it and keeps the run that you leave, `p` replays its best, and Esc closes the page.
- While a best is replayed, `c` closes the page and takes over on the best's machine. A run that you leave on another machine is kept. If the best's own machine has an unfinished run past tick 0, the replay waits while the game asks, and a yes discards that run.
- In the middle of a run, `r` and `n` ask first. A yes discards the run, but never a best.
- Two games can be open at once. If both are on the same machine, the run that was played last is kept.
- If a save fails, the top line says "Not saved" until a later try works, and `q` asks before it drops a run. The game tells you what it can't read, and leaves that file as it is. To save there again, move the damaged file away.
- Until a win can be saved as the best or compared with it, it *waits* as that machine's unfinished run, with its stars. Open the machine and press Enter to crack the egg again. A new run that you begin there replaces it.

The book is the folder ahead-of-the-egg, under `$XDG_STATE_HOME` or else `~/.local/state`. Monday's seed 1 is in monday-1.run and monday-1.best, each of which has a checksum and a line of JSON. The file named place says where you come back to.

## Limits
- The game needs a UTF-8 terminal of at least 80 by 24.
- Making a machine takes a moment. Sunday's took about half a second at worst, over 3,000 seeds.
- A hint can miss a way that exists, and then asks you to rewind further than you need to.
- When the game decides whether a part is to be had, it ignores distance, and repairs that need two more parts. So the part for a `?` may be too far away, and a red part might yet be made to work.
- If `c` arrives while the next tick of a replay is being drawn, you take over at that tick.
- If the game is killed, it can lose the moves of the last second.
- One move in a second game on the same machine replaces a longer run, without asking.
- `c` can't see moves that a second game has yet to save, so it can discard those without asking.
- If you restore a run's file while you're playing that machine, it's overwritten. If the file is damaged or removed after your last save, that can go unnoticed.
- If a sound file has another machine's name, the book's page lists it, and only refuses it when you open or replay it.
- Breakfast goes on saying that the best can't be read, even after the damage has gone and the win is saved.
- If a win can be saved neither as a best nor as a run, `q` doesn't ask, and the win is lost. That takes a full disk, say, or damage to both files.

## What's proved
`stet prove` shows that these hold for every machine and every run. Most of the proofs are about calls that return, so they don't rule out a panic.

- You can make just the moves that src/rules.stet allows, and each has just the effect that it gives. A move takes one tick, and one that's refused changes nothing.
- A part fires exactly when its neighbor has finished and delivers the motion that it accepts. No part is copied or lost, and a fuse that has been lit stays where it burnt.
- While you walk or wait, each countdown falls by one a tick. The reaction arrives on the move that you make at 1, unless it has stopped short.
- Only a key changes a run, and never a timer. A rewind restores the previous tick exactly.
- The replay of your own run starts at the marble and goes a tick at a time, and no key but `c` changes the run meanwhile.
- Taking over keeps the replayed run up to the replay's tick. It needs your yes, unless a check has found no other unfinished moves.
- Within a run, a hint leaves one star, going back in time leaves two at most, and nothing else costs one. `h` counts as a hint unless the game finds no fault left, and you get no advice while you have more than one star.
- A saved record gives back the very run that went in, with its stars, and is never played on another machine.
- When the book chooses what to save, a best gives way only to a better one, and a record that it finds damaged gives way to nothing.
- `q` doesn't quit without asking while the book holds moves that it has still to save, other than a win that's waiting.

One more rule is checked each time that a machine is made: it's a working machine less some parts, and it can be repaired in time. It's proved that no machine skips this check. One that failed it would cause a panic, and never be played.

## What's only tested
`stet test --scripts` runs the tests, which are all that check the following.

- The screen shows the right things, including the tick that `c` takes over and the report at breakfast.
- Each key does what this page says, and so does each answer to a question.
- The right stages are marked as faults, and they ask for the right parts or for a rewind. The hints lead to the egg.
- A replay starts when the egg cracks and runs to its end, and a best is replayed in the same way.
- The book notices each move, each failed save and any damage, and finds the right machine's run, also for the check before taking over.
- What the book saves reaches the disk whole, through crashes and with two games at once. It keeps a win that's waiting, lists your machines and knows where you left off.
- The search for a machine ends with one that passes the check, a seed keeps its machine, and a missing fuse lies on the floor.

## The code
NOTES.md has the rules that must always hold, and the finer ones that this page leaves out.

| Modules in src/ | What they have |
|-|-|
| parts, machine, layout, reaction, game, history | The rules |
| rules | The rules of a move again, written out for the proofs alone |
| builder, week, puzzle | Making a machine, breaking it and checking it |
| forecast, feed | The faults ahead, and whether a part is to be had |
| routes, planner, hint | Finding a way to repair a machine |
| score, record, shelf | Stars, a run as it's saved, and the book's files |
| book, backlog, page | When the files are read and written, what's still to be saved, and the list of machines |
| main, app, view | The start, the interface's state, and one pass of drawing, keys and saving |
| keyboard, playing, controls | The keys of play, and the moves that they mean |
| replay, take_over, dialogs, page_view | Replays, `c`, the dialogs and the book's page |
| screen, scene, sprites, hud, words, help, report, palette | What's drawn, with the parts' pictures in sprites.txt |

A module's tests are in the .tests file of the same name, or at the end of a short module. These rules cross several modules.

| Rules | Tests in src/ |
|-|-|
| Stars | score.tests |
| Hints | hint.tests, app.tests |
| Wrong parts | wrong_parts.tests, hud.tests, forecast.tests |
| Saved runs, bests, your place and two games at once | book.tests |
| Failed saves and damaged files | trouble.tests |
| A win that's waiting | backlog.tests |
| The book's page | page.tests |

Three files hold only helpers. samples.tests has small machines and moves, player.tests runs the view with no terminal, and program.tests runs the whole program on a simulated computer. The script test/run.stet plays Sunday's machine through in the built program, with 1,000 machines in the book, and then takes over its best.
