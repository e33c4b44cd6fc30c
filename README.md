# Ahead of the Egg

Walk through a huge breakfast machine while it runs, repairing each link just before the chain reaction arrives.

```text
 Ahead of the Egg   Tuesday's breakfast   seed 5   tick 9   ★★★
 ·+·■──Ö∪──××────××+─0
  ╲ ╱                ▄▄              ╭──╮ ~~~                            O
   ║╲            ▄▄▀▀       o▄▖     ▟████▙▞~  ━━━━━━╲●╱  █▆▄▂           ▟█▙
   ║ ╲______ ▄▄▀▀╱╲     ┄┄┄╯███    ^▜████▛^      ╱╲      █████▇▅▃▂▁     ▜█▛
  ■─marble─●›●─seesaw─§›§lighter─▲›▲─kettle─■›■─spoon──●›●──ramp──●›●skittle─■╮
                                                                   ╭Ö◘        │
  ╓╖▁▁▁▁▁▁▁▁▁▁▁▁▁▁▁▁▁▁▁▁▁▁▁▁▁▁▁▁▁▁▁▁▁▁▁▁▁▁▁▁▁▁▁▁▁▁▁▁▁▁▁▁▁╓╖▁▁▁▁▁▁▁▁▟█▙trapdoor│
  ╟╢                    ┌╌╌╌╌╌╌╌╌┐ ┌╌╌╌╌╌╌╌╌┐   ╭┄(+)╮   ┄┄┄┄▐██▌╮      ┬     │
  ╟╢  ▗▄▖       ▗▄o┄┄┄┄ ╎ in 14  ╎ ╎ in 12  ╎   ┊    █   ╟╢  ▝██▘╯      │     │
  ┄┄┄┄╲▄╱       ███     └╌╌╌╌╌╌╌╌┘ └╌╌╌╌╌╌╌╌┘ ┄┄█    ╰┄┄ ╟╢   ▛▀▀▀▀     ╰╯    │
 ╭§─balloon▲‹▲─lighter§‹§─seesaw─●‹●trapdoor§‹§─pulley─§‹§───mug──■‹■──hook──■╯
 │╟╢                                                     ╟╢
 │╟╢▁▁▁▁▁▁▁▁▁╓╖▁▁▁▁▁▁▁▁▁▁▁▁▁▁▁▁▁▁▁▁▁▁▁▁▁▁▁▁▁▁▁╓╖▁▁▁▁▁▁▁▁▁╟╢▁▁▁▁▁▁▁▁▁▁▁▁▁▁▁▁▁▁▁
 │  ╭(+)┄╮   ┄┄╮  ●     ┌╌╌╌╌╌╌╌╌┐ ┌╌╌╌╌╌╌╌╌┐ ┄┄╮  ●          O     ━█ ▄██▄
 │  █    ┊   ╟▛╧━━━━━▜  ╎ in 25  ╎ ╎ in 27  ╎ ╟▛╧━━━━━▜      ▟█▙       ▀██▀
 │┄┄╯    █┄┄ ╟▌         └╌╌╌╌╌╌╌╌┘ └╌╌╌╌╌╌╌╌┘ ╟▌             ▜█▛    ━╲_______╱
 ╰§─pulley─§›§trapdoor●›●──ramp──●›●─seesaw─§›§trapdoor●›●skittle─■›■──egg───■
             ╟╢                               ╟╢
  ▁▁▁▁▁▁▁▁▁▁▁╟╢▁▁▁▁▁▁▁▁▁▁▁▁▁▁▁▁▁▁▁▁▁▁▁▁▁▁▁▁▁▁▁╟╢seesaw▁▁▁▁▁▁▁▁▁▁▁▁▁▁▁▁▁▁▁▁▁▁▁▁
 Needs  §trapdoor● in 12 ↓1   ●seesaw§ in 14 ↓1   ●ramp● in 25 ↓2   +1
 Hands  1 empty        2 ■tortoise■   Space: pick up the trapdoor
 The skittle stage takes a marble and gives a push, in 2 ticks.
 ←↑↓→ walk  Space take/fit  . wait  u rewind  h hint  [ ] look  b book  ? help
```

## Running it
It wants a UTF-8 terminal of at least 80 by 24. A taller one shows more floors.

    stet build
    tmp/main               # where you left off, or at first Monday's machine, with a fresh seed
    tmp/main sunday        # the largest: 77 stages and 21 gaps
    tmp/main tuesday 5     # the one above, since a day and a seed always give the same machine

## Playing
The marble is already rolling. You are the inventor, `Ö`, and each move you make runs the machine on by one tick. Fill each red gap before its countdown ends.

- Each part accepts one kind of motion and delivers one: `●` roll, `■` push, `§` pull or `▲` heat. Any part with the right marks mends a gap.
- You carry two parts. Some lie on the floor, and the rest have to be scavenged from stages that have fired. Those that you need turn green. Fuses and candles burn once.
- A part of yours may change the motion that an empty gap will get, and "Needs" then asks for `?` between the new marks. Yours is sound only while such a part is *to be had*: in your hands, on the floor, or in another stage that you could take it from before the reaction reaches the gap. Otherwise it's red, like any wrong part, and once it has begun to fire you're asked to rewind.
- To buy time, hang a slow detour on a hook: honey, a tortoise, a teabag or a candle.
- When the egg cracks, the run is replayed from the marble on, and the next day's machine is larger.
- During any replay, `c` takes over: you play on from the tick on the screen, and the later moves are gone. That counts as a rewind. On the last tick, where the machine has stopped, `c` does nothing.

The line under the title is the whole chain: `×` is a gap, `∪` a hook, `+` a part that you need and `0` the egg.

| Key | What it does |
|-|-|
| Arrows, or `w` `a` `s` `d` | Walk, and climb ladders |
| Space | Take a part or fit one, whichever helps |
| `1` `2` | Fit that hand's part even if it's wrong, or put it down if the stage isn't open |
| `t` `g` | Take from the machine, or grab from the floor |
| `.` | Wait a tick |
| Enter | Let the machine run, once every link is sound |
| `[` `]` | Look at other floors |
| `u` `h` | Rewind a tick, or get a hint |
| `r` `n` `p` | Start again, get a new machine, or replay a run that has ended |
| `c` | Take over from a replay |
| `b` | Open the book |
| `?` `q` | Help, or quit |

## The breakfast book
The book keeps each machine's unfinished run and its best. It saves by itself: quitting loses nothing, and a kill loses a second at most. However you open a machine, its run goes on where it stopped. With no arguments, the game opens the machine that you last had open, or the next in the week if you had just cracked its egg.

- **Stars.** An egg earns ★★★ with no hint and no rewind, ★★ with rewinds but no hint, and otherwise ★. The top line shows what the run can still earn, and only starting afresh wins a star back. While "Needs" says "nothing more!", `h` only says so, and doesn't count as a hint.
- **Bests.** A run's finish is the tick on which you last fitted a part. The best has the most stars, and then the earliest finish. A tie keeps the older one.
- **Discarding.** In mid-run `r` and `n` ask, and a yes discards the run, but never a best.
- **The page.** `b` lists your machines, most recently played first. Up and down choose one, Enter opens it and keeps the run that you leave, `p` replays its best, and Esc closes the page.
- **Taking over a best.** `c` closes the page and opens the best's machine, and keeps a run that you leave on another. If its own machine has an unfinished run past tick 0, the replay waits while `c` asks, and a yes discards that run.
- **Two games** can be open at once. On the same machine, the run that was played last is kept.
- **Trouble.** If a save fails, the top line says "Not saved", and `q` asks before it drops a run, until a later try works. The game says what it can't read, and leaves it as it is. To save there again, move the damaged file away.
- **A win that has to wait.** Until a win can be saved as the best or compared with it, the book keeps it as that machine's unfinished run, with its stars. Open the machine and press Enter to crack the egg again. A new run that you begin there replaces it.

The book is the folder ahead-of-the-egg, under `$XDG_STATE_HOME` or else `~/.local/state`. Monday's seed 1 is in monday-1.run and monday-1.best, each a checksum and a line of JSON, and the file named place says where you come back to.

## Limits
- The game needs a UTF-8 terminal of at least 80 by 24.
- Making a machine takes a moment. Sunday's took about half a second at worst, over 3,000 seeds.
- A hint can miss a way that exists, and then asks you to rewind further than you need to.
- When the game decides whether a part is to be had, it ignores distance, and repairs that need two more parts. So the part for a `?` may be too far away, and a red part might yet be made to work.
- If `c` arrives while the next tick of a replay is being drawn, you take over at that tick.
- If the game is killed, it can lose the moves of the last second.
- One move in a second game on the same machine replaces a longer run, without asking.
- `c` can't see moves that a second game has yet to save, so it can discard those without asking.
- If you restore a run's file while you're playing that machine, it's overwritten. If the file is damaged or removed after your last save, that can go unnoticed.
- If a sound file has another machine's name, the book's page lists it, and only refuses it when you open or replay it.
- Breakfast goes on saying that the best can't be read, even after the damage has gone and the win is saved.
- If a win can be saved neither as a best nor as a run, `q` doesn't ask, and the win is lost. That takes a full disk, say, or damage to both files.

## What's proved
"She" is the inventor, whom you play.

**For every machine and every move:**
- She can make just the moves that the rules allow, and each has just the effect that they give. src/rules.stet writes them out.
- The next part fires exactly when its neighbor has finished and delivers the motion that it accepts. An empty hook passes motion on, and a gap stops it. What each part accepts and delivers, and how long it takes, is read from the table in src/parts.stet.
- A move is exactly one tick of the machine, and a move that's refused changes nothing.
- Only walking moves her, by one spot in the direction that she chose. She changes floors only by a ladder, and can take any step that there is, including the one back.
- No part is copied or lost: the machine, the floor and her two hands always hold the same number of each kind. She only changes the spot that she's standing at.
- A fuse or a candle that has been lit stays where it burnt, and the reaction never returns to it.
- A part that came with the machine stays in it until it has fired. No part comes out while it's firing, whoever fitted it, and the marble and the egg never do. With a hand free, she can always take a reusable part that the reaction has left behind.
- She can always fit a part in an empty stage that the reaction hasn't reached, and never in one that it has. Whenever the rules let a hand fit or drop its part, that's the move that's chosen for the hand's key.
- While she walks or waits, each countdown goes down by one a tick, and the reaction arrives on the move that she makes when it says 1, unless it has stopped short. Which stages are marked as faults, which parts they ask for, whether one is to be had and when she's asked to rewind are only tested.

**For every run, however long:**
- It begins at its machine's marble, and each tick is what one allowed move made of the tick before. Rewinding restores the previous tick exactly.
- Only a key changes the run, and never a timer. Looking at other floors, asking for a hint and replaying take no time. That a key makes one move, and which, is only tested.
- Only a run that has ended is replayed, and breakfast is served only if the egg cracked. That a cracked egg starts the replay is only tested.
- `q` tries to save first, and doesn't quit without asking while the book holds a run with moves that it has still to save, other than a win that's waiting. That the book notices each move and each failed save, what the answers do, and that `r` and `n` ask, are only tested.
- The replay of a jam or an egg starts at the marble, and goes a tick at a time. Unless she presses `c`, nothing changes the run meanwhile or jumps over a tick. That the replay keeps going until it ends or she stops it, and that the book's page replays a best in the same way, are only tested.

**For taking over:**
- She plays on from the replay's tick, on the same machine, which is still running. Her run up to there is the one that was replayed, and she has its stars, but two at most.
- That this is the tick on the screen, and that `c` or a yes does take over, are only tested.
- Unless she has answered `y`, she takes over only after a check finds no other unfinished moves, in her open run or in the book. The replayed win, if it's waiting to be saved, isn't another run. That it looks at the right machine and finds its saved run is only tested.
- Saving the new run, keeping one on another machine, and that the replay waits for her answer, are only tested.

**For the book:**
- A record, which is a run or a best as it's saved, gives back the very run that went in, tick for tick, with its stars. It's never played on another machine, or past a move that the rules refuse. Which record is found for a machine, and when one is saved, are only tested.
- Within a run, a hint leaves one star, a rewind or taking over leaves at most two, nothing else costs one, and only starting afresh wins one back. `h` counts as a hint unless the game finds no fault left, and she's never given advice while she has more than one star. Taking over a best replaces her run, stars and all, so it can turn ★ into ★★. A record has the stars of its run, and its finish is its last fit.
- When the book chooses what to save, a best gives way only to one with more stars, or as many and an earlier finish. Nothing takes the place of a record that can't be decoded, a run that the rules refuse or a best that doesn't crack its egg. That the checksum catches other damage, and that what's chosen reaches the disk whole, through crashes and with two games at once, are only tested.
- Saving never changes the run or its stars, and a machine opens at just the tick of the record that was found. On the book's page nothing changes the run, short of opening a machine or taking over its best.

**Checked as each machine is made:** the whole machine runs from its marble to its egg, the one that you play is that one less some parts, and a list of allowed moves repairs it in time. It's proved that no puzzle can skip this check, and that any which passes it has all three. A machine that failed it would cause a panic, and never be played. That the builder and the planner never propose one is only tested.

**Only tested,** besides what's named above:
- That the search for a machine ends (Sunday's took about half a second at worst, over 3,000 seeds), that a seed keeps its machine, and that a missing fuse lies on the floor.
- All that's drawn, since the proofs stop at the tick that's chosen for drawing. One test plays Sunday's machine by its keys, and compares each picture of the replay with the one that was played.
- What Space does, that Enter lets only a sound machine run, what a refusal advises, and the report at breakfast.
- That a win which can't be saved is kept as an unfinished run, and that Enter then wins with the same stars and finish.
- The book's list, where you come back to, and which of two games' runs is kept.
- The hints.

Most of the proofs are about calls that return, so they don't rule out a panic. Indexes and sums are proved or checked at run time.

## The code
| In src/ | What it has |
|-|-|
| parts, machine, layout, reaction, game, history | The rules |
| rules | The rules of a move again, written out for the proofs alone |
| builder, week, puzzle | Making a machine, breaking it and checking it |
| forecast, routes, planner, hint | Looking ahead |
| score, record, shelf, book | Stars, a run as it's saved, the book's files, and when they're read and written |
| app, controls, view, main | The interface's state and its keys |
| scene, sprites, hud, words, help, report, page, palette | What's drawn. The parts' pictures are in sprites.txt |

test/run.stet plays Sunday's machine through in the built program, quitting on the way, with 1,000 machines in the book, and then takes over its best.
