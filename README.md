# Ahead of the Egg

Walk through a huge breakfast machine while it runs, repairing each link just before the chain reaction arrives.

```text
 Ahead of the Egg   Tuesday's breakfast   seed 5   tick 9
 ·+·■──Ö∪──××────××+─0
  ╲ ╱                ▄▄              ╭──╮ ~~~                            O
   ║╲            ▄▄▀▀       o▄▖     ▟████▙▞~  ━━━━━━╲●╱  █▆▄▂           ▟█▙
   ║ ╲______ ▄▄▀▀╱╲     ┄┄┄╯███    ^▜████▛^      ╱╲      █████▇▅▃▂▁     ▜█▛
  ■─marble─●›●─seesaw─§›§lighter─▲›▲─kettle─■›■─spoon──●›●──ramp──●›●skittle─■╮
                                                                   ╭Ö◘        │
  ╓╖▁▁▁▁▁▁▁▁▁▁▁▁▁▁▁▁▁▁▁▁▁▁▁▁▁▁▁▁▁▁▁▁▁▁▁▁▁▁▁▁▁▁▁▁▁▁▁▁▁▁▁▁▁╓╖▁▁▁▁▁▁▁▁▟█▙trapdoor│
  ╟╢                    ┌╌╌╌╌╌╌╌╌┐ ┌╌╌╌╌╌╌╌╌┐   ╭┄(+)╮   ┄┄┄┄▐██▌╮      ┬     │
  ╟╢  ▗▄▖       ▗▄o┄┄┄┄ ╎ in 14  ╎ ╎ in 12  ╎   ┊    █   ╟╢  ▝██▘╯      │     │
  ┄┄┄┄╲▄╱       ███     └╌╌╌╌╌╌╌╌┘ └╌╌╌╌╌╌╌╌┘ ┄┄█    ╰┄┄ ╟╢   ▛▀▀▀▀     ╰╯    │
 ╭§─balloon▲‹▲─lighter§‹§─seesaw─●‹●trapdoor§‹§─pulley─§‹§───mug──■‹■──hook──■╯
 │╟╢                                                     ╟╢
 │╟╢▁▁▁▁▁▁▁▁▁╓╖▁▁▁▁▁▁▁▁▁▁▁▁▁▁▁▁▁▁▁▁▁▁▁▁▁▁▁▁▁▁▁╓╖▁▁▁▁▁▁▁▁▁╟╢▁▁▁▁▁▁▁▁▁▁▁▁▁▁▁▁▁▁▁
 │  ╭(+)┄╮   ┄┄╮  ●     ┌╌╌╌╌╌╌╌╌┐ ┌╌╌╌╌╌╌╌╌┐ ┄┄╮  ●          O     ━█ ▄██▄
 │  █    ┊   ╟▛╧━━━━━▜  ╎ in 25  ╎ ╎ in 27  ╎ ╟▛╧━━━━━▜      ▟█▙       ▀██▀
 │┄┄╯    █┄┄ ╟▌         └╌╌╌╌╌╌╌╌┘ └╌╌╌╌╌╌╌╌┘ ╟▌             ▜█▛    ━╲_______╱
 ╰§─pulley─§›§trapdoor●›●──ramp──●›●─seesaw─§›§trapdoor●›●skittle─■›■──egg───■
             ╟╢                               ╟╢
  ▁▁▁▁▁▁▁▁▁▁▁╟╢▁▁▁▁▁▁▁▁▁▁▁▁▁▁▁▁▁▁▁▁▁▁▁▁▁▁▁▁▁▁▁╟╢seesaw▁▁▁▁▁▁▁▁▁▁▁▁▁▁▁▁▁▁▁▁▁▁▁▁
 Needs  §trapdoor● in 12 ↓1   ●seesaw§ in 14 ↓1   ●ramp● in 25 ↓2   +1
 Hands  1 empty        2 ■tortoise■   Space: pick up the trapdoor
 The skittle stage takes a marble and gives a push, in 2 ticks.
 ←↑↓→ walk  Space take/fit  . wait  u rewind  h hint  [ ] look  ? help
```

## Running it
It wants a UTF-8 terminal of at least 80 by 24. A taller one shows more floors.

    stet build
    tmp/main               # Monday's machine, with a fresh seed
    tmp/main sunday        # the largest: 77 stages and 21 gaps
    tmp/main tuesday 5     # the one above, since a day and a seed always give the same machine

## Playing
The marble is already rolling. You are the inventor, `Ö`, and each move you make runs the machine on by one tick. Fill each red gap before its countdown ends.

- Each part accepts one kind of motion and delivers one: `●` roll, `■` push, `§` pull or `▲` heat. Any part with the right marks mends a gap.
- You carry two parts. Some lie on the floor, and the rest have to be scavenged from stages that have fired. Those that you need turn green. Fuses and candles burn once.
- To buy time, hang a slow detour on a hook: honey, a tortoise, a teabag or a candle.
- When the egg cracks, the run is replayed from the marble on, and the next day's machine is larger.

The line under the title is the whole chain: `×` is a gap, `∪` a hook, `+` a part that you need and `0` the egg.

| Key | What it does |
|-|-|
| Arrows, or `w` `a` `s` `d` | Walk, and climb ladders |
| Space | Take a part or fit one, whichever helps |
| `1` `2` | Fit that hand's part even if it's wrong, or put it down if the stage isn't open |
| `t` `g` | Take from the machine, or grab from the floor |
| `.` | Wait a tick |
| Enter | Let the machine run, once every link is sound |
| `[` `]` | Look at other floors |
| `u` `h` | Rewind a tick, or get a hint |
| `r` `n` `p` | Start again, get a new machine, or replay a run that has ended |
| `?` `q` | Help, or quit |

## What's proved
For every machine and every move:
- The next part fires exactly when its neighbor has finished and delivers the motion that it accepts. An empty hook passes motion on, and a gap stops it.
- A move is exactly one tick of the machine, and a move that's refused changes nothing.
- No part is copied or lost: the machine, the floor and her two hands always hold the same number of each kind. She only changes the spot that she's standing at.
- A fuse or a candle that has been lit stays where it burnt, and the reaction never returns to it.
- A part that came with the machine stays in it until it has fired. With a hand free, she can always take a reusable part that the reaction has left behind, and she can always fit a part in an empty stage that it hasn't reached.
- A move leaves the record of earlier ticks as it was, and rewinding restores an earlier tick exactly.

**Checked as each machine is made:** the whole machine ran to the egg, the one that you play is that one less some parts, and a list of moves repairs it in time. It's proved that no puzzle can skip this check.

**Only tested:** that the search for a machine ends (Sunday's took under half a second for each of 300 seeds), the countdowns, the hints, the keys, the pictures, and that the replay shows each recorded tick in order. A hint can miss a way that exists, and then asks you to rewind further than you need to.

## The code
| In src/ | What it has |
|-|-|
| parts, machine, layout, reaction, game, history | The rules |
| builder, week, puzzle | Making a machine, breaking it and checking it |
| forecast, routes, planner, hint | Looking ahead |
| app, controls, view, main | The interface's state and its keys |
| scene, sprites, hud, words, help, report, palette | What's drawn. The parts' pictures are in sprites.txt |

test/run.stet plays Sunday's machine through in the built program.
