# Notes

## Rules that must always hold
1. A part fires when its neighbor delivers the kind of motion that it accepts, and never otherwise.
2. A spent fuse stays spent, along any one run. A rewind takes the whole world back, so it never gains her a fuse.
3. Every part is in exactly one place: in the machine, on the floor or in one of her two hands. None is copied or lost.
4. Each thing that she does moves the machine on by exactly one tick, and nothing else moves it, not even the book. What she can't do costs nothing.
5. She can't take a part out of the machine until it has fired, unless she fitted it herself and the reaction hasn't reached it. She can't fit one in a stage that the reaction has reached.
6. Every machine is one that ran to the egg, less some parts, and she can repair it in time.
7. The replay shows the run just as it was played, from the marble on.
8. Only walking moves her, by one spot a tick, and only a ladder takes her to another floor.
9. A run that comes out of the book is the very run that went in, tick for tick, on the same machine.
10. A best never gets worse, and never has more stars than it earned.
11. Whatever is damaged in the book is never played, replayed or overwritten.
12. She takes over exactly what was on the screen, and her run up to there is the one that was replayed.
13. Taking over never discards the moves of another unfinished run without her yes.
14. A damaged best never costs her a run.
15. She's never given a hint's advice while her run has more than ★.
16. "Needs" shows `?` only when a part with those marks is to be had.

## Other rules
### Play
- Taking, fitting, dropping and waiting each take one tick, as walking does. Her move comes before the machine's, so a gap that says "in 1" can still be filled.
- The machine jams as soon as the reaction meets a gap or a part that wants another motion. Nothing restarts it.
- An empty hook passes on whatever motion it gets. A detour also mends a gap that has its motions, and can be scavenged like any other part unless it burns.
- Each spot of floor holds one part. She can't put one down at a stage that's open, and no solution or hint asks her to.
- The marble and the egg can't be taken.
- A missing fuse is always lying somewhere on the floor. Another missing part may be gone for good, and then its twin has to be scavenged.
- After Sunday comes Monday, with the next seed.

### Faults, hints and stars
- The green parts are those for the faults that "Needs" lists.
- Neighboring gaps and hooks may be filled with any parts that work together, and Space leaves such a repair alone. A wrong part is marked in its own stage, with that stage's countdown. "Needs" then asks for what the gap should hold, or for a bare hook. Once the part has begun to fire, it asks for a rewind if that leaves a stage that came with the machine without its motion, or a gap with no part to be had. The gap's own line then asks for one too, and its picture keeps the `?`.
- A part that she has fitted elsewhere is to be had for a gap, even from a sound repair or a hook. The one that changes the gap's motion isn't, even with an empty hook between them. A part that's due to fire counts as if every fault before it had been put right, but after a jam no part in a stage counts.
- Once she has left the known plan, a hint tries the likely errands and the rest of that plan, and otherwise asks her to rewind. It never repeats her own moves as advice, goes away if she rewinds to before its advice begins, and isn't saved.
- After taking over, her stars come from the run that was replayed, and not from the one that it replaces.
- A finish counts any part that she fitted, even one that the machine didn't need.

### The book
- A run begins at her first move or hint, and not at a move that's refused. The middle of a run is after tick 0 and before the egg cracks, jammed or not. At tick 0, `r` wipes the slate unasked, and `n` leaves it in the book.
- A move, a rewind, taking over or the first hint counts as playing a machine. Opening it, replaying it or discarding its run doesn't, so discarding never removes a run that another game has played since.
- A book that only knows her place is empty, so the help page opens, and a start with no arguments takes a fresh Monday. If her place is damaged, the game chooses a machine as it does with an empty book. Of two games, the one that last quit or changed machines says where she comes back to.
- What can't be saved is kept until she quits, and tried again. Meanwhile it's on the book's page, and she can go back to it. A damaged run doesn't stop that machine's best from being saved, nor a damaged best its run.
- A win that's waiting is kept at the tick before its egg cracks, and the page lists it as unfinished, beside any damage to the best. `r` at breakfast leaves it there until she begins a run. Of two such wins on one machine, the later is kept, even if it's worse.
- `q` asks in the middle of a run while the screen says "Not saved", even if only a best is unsaved, and at any time if a run that she left on another machine isn't saved. `c` also asks on the replay of her own run if a second game has saved other moves on that machine, and on any replay if the run's file can't be opened. It doesn't ask about a damaged run, which stays as it is while she plays on unsaved. A win that's waiting doesn't count as such a run for `q`, or for `c` on its own replay. Ctrl-C never asks.
- On the book's page, a message about one machine goes when she chooses another, and one about the whole book stays.
