# Notes

## Rules that must always hold
1. A part fires when its neighbor delivers the kind of motion that it accepts, and never otherwise.
2. A spent fuse stays spent.
3. Every part is in exactly one place: in the machine, on the floor or in one of her two hands. None is copied or lost.
4. Each thing that she does moves the machine on by exactly one tick, and nothing else moves it. What she can't do costs nothing.
5. She can't take a part out of the machine until it has fired, unless she fitted it herself and the reaction hasn't reached it. She can't fit one in a stage that the reaction has reached.
6. Every machine is one that ran to the egg, less some parts, and she can repair it in time.
7. The replay shows the run just as it was played, from the marble on.
8. Only walking moves her, by one spot a tick, and only a ladder takes her to another floor.
9. A run that comes out of the book is the very run that went in, tick for tick, on the same machine.
10. A best never gets worse, and never has more stars than it earned.
11. Nothing to do with the book moves the machine on.
12. Whatever is damaged in the book is never played, replayed or overwritten.
13. She takes over exactly what was on the screen, and her run up to there is the one that was replayed.
14. Taking over never discards the moves of another unfinished run without her yes.
15. A damaged best never costs her a run.
16. She's never given a hint's advice while her run has more than ★.
17. "Needs" shows `?` only when a part with those marks is to be had.

## Other rules
- She may rewind. That takes the whole world back to an earlier tick, so "spent fuses stay spent" holds along any one run, and no fuse is ever gained by it.
- Taking over is a rewind of the run that's replayed. So one that had a hint stays at ★, and the stars of the run that it replaces don't count.
- Taking, fitting, dropping and waiting each take one tick, as walking does.
- Detours go on the hooks, which are stages that are left free for one. An empty hook passes on whatever motion it gets.
- A hint needn't find every way. Once she has left the known plan, it tries the likely errands and the rest of that plan, and if neither works it asks her to rewind.
- On a tick, her move comes before the machine's, so a gap that says "in 1" can still be filled.
- A run is lost as soon as the reaction meets a gap or a part that wants another motion. Nothing restarts it.
- The "Needs" line and the green parts cover the next three faults.
- A wrong part is marked red in its own stage, with that stage's countdown. "Needs" then asks for what the gap should hold, or for a bare hook. Once the wrong part has begun to fire, it asks for a rewind if that leaves a stage that came with the machine without its motion, or a gap with no part to be had. The gap's own line then asks for one too, and its picture keeps the `?`.
- Neighboring gaps and hooks may be filled with any parts that work together, even if they aren't the ones that were removed. Space leaves such a repair alone.
- A part that she has fitted elsewhere is to be had for a gap, even from a sound repair or a hook. The one that changes the gap's motion isn't, even with an empty hook between them. A part that's due to fire counts as if every fault before it had been put right, but once the machine has jammed no part in a stage counts.
- Each spot of floor holds one part.
- She can't put a part down at a stage that's open, since the same key fits it there. No solution or hint asks her to.
- The marble and the egg can't be taken.
- A detour also mends a gap that has its motions, and can be scavenged like any other part unless it burns.
- A missing fuse is always lying somewhere on the floor. Another missing part may be gone for good, and then its twin has to be scavenged.
- `r` and `n` ask first in the middle of a run, which is after tick 0 and before the egg cracks, jammed or not. At tick 0, `r` wipes the slate unasked, and `n` leaves it in the book.
- While the screen says "Not saved", `q` asks in the middle of a run, even if only a best is unsaved. At other times it asks only if a run that she left on another machine isn't saved. Ctrl-C never asks.
- A hint goes away if she rewinds to before its advice begins. It never repeats her own moves as advice.
- After Sunday comes Monday, with the next seed.
- A run begins at her first move or hint. A refused move doesn't begin one, and the book doesn't keep a hint's advice.
- A book that only knows her place is empty: the help page opens, and a start with no arguments takes a fresh Monday.
- A move, a rewind, taking over or the first hint counts as playing a machine. Opening it, replaying it or discarding its run doesn't.
- A finish counts any part that she fitted, even one that the machine didn't need.
- What can't be saved is kept until she quits, and tried again. Meanwhile it's in the book's page, and she can go back to it. But while a best is damaged, the page shows the damage, and not the win that's waiting to be saved, whose run is listed as unfinished.
- A win that's waiting to be saved is kept at the tick before its egg cracks. `r` at breakfast leaves it there until she begins a run, and neither `q` nor `c` on its own replay asks about it. Of two such wins on one machine, the later is kept, even if it's worse.
- A damaged run doesn't stop that machine's best from being saved, nor a damaged best its run. If her place in the week is damaged, the game chooses as with an empty book.
- `c` also asks on the replay of her own jam or egg, if a second game has saved other moves on that machine.
- `c` doesn't ask about a damaged run, which stays as it is while she plays on unsaved. It does ask if the run's file can't be opened, since that may hold moves.
- On the book's page, a message about one machine goes when she chooses another, and one about the whole book stays.
- Discarding a run doesn't discard one that another game has played since. Of two games, the one that last quit or changed machines says where she comes back to.
