# Notes

## Open questions about the spec
- **May a run be rewound?** The spec doesn't say. It may, since a long machine would otherwise be lost to one wrong step. Rewinding takes the whole world back to an earlier tick, so "spent fuses stay spent" holds along any one run, and no fuse is ever gained by it.
- **Does anything but walking take time?** The spec only names steps. Here taking, fitting, dropping and waiting each take one tick too.
- **Where can a detour go?** At the hooks, which are stages that are left free for one. An empty hook passes on whatever motion it gets.
- **Must a hint find every way that's left?** It doesn't. Once she has left the known plan, it tries the likely errands and the rest of that plan, and if neither works it asks her to rewind. A full search would never ask for more than is needed, but could be slow on a large machine.

## Rules that must always hold
1. A part fires when its neighbor delivers the kind of motion that it accepts, and never otherwise.
2. A spent fuse stays spent.
3. Every part is in exactly one place: in the machine, on the floor or in one of her two hands. None is copied or lost.
4. Each thing that she does moves the machine on by exactly one tick, and nothing else moves it. What she can't do costs nothing.
5. She can't take a part out of the machine until it has fired, unless she fitted it herself and the reaction hasn't reached it. She can't fit one in a stage that the reaction has reached.
6. Every machine is one that ran to the egg, less some parts, and she can repair it in time.
7. The replay shows the run just as it was played, from the marble on.
8. Only walking moves her, by one spot a tick, and only a ladder takes her to another floor.

## Other rules
- On a tick, her move comes before the machine's, so a gap that says "in 1" can still be filled.
- A run is lost as soon as the reaction meets a gap or a part that wants another motion. Nothing restarts it.
- The "Needs" line and the green parts cover the next three faults.
- A wrong part is marked red in its own stage, with that stage's countdown. "Needs" then asks for what the gap should hold, or for a bare hook. If the wrong part has already fired, and has left a stage that came with the machine without its motion, it asks for a rewind.
- Neighboring gaps and hooks may be filled with any parts that work together, even if they aren't the ones that were removed. Space leaves such a repair alone.
- Each spot of floor holds one part.
- She can't put a part down at a stage that's open, since the same key fits it there. No solution or hint asks her to.
- The marble and the egg can't be taken.
- A detour also mends a gap that has its motions, and can be scavenged like any other part unless it burns.
- A missing fuse is always lying somewhere on the floor. Another missing part may be gone for good, and then its twin has to be scavenged.
- Quitting, starting again or changing machines in the middle of a run asks first. A jammed run still counts, even while it's replayed. Ctrl-C doesn't ask.
- A hint goes away if she rewinds to before its advice begins. It never repeats her own moves as advice.
- Nothing is saved between sessions. After Sunday comes Monday, with the next seed.
