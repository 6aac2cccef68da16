# Notes

## Open questions
- Should choosing a route through thin shell be rewarded? The spec only says that cracks run farther there, which they do. With today's forces and eggs, the middle row is about a second quicker than following the pale shell.
- Can a chick die? The spec doesn't say. Here it can't: with no breath left it dozes, which costs time.
- Does a closed ring end the game by itself? Here it doesn't. The chick still has to push, though any push will do.
- Do the earlier chicks include those of earlier runs? Here they do, so the shelf is kept in a file.
- Should the game refuse to start if the folder of `--shelf FILE` doesn't exist? Here it starts with an empty shelf and says "Not saved yet" at the first hatching. That run's chicks are lost unless the folder is made before quitting.

## Rules that must always hold
1. The cap comes off only when I push, and only if connected cracks circle the egg or the uncut bridges are weaker than my push.
2. If I've cut a ring, or left bridges weaker than my push, the push does take the cap off, whatever shape the ring has.
3. Cracks join across the map's seam just as they do anywhere else.
4. A damaged cell never heals.
5. However badly I pace the chick, it can still hatch.
6. My score is the time that I took, and it doesn't change once the chick is out.
7. An earlier chick's shell is never lost from the shelf.

## Other rules
- Cracks are connected if their cells share an edge or a corner.
- The bridges are the uncut cells of the weakest ring, and they hold with the sum of the thickness that's left in them. A push that only equals that fails.
- A push that fails costs strength and breath, and doesn't damage the shell.
- An effort that the chick hasn't the strength for does nothing and costs nothing. Turning is a small effort, and aiming is free.
- A peck's spare force is split between the two directions. A crack that meets another stops, and its share is lost.
- A peck on a crack opens a hole only if its force is 5 or more. A weaker one is wasted.
- Every egg has the same amount of thin and thick shell, though some have easier routes than others.
- Bridges are marked only once 18 or fewer are left, so that the marks don't give away the best route.
- "Best push" is the force that a push would have on the crest, at the chick's present strength. Like the peck's force, it's 0 while the chick is too tired for that effort, or dozing.
- On the shelf, every bridge that the push snapped has an xx, and nothing else does.
- Time is counted in ticks of 50 ms, from the first move. It stops on the shelf, while the terminal is too small and while Ctrl-Z has suspended the program. The part of a tick that was played before a pause counts after it.
- A slow terminal doesn't slow the clock or the chick, and just shows fewer frames. Time spent stopped by another program's signal counts too.
- Of two equal times, the earlier chick has the star.
- Quitting, or starting another egg, abandons an unfinished one without asking.
- A failed save is shown, and tried again at the next hatching and on quitting. If it still fails, the program exits with 1.
- The game won't start on a shelf file that it can't read, and never overwrites one.
- Chicks that another running copy has saved appear at the next start. Names go by place on the shelf, so those chicks can shift them.
