# Notes

## Open questions
- Can a chick die? The spec doesn't say. Here it can't: with no breath left it dozes, which costs time.
- Does a closed ring end the game by itself? Here it doesn't. The chick still has to push, though any push will do.
- Do the earlier chicks include those of earlier runs? Here they do, so the shelf is kept in a file.

## Rules that must always hold
1. The cap comes off only when I push, and only if connected cracks circle the egg or the uncut bridges are weaker than my push.
2. If I've cut a ring, or left bridges weaker than my push, the push does take the cap off, whatever shape the ring has.
3. Cracks join across the map's seam just as they do anywhere else.
4. A damaged cell never heals.
5. However badly I pace the chick, it can still hatch.
6. My score is the time that I took, and it doesn't change once the chick is out.
7. An earlier chick's shell is never lost from the shelf.
