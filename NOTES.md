# Notes

## Open questions
- What should a save do with a file that already has the very same chick twice, down to the moment that it hatched? The game never writes one. "Each once" would drop the second, but "those already there keep their places" and rule 7 would keep it. So both are kept, and a save never adds a chick that's there.

## Rules that must always hold
These hold for every kind of egg.
1. The cap comes off only when I push, and only if connected cracks circle the egg or the uncut bridges are weaker than my push.
2. If I've cut a ring, or left bridges weaker than my push, the push does take the cap off, whatever shape the ring has.
3. Cracks join across the map's seam just as they do anywhere else.
4. A damaged cell never heals.
5. However badly I pace the chick, it can still hatch, even from a goose's egg with no pore opened.
6. My score is the time that I took, however quickly I press keys, and it doesn't change once the chick is out.
7. An earlier chick's shell is never lost from the shelf.
8. If the game starts, it has either read my shelf or found that it can make one there.
9. Starting the game, refused or not, never loses or changes a saved chick, even while another copy is starting or saving on the same shelf.
10. A goose's shell never has a hole except in a pore.
11. A chick competes only with its own kind. Its hatching never changes another kind's record.
12. A push that's held back costs my chick nothing, and leaves the shell as it was.
13. On the green, a push is never held back. It has its whole force, and costs its strength and breath.
14. After a save that succeeds, the file has every chick that it had just before and every chick that the game shows, each once.
15. In a terminal that's large enough, q never loses a chick unless the game has just warned me that it would.

## Other rules
- A chick can't die. With no breath left it dozes, which costs time.
- A closed ring still needs a push, though any push will do. A push off the green that's strong enough to take the cap off isn't held back.
- An egg is a kind and a number, which together always give the same shell. The chick's body and pulse are the same in all.
- A detour to thin shell needn't pay in a hen's egg.
- A duck's shell is thick, but for one pale vein that winds over at least five rows and closes across the seam. On eggs 100 to 139, following it takes at least a fifth less time than keeping to any one row, and mostly earns silver or better.
- A goose's shell is thicker than a hen's. It has four pores, at least six columns apart either way round, and none on the middle row. On eggs 100 to 139, opening them takes at least a fifth less time than opening none, and mostly earns silver or better.
- Silver is asked only of the players who follow the vein or open the pores, and not of those that they have to beat.
- Until it's opened, a pore is an ordinary cell and gives no air. It can be seen without color, whether it's whole, cracked or a bridge.
- The shelf lasts between runs, in a file that has no checksum.
- Cracks are connected if their cells share an edge or a corner.
- The bridges are the uncut cells of the weakest ring, and they hold with the sum of the thickness that's left in them. A push that only equals that fails.
- A push that fails on the green costs strength and breath, and doesn't damage the shell. One that would fail off the green is held back.
- "Held back" comes and goes as "The cap holds" does. It lasts a second and a half, or until there's news of another effort, and "The cap is loose" and the line for a dozing chick come first.
- A chick that's dozing, or too tired to push, is told that and not "Held back", wherever the pulse is.
- An effort that the chick hasn't the strength for does nothing and costs nothing. Turning is a small effort, and aiming is free.
- A peck's spare force is split between the two directions. A crack that meets another stops, and its share is lost.
- A peck on a crack opens a hole only if its force is 5 or more. A weaker one is wasted. In a goose's egg that goes only for a pore, and a peck on any other crack puts all its force into running cracks, as a peck on a hole does.
- Eggs of one kind have the same amount of thin and thick shell, though some have easier routes than others.
- Bridges are marked only once 18 or fewer are left, so that the marks don't give away the best route.
- "Best push" is the force that a push would have on the crest, at the chick's present strength. Like the peck's force, it's 0 while the chick is too tired for that effort, or dozing.
- On the shelf, every bridge that the push snapped has an xx, and nothing else does. If the bridge was a pore, the pore's mark takes the place of the first x.
- Time is counted in ticks of 50 ms, from the first move. It stops on the shelf, while the terminal is too small and while Ctrl-Z has suspended the program. The part of a tick that was played before a pause counts after it.
- A slow terminal doesn't slow the clock or the chick, and just shows fewer frames. Time spent stopped by another program's signal counts too.
- All chicks share one shelf, but "best", the star and "off the record" go by kind. Of two equal times, the earlier chick has the star.
- A time earns a medal only if it's strictly under the limit.
- The kind last started, which n uses, may have come from `--kind`, from 1, 2 or 3, or from a retry.
- A chick that was saved before there were kinds is a hen. A build from before then refuses a shelf that this one has saved a chick to, as damaged, and leaves it as it was.
- The beak hides a pore that it's on, and the line beside the pulse then names it. On the shelf, a pore that was opened is drawn as a hole.
- Quitting, or starting another egg, abandons an unfinished one without asking about it. A q that warns of an unsaved chick only pauses the egg.
- In a save, the file's chicks keep their places, and those that it lacks follow in the order shown. A damaged file is left alone.
- Nothing is written unless a chick is unsaved. So a file that's removed after the run's last chick was saved stays gone.
- A failed save is shown, and tried again at the next hatching, at each q and however else the game ends. If the game ends with a chick unsaved, it exits with 1, or by the signal that ended it.
- At 80 by 24 the screen gives the whole reason for a failed save, and no path. If the game ends with a chick unsaved, standard error has the whole path and the reason.
- The warning that q would lose a chick lasts until the next key. Any key but q takes it down and does its usual job, and a later q asks afresh.
- A q that's pressed while the first q's save is still being tried is ignored, since the warning hasn't appeared yet.
- A shelf is refused before the game takes over the terminal. The game exits with 1, and leaves what's at the path as it was. Standard error has the path, what's wrong, and the advice to use `--shelf FILE`, or for a damaged file also to move it aside.
- A shelf is read-only if, at the start, a save is denied or its disk is read-only. A full disk, or another copy that's saving, doesn't count. The warning is in each egg until its first move, and on the shelf unless "Not saved yet" is there. It goes when a save succeeds.
- A link that leads out of the data folder is refused, even when `--shelf` names it.
- If there's no shelf yet, starting makes an empty one, even if no chick then hatches. It waits up to 2 seconds for another copy that's writing there.
- A file of no bytes is a damaged shelf, and not an empty one.
- Chicks that another running copy has saved appear at the next start. Names go by place on the shelf, so those chicks can shift them.
