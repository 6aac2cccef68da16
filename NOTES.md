# Notes

## Rules that must always hold
These hold for every kind of egg.
1. The cap comes off only when I push, and only if connected cracks circle the egg or the uncut bridges are weaker than my push.
2. If I've cut a ring, or left bridges weaker than my push, the push does take the cap off, whatever shape the ring has.
3. Cracks join across the map's seam just as they do anywhere else.
4. A damaged cell never heals.
5. However badly I pace the chick, it can still hatch, even from a goose's egg with no pore opened.
6. My score is the time that I took, however quickly I press keys, and it doesn't change once the chick is out.
7. A goose's shell never has a hole except in a pore.
8. Off the green, a push that would fail is held back, which costs my chick nothing and leaves the shell as it was. On the green, a push is never held back. It has its whole force, and costs its strength and breath.
9. A chick competes only with its own kind. Its hatching never changes another kind's record.
10. An earlier chick's shell is never lost from the shelf. After a save that succeeds, the file has every chick that it had just before, in the same places, and then each chick that the game shows and the file lacked, once and in the order shown. So if a file already has the very same chick twice, a save keeps both.
11. If the game starts, it has either read my shelf or found that it can make one there. Starting, refused or not, never loses or changes a saved chick, even while another copy is starting or saving on the same shelf.
12. In a terminal that's large enough, q never loses a chick unless the game has just warned me that it would.

## Other rules
These are the ones that neither SPEC.md nor README.md gives.

### The egg
- Eggs of one kind have the same amount of thin and thick shell, though some have easier routes than others.
- A duck's vein winds over at least five rows, and closes across the seam.
- On eggs 100 to 139, following a duck's vein takes at least a fifth less time than keeping to any one row, and opening a goose's pores at least a fifth less than opening none. A player who does either mostly earns silver or better.
- Until it's opened, a pore is an ordinary cell. It can be seen without color, whether it's whole, cracked or a bridge. The beak hides a pore that it's on, and the line beside the pulse then names it.
- A peck's spare force is split between the two directions. A crack that meets another stops, and its share is lost.
- A peck that's too weak to open a hole in a crack is wasted. A peck on a hole, or on a goose's crack that isn't a pore, puts all its force into running cracks.
- The gauges show a force of 0 for a peck or a push while the chick is too tired for it, or dozing.
- "Held back" and "The cap holds" each last a second and a half, or until there's news of another effort. "The cap is loose" and the line for a dozing chick come first, and a chick that's too tired to push is told that instead, wherever the pulse is.
- The clock stops on the shelf, while the terminal is too small and while Ctrl-Z has suspended the program. Time spent stopped by another program's signal counts.
- Quitting, or starting another egg, abandons an unfinished one without asking about it.

### The shelf
- Every bridge that the push snapped has an xx, and nothing else does. If the bridge was a pore, the pore's mark takes the place of the first x. A pore that was opened is drawn as a hole.
- "Best", the star and "off the record" all go by kind.
- The kind last started, which n uses, may have come from `--kind`, from 1, 2 or 3, or from a retry.
- Chicks that another running copy has saved appear at the next start. Names go by place on the shelf, so those chicks can shift them, and the names begin again after the 20th.

### Starting
- A shelf is refused before the game takes over the terminal. The game exits with 1, and leaves what's at the path as it was. Standard error has the path, what's wrong, and the advice to use `--shelf FILE`, or for a damaged file also to move it aside. A file of no bytes counts as damaged.
- If there's no shelf yet, starting makes an empty one, even if no chick then hatches. It waits up to 2 seconds for another copy that's writing there.
- A shelf is read-only if, at the start, a save is denied or its disk is read-only. A full disk, or another copy that's saving, doesn't count. The notice of that is in each egg until its first move, and on the shelf unless "Not saved yet" is there. It goes when a save succeeds.

### Saving and quitting
- Nothing is saved unless a chick is unsaved. So a file that's removed after the run's last chick was saved stays gone.
- A save that fails is tried again at the next hatching, at each q and however else the game ends. It doesn't make a folder that has been removed. Meanwhile the shelf gives the whole reason, even at 80 by 24, and no path. If the game ends with a chick unsaved, standard error has the whole path and the reason, and the game exits with 1, or by the signal that ended it.
- The warning that q would lose a chick pauses the egg, and lasts until the next key. Any key but q takes it down and does its usual job, and a later q asks afresh. A q that's pressed before the warning has appeared, as during a slow save, is ignored.
