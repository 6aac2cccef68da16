# Reviews

## 2027-01-08, at fb8ee30
**No bug found.**

### What was tried
Most of this was on the built game, on a terminal, with a player that reads the screen.
- Whole games of each kind, on the least and greatest egg numbers too, ending with a closed ring or with bridges snapped.
- A push in the trough, on the green's first and last ticks, and one tick either side. A loose cap pushed in the trough and just before the green.
- Ctrl-Z with `fg` and `bg`, SIGSTOP, resizing down to 1 by 1, odd and pasted keys, 13,500 random keys, and terminals with few colors or none.
- q, Ctrl-C and SIGTERM straight after hatching, and closing the terminal with a chick still unsaved. Two copies hatching together on a new shelf. Every chick was kept.
- A shelf that's cut short, removed, put back or replaced by a pipe during a game. Links to the file and to its folder, odd paths, and odd values of HOME and XDG_DATA_HOME.
- A shelf of 20,000 chicks (27 MB). It starts in 0.1 s, takes a new chick in 0.2 s, and peaks at 350 MB.
- In tests that weren't committed: laying 3,000 eggs of each kind, and README.md's three averages for hen eggs 100 to 299, which are right.

Read-only shelves weren't tried, since the review ran as root.

### For the owner to decide
Each of these was seen. They look deliberate, or follow from a rule that is, but could hurt a player.
1. **A chick that can't be saved is lost on quitting.** Cut the shelf's file short during a game, hatch, and press q. The game warns and exits with 1, but the chick is kept nowhere, and the message doesn't name the file.
2. **A shelf that's removed during a game starts again without a word.** Start on three chicks, remove the file, and hatch. The screen says "chick 4 of 4" and the game exits with 0, but the next start has only the new chick.
3. **A wrong byte can change a record without a word.** In src/samples/three_chicks.shelf, flipping the lowest bit at offset 25 turns the record of 15.60 into 15.59. At offset 27 it turns egg 1 into egg 0.
4. **One key abandons a paused egg.** Pause with s and press r, and the selected chick's egg replaces it without a question.
5. **A build from before there were kinds calls a newer shelf damaged,** and advises moving it aside. It leaves the file as it was.
6. **A push off the green can still hatch the chick,** though the ticket makes no exception. With strength at 73% and a hold of 15, Enter one tick before the green did. This is the open question in NOTES.md.

### Where the claims say too little
These slips were made together in a scratch copy, and all 146 claims were still proved. The committed program has none of them.
- **A move loses the part of a tick that has been played** (`@ticker = Ticker.new()` in `App.act`). All 170 tests pass with this one too. Yet with a key every 30 ms, its clock shows 0:00.00 after three seconds, where the real game's shows 0:03.00. So nothing guards this part of rule 6.
- **A save wipes every earlier chick** (`with_added(none, hatchling)` in `shelf.save`).
- The last save goes to the default shelf, and not to the one that `--shelf` named.
- Every chick gets the same `hatched_at`, so two that are played alike would count as one.
- A peck costs half its strength, and no breath.

## 2027-01-08, at 69f535c
**No bug found.** This review looked where the one above didn't.

### What was tried
All but the last of these were on the built game, on a terminal.
- Read-only shelves and folders, an unreadable shelf, and one made writable between two hatchings. The game ran without root's right to ignore file modes.
- A kill before a save's sync and before its rename, a sync that fails or takes seconds, and a file size limit that stops the write. No earlier chick was lost, and the next save cleared away what a kill had left.
- Retrying, Ctrl-C and a second copy's hatching during a slow save. The shelf's folder removed or swapped during a game, a hard link, and a name of 255 bytes.
- A shelf written by the first build that saved (4dd9fed). Its chick has the same time and map today, its egg is laid the same, and a new chick is saved behind it.
- Lines of 4 to 200 KB a second, terminals of 600 by 200 and of no stated size, keys held down, keypad and function keys, Ctrl-Z with no job control, and odd options. After 4 minutes 45 seconds in one egg, the clock was right and the game used 4 MB.
- 180 partly random games, 60 of each kind, through a `Session` in a scratch copy. Their 6,771 screens were checked by flooding the uncut shell from the top, which shares nothing with the game's search for a ring. The hold was 0 just when cracks parted the cap, the marked bridges completed a ring and added up to the hold, and every xx was needed.

### For the owner to decide
Each of these was seen. The six above are still open.
1. **On a slow line, the green is over before it's shown.** Play writes about 64 KB a second in full color. With the terminal read at 40 KB a second, the screen was up to half a second behind, and Enter, pressed as soon as the beak showed green, was held back 5 times out of 5. At 200 KB a second all 5 pushes were made. The clock stays right, and keys are judged when they're sent, so this is like any delay on a line. But NOTES.md says that a slow terminal "just shows fewer frames", and they're late too.
2. **A read-only shelf gives no warning until a chick has hatched.** README.md allows such a shelf. The player first hears of it after the game, and loses that chick on quitting unless the shelf is made writable first. A writable file in a read-only folder does the same.
3. **A long path hides why a save failed.** With a path of 60 characters or more, "Not saved yet" has room for nothing else. The reason is printed on quitting, when it's too late to mend it and keep the chick.
4. **A chick can be lost because another copy is slow to save.** With one copy's sync held up for 10 seconds, a second hatched and quit. It gave up after 4 seconds, said "it's busy" and exited with 1. This is the first item of the review above, but on a shelf with nothing wrong with it.
