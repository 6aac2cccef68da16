# Out of the Egg

Out of the Egg is a game for the terminal. You're a chick inside a shell. Peck a ring of cracks around it and push the cap off, as fast as you can. Your broken shell then joins the earlier ones on a shelf, and your time is your score.

## Your first egg
You need Stet, and a terminal of at least 80 by 24. Run these in the project's folder. They start hen egg 1, with a practice shelf of its own.

    stet build
    tmp/main --seed 1 --shelf tmp/shelf

The top of the screen is a map of the shell, unrolled so that its left and right edges meet at a seam. The `><` in the middle is your beak. Wait until it turns green and the `▽▽` above the map fills in, and press Space. The game says "On the beat! The crack runs 3 cells.", and the number after "hold" falls from 99 to 86.

Now move right until you're two cells past the crack, and peck on the green again. Go on like that around the egg. When the game says "The cap is loose", press Enter on the green, and you're out.

| Key | In the egg | On the shelf |
|-|-|-|
| ← → or h l | turn, across the seam too | browse |
| ↑ ↓ or k j | aim up or down | |
| Space | peck | |
| Enter or p | push | |
| s | pause, and see the shelf | go back |
| 1, 2, 3 | | start a random hen, duck or goose egg |
| n | | start a random egg of the kind last started |
| r | | retry the selected chick's egg |
| b | | select the record holder of the selected chick's kind |
| q | quit | quit |

With no options, `tmp/main` starts a random hen's egg and uses your own shelf. `--seed N` chooses the egg's number, `--kind KIND` chooses hen, duck or goose, and `--shelf FILE` chooses the shelf's file.

## How it works
A *move* is a turn, an aim, a peck or a push. Your first move starts the clock, which counts in *ticks* of 50 ms. There are four gauges under the map.

**The pulse** rises and falls once every 1.2 seconds. For four ticks at its top the beak is green, and that moment is called *the green*. Pecks and pushes have the most force then.

**Strength** is spent by pecks and pushes, and a little by turns. Aiming is free. The less strength you have, the less force you have, and an effort that you haven't the strength for does nothing and costs nothing. Some strength returns on each beat of the pulse.

**Breath** runs down with time and effort, and the more you have, the faster your strength returns. A chick can't die, but with no breath left it dozes for a while. A peck of force 5 or more on a crack opens an air hole, whose air fades as you move away from it.

**The bridges** are what still holds the cap on. A peck cuts the cell under the beak, and any force that's left runs cracks to both sides. Those run farther in thin shell, which is paler and has fewer speckles, and they may wander. Cracks join if their cells share an edge or a corner. The game finds the weakest ring around the egg, and the cells of that ring that aren't cracked yet are its bridges. Their *hold* is all the thickness that's left in them. Once there are 18 or fewer, the map marks each with its thickness, as in `=3`.

A push takes the cap off if its force is more than the hold. Even a ring that's cracked all the way needs a push, though any will do. "Best push", beside the hold, is the force that you'd have on the green with your present strength.

A push that fails on the green costs strength and breath, and doesn't damage the shell. Off the green, the chick *holds back* a push that would fail, so it costs nothing. That still counts as a move, but it isn't remembered, so press again when the green comes. A peck is never held back. Off the green it's feeble, and costs just as much.

## The kinds of egg
An egg is a kind and a number, which together always give the same shell. The chick plays the same in all of them. Each kind has its own record, which the shelf marks with a star, and of two equal times the earlier one keeps it. A time that's strictly under a limit earns that medal.

| Kind | Its shell | Its picture | Gold | Silver | Bronze |
|-|-|-|-|-|-|
| Hen | patches of thin and thick | pale or brown | 18 s | 25 s | 35 s |
| Duck | thick, but for one pale vein | slender and blue | 18 s | 25 s | 35 s |
| Goose | thicker than a hen's, with four pores | blunt, and violet with white spots | 35 s | 45 s | 60 s |

A goose's *pores* are marked with `@`. They're the only cells of its shell where an air hole can be opened, and they give no air until then.

## How to hatch quickly
- **Peck on the green.** A tired chick pecks feebly, so skip a beat now and then.
- **Peck two cells beyond the last crack,** since cracks run both ways.
- **Open an air hole when your breath runs low.**
- **Don't cut it all.** Once the hold is less than your best push, push on the green.
- **In a hen's egg, keep to the middle row.** A detour to pale shell doesn't pay. On eggs 100 to 299, a test player averaged 21.5 seconds along the middle, 22.8 following the pale shell and 30.6 following the dark.
- **In a duck's, follow the vein.** On eggs 100 to 139, a test player averaged 20.0 seconds along it, and earned silver or better on 37 of the 40. One who kept to a single row until bridges were marked averaged between 28.2 and 37.1, depending on the row.
- **In a goose's, open each pore as you pass it.** Crack it, and then peck it again. On eggs 100 to 139, a test player who did so averaged 34.3 seconds, and earned silver or better on all 40. One who opened none averaged 62.8.

## Your terminal
The map can be read without color, but the pictures of eggs need it.

Play writes about 60 KB a second. On a slower line the screen runs late, the green included, so a key that you press when you see the green may miss it. The clock stays right.

## The shelf's file
Each chick is saved as it hatches, in `$XDG_DATA_HOME/out-of-the-egg`, or else in `~/.local/share/out-of-the-egg`. That folder is made for you, but a folder for `--shelf` isn't. A save leaves every chick that the game shows in the file, even if the file was removed or replaced during play. So quit the game before you clear a shelf.

If a save fails, the shelf says why, and you can play on. Pressing q tries the save again, and if that fails too, the game warns you and stays open. Mend the trouble and press q again, which tries once more and quits either way. Ctrl-C, and q in too small a terminal, try once and don't ask.

The game won't start unless it can read the shelf or make a new one, and it tells you which file is at fault.
- A file that's cut short is refused as damaged. There's no checksum, so a wrong byte may change a time or a cell unnoticed.
- A shelf may be read-only, or in a read-only folder, and the game then tells you that new chicks can't be saved. For a read-only folder, standard error also gets a line that begins "A save was denied", even if no chick hatches.
- A shelf has to be an ordinary file or a link to one. A link in the default folder can't lead out of that folder, even if `--shelf` names the link. Pass `--shelf` the file that it leads to instead, and ignore the line about package.stet that comes before the game's own message.
- Chicks that were saved before there were kinds are hens. Once this version has saved a chick, a version from before there were kinds calls that shelf damaged, and leaves it as it is.

## What's proved
`stet prove` proves these for every game and every kind of egg. They're about the game's own state. The keys that drive it and the screens that show it are in the list of what's only tested.

- **The cap.** A push takes it off exactly when the chick is able to push, and some ring around the egg is either cracked all the way or has bridges weaker than that push. This covers rings of every shape, including those that cross the seam at a corner or double back over it, but never a loop that misses a column of the map. No other move, and no passing of time, takes the cap off.
- **The advice to push.** On the green, once the clock has started, the advice is "The cap is loose" exactly when a push would take it off.
- **The shell.** No move and no passing of time heals a cell or closes a hole, and only a peck does damage. Opening, browsing and closing the shelf leave the game just as it was.
- **Holes and pores.** A move opens a hole exactly when it's a peck of force 5 or more on a crack, which in a goose's egg has to be a pore. A goose's shell never has a hole anywhere else. Its four pores never move, are at least six columns apart either way round, and aren't on the middle row.
- **Efforts.** Turns, pecks and pushes each have a fixed cost in strength and breath, unless the push is held back. Aiming is free. An effort that's beyond the chick leaves it and the shell as they were. A peck cuts its cell as deep as its force, and on the green a push breaks any bridges that hold less than the best push.
- **Holding back.** Off the green, a push either takes the cap off or costs the chick nothing. If the chick was able to push and the cap stays on, the push starts the clock and is reported as held back, and nothing else in the game changes. On the green, a push that the chick is able to make is never held back, and has its whole force.
- **A way out.** No move or tick runs forever. However a game has been played, resting makes the chick fit to push, and there are moves that hatch it without opening any hole or pore. src/way_out.stet has them.
- **The score.** The first move starts the clock, each tick after it adds 50 ms, and moves add nothing. Once the chick is out, its time and its shell don't change.
- **Pauses.** A pause adds nothing, and all the time between pauses counts, however soon or late the clock is read. A move, or opening or closing the shelf, keeps a partly played tick.
- **The shelf.** A chick that hatches is on it once, with its own kind, number, time and shell, and no other comes or goes during a run.
- **Saving.** A chick counts as unsaved until a save of the whole shelf has succeeded, and no save is tried unless one is unsaved. The contents that a save makes keep every chick of the file in its place, and add just those of the game's that it lacks, each once and in their order. A save writes nothing over a damaged file. However the game ends, short of a crash or a kill, there's one more try.
- **Quitting.** Unless it has found the terminal too small, the game quits at q only if no chick is unsaved or the warning is up. The warning is only ever up on the shelf.
- **Starting.** The game takes over the terminal only after it has opened an ordinary file and read a shelf. Starting asks to write an empty shelf only if there's no file, and never asks to change one that's there. To see whether the shelf is read-only, it begins a save and always calls it off. Only starting and saving write a file.
- **Records and retries.** A kind's record is held by the earliest of its quickest chicks, and a hatching never changes another kind's record. The best time for a kind, or for one egg, is the least of its chicks' times, and there's none if it has no chicks. An egg that's started from the shelf is the selected chick's, kind included, or has a random number.
- **Medals.** A time earns the best medal whose limit it's strictly under, and a quicker time never earns a worse one. Short of gold there's a next medal, whose limit the time missed.

## What's checked as the game runs
A shelf's file is refused if it has an impossible cell, a negative time, a goose with no pores or with a hole outside them, or pores in another kind. The game also checks that a hole is opened only in a crack, that the clock never goes back, and that no key moves a chick that's out already.

## What's only tested
`stet test --scripts` tests these.

- **Keys and screens.** Each key does just its own job. The map, the green beak, the gauges, the advice, the pores, the records, the medals and the shelf's shells are drawn correctly. No move, tick or save panics.
- **The chick.** Tests cover when it's able to peck or push, how large the forces and costs are, and how it breathes. A closed pore gives no air.
- **The shells.** Tests cover how thick each kind is and where a duck's vein goes. Cracks run the same way wherever the seam is, and hens' eggs play as they did before there were kinds.
- **The advice on how to hatch quickly.** Test players save time by timing, resting, holes, an early push, the middle row, the vein, the pores and the spacing of pecks. They're simple players, and a person may find a better route.
- **The clock.** The game pauses just when it should, and the chick lives through every tick.
- **Medals.** The limits are those in the table, and the next medal is just one step up.
- **Starting.** A good shelf isn't refused, even one from before there were kinds, and its chicks are the ones shown. A refusal comes at once, says what's wrong and leaves the path as it was. A file with a wrong byte is refused or still has every chick. The notice of a read-only shelf is right.
- **Saving.** A save goes to your shelf's path, comes to an end, and gets its contents to the disk. Two chicks who played an egg in just the same way are both kept. A failed save is tried again, the screen has its whole reason, and standard error has the whole path if a chick is left unsaved.
- **Bad luck.** Neither starting nor saving loses an earlier chick on a full or failing disk, in a power cut, or while other copies of the game start and save.
- **Quitting.** The game tells rightly whether the terminal is large enough, and q does try the save and quit. The warning is drawn, and any other key takes it down.
- **Speed.** A save of 20,000 chicks takes under a second. That's in slow/save_time.stet, which is run by hand.
