# Out of the Egg

You're a chick inside a shell, which is shown as an unrolled map. Cut a ring of cracks around it and push the cap off, as fast as you can. Your broken shell then joins the earlier ones on the shelf.

    stet build
    tmp/main
    tmp/main --seed 7 --shelf tmp/shelf    # a chosen egg, and a shelf of its own
    tmp/main --kind goose                  # hen, duck or goose, with or without --seed

It needs a terminal of at least 80 by 24. The map can be read without color, but the pictures of eggs need it. The shelf is kept in `$XDG_DATA_HOME/out-of-the-egg`, or else in `~/.local/share/out-of-the-egg`.

A save leaves every chick that the game shows in the file, even if the file was removed or replaced during play. So quit the game before you clear a shelf.

The game won't start unless it can read the shelf or make a new one, and it tells you which file is at fault. A shelf has to be an ordinary file or a link to one. It may be read-only, or in a read-only folder, but then the game warns you that new chicks can't be saved. For a read-only folder, standard error also gets a line that begins "A save was denied", even if no chick hatches. The default folder is made for you, but a folder for `--shelf` isn't.

A link in the default folder can't lead out of that folder, even if `--shelf` names the link. Pass `--shelf` the file that it leads to instead, and ignore the line about package.stet that comes before the game's own message. Links in other folders work.

| Key | In the egg | On the shelf |
|-|-|-|
| ← → or h l | turn, across the seam too | browse |
| ↑ ↓ or k j | aim | |
| Space | peck | |
| Enter or p | push, on the green | |
| s | pause, and see the shelf | go back |
| 1, 2, 3 | | start a random hen, duck or goose egg |
| n | | start a random egg of the kind last started |
| r | | retry the selected chick's egg |
| b | | select the record holder of the selected chick's kind |
| q | quit | quit |

If a chick is unsaved, q tries the save again. If that fails, the game stays open on the shelf, and says why. Mend the trouble and press q again, which tries once more and quits either way. Ctrl-C, and q in too small a terminal, try once and don't ask.

## The kinds of egg
An egg is a kind and a number, which together always give the same shell. All chicks share the shelf, but each kind has its own record, which is marked with a star. A time strictly under a limit earns its medal.

| Kind | Its shell | Its picture | Gold | Silver | Bronze |
|-|-|-|-|-|-|
| Hen | patches of thin and thick | pale or brown | 18 s | 25 s | 35 s |
| Duck | thick, but for one pale vein | slender and blue | 18 s | 25 s | 35 s |
| Goose | thicker than a hen's, with four pores | blunt, and violet with white spots | 35 s | 45 s | 60 s |

Chicks that were saved before there were kinds are hens. Once this version has saved a chick, earlier versions can't read that shelf.

## How to hatch quickly
- **Peck when the beak turns green.** That's the crest of the pulse. A tired chick pecks feebly, so skip a beat now and then.
- **In a hen's egg, keep to the middle row.** Pale shell is thin, so cracks run farther there, but a detour to it doesn't pay. On eggs 100 to 299, a test player averaged 21.5 seconds along the middle, 22.8 following the pale shell and 30.6 following the dark.
- **In a duck's, follow the vein.** On eggs 100 to 139, a test player averaged 20.0 seconds along it, and earned silver or better on 37 of the 40. One who kept to a single row until bridges were marked averaged 37.1, 33.8, 31.7, 30.8, 28.2, 31.5, 31.3, 33.6 and 36.0, from the top row to the bottom. So the vein takes 29% less time than the best row.
- **In a goose's, open each pore as you pass it.** A pore has an `@`, and a hole opens nowhere else. Crack it, and then peck it again. On eggs 100 to 139, a test player who did so averaged 34.3 seconds, and earned silver or better on all 40. One who opened none averaged 62.8, so the pores take 45% less time.
- **Peck two cells beyond the last crack,** since cracks run both ways.
- **Peck on a crack to open an air hole.** More breath brings strength back faster, and a chick with none dozes off. A hole's air fades as you turn away from it.
- **You needn't cut it all.** Once the bridges hold less than your best push, push on the green.
- **Missing the green with a push costs nothing.** The chick holds back, and keeps its strength and breath. The press isn't remembered, so press again when the green comes. It's still a move, and starts the clock if it's your first. The one exception is a push that's strong enough to take the cap off even so, which goes ahead. A peck is never held back: off the beat it's feeble, and costs as much.

## What's proved
A move is a turn, an aim, a peck or a push. A tick is 50 ms of play, and the crest is the top of the pulse, when the beak is green. These rules hold for every kind of egg.

No move or tick runs forever. That no move, tick or save panics, and that a save comes to an end, are only tested. So are the keys and the screen, for every rule below: that a key does just its own job, and that the advice, gauges, green beak, pores, records and medals are drawn correctly.

- **The cap.** A push takes it off exactly when the chick is able to push, and some ring around the egg is either cracked all the way or has bridges weaker than that push. This covers rings of every shape, including those that cross the seam at a corner or double back over it, but never a loop that misses a column of the map. No other move, and no passing of time, takes the cap off.
- **The advice to push.** On the crest, once the clock has started, the advice is "The cap is loose" exactly when a push would take it off.
- **The shell.** No move and no passing of time heals a cell or closes a hole, and only a peck does damage. Opening, browsing and closing the shelf leave the game just as it was.
- **Holes and pores.** A move opens a hole exactly when it's a peck of force 5 or more on a crack, which in a goose's egg has to be a pore. A goose's shell never has a hole anywhere else. It has four pores, which never move, at least six columns apart either way round and none on the middle row. That a closed pore gives no air is only tested.
- **Efforts.** Turns, pecks and pushes each have a fixed cost in strength and breath, unless the push is held back. Aiming is free. An effort that's beyond the chick leaves it and the shell as they were. A peck cuts its cell as deep as its force, and on the crest a push breaks any bridges that hold less than the "best push". How large the costs and forces are is only tested.
- **Holding back.** Off the crest, a push either takes the cap off or costs the chick nothing. If the chick was able to push and the cap stays on, the push is held back: it starts the clock and is reported, and nothing else in the game changes. On the crest, a push that the chick is able to make is never held back, and has its whole force.
- **A way out.** However a game has been played, resting makes the chick fit to push, and there are moves that hatch it without opening any hole or pore. src/way_out.stet has them.
- **The score.** The first move starts the clock, each tick after it adds 50 ms, and moves add nothing. Once the chick is out, its time and its shell don't change.
- **Pauses.** A pause adds nothing, and all the time between pauses counts. That's proved for each reading of the clock, however soon or late it comes. A move, or opening or closing the shelf, keeps a partly played tick. Telling when the game is paused, and that the chick lives through every tick, are only tested.
- **The shelf.** A chick that hatches goes on it once, with its own kind, number, time and shell, and no other comes or goes during a run. That two chicks who played an egg in just the same way are both kept is only tested.
- **Saving.** A chick waits to be saved until a save of the whole shelf has succeeded, and no save is tried unless one is waiting. A save keeps every chick of the file in its place, and adds just those of the game's that it lacks, each once and in their order. It writes nothing over a damaged file. However the game ends, short of a crash or a kill, there's one more try. That the path is your shelf's, and that what a save makes gets to the disk, are only tested.
- **Quitting.** In a terminal that's large enough, q quits only if no chick is unsaved or the warning is up, and the warning is only ever up on the shelf. Telling whether the terminal is large enough, that the warning is drawn, that any other key takes it down, and that q does try the save and quit, are only tested.
- **Starting.** The game takes over the terminal only after it has opened an ordinary file and read a shelf. Starting asks to write an empty shelf only if there's no file, and never asks to change one that's there. To see whether the shelf is read-only, it begins a save and always calls it off. Only starting and saving write a file. That a good shelf isn't refused, that its chicks are the ones shown, that the warning of a read-only shelf is right, and that copies take turns to write, are only tested.
- **Records and retries.** A kind's record is held by the earliest of its quickest chicks, and a hatching never changes another kind's record. The best time for a kind, or for one egg, is the least of its chicks' times, and there's none if it has no chicks. An egg that's started from the shelf is the selected chick's, kind included, or has a random number.
- **Medals.** A time earns the best medal whose limit it's strictly under, and a quicker time never earns a worse one. Short of gold there's a next medal, whose limit the time missed. The limits themselves, and that the next medal is just one step up, are only tested.

## What's checked at run time
- A hole is opened only in a crack, and a shelf file is refused if it has an impossible cell, a negative time, a goose with no pores or with a hole outside them, or pores in another kind.
- The clock never goes back, and no key moves a chick that's out already.

## What's only tested
- When the chick is able to push or peck and how hard, its breath, and how cracks run. Cracks are tested to run the same way wherever the seam is.
- How thick each kind's shell is, the course of a duck's vein, and that hens' eggs are laid and play as they did before there were kinds.
- The advice on how to hatch quickly. Test players check that timing, resting, holes, an early push, the middle row, the vein, the pores and the spacing of pecks each save time. They're simple players, and a person may find a better route.
- The keys and the screens, including the map's cracks and bridges, the green beak, the gauges, and the shelf's shells and snapped bridges.
- That a shelf file from before there were kinds still loads.
- Whole runs with two chicks, with a save that fails and is tried again, with a file that's removed, and with another copy saving too.
- That a save of 20,000 chicks takes under a second. That's in slow/save_time.stet, which is run by hand.
- That the screen has the whole reason for a failed save, and that standard error has the whole path too if a chick is left unsaved.
- What each refusal says, and that it comes at once and leaves the path as it was. Starting while another copy starts or saves, and on a failing disk or in a power cut.
- Writing the file, including on a full or failing disk, in a power cut and with several saves at once. A file that's cut short is refused. One with a wrong byte is refused or still has every chick, but there's no checksum, so a time or a cell may have changed.
