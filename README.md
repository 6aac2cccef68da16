# Out of the Egg

You're a chick inside a shell, which is shown as an unrolled map. Cut a ring of cracks around it and push the cap off, as fast as you can. Your broken shell then joins the earlier ones on the shelf.

    stet build
    tmp/main
    tmp/main --seed 7 --shelf tmp/shelf    # a chosen egg, and a shelf of its own

It needs a terminal of at least 80 by 24. The map can be read without color, but the pictures of eggs need it. The shelf is kept in `$XDG_DATA_HOME/out-of-the-egg`, or else in `~/.local/share/out-of-the-egg`.

The game won't start unless it can read the shelf or make a new one, and it tells you which file is at fault. A shelf has to be an ordinary file or a link to one. It may be read-only, but then new chicks aren't saved. The default folder is made for you, but a folder for `--shelf` isn't.

A link in the default folder can't lead out of that folder, even if `--shelf` names the link. Pass `--shelf` the file that it leads to instead, and ignore the line about package.stet that comes before the game's own message. Links in other folders work.

| Key | In the egg | On the shelf |
|-|-|-|
| ← → or h l | turn, across the seam too | browse |
| ↑ ↓ or k j | aim | |
| Space | peck | |
| Enter or p | push | |
| s | pause, and see the shelf | go back |
| n, r | | start a new egg, or retry the selected one |
| q | quit | quit |

## How to hatch quickly
- **Peck when the beak turns green.** That's the crest of the pulse. A tired chick pecks feebly, so skip a beat now and then.
- **Keep to the middle row.** Pale shell is thin, so cracks run farther there, but a detour to it doesn't pay. On eggs 100 to 299, a test player averaged 21.5 seconds along the middle, 22.8 following the pale shell and 30.6 following the dark.
- **Peck two cells beyond the last crack,** since cracks run both ways.
- **Peck on a crack to open an air hole.** More breath brings strength back faster, and a chick with none dozes off. A hole's air fades as you turn away from it.
- **You needn't cut it all.** Once the bridges hold less than your best push, push on the green. Under 25 seconds is a good time.

## What's proved
No move or tick runs forever. The rest is about moves, ticks and saves that finish. That none of them panics, and that a save comes to an end, are only tested.

- **The cap.** A push takes it off exactly when the chick is able to push, and some ring around the egg is either cracked all the way or has bridges weaker than that push. This covers rings of every shape, including those that cross the seam at a corner or double back over it, but never a loop that misses a column of the map. No other move, and no passing of time, takes the cap off.
- **The advice to push.** On the pulse's crest, once the clock has started, the advice is "The cap is loose" exactly when a push would take it off. Drawing that line is only tested.
- **The shell.** No move and no passing of time heals a cell or closes a hole, and only a peck does damage. Opening, browsing and closing the shelf leave the game just as it was.
- **Efforts.** A turn, a peck or a push costs its strength, and aiming doesn't change the chick's body. An effort that's beyond the chick leaves it and the shell as they were. A peck cuts its cell as deep as its gauge says, and on the crest a push breaks any bridges that hold less than the "best push". Drawing those numbers, and that each key makes just its own move, are only tested.
- **A way out.** However a game has been played, resting makes the chick fit to push, and there are moves that hatch it. src/way_out.stet has them.
- **The score.** The first move starts the clock, each tick after it adds 50 ms, and moves add nothing. A pause adds nothing, and all the time between pauses counts, however short it is and however late the program reads its clock. Once the chick is out, its time and its shell don't change. Telling when the game is paused, and that the chick lives through every tick, are only tested.
- **The shelf.** A chick that hatches goes on it once, with its own egg, time and shell, and no other comes or goes during a run. The chick waits to be saved until a save of it has succeeded, and however the game ends, short of a crash or a kill, there's one more try. The bytes that a save produces read back with every earlier chick in its place, the new one and no other. Getting those bytes into the file is only tested.
- **Starting.** The game takes over the terminal only after it has opened an ordinary file at the path where it will save, and has read a shelf. The bytes that starting offers to write are an empty shelf if there's no file, and otherwise just those that the file has. Nothing but that and a save writes a file. That a good shelf isn't refused, that its chicks are the ones shown, and that copies take turns to write, are only tested.
- **Records and retries.** The record is held by the earliest of the quickest chicks. An egg that's started from the shelf is the selected chick's or a random one. Drawing the star, and which key starts which egg, are only tested.

## What's checked at run time
- A hole is opened only in a crack, and a shelf file with an impossible cell or a negative time is refused.
- The clock never goes back, and no key moves a chick that's out already.

## What's only tested
- When the chick is able to push or peck and how hard, its breath, and how cracks run. Cracks are tested to run the same way wherever the seam is.
- The advice on how to hatch quickly. Test players check that timing, resting, holes, an early push, the middle row and the spacing of pecks each save time. They're simple players, and a person may find a better route.
- The keys and the screens, including the map's cracks and bridges, the green beak, the gauges, and the shelf's shells and snapped bridges.
- Whole runs with two chicks, with a save that fails and is tried again, and with another copy saving too.
- What each refusal says, and that it comes at once and leaves the path as it was. Starting while another copy starts or saves, and on a failing disk or in a power cut.
- Writing the file, including on a full or failing disk, in a power cut and with several saves at once. A file that's cut short is refused. One with a wrong byte is refused or still has every chick, but there's no checksum, so a time or a cell may have changed.
