# Out of the Egg

You're a chick inside a shell, which is shown as an unrolled map. Cut a ring of cracks around it and push the cap off, as fast as you can. Your broken shell then joins the earlier ones on the shelf.

    stet build
    tmp/main
    tmp/main --seed 7 --shelf tmp/shelf    # a chosen egg, and a shelf of its own

It needs a terminal of at least 80 by 24. The map can be read without color, but the pictures of eggs need it. The shelf is kept in `$XDG_DATA_HOME/out-of-the-egg`, or else in `~/.local/share/out-of-the-egg`.

| Key | In the egg | On the shelf |
|-|-|-|
| ← → or h l | turn, across the seam too | browse |
| ↑ ↓ or k j | aim | |
| Space | peck | |
| Enter or p | push | |
| s | pause, and see the shelf | go back |
| n, r | | start a new egg, or retry the selected one |
| q | quit | quit |

## How to hatch quickly
- **Peck when the beak turns green.** That's the crest of the pulse. A tired chick pecks feebly, so skip a beat now and then.
- **Keep to the middle row.** Pale shell is thin, so cracks run farther there, but a detour to it doesn't pay. On eggs 100 to 299, a test player averaged 21.5 seconds along the middle, 22.8 following the pale shell and 30.6 following the dark.
- **Peck two cells beyond the last crack,** since cracks run both ways.
- **Peck on a crack to open an air hole.** More breath brings strength back faster, and a chick with none dozes off. A hole's air fades as you turn away from it.
- **You needn't cut it all.** Once the bridges hold less than your best push, push on the green. Under 25 seconds is a good time.

## What's proved
- A push takes the cap off exactly when the chick is able to push, and some ring around the egg is either cracked all the way or has bridges weaker than that push. This covers rings of every shape, including those that cross the seam at a corner or double back over it. No other move, and no passing of time, takes the cap off.
- No move and no passing of time heals a cell or closes a hole.
- Each tick after the first move adds 50 ms to the score, and moves add nothing. Once the chick is out, its time and its shell don't change.
- Every peck that the chick is able to make has some force, and every beat gives back some strength unless it's full.
- The bytes that a save produces read back with every earlier chick in its place, and with the new one.

## What's only tested
- When the chick is able to push or peck and how hard, its breath, and how cracks run. Cracks are tested to run the same way wherever the seam is.
- That a chick can still hatch after bad play, and that timing, resting, holes and an early push each save time. Test players check those.
- The screens, the keys and the ticking of the clock.
- Handing a new shell to the save, and writing the file, including on a full disk, in a power cut and with several saves at once.
