# Reviews

## 2027-01-08, at a86b7b9

**Tried in Chromium:** the ticket's cases 1 and 2, double presses, L after the focused button has
gone, a reload in mid-flight, Put back, Start over, a logbook that's unreadable twice, full storage
with one tab and with two, 150 random steps, and windows 360, 980 and 1366 pixels wide. Touch wasn't tried.

**Tried through a caller of the rules:** all 218 lists of folds at every keel, every throw of each
pattern at every shelf, 200,000 random launches, 40,000 forecasts against a flight in still air, and
the hints for 5,802 misses. Nothing panicked, every suggestion won one or two stars, and every plane
that "Glides" went within 20% of the distance promised. Each case below was seen on the page.

### Bugs, worst first

1. **After one failed save and a launch in a second tab, the first tab stops saving, and its stars
   are lost.**
   - Input: in a new game, with storage full (`set_storage_full`), throw the Glider at Poetry at 45°
     and 4.0 m/s. Free the storage, and dismiss the warning. Open a second tab, launch once, and close
     it. In the first tab, throw at 15° and 6.0 m/s, for two stars. At Fables, bend the tail 22° up
     and throw at 0° and 5.0 m/s, for one star. Reload.
   - Right: both landings were made with room to save them, so they're kept, or the player is told
     that they aren't. Without the second tab, the next launch is saved, and the earlier one with it.
     README.md only allows a loss with full storage, or when two tabs launch at once.
   - Seen: no warning after either landing. After the reload neither shelf has a star, and Fables has
     five launches left.
   - The first tab stops hearing the other too. If the second makes five launches at Poetry, the first
     still says "4 launches left" and flies them all, which makes ten where SPEC.md allows five. A
     hint that's asked for with full storage has the same effect as the first launch above: each tab
     then shows its own launch 4, and the other never gets the "with help" mark.

2. **A plane that noses into the floor is told "It went over backward. Throw lower."**
   - Input: at Poetry, fold just Nose back, with keel 29 mm, the tail 7° down and the clip 48 mm back.
     Throw it at 0° and 5.6 m/s.
   - Right: it dived, and needs its tail raised or more weight in its nose. The drawn path never
     rises, and only curls under a little just above the floor.
   - Seen: it ends 5.0 m short, with those words. Following them spends a launch and does worse: at
     -30° it ends 6.6 m short, and is told the same. Of the 200,000 random launches, 4,188 got those
     words though the nose never came up to the vertical.

3. **Two distances read as nonsense.** Neither changes a score.
   - The Glider at Poetry, at 67° and 2.4 m/s, "Came down on the floor, 0 cm short of Poetry". It
     missed, so it should be short by something, or be said to be at the shelf's foot.
   - At Fables, fold Hem, Nose back, with keel 39 mm, the tail 10° down and the clip 42 mm back, and
     throw at 56° and 3.3 m/s. The last note is "Stalled, -0.0 m along the hall". The flight ends at
     the wall, so that's 0.0 m.

### Gaps for the owner to decide

- **Only "Glides" gets a trial, so "Stalls" can be wrong.** Four Hems, with keel 27 mm, the tail 1°
  down and the clip 99 mm back, says "Stalls". At Poetry, at 0° and 5.0 m/s, it crosses the whole hall
  with no stall. Of 40,000 random planes, 22 that "Stall" would pass the trial.
- **Small dips in speed can add up with no note.** At Atlases, fold Nose back three times, with keel
  31 mm, the tail 3° up and the clip 3 mm back, and throw at -7° and 6.9 m/s. It slows to 6.3 m/s in
  three dips, each just under 0.3, and the trace says that it "lost no speed to speak of". That
  follows the rule, and 2 of the 200,000 launches lost over 0.5 m/s in this way.
- **With full storage, a reload makes a hint free of its mark.** Ask at Fables as in the ticket's
  case 1, free the storage, press the trim suggestion, reload and launch. It wins its star with no
  "with help". README.md gives this as decided.
- **The advice can ask for what the controls can't do.** The Glider at Astronomy, at -30° and 4.5 m/s,
  is told "Throw lower", at the lowest angle. Corners in, Nose back, with its tail flat and the clip
  99 mm back, is told by the bench to "flatten the tail", though it's also told to move the weight.
