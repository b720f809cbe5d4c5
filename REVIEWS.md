# Reviews

## 2027-01-08, at a86b7b9

**Tried in Chromium:** the ticket's cases 1 and 2, double presses, L after the focused button has
gone, a reload in mid-flight, Put back, Start over, a logbook that's unreadable twice, full storage
with one tab and with two, 150 random steps, and windows 360, 980 and 1366 pixels wide. Touch wasn't tried.

**Tried through a caller of the rules:** all 218 lists of folds at every keel, every throw of each
pattern at every shelf, 200,000 random launches, 40,000 forecasts against a flight in still air, and
the hints for 5,802 misses. Nothing panicked, every suggestion won one or two stars, and every plane
that "Glides" went within 20% of the distance promised. Each case below was seen on the page.

### Bugs, worst first

1. **After one failed save and a launch in a second tab, the first tab stops saving, and its stars
   are lost.**
   - Input: in a new game, with storage full (`set_storage_full`), throw the Glider at Poetry at 45°
     and 4.0 m/s. Free the storage, and dismiss the warning. Open a second tab, launch once, and close
     it. In the first tab, throw at 15° and 6.0 m/s, for two stars. At Fables, bend the tail 22° up
     and throw at 0° and 5.0 m/s, for one star. Reload.
   - Right: both landings were made with room to save them, so they're kept, or the player is told
     that they aren't. Without the second tab, the next launch is saved, and the earlier one with it.
     README.md only allows a loss with full storage, or when two tabs launch at once.
   - Seen: no warning after either landing. After the reload neither shelf has a star, and Fables has
     five launches left.
   - The first tab stops hearing the other too. If the second makes five launches at Poetry, the first
     still says "4 launches left" and flies them all, which makes ten where SPEC.md allows five. A
     hint that's asked for with full storage has the same effect as the first launch above: each tab
     then shows its own launch 4, and the other never gets the "with help" mark.

2. **A plane that noses into the floor is told "It went over backward. Throw lower."**
   - Input: at Poetry, fold just Nose back, with keel 29 mm, the tail 7° down and the clip 48 mm back.
     Throw it at 0° and 5.6 m/s.
   - Right: it dived, and needs its tail raised or more weight in its nose. The drawn path never
     rises, and only curls under a little just above the floor.
   - Seen: it ends 5.0 m short, with those words. Following them spends a launch and does worse: at
     -30° it ends 6.6 m short, and is told the same. Of the 200,000 random launches, 4,188 got those
     words though the nose never came up to the vertical.

3. **Two distances read as nonsense.** Neither changes a score.
   - The Glider at Poetry, at 67° and 2.4 m/s, "Came down on the floor, 0 cm short of Poetry". It
     missed, so it should be short by something, or be said to be at the shelf's foot.
   - At Fables, fold Hem, Nose back, with keel 39 mm, the tail 10° down and the clip 42 mm back, and
     throw at 56° and 3.3 m/s. The last note is "Stalled, -0.0 m along the hall". The flight ends at
     the wall, so that's 0.0 m.

### Gaps for the owner to decide

- **Only "Glides" gets a trial, so "Stalls" can be wrong.** Four Hems, with keel 27 mm, the tail 1°
  down and the clip 99 mm back, says "Stalls". At Poetry, at 0° and 5.0 m/s, it crosses the whole hall
  with no stall. Of 40,000 random planes, 22 that "Stall" would pass the trial.
- **Small dips in speed can add up with no note.** At Atlases, fold Nose back three times, with keel
  31 mm, the tail 3° up and the clip 3 mm back, and throw at -7° and 6.9 m/s. It slows to 6.3 m/s in
  three dips, each just under 0.3, and the trace says that it "lost no speed to speak of". That
  follows the rule, and 2 of the 200,000 launches lost over 0.5 m/s in this way.
- **With full storage, a reload makes a hint free of its mark.** Ask at Fables as in the ticket's
  case 1, free the storage, press the trim suggestion, reload and launch. It wins its star with no
  "with help". README.md gives this as decided.
- **The advice can ask for what the controls can't do.** The Glider at Astronomy, at -30° and 4.5 m/s,
  is told "Throw lower", at the lowest angle. Corners in, Nose back, with its tail flat and the clip
  99 mm back, is told by the bench to "flatten the tail", though it's also told to move the weight.

## 2027-01-09, at 4699ebf

This review looked where the last one didn't. The code hasn't changed, so that one's bugs still stand.

**Tried on the built site in Chromium, with emulated touch:** swipes and pinches on the sliders, the
mat and the arrow, on a phone held both ways, and double presses of buttons that move or vanish. Also
the keys, a held Enter, a frozen tab, the Back button, blocked storage, dark mode, high contrast, and
the logbook at widths from 320 to 1360 pixels. No real phone was used.

**The page against a native build of the rules:** the verdicts and notes of 490 launches, and the
suggestions of 200 hints, were all the same. Each suggestion had its dashed path. After tracing from
launch to launch, the hall and the trace were drawn just as after a reload. Natively, I also tried
100,000 random launches, and the bench's speed and advice for 6,000 planes. Nothing panicked.

### Bugs, worst first

1. **Pinching to zoom in on the plane moves its clip, and loses the plane that Put back was keeping.**
   - Input: on a phone (390 × 800), in a new game, press Unfold and Hem, set the keel to 30 mm, and
     press Moth. Put one finger on the mat, on the clip or 70 pixels below it. Put a second finger 60
     pixels to its right, and spread them.
   - Right: the page zooms, as it does for a pinch on the hall. The Moth is unchanged, and Put back is
     still on offer, as after a scroll. README.md only lets a change by hand end the offer here.
   - Seen: no zoom. The clip goes from 13 to 46 mm back, and Put back is gone, so the player's own
     plane can't be had again. With `test_tabs`, `finger_down(css(".mat"), 119.0, 60.0)` and a second
     finger show it too.

2. **A hint can suggest the very setting that has just missed.**
   - Input: at Fables, fold Nose back three times and then Hem, with keel 19 mm and the tail 14° up.
     Put the clip at 37%, the further back of two steps that both read "23 mm back". Throw three times
     at 58° and 3.9 m/s, and ask.
   - Right: the trim line names a change, which can be told from the launch and set up from its words.
   - Seen: each launch "Hit Law" with "clip 23 mm back", and the hint says "Paper clip 23 mm back lands
     on Fables". Pressing it changes no reading or figure on the bench, and it does land. The logbook
     then has four rows with the same plane and throw, of which three miss and one wins a star. A
     player who sets "23 mm back" by hand can miss again. This needs a plane under 100 mm long, and
     is rare: none of 5,785 hints for random misses had it.

3. **On a phone that's held sideways, the arrow can't be dragged up or down.**
   - Input: at 844 × 390 or 667 × 375, in a new game, put a finger on the middle of the arrow's handle
     and move it 40 pixels up, or 50 down.
   - Right: the aim follows, since the page says "drag the arrow to aim". It does on an upright phone
     and on a tablet. A swipe elsewhere in the hall is meant to scroll, but this one is on the handle.
   - Seen: the page scrolls, and the aim stays at 45° and 4.0 m/s. Only a drag that starts out mostly
     sideways takes hold. The sliders still work.

4. **A double click on Put back can change the plane that it has just restored.**
   - Input: at 1366 × 768, press Dart, slide the clip to 30 mm back, and press Moth. Double-click the
     middle of Put back, with the mouse slipping one pixel during the second press.
   - Right: the Dart, with its clip 30 mm back, as after one click or a double click with no slip.
   - Seen: the clip is 33 mm back, with no warning and nothing left to put back. A double tap on a
     tablet does the same. It only happens to a long plane, whose clip lies below the button.

### Gaps for the owner to decide

- **A second press of Replay can spend a launch.** Replay scrolls the page, which can put Launch under
  the pointer, as it does at 1366 × 768 with Replay 540 pixels down the window. A quick double press
  is ignored, but a second one after 0.8 s, or a second tap after 0.5 s, launches. "Next shelf" can
  likewise give way to "Get a hint", which marks the rest of that set "with help".
- **With the tail down, half of the advice for "Dives" didn't work once.** The Glider with its tail 2°
  down is told to "bend the tail up or slide the clip back", and dives wherever the clip is slid back
  to. No place for the clip gave a glide to any of 771 such planes.
- **Every miss at Returns got the same advice,** in 13,586 random misses, whatever the throw and the
  tail. It only repeats the briefing.
- **Tabs share the aim and the open challenge.** Moving the aim in one sends the other back to its
  latest launch, and ends a hint about an earlier one. Opening a shelf in one opens it in both.
- **In dark high contrast, the chart's titles and lines can hardly be seen,** as they stay dark on
  black. The purple, the hall and the notes can still be read.
