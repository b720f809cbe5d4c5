# Paper Planes in the Atrium

Fold a sheet of A4, trim it, and throw it across an empty library. Each of seven challenges names a
shelf to land on, and the only rising air comes from radiators and open doors.

1. **Fold.** Start from a pattern, or make up to four folds of your own. Set the keel, bend the tail
   and slide the clip. The bench gives the wing area and the balance, and says whether the plane
   will glide, dive or stall.
2. **Aim and launch.** Drag the arrow or use the sliders, and press Launch or L. A landing on the
   shelf wins a star, two within 60 cm of the ribbon, and three within 20 cm.
3. **Read the trace.** Purple is where the plane slowed, and red is where it stalled. The notes
   divide each loss of speed among climbing, drag, stalled drag and moving air.

It's written in Stet, whose web pages are experimental. It has only been tried in Chromium. To run
it you need Node 22.15 or later.

    stet run --watch    # serves it at http://127.0.0.1:8080
    stet prove          # proves the claims
    stet test           # runs the tests, some of them in Chromium
    stet release        # writes the site to site/dist

## The rules, and how they're checked

| Rule | Proved | Only tested |
|-|-|-|
| Folding never changes the paper's weight. | After any folds, the pieces' weights add up to the flat sheet's 4.9896 g. | Each piece's weight matches its area, for every list of up to four folds. |
| Flight comes from the shape shown. | A flight keeps the measurements that it was launched with. | The measurements themselves, and that the drawings match them. Both are made from one `Shape`, which doesn't know which folds made it. |
| A stall is marked only where the wing passed its limiting angle. | The stalls found in a flight cover just the steps at which the angle was past the limit. | Working out that angle, drawing the marks, and that the forces change at those same steps. |
| Each challenge allows exactly five launches. | The logbook takes each of the first five, whatever the plane, refuses a sixth, and leaves other challenges alone. It only clears a challenge that has had all five. | The page logs each launch once, through reloads and second tabs, and refolding costs nothing. |
| Radiators and open doors give the only lift. | The air is still wherever no current from one of them reaches. | Where the currents reach, and that a plane never gains energy in still air. |
| Only a landing on the named shelf scores. | A flight scores if it ends on that shelf's top, and not otherwise. A move only counts as such a landing if it comes down through the top, between its ends. | The number of stars, and that every challenge can be won with three. |

That a slowdown's causes add up to the speed lost is also only tested. The flight is a side view, by
textbook formulas whose constants were chosen by eye, and hasn't been compared with real planes.

## Where the brief was silent

- A landing doesn't end a challenge. All five launches can be used, and the best one counts.
- After the fifth launch, Start over gives five more. It erases the old ones and their stars, so a
  score always comes from one set of five.
- A launch is spent as it leaves the hand. Launches are kept in the browser, and are flown again
  from their settings when they're shown, so a change to the physics would change old results.
- A wing stalls when the air meets it too steeply from either side.
- A fold is refused if its flap would be tiny, or would hang over the paper's edge.
- A plane stops at the first thing that it touches, however fast it's going, or after 20 seconds.
  It's flown as a point, and drawn at about three times its size. The ladder is never in its way.
- The challenges can be played in any order.

## The code

- site/src/rules has the folding, the flight, the trace and the logbook, with no vars or views.
- site/src/workbench.stet and game.stet have the state, and site/src/views draws it.
- Match a `Contact?` with `is`. In this version of Stet's browser build, `contact == some(:roof)` is
  true of any contact.

The page uses Stet's look, tabs, dialog, tooltips, shortcuts, icons and data table. It leaves out
extra/zoomable, since a drag in the hall aims the throw and the whole flight should stay in view,
and toasts, since a flight's result should stay until the next one.
