# Paper Planes in the Atrium

Fold a sheet of A4, trim it, and throw it across an empty library. Each of seven challenges names a
shelf to land on, and the only rising air comes from radiators and open doors.

1. **Fold.** Start from a pattern, or make up to four folds of your own. Set the keel, bend the tail
   and slide the clip. The bench gives the wing area and the balance, and says whether the plane
   will glide, swoop, dive or stall. If a pattern, Reuse or a hint replaces your plane, Put back
   restores it.
2. **Aim and launch.** Drag the arrow or use the sliders, and press Launch or L. A landing on the
   shelf wins a star, two within 60 cm of the ribbon, and three within 20 cm.
3. **Read the trace.** Purple is where the plane slowed, and red is where it stalled. The notes
   divide each loss of speed among climbing, drag, stalled drag and moving air.
4. **Get a hint** if you're stuck. Whatever it suggests has been flown, and wins one or two stars.
   The third is left to you.

It's written in Stet, whose web pages are experimental. It has only been tried in Chromium. To run
it you need Node 22.15 or later.

    stet run --watch    # serves it at http://127.0.0.1:8080
    stet prove          # proves the claims
    stet test           # runs the tests, some of them in Chromium
    stet release        # writes the site to site/dist

## What the owner has decided

- After the fifth launch, Start over gives five more, and asks first only if there are stars to
  lose. It erases the old launches and their stars, so a score comes from one set of five.
- With full storage the page warns and plays on, and a reload gives the unsaved launches back. Two
  tabs that launch at once may lose a launch.
- When another tab saves a launch, a request for a hint or a Start over, every tab shows what's saved
  and goes on saving. Launches and requests that couldn't be saved before then are dropped, as at a
  reload. Otherwise they're saved with the next launch that can be.
- Radiators stand behind the flight, like the ladder and the doors, and aren't solid.
- A flight ends at its first touch, partway through its last move. The plane is drawn there, and
  distances go by it, also for saved launches. The last speed and wing angle come from that move's
  end, up to 5 ms later, so a stall that begins in that move is marked.
- Tracing a hint's own launch, or replaying it, keeps the hint. One that has gone doesn't come back
  with its launch, and has to be asked for again.
- A hint's line whose only landings win three stars reads "Only a three-star change to the throw lands
  it, and that's yours to find", or its like for the trim and the folds. It has no button or path, and
  doesn't keep the fresh start away.
- If another tab has just changed a challenge's launches, "Get a hint" shows those, gives no hint and
  marks nothing. With full storage it still gives a hint, and the request is kept like an unsaved
  launch.

## Hints

- "Get a hint" is offered when three or four of a challenge's launches are down, none has landed on
  its shelf, and none is in the air. Asking is free, and can be repeated. The slowest hint that was
  found took 0.4 to 0.7 seconds in Chromium.
- The hint is about the launch on show, whatever is on the bench. Each of its lines gives the
  smallest change of its kind that wins one or two stars, with everything else kept. It passes over
  any that would win three, counted as for a real launch. With nothing to suggest, it says that no
  change lands, or that only a three-star one does, whichever is true.
  - **Throw:** the fewest steps of the angle or the speed. Ties go to the angle, then the lower value.
  - **Trim:** the fewest steps of the keel, the tail or the clip. Ties go in that order, then to the
    lower value, which for the clip is nearer the nose.
  - **Folds:** the fewest presses of Unfold and the fold buttons. Ties go to the shorter list, then
    by the buttons' order at the first difference.
- If no line has a suggestion, "A fresh start" gives that shelf's own plane and throw, which win one
  star.
- The hint goes when another launch is shown or flown, at a change of challenge, at a reload, or if
  its request is dropped unsaved.
- Pressing a suggestion sets up its whole plane and throw, and Put back works as it does after Reuse.
  The hall draws a suggestion's path, dashed, just while the bench and the aim match it.
- A change that was passed over isn't a suggestion, so it has no dashed path. Set up by hand, it
  still wins its three stars, with help.
- Every launch after the first request says "with help" in the logbook, in every tab, until Start
  over. Stars count as before, and the finale says how many shelves were won without help. Games
  that were saved before there were hints count as played without help.

## What's drawn

- The hall numbers the flights that aren't on show. Its labels and numbers keep clear of the aim's
  handle, of stall lines and of each other, and can be read on an upright phone.
- The trace lists all of its notes, and the chart fits the flight's top speed.
- With the tail down, "Dives." and "Stalls." are followed by "It can't glide with its tail down. Bend
  the tail up."
- A plane that falls short and ends up going backward is told "It went over backward. Throw lower."
  if its nose tipped back past straight up at some time, and otherwise "It nosed over. Bend the tail up."
- A plane that swoops is told to flatten its tail, or if that's flat or down, to slide the clip forward.

## The rules, and how they're checked

| Rule | Proved | Only tested |
|-|-|-|
| Folding never changes the paper's weight. | After any folds, the pieces' weights add up to the flat sheet's 4.9896 g. Every plane is flown with a mass of 6.1896 g, which is that and the clip. | Each piece's weight matches its area, for every list of up to four folds. The air's forces are divided by that mass. |
| Flight comes from the shape shown. | A launch is flown with the measurements of its own design's shape, and keeps them for every step. It starts at the hand, with the throw's velocity. | The measurements themselves, the forces, and turning an angle and a speed into a velocity. That the page launches the plane on the bench, and that the drawings match it. |
| A stall is marked only where the wing passed its limiting angle. | The stalls found in a flight, and the notes on them, cover just the steps at which the angle was past the limit. | Working out that angle, drawing the marks, and that the forces change at those same steps. |
| The bench says "Glides" only after a trial. | A plane whose wing balances in a glide is thrown level at 5.0 m/s in still air, with nothing in its way, for 20 seconds. It "Swoops" if it stalls at any time in the last 10 seconds, and otherwise it "Glides". The trial changes no figure, and "Dives" and "Stalls" are said without one. | Finding where the wing balances, and the glide's figures. That the bench shows the forecast, in green and with figures only for a glide. Its advice, and that no plane glides with its tail down. |
| Each challenge allows exactly five launches. | The logbook takes each of the first five, whatever the plane, refuses a sixth, and leaves other challenges alone. It only clears a challenge that has had all five, and only if those are the five that were given up. A plane takes off only if the logbook took a launch, and a launch that the page allows is always offered to it. | The page allows each of the five, and logs it once and under the open challenge, through reloads, second tabs and failed saves. With full storage it counts them until a reload or another tab's save. Start over gives up the launches that were on show, and asks first if they won stars. |
| A replaced plane can be put back. | After replacements in a row, the plane that's kept is the one from before the first. Apart from catching up with another tab, the page saves the bench only for a replacement, Put back, or a change by hand or its undoing. | That patterns, Reuse and suggestions count as replacements. Put back restores the folds, keel, tail and clip, and not the aim. The offer outlasts launches, scrolls, pinches and a change of challenge, and is hidden while it would change nothing. It ends when it's used, at a change by hand, or at a reload. |
| Refolding between launches is free, and so are the trial, Put back and hints. | Only the Launch button and the keyboard's launch command can add to the logbook, and only the Start over button can clear it. A request for a hint leaves every challenge's launches as they were. Besides those, the page saves only the bench and the stance, which is the aim and the open challenge, and what it writes back to catch up with another tab. | That saving those two leaves the logbook alone, that what's written back is just what the other tab saved, and that only L gives the launch command. |
| Every suggestion wins one or two stars, and no line denies a change that would land. | If any change of a line's kind wins one or two stars, the line suggests the one of those that's ranked smallest. Otherwise it says, truly, that nothing lands or that only a three-star change does. There's a fresh start just when no line has a suggestion, so every hint suggests something. | That changes are ranked as "Hints" says above, and that a change keeps the other settings, both against a slow model. That each of the seven fresh starts wins one star. When a hint is offered and when it goes, which launch it's about, the words for each answer, what pressing it sets up, and the dashed path, which a change that was passed over doesn't get. |
| Launches after a hint say "with help", and no others do. | A request marks every launch that's still to come in its set, and changes no other mark. Making a launch changes no mark, and Start over clears only its own challenge's. Only "Get a hint" makes a request, and no hint is given until the logbook has noted the request. A shelf counts as won without help just if an unmarked launch scored there. | That the marks outlast reloads and hold in other tabs, that new games and those from before hints have none, and that the logbook and the finale show them. |
| The hall's labels keep clear. | A label that's given a place has the room that it asked for, inside the hall, and overlaps no other label and nothing that it was told to avoid. | That every label finds a place, and that it's told to avoid the handle, the stall lines and the shelves. That the drawn labels fit their places, and their size on a phone. |
| Radiators and open doors give the only lift. | The wind at each step of a flight is the hall's wind at that place, and there's no wind outside the currents from radiators and doors. | The currents reach just where they're drawn, and how hard they blow. A plane never gains energy in still air. |
| A plane stops at the first thing that it touches. | No move before a flight's last cuts into a shelf or a banner, even at a corner, or leaves the hall. The last move meets the kind of thing that the flight says it ended on. A flight ends in the air only after 20 seconds. | A move is under 10 cm, which is too short to land on a shelf and meet something else as well. A flight that doesn't land ends on the surface that it met. |
| Only a landing on the named shelf scores. | A launch scores if one of its moves comes down through the top of the challenge's shelf, and not otherwise. That move is its last. No other shelf in the hall has that shelf's name. It gets two stars if it touched down within 60 cm of the shelf's middle, to the nearest centimeter, and three within 20. | The page names that shelf, draws it where it is, and scores each flight against its own challenge. The distance that the verdict gives, and that every challenge can be won with three stars. |
| A dive isn't taken for a loop. | "It went over backward" is only said of a flight whose nose tipped back past straight up, and "It nosed over" never is. | Which flights get one of the two, and all other advice. That the nose's angle runs on through a loop without wrapping. |
| The trace explains where speed was lost. | A slowdown runs from a high in speed to a low at least 0.3 m/s beneath it. No speed between them is above the first or below the last, and none is 0.1 m/s or more above an earlier one. Every such fall is noted, at its full length, and nothing else is called a slowdown. So smaller dips get no note, even if they add up to more. | Which causes a slowdown is put down to, and that they add up to the speed lost. The page lists and draws each slowdown. The page says that there's nothing to explain only of a flight with no notes. |

Where the proofs stop:

- What's proved of the five launches and of "with help" is about the logbook as one tab holds it.
  Saving it, and keeping it the same in every tab, are only tested, against a model of two tabs
  whose storage fills and empties at random.
- A plane goes in a straight line from each step to the next, 200 times a second. What's proved of
  cutting into things allows a nanometer for rounding, and covers places within 100 m of the hall's
  corner. That flights stay so near is only tested.
- The claims use these parts of the code as they are, so only the tests would find a slip in them:
  - the physics (`Throw.velocity`, `at_launch`, `after_step` and `Vector.toward`);
  - the wing's angle and the plane's speed (`Sample.wing_angle` and `Flight.speeds`);
  - the halls, and where their currents reach (`Current.reaches`);
  - how a hint makes and ranks a change, and which folds it may use (`Change.made_to`,
    `Change.rank` and `takes`).
- The claims on handlers are at the top of site/src/app.stet, and cover any that are added later.
  The compiler checks who may call what, and the rest rely on Stet's experimental model of a page.
- Anyone can clear or edit what their browser has saved.
- No claim says what's drawn. The flight is a side view, by textbook formulas whose constants were
  chosen by eye, and hasn't been compared with real planes.

These are checked at run time: a design's and a throw's settings are within their limits, and a
saved logbook has at most five launches for each challenge. One that can't be read gives a new game.
A notice then says so at the top of the window until the next launch, and the text is kept, under
"logbook.unread" once a launch has been saved. That's only tested.

## Where the brief was silent

- A landing doesn't end a challenge. All five launches can be used, and the best one counts.
- If another tab has played a new five meanwhile, Start over shows those, and erases nothing.
- A launch is spent as it leaves the hand. Launches are kept in the browser, and are flown again
  from their settings when they're shown, so a change to the physics would change old results.
- If another tab has just used the last launch, Launch shows that tab's result, and flies nothing.
- A wing stalls when the air meets it too steeply from either side, and the bench goes by that too.
- A nose has tipped back past straight up if it rose there from the throw. A plane that tumbles
  forward has nosed over, even if its nose comes round to straight up that way, and rocks back.
- "Glides" speaks for the trial's throw alone. Such a plane may still stall on its way to settling,
  after another throw, or in moving air.
- A touch that turns into a scroll or a pinch, or is interrupted, puts the plane and the aim back. It's
  no change by hand, so Put back is still on offer afterward.
- A second finger anywhere makes a pinch, even partway through a drag. Once a pinch or a scroll has
  begun, the plane and the aim take no changes until the last finger lifts. A pinch zooms the page,
  unless a finger is on a slider, where Chromium doesn't.
- A drag that begins within 32 pixels of the arrow's tip aims, and never scrolls. In a short window,
  such as a sideways phone's, a swipe elsewhere in the hall scrolls.
- Tabs share one bench, but each has its own Put back. Any change to the plane in another tab ends
  the offer, since taking it would erase that tab's work.
- A plane or an aim that couldn't be saved stays until a reload, or until another tab saves its own.
- Clearing or spoiling the saved text isn't another tab's save. A tab with unsaved launches keeps its
  whole logbook, and saves it with its next launch.
- A suggestion's folds keep the clip's share of the plane's length, as refolding by hand does.
- A label that has to stand off from what it names is tied to it by a thin line. One with no room
  anywhere in the hall would be left out, though no flight that was tried needed that.
- A fold is refused if its flap would be tiny, or would hang over the paper's edge.
- A plane stops at the first thing that it touches, however fast it's going, or after 20 seconds.
  It's flown as a point, and drawn at about three times its size. Only shelves, the banner, the walls,
  the roof and the floor are in its way.
- Coming down through a shelf's top is a landing, even at its very corner. Going in by its side is a
  hit, however near the top.
- The challenges can be played in any order.

## The code

- site/src/rules has the folding, the flight, the forecast, the trace, the logbook, the hints and the
  labels' layout, with no vars or views.
- site/src/workbench.stet, game.stet, hints.stet and saved_logbook.stet have the state, and
  site/src/views draws it. other_tabs.stet keeps each saved value the same in every tab, and gestures.stet
  undoes what a scroll or a pinch did to a control.
- Match a `Contact?` with `is`. In this version of Stet's browser build, `contact == some(:roof)` is
  true of any contact.

The page uses Stet's look, tabs, dialog, tooltips, shortcuts, icons and data table. It leaves out
extra/zoomable, since a drag in the hall aims the throw and the whole flight should stay in view,
and toasts, since a flight's result, a hint, Put back and the notice of a new game each have to stay
until the player does something that ends them.
