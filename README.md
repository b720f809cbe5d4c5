# Paper Planes in the Atrium

This is a game in which you fold a sheet of A4, trim it, and throw it across an empty library. Each
of seven challenges names a shelf to land on, and gives you five launches. The only rising air comes
from radiators and open doors.

It's a web page written in Stet. To start it you need Node 22.15 or later.

    stet run --watch    # serves it at http://127.0.0.1:8080
    stet prove          # proves the claims
    stet test           # runs the tests, some of them in Chromium
    stet release        # writes the site to site/dist

## Your first shelf

1. A new game opens at Poetry, with the Glider on the bench. The bench gives its wing area and its
   balance, and says that it glides. Leave it as it is.
2. Set Angle to 15° and Speed to 6.0 m/s, with the sliders or by dragging the arrow.
3. Press Launch, or L. The page says "Landed on Poetry, 43 cm past the ribbon", and you win two stars.
4. Read the trace. Purple is where the plane slowed, and red is where it stalled. The first note
   says "6.0 → 1.2 m/s, mainly from climbing".
5. Throw again at 26° and 6.7 m/s. It lands right on the ribbon, for three stars.
6. Press Next shelf. From here on, try another pattern, change the folds, bend the tail or slide the
   clip. If you miss three times, you can get a hint.

## What's proved, and what's only tested

A proof holds for every plane and throw, and a test only for those that it tries.

- **Weight.** It's proved that folding never changes the paper's 4.9896 g, and that every plane flies
  with that and the clip's 1.2 g. That each piece's weight fits its area is only tested.
- **Flight.** It's proved that a plane leaves the hand as thrown, flies by its own shape's
  measurements, and feels no wind but a radiator's or a door's. The measurements, the forces, the
  currents, and that the bench's plane is the one launched are only tested.
- **Contact.** It's proved that a flight goes on until its first touch or for 20 seconds, and passes
  through nothing. That allows a nanometer for rounding, and holds within 100 m of the hall. That
  flights stay so near, and just where a miss ends, are only tested.
- **Stars.** It's proved that just a landing on the named shelf scores, and wins the stars given
  below. The verdict's distances, and that every shelf can be won with three, are only tested.
- **Five launches.** It's proved that the logbook takes five for each challenge, refuses a sixth, and
  clears only a finished five that were given up. Only Launch and its key add to it, only Start over
  clears it, and no plane takes off unlogged. Counting across reloads, tabs and failed saves is only
  tested.
- **Saving.** It's proved that the page saves only for a launch, Start over, a hint, the bench, the
  aim or the open challenge, or to write back text that it has read from storage. That each value
  keeps to its own key, and that old games open, are only tested.
- **The trace.** It's proved that the notes cover just the steps where the wing passed its limit,
  and just the slowdowns defined below. The causes of a slowdown are only tested.
- **The forecast.** It's proved that "Glides" and "Swoops" follow the trial below, which changes no
  figure. Finding where the wing balances, the figures and the bench's advice are only tested.
- **Advice.** It's proved that the advice for going over backward is only given if the nose tipped
  back past straight up, and that for nosing over never is. Its words, and which flights get which
  advice, are only tested.
- **Hints.** It's proved that each line gives the best-ranked change that wins one or two stars, or
  says truly why it has none, and that every hint suggests something. The ranking, that a change
  keeps the other settings, that a fresh start wins one star, and when a hint shows are only tested.
- **Help.** It's proved that no hint is given until its request is logged, that a request marks just
  the rest of its five, and that a shelf counts as unaided just if an unmarked launch scored there.
  That the marks are saved is only tested.
- **Put back.** It's proved that the plane kept is the one from before the first replacement, and that
  the bench changes only by a replacement, Put back, a change by hand, its undoing or another tab.
  When the offer stands is only tested.
- **Touch.** It's proved that aiming and changes by hand all go through the code that watches for
  scrolls and pinches. That it undoes them is only tested, with emulated fingers.
- **Labels.** It's proved that a label that's placed is inside the hall, and clear of the others and
  of what it was told to avoid. That each finds a place, and what it's told to avoid, are only tested.

Everything else is only tested, including all that's drawn. The claims take these on trust, so only
a test would find a slip in them: `Throw.velocity`, `at_launch`, `after_step`, `Vector.toward`,
`Sample.wing_angle`, `Flight.speeds`, the halls, `Current.reaches`, `Change.made_to`, `Change.rank`
and `takes`. The claims on handlers rely on Stet's experimental model of a page. The limits on each
setting, and on a saved logbook's launches, are checked as the page runs.

## The rules

### The bench

- A plane has up to four folds, which never change its weight. A fold is refused if its flap would be
  tiny, or would hang over the paper's edge. Refolding between launches is free.
- A plane whose wing balances in a glide gets a trial, thrown level at 5.0 m/s through still, empty
  air for 20 seconds. It "Swoops" if it stalls in the last 10, and otherwise it "Glides", in green and
  with figures. It may still stall while settling, after another throw, or in moving air. "Dives" and
  "Stalls" are said without a trial.
- A plane that swoops is told to flatten its tail, or if that's flat or down, to slide the clip
  forward. One that dives or stalls with its tail down is told "It can't glide with its tail down.
  Bend the tail up."
- When patterns, Reuse or suggestions replace your plane, Put back restores the folds, keel, tail and
  clip from before the first of them, and not the aim. It's hidden while it would change nothing.
- That offer outlasts launches and a change of challenge. It ends when it's used, at a change by hand,
  at a reload, or when another tab changes the plane.

### Flight

- A plane flies by the shape shown, as a point that moves straight between 200 steps a second. It's
  drawn at about three times its size, and never gains energy in still air.
- A wing stalls when the air meets it past its limiting angle, from either side. The bench and the
  trace both go by that.
- A flight ends at its first touch, however fast, or after 20 seconds. Only shelves, the banner, the
  walls, the roof and the floor are solid. Radiators, doors and the ladder stand behind the flight.
- The plane is drawn where it touched, partway through its last move, and distances go by that place.
  Its last speed and wing angle come from that move's end, so a stall that begins in it is marked.
- Coming down through a shelf's top is a landing, even at its corner. Going in by its side is a hit.

### Launches and stars

- Challenges can be played in any order. Each allows exactly five launches, even after a landing, and
  the best one counts. A launch is spent as it leaves the hand.
- A landing on the named shelf wins a star. Within 60 cm of the ribbon it wins two, and within 20 cm
  three, to the nearest centimeter.
- After the fifth launch, Start over erases those five and their stars, and gives five more. It asks
  first only if there are stars to lose.
- A plane that falls short and ends up going backward is told "It went over backward. Throw lower." if
  its nose rose from the throw to past straight up. Otherwise it's told "It nosed over. Bend the tail
  up.", even if it tumbled forward until its nose pointed up.

### The trace and the hall

- A slowdown runs from a high in speed to a low at least 0.3 m/s beneath it, stays between the two,
  and never regains 0.1 m/s. Each is noted at its full length, and its loss is divided among climbing,
  drag, stalled drag and moving air.
- The trace lists all of its notes, and says that there's nothing to explain only if there are none.
  The chart fits the flight's top speed.
- The hall numbers the flights that aren't on show. Its labels keep clear of the aim's handle, stall
  lines, shelves and each other, and can be read on an upright phone. One that has to stand off is
  tied to its place by a thin line, and one with no room at all is left out.

### Hints

- "Get a hint" is offered when three or four launches are down, none has landed on the shelf, and
  none is in the air. Asking is free, and can be repeated.
- A hint is about the launch on show, whatever is on the bench. Each line gives the smallest change
  of its kind that wins one or two stars, with everything else kept.
  - The throw's is the fewest steps of angle or speed. Ties go to the angle, then the lower value.
  - The trim's is the fewest steps of keel, tail or clip. Ties go in that order, then to the lower
    value, which for the clip is nearer the nose.
  - The folds' is the fewest presses of Unfold and the fold buttons. Ties go to the shorter list, then
    by the buttons' order at the first difference. The clip keeps its share of the plane's length, as
    it does when you refold by hand.
- A change that would win three stars is passed over, and has no button or path, though it still wins
  them if you set it up by hand. A line with nothing to suggest says that no change lands, or else
  "Only a three-star change to the throw lands it, and that's yours to find", or its like.
- If no line has a suggestion, "A fresh start" gives the shelf's own plane and throw, for one star.
- Pressing a suggestion sets up its whole plane and throw. Its path is drawn, dashed, just while the
  bench and the aim match it.
- A hint outlasts tracing or replaying its own launch. It goes when another launch is shown or flown,
  at a change of challenge, at a reload, or if its request is dropped unsaved. It then has to be asked
  for again.
- Every launch after the first request says "with help", in every tab, until Start over. Its stars
  still count, and the finale says how many shelves were won without help. Games from before there
  were hints count as unaided.

### Touch

- A touch that turns into a scroll or a pinch, or is interrupted, puts the plane and the aim back, and
  leaves Put back on offer. A scroll that begins on the Time slider puts that back too.
- A second finger anywhere makes a pinch, even partway through a drag, and a pinch zooms the page.
  Once a pinch or a scroll has begun, the plane and the aim take no changes until the last finger
  lifts or a key is pressed.
- A drag that begins within 32 pixels of the arrow's tip aims, and never scrolls. In a short window,
  such as a sideways phone's, a swipe elsewhere in the hall scrolls.

### Saving, and other tabs

- The browser keeps three values, which all tabs share: the logbook of launches and requests for
  hints, the plane on the bench, and the aim with the open challenge. Each tab has its own Put back.
- Launches are flown again from their settings when they're shown, so a change to the physics would
  change old results.
- If a save fails, the page warns and plays on, and still counts launches and gives hints. What wasn't
  saved goes in with that value's next save. It's dropped at a reload, or once another tab saves that
  value, and then every tab shows what's saved and goes on saving.
- Clearing or spoiling the saved text isn't another tab's save. A tab with unsaved launches keeps its
  whole logbook, and saves it with its next launch.
- If another tab has just used the last launch, Launch flies nothing. If it has just changed the
  launches, "Get a hint" gives no hint or mark, and Start over erases nothing. Each shows that tab's
  launches instead.
- A logbook that can't be read gives a new game, and a notice at the top of the window until the next
  launch. Its text is kept, under "logbook.unread" once a launch has been saved.

## Known limits

- The game has only been tried in Chromium, and never on a real phone. Its flight is a side view, by
  textbook formulas whose constants were chosen by eye.
- Two tabs that launch at once may lose a launch, and anyone can edit what their browser has saved.
- A dismissed storage warning doesn't come back while saves keep failing.
- With full storage, a reload gives back unsaved launches, and frees a hint of its "with help" mark.
- Aiming in one tab sends another back to its latest launch, which ends a hint about an earlier one.
  Opening a shelf in one opens it in both.
- A distance can read "0 cm short of Poetry" (the Glider at 67° and 2.4 m/s), or "-0.0 m along the hall".
- A few planes that are said to stall would pass the trial.
- Dips in speed of under 0.3 m/s get no note, even if they add up to more.
- Advice can ask for a lower throw at the lowest angle, or to flatten a flat tail. After a miss at
  Returns it only repeats the briefing.
- On a plane under 100 mm long, two places for the clip can read the same, so a hint can seem to
  suggest the setting that has just missed.
- A hint can take 0.7 seconds to work out.
- A double click on Put back that slips can move a long plane's clip.
- A slow second press of Replay can fall on Launch, and one of Next shelf on "Get a hint".
- A pinch with a finger on a slider doesn't zoom in Chromium.
- In dark high contrast, the chart's titles and lines can hardly be seen.

## The code

The code is in site/src. Its rules/ folder has the folding, flight, trace, logbook and hints, with no
vars or views, and views/ draws the page. The claims on handlers are at the top of app.stet.

- workbench.stet, stance.stet and saved_logbook.stet each hold one saved value, which other_tabs.stet
  keeps the same in every tab.
- game.stet launches, playback.stet plays a flight, on_show.stet says which launch is on show,
  scores.stet counts the stars, and hints.stet offers and keeps a hint.
- gestures.stet undoes what a scroll or a pinch did.
- The tests share helpers.tests for working the page, and rules/examples.tests for launches.

Match a `Contact?` with `is`, since in this version of Stet's browser build `contact == some(:roof)`
is true of any contact.

The page uses Stet's look, tabs, dialog, tooltips, shortcuts, icons and data table. It leaves out
extra/zoomable, since a drag in the hall aims the throw and the whole flight should stay in view. It
leaves out toasts, since each of its messages has to stay until the player does something that ends it.
