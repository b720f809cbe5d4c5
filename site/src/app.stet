import icons { Icon }
import widgets/dialog
import widgets/shortcuts
import widgets/tabs
import widgets/tooltips
import ./game
import ./gestures
import ./hints
import ./on_show
import ./other_tabs
import ./playback
import ./rules/challenges { Challenge, briefing }
import ./rules/logbook { Logbook }
import ./saved_logbook
import ./scores
import ./stance
import ./views/atrium { Atrium }
import ./views/bench { Bench }
import ./views/help { Help, commands }
import ./views/hint_panel { HintButton, HintPanel }
import ./views/launch_table { LaunchTable }
import ./views/launcher { LaunchButton, LaunchCount, Launcher, Outcome }
import ./views/rating { Stars }
import ./views/trace_panel { TracePanel }
import ./workbench

// These cover every handler, including any that's added later. The page saves in just six places.
// It's only tested that the stance and the bench keep off the logbook's key.
claim never uses Storage.set except [
  saved_logbook.record,
  saved_logbook.start_over,
  saved_logbook.ask_for_hint,
  stance.save,
  workbench.put,
  other_tabs.write_back,
]

// The last of those is no way round the others, since it's only handed text that's saved already.
claim before other_tabs.write_back(_, text) {
  other_tabs.shared_value.stored_text returned some(text)
}

// Only the Launch button and its key can spend a launch, and only Start over gives any back. So
// refolding, aiming, replaying and reusing all leave the logbook alone.
claim never uses saved_logbook.record except [LaunchButton, launch_by_key]
claim never uses saved_logbook.start_over except [launcher.StartOverButton]

// Only the hint's button marks launches as helped, and no hint is given until it has.
claim never uses saved_logbook.ask_for_hint except [HintButton]
claim before hints.give() { Logbook.ask_for_hint returned true }

// Nothing gets at the bench's plane without deciding what becomes of the offer to put one back.
claim never uses workbench.put except [
  workbench.replace,
  workbench.put_back,
  workbench.change_by_hand,
]

// No control can aim, or change the plane by hand, without asking whether its finger is scrolling.
claim never uses stance.save except [stance.open, stance.aim]
claim never uses stance.aim except [gestures.aim, gestures.take_over]
claim never uses workbench.change_by_hand except [gestures.change_plane, gestures.take_over]

// No plane takes off unless the logbook has taken its launch.
claim before playback.take_off() { Logbook.record returned true }

view Page() {
  var is_help_open = false
  var keys = shortcuts.Listener()

  fn press(event: KeyEvent) {
    shortcut = @keys.press(event, commands) else return

    // A key that's held down would otherwise spend all five launches.
    if event.repeat { return }
    match shortcut {
      :launch => launch_by_key()
      :replay => on_show.replay()
      :help => @is_help_open = true
    }
  }

  <div class="page light" on.keydown={press(event)}>
    <UnreadNotice/>
    <header class="masthead">
      <h1>"Paper Planes " <em>"in the Atrium"</em></h1>
      <ChallengeTabs/>
      <button
        class="ghost icon"
        aria-label="How to play"
        data-tip="How to play"
        on.click={@is_help_open = true}
      >
        <Icon name={icons.circle_question_mark}/>
      </button>
    </header>
    <main>
      <Finale/>
      <tabs.Panel id="challenges" class="play">
        <section class="stage" aria-label="The challenge">
          <Briefing/>
          <Atrium/>
          <Launcher/>
          <Outcome/>
          <HintPanel/>
        </section>
        <Bench/>
        <div class="records"><TracePanel/><LaunchTable/></div>
      </tabs.Panel>
    </main>
    if @is_help_open { <Help on.close={@is_help_open = false}/> }
    <dialog.ConfirmDialog/>
    <tooltips.Tooltips/>
  </div>
}

fn launch_by_key() { game.launch() }

view UnreadNotice() {
  if saved_logbook.is_unreadable {
    <p class="alert warning unread" role="alert">
      "Your saved launches couldn't be read, so this is a new game."
    </p>
  }
}

view ChallengeTabs() {
  <tabs.Tabs
    id="challenges"
    class="challenges"
    aria-label="Challenges"
    items={Challenge.all}
    selected={stance.challenge}
    on.select={stance.open(value)}
  >
    view label(challenge) {
      <span>{challenge.target().name}</span>
      <Stars count={scores.at(challenge)}/>
    }
  </tabs.Tabs>
}

view Finale() {
  if scores.is_every_challenge_won {
    shelves = Challenge.all.size
    unaided = Challenge.all.count(each => saved_logbook.value.is_won_without_help(each))
    <p class="finale">
      <b>"There's a plane on every shelf. "</b>
      "You have {scores.total} of the {3 * shelves} stars, and the librarian will have questions. "
      "{unaided} of the {shelves} shelves {if unaided == 1 { "was" } else { "were" }} won without help."
    </p>
  }
}

view Briefing() {
  <header class="briefing">
    <hgroup>
      <h2>
        "Land on {stance.challenge.target().name} "
        <small>"{stance.challenge.time} · {stance.challenge.title}"</small>
      </h2>
      <p>{briefing(stance.challenge)}</p>
    </hgroup>
    <LaunchCount/>
  </header>
}
