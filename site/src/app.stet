import icons { Icon }
import widgets/dialog
import widgets/shortcuts
import widgets/tabs
import widgets/tooltips
import ./game
import ./rules/challenges { Challenge, briefing }
import ./views/atrium { Atrium }
import ./views/bench { Bench }
import ./views/help { Help, commands }
import ./views/launch_table { LaunchTable }
import ./views/launcher { LaunchCount, Launcher, Outcome }
import ./views/rating { Stars }
import ./views/trace_panel { TracePanel }

view Page() {
  var is_help_open = false
  var keys = shortcuts.Listener()

  fn press(event: KeyEvent) {
    shortcut = @keys.press(event, commands) else return

    // A key that's held down would otherwise spend all five launches.
    if event.repeat { return }
    match shortcut {
      :launch => game.launch()
      :replay => game.replay()
      :help => @is_help_open = true
    }
  }

  <div class="page light" on.keydown={press(event)}>
    <header class="masthead">
      <h1>"Paper Planes " <em>"in the Atrium"</em></h1>
      <ChallengeTabs/>
      <button
        class="ghost icon"
        aria-label="How to play"
        data-tip="How to play"
        on.click={@is_help_open = true}
      >
        <Icon name={icons.circle_question_mark}/>
      </button>
    </header>
    <main>
      <Finale/>
      <tabs.Panel id="challenges" class="play">
        <section class="stage" aria-label="The challenge">
          <Briefing/>
          <Atrium/>
          <Launcher/>
          <Outcome/>
        </section>
        <Bench/>
        <div class="records"><TracePanel/><LaunchTable/></div>
      </tabs.Panel>
    </main>
    if @is_help_open { <Help on.close={@is_help_open = false}/> }
    <dialog.ConfirmDialog/>
    <tooltips.Tooltips/>
  </div>
}

view ChallengeTabs() {
  <tabs.Tabs
    id="challenges"
    class="challenges"
    aria-label="Challenges"
    items={Challenge.all}
    selected={game.challenge}
    on.select={game.open(value)}
  >
    view label(challenge) {
      <span>{challenge.target().name}</span>
      <Stars count={game.scores[Int(challenge)]}/>
    }
  </tabs.Tabs>
}

view Finale() {
  if game.scores.all(score => score > 0) {
    <p class="finale">
      <b>"There's a plane on every shelf. "</b>
      "You have {game.scores.sum()} of the {3 * game.scores.size} stars, and the librarian will have questions."
    </p>
  }
}

view Briefing() {
  <header class="briefing">
    <hgroup>
      <h2>
        "Land on {game.challenge.target().name} "
        <small>"{game.challenge.time} · {game.challenge.title}"</small>
      </h2>
      <p>{briefing(game.challenge)}</p>
    </hgroup>
    <LaunchCount/>
  </header>
}
