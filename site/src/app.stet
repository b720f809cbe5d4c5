import widgets/dialog
import widgets/tabs
import widgets/tooltips
import ./game
import ./rules/challenges { Challenge, briefing }
import ./views/atrium { Atrium }
import ./views/bench { Bench }
import ./views/launch_table { LaunchTable }
import ./views/launcher { LaunchCount, Launcher, Outcome }
import ./views/rating { Stars }
import ./views/trace_panel { TracePanel }

view Page() {
  <div class="page light">
    <header class="masthead">
      <h1>"Paper Planes " <em>"in the Atrium"</em></h1>
      <ChallengeTabs/>
    </header>
    <main>
      <tabs.Panel id="challenges" class="play">
        <section class="stage" aria-label="The challenge">
          <Briefing/>
          <Atrium/>
          <Launcher/>
          <Outcome/>
        </section>
        <Bench/>
        <div class="records"><TracePanel/><LaunchTable/></div>
      </tabs.Panel>
    </main>
    <dialog.ConfirmDialog/>
    <tooltips.Tooltips/>
  </div>
}

view ChallengeTabs() {
  <tabs.Tabs
    id="challenges"
    class="challenges"
    aria-label="Challenges"
    items={Challenge.all}
    selected={game.challenge}
    on.select={game.open(value)}
  >
    view label(challenge) {
      <span>{challenge.target().name}</span>
      <Stars count={game.scores[Int(challenge)]}/>
    }
  </tabs.Tabs>
}

view Briefing() {
  <header class="briefing">
    <hgroup>
      <h2>
        "Land on {game.challenge.target().name} "
        <small>"{game.challenge.time} · {game.challenge.title}"</small>
      </h2>
      <p>{briefing(game.challenge)}</p>
    </hgroup>
    <LaunchCount/>
  </header>
}
