// The controls under the hall, and the word on how the last launch went.
import icons { Icon }
import widgets/dialog
import ../game
import ../gestures
import ../hints
import ../on_show
import ../playback
import ../rules/flight { Throw }
import ../rules/logbook { launches_allowed }
import ../rules/verdict { advice, verdict }
import ../scores
import ../stance
import ./hint_panel { HintButton }
import ./slider { Slider }
import ./rating { Stars }
import ./words { speed_words }

pub view LaunchCount() {
  <p class="count">
    <span>"{game.launches_left.with_noun("launch", "launches")} left"</span>
    for index in 0..launches_allowed {
      <span class="pip" class.spent={index >= game.launches_left}><Icon name={icons.send}/></span>
    }
  </p>
}

action ask_to_start_over() {
  skip if running

  (challenge, launches) = (stance.challenge, copy game.launches)
  if scores.is_open_challenge_won {
    is_sure = await dialog.confirm(
      "Give up your stars on {challenge.target().name}?",
      detail: "Starting over erases these five launches, and the stars that they won.",
      accept: "Erase and start over",
      is_destructive: true,
    )
    if not is_sure { return }
  }

  game.start_over(challenge, launches)
}

pub view Launcher() {
  throw = stance.throw

  <div class="launcher">
    <Slider
      label="Angle"
      reading="{throw.angle}°"
      least={-30}
      most={80}
      amount={throw.angle}
      on.slide={gestures.aim(Throw { ..stance.throw, angle: value })}
    />
    <Slider
      label="Speed"
      reading={speed_words(throw)}
      least={20}
      most={80}
      amount={throw.speed}
      on.slide={gestures.aim(Throw { ..stance.throw, speed: value })}
    />
    <LaunchButton/>
  </div>
}

pub view LaunchButton() {
  // A disabled button would drop the focus at every launch.
  <button
    class="primary"
    aria-disabled={not game.can_launch}
    on.click={game.launch()}
    on.keydown.enter={if event.repeat { event.prevent_default() }}
  >
    <Icon name={icons.send}/>"Launch"
  </button>
}

view StartOverButton() {
  <button on.click={ask_to_start_over()}>"Start over"</button>
}

pub view Outcome() {
  <div class="outcome">
    <div role="status"><Verdict/></div>
    if hints.is_offered { <HintButton/> }
    if not playback.is_airborne {
      if game.launches_left == 0 { <StartOverButton/> }
      if scores.is_open_challenge_won and stance.challenge.next() is some(next) {
        <button on.click={stance.open(next)}>"Next shelf"<Icon name={icons.arrow_right}/></button>
      }
    }
  </div>
}

view Verdict() {
  if playback.is_airborne {
    <p class="verdict">"Launch {game.launches.size} is in the air…"</p>
  } else if on_show.attempt is some(attempt) {
    <p class="verdict">
      <span>"Launch {attempt.number()}: {verdict(attempt.flight, stance.challenge)}."</span>
      if attempt.stars > 0 { " " <Stars count={attempt.stars}/> }
    </p>
    <p class="advice">
      if game.launches_left == 0 { "That's all five launches. " }
      {advice(attempt.flight, stance.challenge).words}
    </p>
  } else {
    <p class="verdict">"Fold a plane, drag the arrow to aim, and launch."</p>
    <p class="advice">
      "Land on top of the shelf, as near the ribbon as you can. Refolding between launches is free."
    </p>
  }
}
