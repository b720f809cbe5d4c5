// The button that asks for a hint, and the hint's lines.
import icons { Icon }
import ../game
import ../hints
import ../on_show
import ../rules/hint { Change, Hint, Kind }
import ../rules/launch { Launch }
import ../stance
import ./words { bend_words, clip_words, fold_words, speed_words, throw_words, trim_words }

pub view HintButton() {
  <button on.click={hints.ask()}><Icon name={icons.lightbulb}/>"Get a hint"</button>
}

table heading(kind: Kind) -> Str {
  :throw => "Throw"
  :trim  => "Trim"
  :folds => "Folds"
}

fn change_words(change: Change, changed: Launch) -> Text {
  Launch { design, throw } = changed
  match change {
    :angle(angle) => "Angle {angle}°"
    :speed(_) => "Speed {speed_words(throw)}"
    :keel(keel) => "Keel {keel} mm deep"
    :bend(_) => "Tail {bend_words(design)}"
    :clip(_) => "Paper clip {clip_words(design)}"
    :folds(_) => fold_words(design)
  }
}

pub view HintPanel() {
  <div id="hint" aria-live="polite">
    if hints.shown is some(hint) and on_show.attempt is some(attempt) {
      <Lines hint={hint} number={attempt.number()}/>
    }
  </div>
}

view Lines(hint: Hint, number: Int) {
  shelf = stance.challenge.target().name

  <section class="hint" aria-label="Hint">
    <h3>
      "A hint for launch {number} " <small>"Press a suggestion to set it up."</small>
    </h3>
    <dl>
      for line in hint.lines key line.kind {
        <dt>{heading(line.kind)}</dt>
        <dd>
          match line.answer {
            :suggests(change) => {
              changed = change.made_to(hint.launch)
              <Suggestion
                launch={changed}
                words="{change_words(change, changed)} lands on {shelf}"
              />
            }
            :only_three_stars => <span class="quiet">
              "Only a three-star change to the {line.kind.name} lands it, and that's yours to find"
            </span>
            :nothing_lands => <span class="quiet">
              "No one change to the {line.kind.name} lands it"
            </span>
          }
        </dd>
      }
      if hint.fresh_start is some(fresh) {
        <dt>"Or else"</dt>
        <dd>
          <Suggestion launch={fresh} words="A fresh start"/>
          <small>
            "{fold_words(fresh.design)}. {trim_words(fresh.design)}. "
            "Thrown {throw_words(fresh.throw)}, it lands on {shelf}."
          </small>
        </dd>
      }
    </dl>
  </section>
}

view Suggestion(launch: Launch, words: Str) {
  <button class="small" on.click={game.set_up(launch)}>{words}</button>
}
