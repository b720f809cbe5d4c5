// How to play, and the keys.
import widgets/dialog
import widgets/shortcuts
import ../rules/launch { three_star_reach, two_star_reach }

pub type Shortcut = launch | replay | help

pub const commands: List<shortcuts.Command<Shortcut>> = [
  shortcuts.Command { id: Shortcut.launch, label: "Launch", keys: "l" },
  shortcuts.Command { id: Shortcut.replay, label: "Replay the flight", keys: "r" },
  shortcuts.Command { id: Shortcut.help, label: "How to play", keys: "?" },
]

pub view Help(on.close) {
  <dialog.Dialog class="help" aria-label="How to play" on.close={on.close()}>
    // With the focus on the button, a phone would open this scrolled to its end.
    <h2 tabindex="-1" autofocus>"How to play"</h2>
    <p>
      "Each shelf gives you five launches, and you can refold as you like between them. "
      "A landing on top wins a star. Within {two_star_reach} cm of the ribbon it wins two, "
      "and within {three_star_reach} cm, three."
    </p>
    <dl class="lessons">
      <dt>"Folds"</dt>
      <dd>
        "They pile the paper's weight at the nose, and shrink the wing. A smaller wing flies faster."
      </dd>
      <dt>"Keel"</dt>
      <dd>"The gray strip folds down to hold the plane by. A deeper one leaves less wing."</dd>
      <dt>"Tail and clip"</dt>
      <dd>
        "Weight ahead of the lift pulls the nose down, and a tail that's bent up raises it. "
        "Balance the two for a glide."
      </dd>
      <dt>"Stalls"</dt>
      <dd>
        "Past its limiting angle, a wing loses lift and gains drag. "
        "That's the red on the trace, and purple is where the plane slowed."
      </dd>
      <dt>"Air"</dt>
      <dd>"Orange air rises from radiators, and blue blows in from doors. The rest is still."</dd>
      <dt>"Hints"</dt>
      <dd>
        "After three or four misses and no landing, Get a hint finds the smallest change of throw, trim or folds "
        "that lands the launch on show for one or two stars. A hint leaves the third star to you. "
        "Press a suggestion to set it up and see its path. Asking is free and stars count as ever, "
        "but the rest of those five launches say “with help” in the logbook."
      </dd>
    </dl>
    <shortcuts.Sheet commands={commands}/>
    <footer><button class="primary" on.click={on.close()}>"Got it"</button></footer>
  </dialog.Dialog>
}
