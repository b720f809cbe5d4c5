// The launch that the hall and the trace are showing, and the moment of its flight.
import ./game
import ./playback
import ./rules/notes { notes }

// This is none until the challenge has had a launch.
pub live attempt = game.attempts.get(playback.chosen_index else (game.attempts.size - 1))

pub fn has_index(index: Int) -> Bool { @attempt is some(shown) and shown.index == index }

pub live last_step = @attempt?.flight.last_step() else 0
pub live step = min(playback.chosen_step else @last_step, @last_step)

// While a flight plays, its trace only goes as far as the plane has.
pub live known_step = if playback.is_playing { @step } else { @last_step }
pub live all_notes = @attempt.map(shown => notes(shown.flight)) else []
pub live known_notes = @all_notes.filter(note => note.stretch.last <= @known_step)

pub fn replay() {
  if @attempt is not none { playback.replay(@last_step) }
}
