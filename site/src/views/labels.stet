// The words and numbers on the flights in the hall. They're all placed before the flight plays, so
// that none moves when the next appears.
import ../game
import ../on_show
import ../rules/block { Block }
import ../rules/challenges { Challenge }
import ../rules/flight { Flight, Throw }
import ../rules/launch { stars }
import ../rules/layout { Area, Wish, arrange }
import ../rules/notes { Note }
import ../rules/trace { Stretch }
import ../rules/vector { Vector }
import ../stance
import ./aim { arrow_tip }
import ./drawing { in_hall, moved_to, points, steps_along }
import ./flight_path { stars_place }
import ./lettering

type Topic = stall | slowdown(number: Int) | launch(number: Int)

// A label appears once the flight on show has got to `from_step`.
data Label { topic: Topic, anchor: Vector, from_step: Int }

fn note_label(flight: Flight, note: Note) -> Label {
  Stretch { first, last } = note.stretch
  match note.topic {
    :stall => {
      steps = steps_along(note.stretch)
      highest = steps.max_by(step => flight.place(step).y) else first
      Label { topic: :stall, anchor: in_hall(flight.place(highest)), from_step: first }
    }
    :slowdown(number) => Label {
      topic: :slowdown(number),
      anchor: in_hall(flight.place((2 * first + last) / 3)),
      from_step: last,
    }
  }
}

// Each flight but the one on show has its launch's number where it ended.
fn launch_labels(attempts: [game.Attempt], shown_index: Int) -> List<Label> {
  var labels = List<Label>()
  for attempt in attempts {
    if attempt.index != shown_index {
      anchor = in_hall(attempt.flight.end())
      labels.push(Label { topic: :launch(attempt.number()), anchor, from_step: 0 })
    }
  }

  labels
}

// A label's half sizes are in hundredths of its letters' size, and allow for a wide font.
fn Label.wish(self, letter_size: Int) -> Wish {
  (across, down) = match @topic {
    :stall => (135, 70)
    :slowdown(_) => (80, 80)
    :launch(_) => (90, 70)
  }

  Wish {
    anchor: @anchor,
    half_width: (across * letter_size).ceil_div(100),
    half_height: (down * letter_size).ceil_div(100),
  }
}

fn block_area(block: Block) -> Area {
  Area.around(in_hall(Vector { x: block.left, y: block.top }), 0, 0)
    .joined(Area.around(in_hall(Vector { x: block.right, y: block.bottom }), 0, 0))
}

fn plane_area(position: Vector) -> Area { Area.around(in_hall(position), 50, 45) }

// A stall's red line, as a small area around each of its pieces.
fn line_areas(flight: Flight, stall: Note) -> List<Area> {
  dots = steps_along(stall.stretch).map(step => Area.around(in_hall(flight.place(step)), 6, 6))
  List.filled_by(dots.size, i => dots[i].joined(dots[max(i - 1, 0)]))
}

// What no label may cover, besides the aim's handle. The shelves and the banner have their own
// words.
fn obstacles(flight: Flight, notes: [Note], challenge: Challenge) -> List<Area> {
  (hall, target) = (challenge.hall(), challenge.target().block)
  ribbon = in_hall(Vector { x: target.middle(), y: target.top + 0.38 })
  var areas = (hall.shelves.map(shelf => shelf.block) + hall.banners).map(block_area)
  areas.extend([Area.around(ribbon, 10, 22), plane_area(hall.hand), plane_area(flight.end())])
  won = stars(flight, challenge)
  if won > 0 {
    areas.push(Area.around(stars_place(flight), 25 * won + 5, 32))
  }

  areas + notes.filter(note => note.topic is :stall).flat_map(stall => line_areas(flight, stall))
}

fn handle_area(hand: Vector, throw: Throw) -> Area {
  Area.around(in_hall(arrow_tip(hand, throw)), 22, 22)
}

pub view Labels(attempt: game.Attempt) {
  live labels = on_show.all_notes.map(note => note_label(attempt.flight, note))
    + launch_labels(game.attempts, attempt.index)
  live fixed = obstacles(attempt.flight, on_show.all_notes, stance.challenge)

  // The handle is hidden during a flight, but its place is kept for it.
  live handle: List<Area> = if game.launches_left > 0 {
    [handle_area(attempt.flight.hall.hand, stance.throw)]
  } else {
    []
  }

  live spots = arrange(@labels.map(label => label.wish(lettering.size)), @handle + @fixed)

  <g class="labels">
    for index, label in @labels key index {
      if label.from_step <= on_show.known_step and @spots[index] is some(spot) {
        <Leader anchor={label.anchor} spot={spot}/>
      }
    }
    for index, label in @labels key index {
      if label.from_step <= on_show.known_step and @spots[index] is some(spot) {
        <Words topic={label.topic} center={spot.center()}/>
      }
    }
  </g>
}

// A label that had to stand off is tied to what it names.
view Leader(anchor: Vector, spot: Area) {
  nearest = Vector {
    x: anchor.x.clamp(F64(spot.left), F64(spot.right)),
    y: anchor.y.clamp(F64(spot.top), F64(spot.bottom)),
  }

  if (nearest - anchor).length() > 15.0 {
    <polyline class="leader" points={points([anchor, nearest.toward(spot.center(), 0.3)])}/>
  }
}

view Words(topic: Topic, center: Vector) {
  match topic {
    :stall => <text class="stall-label" transform={moved_to(center)}>"stall"</text>
    :launch(number) => <g class="launch-number" transform={moved_to(center)}>
      <rect/><text>"#{number}"</text>
    </g>
    :slowdown(number) => <g class="pin" transform={moved_to(center)}>
      <circle/><text>"{number}"</text>
    </g>
  }
}
