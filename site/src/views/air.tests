import ../helpers { read_pair }
import ../rules/challenges { Challenge }
import ../rules/polygon { Polygon }

fn drawn_stream(vent: Vent) -> Polygon {
  Polygon { corners: extent(vent.current()).split(' ').list().map(read_pair) }
}

// A stream is drawn to the nearest millimeter, so a place that close to its edge could go either
// way.
test "in every hall, the air moves where a stream is drawn and nowhere else" {
  for challenge in Challenge.all {
    hall = challenge.hall()
    streams = hall.vents.map(drawn_stream)
    for i in 0..70 * 35 {
      point = Vector { x: F64(i % 70) * 0.2 + 0.07, y: F64(i / 70) * 0.2 + 0.07 }
      around = [(-0.1, -0.1), (-0.1, 0.1), (0.1, -0.1), (0.1, 0.1)].map(((x, y)) => {
        Polygon { corners: [in_hall(point) + Vector { x, y }] }
      })

      if hall.wind(point) == Vector {} {
        expect not streams.any(stream => around.all(place => stream.covers(place)))
      } else {
        expect streams.any(stream => around.any(place => stream.covers(place)))
      }
    }
  }
}

test "every current starts at its own radiator or door" {
  for vent in Challenge.all.flat_map(challenge => challenge.hall().vents) {
    source = match vent {
      :radiator(x) => Vector { x, y: 0.6 }
      :door(x, _) => Vector { x, y: 1.0 }
    }

    expect vent.current().source == source
  }
}
