// Says how a flight ended, and what might do better.
import math { pi }
import ./challenges { Challenge }
import ./flight { Flight, longest_seconds }
import ./launch { centimeters_from_ribbon, stars }
import ./trace { stalls }

fn distance(meters: F64) -> Text {
  if meters < 0.995 { "{(meters * 100.0).to_fixed(0)} cm" } else { "{meters.to_fixed(1)} m" }
}

fn is_shelf_behind(challenge: Challenge) -> Bool {
  challenge.target().block.middle() < challenge.hall().hand.x
}

// Whether the flight ended beyond the ribbon, as the thrower sees it.
fn is_long(flight: Flight, challenge: Challenge) -> Bool {
  (centimeters_from_ribbon(flight, challenge) > 0) != is_shelf_behind(challenge)
}

fn side_words(flight: Flight, challenge: Challenge) -> Str {
  went_backward = flight.end().x < challenge.hall().hand.x
  if went_backward != is_shelf_behind(challenge) { return "away from" }
  if is_long(flight, challenge) { "past" } else { "short of" }
}

pub fn verdict(flight: Flight, challenge: Challenge) -> Text {
  target = challenge.target()
  end = flight.end()
  side = side_words(flight, challenge)
  gap = max(target.block.left - end.x, end.x - target.block.right)
  miss = if gap > 0.0 { "{distance(gap)} {side} {target.name}" } else { "above {target.name}" }
  contact = flight.contact else return "Still aloft after {longest_seconds} seconds, {miss}"

  match contact {
    :shelf_top(0) => {
      off = centimeters_from_ribbon(flight, challenge).abs()
      if off == 0 { return "Landed on {target.name}, right on the ribbon" }
      "Landed on {target.name}, {distance(F64(off) / 100.0)} {side} the ribbon"
    }
    :shelf_side(0) if target.block.top - end.y < 0.005 => "Clipped the corner of {target.name}"
    :shelf_side(0) => "Hit {target.name}, {distance(target.block.top - end.y)} below the top"
    :shelf_top(index) => "Landed on {challenge.hall().shelves[index].name}, {miss}"
    :shelf_side(index) => "Hit {challenge.hall().shelves[index].name}, {miss}"
    :banner => "Hit the banner, {miss}"
    :wall => "Hit the wall, {miss}"
    :roof => "Hit the roof, {miss}"
    :floor => "Came down on the floor, {miss}"
  }
}

pub table Advice  | words: Str {
  perfect         | "It couldn't be shelved more neatly."
  off_the_ribbon  | "Land nearer the ribbon for more stars."
  hit_the_roof    | "Throw lower or more gently."
  hit_the_banner  | "Throw lower, so that the plane passes under it."
  shelf_is_behind | "A steep, hard throw with the tail well up carries a plane backward."
  too_far         | "Too far. Throw more gently, or bend the tail up until the plane sheds some speed."
  dives           | "This plane dives. Bend its tail up."
  tipped_back     | "It went over backward. Throw lower."
  nosed_over      | "It nosed over. Bend the tail up."
  sank            | "It ran out of height. Throw harder, or fold a plane that sinks more slowly."
  stalled         | "It stalled on the way. Throw lower, or flatten the tail a little."
}

pub fn advice(flight: Flight, challenge: Challenge) -> Advice {
  // Neither way of turning over is ever taken for the other, whose cure would make it worse.
  spec has_tipped_back = any sample in flight.samples { sample.pitch > pi / 2.0 }
  claim if result is :tipped_back { has_tipped_back }
  claim if result is :nosed_over { not has_tipped_back }

  if stars(flight, challenge) == 3 { return :perfect }
  if stars(flight, challenge) > 0 { return :off_the_ribbon }
  if flight.contact is some(:roof) { return :hit_the_roof }
  if flight.contact is some(:banner) { return :hit_the_banner }
  if is_shelf_behind(challenge) { return :shelf_is_behind }
  if is_long(flight, challenge) { return :too_far }
  if flight.airframe.habit() is :dives { return :dives }

  // The flight fell short, so a wall can only be the one behind the thrower.
  if flight.last().velocity.x < -1.0 or flight.contact is some(:wall) {
    if flight.samples.any(sample => sample.pitch > pi / 2.0) { return :tipped_back }
    return :nosed_over
  }

  if stalls(flight).is_empty() { :sank } else { :stalled }
}
