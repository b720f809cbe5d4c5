// What the bench says that a plane will do. A wing may have an angle to glide at and never settle
// there, so a glide is only promised after a trial flight, which is no launch.
import ./airframe { Airframe }
import ./flight { Sample, Throw, after_step, at_launch, steps_a_second }
import ./hall { Hall }
import ./vector { Vector }

const trial_throw = Throw { angle: 0, speed: 50 }
const trial_steps = 20 * steps_a_second

pub type Forecast = glides(speed: F64, reach: F64) | swoops | dives | stalls

// The plane this many steps after a level throw at 5.0 m/s, with no currents and nothing to hit.
spec fn on_trial(airframe: Airframe, step: Int) -> Sample {
  require step >= 0
  decreases step

  hall = Hall { hand: Vector {} }
  if step == 0 { return at_launch(Throw { angle: 0, speed: 50 }, hall) }
  after_step(on_trial(airframe, step - 1), airframe, hall)
}

// Whether the wing is past its limiting angle at any step from 10 seconds to 20.
spec fn stalls_late_in_trial(airframe: Airframe) -> Bool {
  any step in 2000..=4000 {
    on_trial(airframe, step).wing_angle().abs() > airframe.limiting_angle
  }
}

pub fn forecast(airframe: Airframe) -> Forecast {
  // A glide is never promised to a plane that's still stalling in the last half of its trial.
  claim if result is :glides(_, _) { not stalls_late_in_trial(airframe) }

  // No other plane is denied its glide, and the trial changes no other word and no figure.
  claim match result {
    :glides(speed, reach) => identical(airframe.habit(), :glides(speed, reach))
    :swoops => airframe.habit() is :glides(_, _) and stalls_late_in_trial(airframe)
    :dives => airframe.habit() is :dives
    :stalls => airframe.habit() is :stalls
  }

  match airframe.habit() {
    :glides(_, _) if keeps_stalling(airframe) => :swoops
    :glides(speed, reach) => :glides(speed, reach)
    :dives => :dives
    :stalls => :stalls
  }
}

// The trial keeps no samples and looks for no contact, since it's flown at each move of a slider.
fn keeps_stalling(airframe: Airframe) -> Bool {
  claim result == stalls_late_in_trial(airframe)

  still_air = Hall { hand: Vector {} }
  var now = at_launch(trial_throw, still_air)
  for step in 1..=trial_steps {
    now = after_step(now, airframe, still_air)
    prove identical(now, on_trial(airframe, step))
    if step >= trial_steps / 2 and airframe.is_stalled(now.wing_angle()) { return true }
  }

  false
}
