// Reads a flight back, to find where the wing stalled and where the plane lost its speed.
import ./flight { Flight, Losses }

// A dip in speed of fewer meters a second than this isn't worth a note.
const least_slowdown = 0.3

// And a regain of fewer than this doesn't end a slowdown.
const least_recovery = 0.1

// The steps of a flight from `first` to `last`, including both.
pub data Stretch { first: Int, last: Int }

pub fn Stretch.middle(self) -> Int { (@first + @last) / 2 }

// Each unbroken run of steps that are flagged.
fn runs(flags: [Bool]) -> List<Stretch> {
  claim every run in result { 0 <= run.first <= run.last < flags.size }
  claim every run in result {
    every step in run.first..=run.last { flags[step] }
  }

  claim every step in 0..flags.size {
    if flags[step] {
      any run in result { run.first <= step <= run.last }
    }
  }

  var found = List<Stretch>(), first = 0
  for step, flag in flags {
    if not flag {
      if first < step { found.push(Stretch { first, last: step - 1 }) }
      first = step + 1
    }
  }

  if first < flags.size { found.push(Stretch { first, last: flags.size - 1 }) }
  found
}

// Whether the wing met the air at more than its limiting angle, from above or below.
pub spec fn is_past_limit(flight: Flight, step: Int) -> Bool {
  require 0 <= step < flight.samples.size

  flight.samples[step].wing_angle().abs() > flight.airframe.limiting_angle
}

// The stretches that the page marks as stalls.
pub fn stalls(flight: Flight) -> List<Stretch> {
  claim every stall in result { 0 <= stall.first <= stall.last < flight.samples.size }

  // A stall is marked only where the wing was past its limiting angle.
  claim every stall in result {
    every step in stall.first..=stall.last { is_past_limit(flight, step) }
  }

  // And none is missed.
  claim every step in 0..flight.samples.size {
    if is_past_limit(flight, step) {
      any stall in result { stall.first <= step <= stall.last }
    }
  }

  runs(flight.samples.map(sample => flight.airframe.is_stalled(sample.wing_angle())))
}

// The most degrees that there were between the wing and the air, from above or below.
pub fn steepest_angle(flight: Flight, stretch: Stretch) -> F64 {
  samples = flight.samples[stretch.first..stretch.last + 1]
  samples.map(sample => sample.wing_angle().abs()).max() else 0.0
}

pub table Cause | label: Str {
  climb         | "climbing"
  drag          | "drag"
  stall         | "stalled drag"
  wind          | "moving air"
}

pub fn Cause.share_of(self, losses: Losses) -> F64 {
  match self {
    :climb => losses.climb
    :drag => losses.drag
    :stall => losses.stall
    :wind => losses.wind
  }
}

// The speed goes from a high at `first` to a low at `last` that's at least 0.3 m/s beneath it, and
// never regains as much as 0.1 m/s on the way.
pub spec fn is_fall(speeds: [F64], first: Int, last: Int) -> Bool {
  0 <= first < last < speeds.size
    and speeds[first] - speeds[last] >= 0.3
    and (every step in first..=last { speeds[last] <= speeds[step] <= speeds[first] })
    and every later in first..=last {
      every earlier in first..later { speeds[later] - speeds[earlier] < 0.1 }
    }
}

// Each longest fall, from its high to its low.
fn falls(speeds: [F64]) -> List<Stretch> {
  claim every fall in result { is_fall(speeds, fall.first, fall.last) }
  claim every first in 0..speeds.size {
    every last in 0..speeds.size {
      if is_fall(speeds, first, last) {
        any fall in result { fall.first <= first and last <= fall.last }
      }
    }
  }

  claim every later in 0..result.size {
    every earlier in 0..later { result[earlier].last < result[later].first }
  }

  var found = List<Stretch>(), high = 0
  while high < speeds.size {
    invariant every fall in found { is_fall(speeds, fall.first, fall.last) and fall.last < high }

    low = low_after(speeds, high)
    if speeds[high] - speeds[low] >= least_slowdown {
      found.push(Stretch { first: high, last: low })
    }

    high = low + 1
  }

  found
}

// The step at which the speed is lowest, before it passes the high or recovers. Of equal lows, it's
// the last.
fn low_after(speeds: [F64], high: Int) -> Int {
  require 0 <= high < speeds.size

  claim high <= result < speeds.size
  claim is_fall(speeds, high, result) == (speeds[high] - speeds[result] >= 0.3)

  // Any fall that begins on the way there is part of this one.
  claim every first in high..=result {
    every last in 0..speeds.size {
      if is_fall(speeds, first, last) { last <= result and is_fall(speeds, high, result) }
    }
  }

  var low = high, step = high + 1
  while step < speeds.size
      and speeds[step] <= speeds[high]
      and speeds[step] - speeds[low] < least_recovery {
    invariant high <= low < step <= speeds.size
    invariant step == high + 1
      or every at in high..step { speeds[low] <= speeds[at] <= speeds[high] }
    invariant every at in low + 1..step { speeds[at] > speeds[low] }
    invariant every later in high..step {
      every earlier in high..later { speeds[later] - speeds[earlier] < 0.1 }
    }

    prove every earlier in high..step { speeds[step] - speeds[earlier] < 0.1 } by {
      regain_is_largest_from_the_low(speeds[step], speeds[earlier], speeds[low])
    }

    if speeds[step] <= speeds[low] { low = step }
    step += 1
  }

  prove every first in high..=low {
    every last in 0..speeds.size {
      if is_fall(speeds, first, last) { last <= low and speeds[high] - speeds[low] >= 0.3 }
    }
  } by {
    loss_is_largest_from_high_to_low(speeds[high], speeds[first], speeds[last], speeds[low])
  }

  low
}

// These two hold however the differences are rounded.
proof fn regain_is_largest_from_the_low(speed: F64, earlier: F64, low: F64) {
  claim if speed - low < 0.1 and low <= earlier { speed - earlier < 0.1 }
}

proof fn loss_is_largest_from_high_to_low(high: F64, first: F64, last: F64, low: F64) {
  claim if first - last >= 0.3 and first <= high and low <= last { high - low >= 0.3 }

  prove if first - last >= 0.3 and first <= high { high - last >= 0.3 }
}

// A fall in speed that's as long as it can be.
pub data Slowdown { stretch: Stretch, losses: Losses }

pub fn Slowdown.main_cause(self) -> Cause {
  Cause.all.max_by(cause => cause.share_of(@losses)) else :drag
}

pub fn slowdowns(flight: Flight) -> List<Slowdown> {
  claim every slowdown in result {
    0 <= slowdown.stretch.first < slowdown.stretch.last < flight.samples.size
  }

  // Nothing but a fall is called a slowdown.
  claim every slowdown in result {
    is_fall(flight.speeds(), slowdown.stretch.first, slowdown.stretch.last)
  }

  // Every fall is within a slowdown. No two of those share a step, so none could be any longer.
  claim every first in 0..flight.samples.size {
    every last in 0..flight.samples.size {
      if is_fall(flight.speeds(), first, last) {
        any slowdown in result {
          slowdown.stretch.first <= first and last <= slowdown.stretch.last
        }
      }
    }
  }

  claim every later in 0..result.size {
    every earlier in 0..later { result[earlier].stretch.last < result[later].stretch.first }
  }

  falls(flight.speeds()).map(fall => Slowdown {
    stretch: fall,
    losses: flight.samples[fall.last].losses - flight.samples[fall.first].losses,
  })
}
