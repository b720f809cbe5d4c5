// Reads a flight back, to find where the wing stalled and where the plane lost its speed.
import ./flight { Flight, Losses }

// A dip in speed of fewer meters a second than this isn't worth a note.
const least_slowdown = 0.3

// And a regain of fewer than this doesn't end a slowdown.
const least_recovery = 0.1

// The steps of a flight from `from` up to, but not including, `to`.
pub data Stretch { from: Int, to: Int }

// Each unbroken run of steps that are flagged.
fn runs(flags: [Bool]) -> List<Stretch> {
  claim every run in result { 0 <= run.from < run.to <= flags.size }
  claim every run in result {
    every step in run.from..run.to { flags[step] }
  }

  claim every step in 0..flags.size {
    if flags[step] {
      any run in result { run.from <= step < run.to }
    }
  }

  var found = List<Stretch>(), from = 0
  for step, flag in flags {
    if not flag {
      if from < step { found.push(Stretch { from, to: step }) }
      from = step + 1
    }
  }

  if from < flags.size { found.push(Stretch { from, to: flags.size }) }
  found
}

// Whether the wing met the air at more than its limiting angle, from above or below.
pub spec fn is_past_limit(flight: Flight, step: Int) -> Bool {
  require 0 <= step < flight.samples.size

  flight.samples[step].wing_angle().abs() > flight.airframe.limiting_angle
}

// The stretches that the page marks as stalls.
pub fn stalls(flight: Flight) -> List<Stretch> {
  claim every stall in result { 0 <= stall.from < stall.to <= flight.samples.size }

  // A stall is marked only where the wing was past its limiting angle.
  claim every stall in result {
    every step in stall.from..stall.to { is_past_limit(flight, step) }
  }

  // And none is missed.
  claim every step in 0..flight.samples.size {
    if is_past_limit(flight, step) {
      any stall in result { stall.from <= step < stall.to }
    }
  }

  runs(flight.samples.map(sample => flight.airframe.is_stalled(sample.wing_angle())))
}

// The most degrees that there were between the wing and the air, from above or below.
pub fn steepest_angle(flight: Flight, stretch: Stretch) -> F64 {
  flight.samples[stretch.from..stretch.to].map(sample => sample.wing_angle().abs()).max() else 0.0
}

pub table Cause | label: Str {
  climb         | "climbing"
  drag          | "drag"
  stall         | "stalled drag"
  wind          | "moving air"
}

pub fn Cause.share_of(self, losses: Losses) -> F64 {
  match self {
    :climb => losses.climb
    :drag => losses.drag
    :stall => losses.stall
    :wind => losses.wind
  }
}

// The speed goes from a high at `from` to a low at `to` that's at least 0.3 m/s beneath it, and
// never regains as much as 0.1 m/s on the way.
pub spec fn is_fall(speeds: [F64], from: Int, to: Int) -> Bool {
  0 <= from < to < speeds.size
    and speeds[from] - speeds[to] >= 0.3
    and (every step in from..=to { speeds[to] <= speeds[step] <= speeds[from] })
    and every later in from..=to {
      every earlier in from..later { speeds[later] - speeds[earlier] < 0.1 }
    }
}

// Each longest fall, as the moves from its high to its low.
fn falls(speeds: [F64]) -> List<Stretch> {
  claim every fall in result { is_fall(speeds, fall.from, fall.to) }
  claim every from in 0..speeds.size {
    every to in 0..speeds.size {
      if is_fall(speeds, from, to) {
        any fall in result { fall.from <= from and to <= fall.to }
      }
    }
  }

  claim every later in 0..result.size {
    every earlier in 0..later { result[earlier].to < result[later].from }
  }

  var found = List<Stretch>(), high = 0
  while high < speeds.size {
    invariant every fall in found { is_fall(speeds, fall.from, fall.to) and fall.to < high }

    low = low_after(speeds, high)
    if speeds[high] - speeds[low] >= least_slowdown { found.push(Stretch { from: high, to: low }) }
    high = low + 1
  }

  found
}

// The step at which the speed is lowest, before it passes the high or recovers. Of equal lows, it's
// the last.
fn low_after(speeds: [F64], high: Int) -> Int {
  require 0 <= high < speeds.size

  claim high <= result < speeds.size
  claim is_fall(speeds, high, result) == (speeds[high] - speeds[result] >= 0.3)

  // Any fall that begins on the way there is part of this one.
  claim every from in high..=result {
    every to in 0..speeds.size {
      if is_fall(speeds, from, to) { to <= result and is_fall(speeds, high, result) }
    }
  }

  var low = high, step = high + 1
  while step < speeds.size
      and speeds[step] <= speeds[high]
      and speeds[step] - speeds[low] < least_recovery {
    invariant high <= low < step <= speeds.size
    invariant step == high + 1
      or every at in high..step { speeds[low] <= speeds[at] <= speeds[high] }
    invariant every at in low + 1..step { speeds[at] > speeds[low] }
    invariant every later in high..step {
      every earlier in high..later { speeds[later] - speeds[earlier] < 0.1 }
    }

    prove every earlier in high..step { speeds[step] - speeds[earlier] < 0.1 } by {
      regain_is_largest_from_the_low(speeds[step], speeds[earlier], speeds[low])
    }

    if speeds[step] <= speeds[low] { low = step }
    step += 1
  }

  prove every from in high..=low {
    every to in 0..speeds.size {
      if is_fall(speeds, from, to) { to <= low and speeds[high] - speeds[low] >= 0.3 }
    }
  } by {
    loss_is_largest_from_high_to_low(speeds[high], speeds[from], speeds[to], speeds[low])
  }

  low
}

// These two hold however the differences are rounded.
proof fn regain_is_largest_from_the_low(speed: F64, earlier: F64, low: F64) {
  claim if speed - low < 0.1 and low <= earlier { speed - earlier < 0.1 }
}

proof fn loss_is_largest_from_high_to_low(high: F64, from: F64, to: F64, low: F64) {
  claim if from - to >= 0.3 and from <= high and low <= to { high - low >= 0.3 }

  prove if from - to >= 0.3 and from <= high { high - to >= 0.3 }
}

// A fall in speed that's as long as it can be, from the sample `from` to the sample `to`.
pub data Slowdown { from: Int, to: Int, losses: Losses }

pub fn Slowdown.main_cause(self) -> Cause {
  Cause.all.max_by(cause => cause.share_of(@losses)) else :drag
}

pub fn slowdowns(flight: Flight) -> List<Slowdown> {
  claim every slowdown in result { 0 <= slowdown.from < slowdown.to < flight.samples.size }

  // Nothing but a fall is called a slowdown.
  claim every slowdown in result { is_fall(flight.speeds(), slowdown.from, slowdown.to) }

  // Every fall is within a slowdown. No two of those share a step, so none could be any longer.
  claim every from in 0..flight.samples.size {
    every to in 0..flight.samples.size {
      if is_fall(flight.speeds(), from, to) {
        any slowdown in result { slowdown.from <= from and to <= slowdown.to }
      }
    }
  }

  claim every later in 0..result.size {
    every earlier in 0..later { result[earlier].to < result[later].from }
  }

  falls(flight.speeds()).map(fall => Slowdown {
    from: fall.from,
    to: fall.to,
    losses: flight.samples[fall.to].losses - flight.samples[fall.from].losses,
  })
}
