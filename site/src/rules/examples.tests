// The launches and logbooks that tests are made from.
import ./challenges { Challenge }
import ./flight { Throw }
import ./launch { Launch }
import ./logbook { Logbook }
import ./patterns { Pattern, design_of }
import ./plane { Design, Folds }

// A pattern, as it comes or with its tail bent to another angle.
pub fn thrown(pattern: Pattern, angle: Int, speed: Int, bend: Int? = none) -> Launch {
  design = design_of(pattern)
  folded(design.folds, design.keel, bend else design.bend, design.clip, angle, speed)
}

// A plane of the player's own.
pub fn folded(folds: Folds, keel: Int, bend: Int, clip: Int, angle: Int, speed: Int) -> Launch {
  Launch { design: Design { folds, keel, bend, clip }, throw: Throw { angle, speed } }
}

// This one is still aloft at Returns after 20 seconds.
pub fn endless_launch() -> Launch { folded([:hem], 12, 20, 4, -17, 22) }

// This one dives to 10.9 m/s at Periodicals.
pub fn fast_launch() -> Launch { folded([:tuck, :tuck, :hem, :corners], 36, -8, 34, 69, 79) }

// This one swoops in the draft at Periodicals, and has 33 notes.
pub fn busy_launch() -> Launch { folded([:corners, :corners, :hem, :hem], 10, 39, 32, 22, 47) }

// Each of these wins three stars.
pub fn winning_launch(challenge: Challenge) -> Launch {
  glider: Folds = [:corners, :tuck, :ears]
  match challenge {
    :poetry => folded(glider, 14, 9, 13, 26, 68)
    :atlases => folded(glider, 25, 11, 11, 18, 72)
    :periodicals => folded([:corners, :corners], 24, 17, 5, -4, 80)
    :astronomy => folded([:corners, :tuck, :corners], 11, 35, 11, 0, 46)
    :fables => folded(glider, 10, 24, 14, -9, 68)
    :returns => folded(glider, 23, 18, 13, 71, 78)
    :rare_books => folded([:tuck, :tuck, :ears], 11, 15, 24, -15, 80)
  }
}

pub fn logbook_of(launches: [(Challenge, Launch)]) -> Logbook {
  var logbook = Logbook()
  for (challenge, launch) in launches { expect logbook.record(challenge, launch) }
  logbook
}

pub fn logbook_at(challenge: Challenge, launches: [Launch]) -> Logbook {
  logbook_of(launches.map(launch => (challenge, launch)))
}
