// Each challenge scores the stars of its best launch that has come down.
import ./game
import ./rules/challenges { Challenge }
import ./rules/launch { stars }
import ./stance

live best = Challenge.all.map(each => {
  game.launches_down(each).map(launch => stars(launch.flight(each), each)).max() else 0
})

pub fn at(challenge: Challenge) -> Int { @best[Int(challenge)] }

pub live total = @best.sum()
pub live is_open_challenge_won = at(stance.challenge) > 0
pub live is_every_challenge_won = @best.all(score => score > 0)
