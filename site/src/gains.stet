// The points that each square shows while Scrub is on.
import ./game
import ./rules/score
import ./rules/squares { Square }
import ./rules/ticks
import ./tools

// What scrubbing each square would add to the score. It's empty while Scrub is off.
pub var by_square = Map<Square, F64>()

live second = game.current.now / ticks.per_second

// This reads the whole road, so it's done once a second. A pause could last longer than that.
task weigh_squares {
  restart on tools.is_scrubbing, @second, game.phase, game.current.crew.squares_scrubbed

  @by_square = if tools.is_scrubbing {
    score.gains(game.current.road, game.current.plan)
  } else {
    Map()
  }
}
