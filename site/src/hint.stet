// The line under the road, which says what a click would do, or else what to do next.
import ./gains
import ./game
import ./hand
import ./rules/painter { Name }
import ./rules/squares { Square }
import ./tools
import ./wording

const scrubbing_advice =
  "Scrub is on. Squares with stray paint are outlined, and a click orders one."

var is_time_to_suggest = false

task suggest_scrub {
  restart on game.has_had_bad_tracks

  @is_time_to_suggest = game.has_had_bad_tracks
  await sleep(10s)
  @is_time_to_suggest = false
}

live is_suggesting =
  @is_time_to_suggest and not tools.is_scrubbing and game.current.period() == :working

// The suggestion comes first, since a mouse is usually resting on something.
pub live line: Text = match hand.pointed_at {
  _ if @is_suggesting => "Tire tracks are costing you points. Turn on Scrub to clean some up."
  :cone(_) => "Drag this cone to move it, or click to put it back on the truck."
  :job(:paint(marking), name) => "Click to send {name.label} to paint the {game.label_of(marking)}."
  :job(:scrub(square), name) => offer(square, name)
  :order(:paint(marking)) => "Click to call off the {game.label_of(marking)}."
  :order(:scrub(_)) => "Click to call off this square."
  :truck => "Drag a cone from the truck to the road."
  :road => advice() else "Click to set out a cone."
  :nothing =>
    advice() else "Click the road to set out a cone. Click a blue chalk outline to have it painted."
}

fn offer(square: Square, name: Name) -> Text {
  if game.current.crew.water.left == 0 { return wording.scrub_refusal(:out_of_water) }
  gain = gains.by_square.get(square) else return scrubbing_advice
  "Click to send {name.label} to scrub this square, for {gain.to_fixed(1)} points."
}

fn advice() -> Text? {
  if not game.is_on_shift {
    return "The blue chalk outlines show what the work order calls for."
  }

  if tools.chosen == :cones {
    return "Placing cones. Click the road to set one out, even on chalk."
  }

  if tools.is_scrubbing and game.current.period() == :working { return scrubbing_advice }
  if tools.is_scrubbing { return "Tools down. Turn off Scrub to set out cones." }
  if game.current.period() == :drying {
    return "Tools down. Keep guarding until the last paint is dry."
  }

  if tools.chosen is :painter(name) {
    return "Click any marking for {name.label} to paint, even one that only needs touching up."
  }

  if game.current.is_all_done() {
    return "That's everything. Call the drone when you're ready."
  }

  none
}
