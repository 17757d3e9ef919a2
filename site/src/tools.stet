// What the player has chosen for their clicks: Place cones, Scrub, or a painter for the next job.
import ./game
import ./hand
import ./rules/painter { Name }
import ./rules/target { Tool }

pub var chosen = Tool.usual

pub live is_scrubbing = @chosen is :scrub(_)

// Every change comes through here, since a press may be held meanwhile.
fn switch_to(tool: Tool) {
  @chosen = tool
  hand.follow_switch_to(tool)
}

// Picking the same painter again lets them go.
pub fn pick(name: Name) {
  switch_to(@chosen.with_pick(if @chosen.picked() == name { none } else { name }))
}

pub fn use_up_pick() { switch_to(@chosen.with_pick(none)) }

pub fn toggle_cones() {
  switch_to(if @chosen == :cones { :usual } else { :cones })
}

pub fn toggle_scrub() {
  switch_to(if @is_scrubbing { @chosen.without_scrub() } else { :scrub(@chosen.picked()) })
}

task put_away_between_shifts {
  restart on game.is_on_shift

  switch_to(:usual)
}
