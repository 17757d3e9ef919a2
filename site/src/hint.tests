import test_tabs { BrowserTab, becomes_true, wait }
import ./game { Seeds }
import ./play { SeedOne, no_cones, open_game, text }

with test_tabs, Seeds = SeedOne {}

fn hint_at(tab: BrowserTab, x: F64, y: F64) -> Text {
  play.point(tab, x, y)
  text(tab, "#hint")
}

test "the line under the road says what a click would do where the mouse is" {
  set_time_limit(2m)
  tab = play.open_briefing()
  expect text(tab, "#hint") == "The blue chalk outlines show what the work order calls for."
  for button in ["Start the shift", "Pause"] { tab.click(button) }
  expect hint_at(tab, 250.0, 560.0) == "Drag a cone from the truck to the road."
  expect hint_at(tab, 900.0, 360.0) == "Click to set out a cone."
  play.click(tab, 900.0, 360.0)
  expect text(tab, "#hint") == "Drag this cone to move it, or click to put it back on the truck."
  tab.click("Rosa")
  expect hint_at(tab, 800.0, 100.0)
    == "Click any marking for Rosa to paint, even one that only needs touching up."
}

test "while the drone waits, the line says to keep guarding, which takes Scrub to be off" {
  set_time_limit(3m)
  tab = open_game()
  play.click(tab, 60.0, 360.0)
  expect becomes_true(30s, () => text(tab, "#painted") == "1 of 12")
  for button in ["Call the drone", "Finish"] { tab.click(button) }
  wait(1s)
  expect hint_at(tab, 900.0, 360.0) == "Tools down. Keep guarding until the last paint is dry."

  tab.click("Scrub")
  expect hint_at(tab, 900.0, 360.0) == "Tools down. Turn off Scrub to set out cones."
  play.click(tab, 900.0, 360.0)
  expect text(tab, "#cone-count") == no_cones
  tab.click("Scrub")
  play.click(tab, 900.0, 360.0)
  expect play.shows_cone(tab, 900.0, 360.0)
}

test "once everything is painted, the line says to call the drone" {
  set_time_limit(4m)
  tab = open_game()
  play.order_everything(tab)
  wait(90250ms)
  expect text(tab, "#clock") == "2:30"
  expect hint_at(tab, 900.0, 360.0) == "That's everything. Call the drone when you're ready."
}
