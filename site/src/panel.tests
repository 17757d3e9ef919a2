import test_tabs { BrowserTab, becomes_true, css, wait }
import ./game { Seeds }
import ./play { SeedOne, color, open_game, text }

with test_tabs, Seeds = SeedOne {}

test "a click on the chalk sends a painter, who paints it in its color" {
  set_time_limit(2m)
  tab = open_game()
  play.point(tab, 60.0, 360.0)
  expect text(tab, "#hint") == "Click to send Otis to paint the west center line."
  play.click(tab, 60.0, 360.0)
  expect text(tab, ".painter small") == "Waiting for a job | Off to the west center line"
  expect becomes_true(
    15s,
    () => text(tab, ".painter small").ends_with("Painting the west center line"),
  )
  wait(2s)
  paint = color(tab, 10.0, 362.5)
  expect paint.r > 230 and paint.b < 60
}

test "jobs go to the less busy painter unless one is picked, and a second click calls one off" {
  set_time_limit(2m)
  tab = open_game()
  play.click(tab, 60.0, 360.0)
  tab.click("Otis")
  expect tab.attribute("Otis", "aria-pressed") == "true"
  play.click(tab, 300.0, 380.0)
  expect tab.attribute("Otis", "aria-pressed") == "false"
  play.click(tab, 100.0, 280.0)
  expect text(tab, ".painter small")
    == "Off to the west bus stop | Off to the west center line, then 1 more"

  play.point(tab, 60.0, 360.0)
  expect text(tab, "#hint") == "Click to call off the west center line."
  play.click(tab, 60.0, 360.0)
  expect text(tab, ".painter small") == "Off to the west bus stop | Off to the west arrow"
}

test "Place cones leaves an order standing, and lasts until a painter is picked or the shift ends" {
  set_time_limit(3m)
  tab = open_game()

  // With seed 1, no vehicle is on the arrow as the shift starts.
  tab.click("Pause")
  play.click(tab, 290.0, 385.0)
  orders = text(tab, ".painter small")
  expect orders.contains("Off to the west arrow")
  tab.click("Place cones")
  expect text(tab, "#place-cones[aria-pressed=true] small") == "On"
  play.click(tab, 290.0, 385.0)
  expect text(tab, "#cone-count") == "9 on the truck, 1 on the road"
  expect text(tab, ".painter small") == orders

  tab.click("Otis")
  expect text(tab, "#place-cones[aria-pressed=false] small") == "Off"
  expect tab.attribute("Otis", "aria-pressed") == "true"
  tab.click("Place cones")
  expect tab.attribute("Otis", "aria-pressed") == "false"
  expect tab.attribute("Place cones", "aria-pressed") == "true"

  play.finish(tab)
  wait(1s)
  tab.click("Try again")
  tab.click("Start the shift")
  expect tab.attribute("Place cones", "aria-pressed") == "false"
}

// A test can only read a canvas's colors, so this goes by the class that the style sheet makes red.
fn is_clock_red(tab: BrowserTab) -> Bool { tab.count(css("#clock.late")) == 1 }

test "the clock is red from 0:30, and the report opens by itself when the time runs out" {
  set_time_limit(6m)
  tab = open_game()
  wait(209500ms)
  expect text(tab, "#clock") == "0:31" and not is_clock_red(tab)
  wait(1s)
  expect text(tab, "#clock") == "0:30" and is_clock_red(tab)
  wait(29s)
  expect text(tab, "#clock") == "0:01"
  wait(1s)
  expect text(tab, "#score, .stamp") == "0% like the plan | F"
  expect tab.is_visible("The inspector asks whether this is the right intersection.")
}
