import test_tabs { css, wait }
import ./game { Seeds }
import ./play { Screen, SeedOne, no_cones, open_game, text }

with test_tabs, Seeds = SeedOne {}

test "cones and painters can be directed from the keyboard" {
  set_time_limit(2m)
  tab = open_game()
  tab.press("p")
  play.point(tab, 1000.0, 360.0)
  for key in ["left", "enter", "left", "left", "c"] { tab.press(key) }
  expect play.shows_cone(tab, 988.0, 360.0) and play.shows_cone(tab, 964.0, 360.0)
  tab.press("x")
  expect text(tab, "#cone-count") == no_cones

  play.point(tab, 60.0, 336.0)
  for key in ["down", "down", "1", "enter"] { tab.press(key) }
  expect text(tab, ".painter small") == "Off to the west center line | Waiting for a job"
  expect tab.is_visible("Resume")
}

test "with Scrub on, C sets out a cone, refuses a second on its spot, and is undone by one Z" {
  set_time_limit(2m)
  tab = open_game()
  for button in ["Pause", "Scrub"] { tab.click(button) }
  play.point(tab, 900.0, 360.0)
  tab.press("c")
  expect play.shows_cone(tab, 900.0, 360.0)
  tab.press("c")
  expect text(tab, ".toast") == "There's a cone there already."
  expect text(tab, "#cone-count") == "9 on the truck, 1 on the road"
  tab.press("z")
  expect text(tab, "#cone-count") == no_cones and tab.is_disabled("Undo")
  expect tab.attribute("Scrub", "aria-pressed") == "true"
}

test "the help stops the clock, and leaves the game paused only if it was" {
  set_time_limit(2m)
  tab = open_game()
  tab.click("Help")
  expect tab.has_text(css("dialog"), "turn on Place cones")
  expect tab.has_text(css("dialog"), "turn on Scrub")
  expect tab.has_text(css("dialog"), "Undo takes back your latest change to the cones")
  expect tab.has_text(css("dialog"), "12 loads of water")
  expect tab.has_text(css("dialog"), "cones on both of a lane's lines close it")
  wait(3s)
  tab.press("p")
  tab.click("Back to work")
  expect text(tab, "#clock") == "4:00"
  tab.click("Pause")
  tab.click("Help")
  tab.press("escape")
  expect tab.is_visible("Resume")
}

test "on a phone or in a narrow window, the help opens at its top with its button in sight" {
  set_time_limit(2m)
  screen = each(play.phone, play.narrow_window)
  tab = open_game(screen)
  tab.click("Help")
  for part in [css("dialog h2"), "Back to work"] { expect play.is_in_sight(tab, part, screen) }
}

test "in a narrow window, the road scrolls to where the keyboard points" {
  set_time_limit(2m)
  screen = Screen { width: 480, height: 800 }
  tab = open_game(screen)
  tab.press("p")

  // A mouse that's resting on the road mustn't take the pointer back as the road slides under it.
  play.point(tab, 540.0, 360.0)
  for _ in 0..20 { tab.press("right") }
  expect play.is_spot_in_sight(tab, 780.0, 360.0, screen)
  tab.press("c")
  expect play.shows_cone(tab, 780.0, 361.0)
}

test "in any window, the keyboard's pointer stays in sight all the way to each edge of the map" {
  set_time_limit(3m)
  (width, height) = each((320, 320), (860, 400), (900, 300))
  tab = open_game()
  tab.press("p")
  tab.resize(width, height)
  for (key, presses, x, y) in [
    ("right", 44, 1068.0, 360.0), ("down", 29, 1068.0, 708.0), ("left", 89, 0.0, 708.0),
    ("up", 59, 0.0, 0.0),
  ] {
    for _ in 0..presses { tab.press(key) }
    expect play.is_spot_in_sight(tab, x, y, Screen { width, height })
  }
}

test "holding the pause key leaves the game paused" {
  set_time_limit(2m)
  tab = open_game()
  tab.key_down("p")
  tab.key_repeat("p")
  expect tab.is_visible("Resume")
}

test "a key that's held acts once, except that an arrow keeps going" {
  set_time_limit(2m)
  tab = open_game()
  tab.press("p")
  play.point(tab, 1000.0, 360.0)
  tab.key_down("left")
  for _ in 0..3 { tab.key_repeat("left") }
  tab.key_up("left")
  tab.press("c")
  expect play.shows_cone(tab, 952.0, 360.0)

  for key in ["enter", "c", "x", "1", "2", "s", "p"] {
    tab.key_down(key)
    shown = tab.screen()
    tab.key_repeat(key)
    tab.key_up(key)
    expect tab.screen() == shown
  }
}
