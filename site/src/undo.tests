// Undo, as a player meets it.
import test_tabs { BrowserTab, becomes_true, css, wait }
import ./game { Seeds }
import ./play { SeedOne, no_cones, text }

with test_tabs, Seeds = SeedOne {}

// These are places along the middle of the east arm.
const west = 850.0
const a = 900.0
const b = 950.0
const c = 1000.0

fn open_with_cones(places: [F64]) -> BrowserTab {
  tab = play.open_game()
  tab.press("p")
  for x in places { play.click(tab, x, 360.0) }

  tab
}

// Expects the road and the panel to show cones at these places, and no others.
fn expect_cones(tab: BrowserTab, places: [F64]) {
  expect [west, a, b, c].filter(x => play.shows_cone(tab, x, 360.0)) == places
  expect text(tab, "#cone-count") == "{10 - places.size} on the truck, {places.size} on the road"
}

// The latest notice, if one is showing.
fn notice(tab: BrowserTab) -> Text? { try tab.texts(css(".toast")).first() }

fn resume_until(tab: BrowserTab, time: Str) {
  tab.click("Resume")
  expect becomes_true(60s, () => text(tab, "#clock") == time)
}

test "the button, Z and Ctrl+Z each take back one cone, until there's nothing to undo" {
  set_time_limit(2m)
  tab = open_with_cones([])
  shown = tab.screen()
  tab.press("z")
  expect tab.is_disabled("Undo") and tab.screen() == shown

  for x in [a, b, c] { play.click(tab, x, 360.0) }
  expect_cones(tab, [a, b, c])
  tab.click("Undo")
  expect_cones(tab, [a, b])
  expect notice(tab) == "Cone put back on the truck."
  for key in ["z", "ctrl+z"] { tab.press(key) }
  expect_cones(tab, [])
  expect tab.is_disabled("Undo")

  // The keys are still heard, though the button had the focus when it was disabled.
  tab.press("p")
  expect tab.is_visible("Pause")
}

test "a drag off the road, a click on a cone and a move are undone in that order" {
  set_time_limit(2m)
  tab = open_with_cones([a, b, c])
  play.grab(tab, a, 360.0)
  play.drop(tab, west, 360.0)
  play.click(tab, b, 360.0)
  play.grab(tab, c, 360.0)
  play.drop(tab, 800.0, 100.0)
  expect_cones(tab, [west])
  tab.click("Undo")
  expect_cones(tab, [west, c])
  expect notice(tab) == "1 cone set out again."
  tab.click("Undo")
  expect_cones(tab, [west, b, c])
  tab.click("Undo")
  expect_cones(tab, [a, b, c])
  expect notice(tab) == "Cone moved back."
}

test "a stray X is undone in play, and the paint and the clock go on" {
  set_time_limit(2m)
  tab = open_with_cones([a, b, c])
  play.click(tab, 300.0, 462.0)
  resume_until(tab, "3:55")
  tab.press("x")
  wait(2s)
  expect text(tab, "#cone-count") == no_cones
  tab.press("z")
  expect notice(tab) == "3 cones set out again."
  expect text(tab, "#clock, #painted") == "3:53 | 1 of 12"
  expect_cones(tab, [a, b, c])
  expect text(tab, "#clock") == "3:52"
}

test "a refused cone and an order aren't undone, and the pick and Scrub stay" {
  set_time_limit(2m)
  tab = open_with_cones([a])
  play.grab(tab, 250.0, 560.0)
  play.drop(tab, 800.0, 100.0)
  expect notice(tab) == "Cones go on the road."
  play.click(tab, 300.0, 462.0)
  for button in ["Otis", "Scrub", "Undo"] { tab.click(button) }
  expect text(tab, "#cone-count") == no_cones and tab.is_disabled("Undo")
  expect text(tab, ".painter small") == "Off to the west bike lane | Waiting for a job"
  for button in ["Otis", "Scrub"] { expect tab.attribute(button, "aria-pressed") == "true" }
}

test "collecting no cones isn't a change, and what's been undone never comes back" {
  set_time_limit(2m)
  tab = open_with_cones([a, b])
  tab.click("Undo")
  play.click(tab, c, 360.0)
  for _ in 0..2 { tab.press("x") }
  layouts: List<List<F64>> = [[a, c], [a], []]
  for layout in layouts {
    tab.click("Undo")
    expect_cones(tab, layout)
  }

  expect tab.is_disabled("Undo")
}

test "Undo works while the drone waits, and the next shift has nothing to undo" {
  set_time_limit(3m)
  tab = open_with_cones([a])
  play.click(tab, 300.0, 462.0)
  resume_until(tab, "3:55")
  for button in ["Call the drone", "Finish"] { tab.click(button) }
  play.click(tab, b, 360.0)
  expect_cones(tab, [a, b])
  tab.click("Undo")
  expect_cones(tab, [a])
  expect tab.is_visible("The drone is waiting for the last paint to dry.")

  expect becomes_true(15s, () => tab.is_visible("Try again"))
  wait(1s)
  tab.press("z")
  expect notice(tab) is none
  for button in ["Try again", "Start the shift"] { tab.click(button) }
  expect tab.is_disabled("Undo")
}

test "on a phone or in a narrow window, Undo and the toggles are in sight, and Undo leaves Place cones on" {
  set_time_limit(2m)
  screen = each(play.phone, play.narrow_window)
  tab = play.open_game(screen)
  tab.press("p")
  expect not tab.overflows_horizontally(css("html"))
  for part in ["Undo", "Place cones", "Scrub", css(".stage")] {
    expect play.is_in_sight(tab, part, screen)
  }

  tab.tap("Place cones")
  tab.scroll_by(css(".stage"), 400.0, 0.0)
  for _ in 0..2 { play.tap(tab, a, 360.0) }
  expect_cones(tab, [])
  tab.tap("Undo")
  expect_cones(tab, [a])
  expect tab.attribute("Place cones", "aria-pressed") == "true"
}

test "a key that's held undoes one change, even Enter on the button" {
  set_time_limit(2m)
  tab = open_with_cones([west, a, b, c])
  tab.focus("Undo")
  for i, (key, with_ctrl) in [("z", false), ("z", true), ("enter", false)] {
    if with_ctrl { tab.key_down("ctrl") }
    tab.key_down(key)
    for _ in 0..2 { tab.key_repeat(key) }
    tab.key_up(key)
    if with_ctrl { tab.key_up("ctrl") }
    expect_cones(tab, [west, a, b][..3 - i])
  }

  // This is the usual key for a redo.
  tab.press("ctrl+shift+z")
  expect_cones(tab, [west])
}

test "an interrupted drag isn't a change, and Undo ends a drag only if it takes that cone" {
  set_time_limit(2m)
  tab = open_with_cones([a, b])
  play.grab(tab, a, 360.0)
  play.point(tab, west, 360.0)
  tab.press("z")
  tab.pointer_up()
  expect_cones(tab, [west])

  play.grab(tab, west, 360.0)
  tab.press("z")
  play.drop(tab, c, 360.0)
  expect_cones(tab, [a])

  play.touch(tab, a, 360.0)
  play.move_finger(tab, b, 360.0)
  tab.cancel_touch()
  tab.press("z")
  expect_cones(tab, [])
}

test "the notice says when a driver has thrown the cone, or a vehicle is on its spot" {
  set_time_limit(3m)
  tab = open_with_cones([a])

  // These close the road, and a driver throws the last of them.
  for y in [455.0, 418.0, 378.0] { play.click(tab, 1040.0, y) }
  tab.click("Resume")
  expect becomes_true(45s, () => text(tab, "#cone-count") == "7 on the truck, 3 on the road")
  tab.press("z")
  expect notice(tab) == "A driver had already thrown that cone back."
  expect text(tab, "#cone-count") == "7 on the truck, 3 on the road"

  // A second later, traffic is driving over the other two's spots.
  tab.press("x")
  wait(1s)
  tab.press("z")
  expect notice(tab) == "1 of 3 cones set out again. Undo again once the traffic has passed."
  tab.press("z")
  expect notice(tab) == "There's a vehicle in the way. Undo again once it has passed."
  expect_cones(tab, [a])
  wait(10s)
  tab.press("z")
  expect notice(tab) == "2 cones set out again."
  expect text(tab, "#cone-count") == "7 on the truck, 3 on the road"
}
