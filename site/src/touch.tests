// Taps, swipes and drags, on phones and tablets.
import test_tabs { BrowserTab, css }
import ./game { Seeds }
import ./play { Screen, SeedOne, idle, no_cones, open_game, text, touch_screen }

with test_tabs, Seeds = SeedOne {}

fn open_paused(screen: Screen) -> BrowserTab {
  tab = open_game(screen)
  tab.tap("Pause")
  tab
}

fn expect_no_change(tab: BrowserTab) {
  expect text(tab, "#cone-count, .painter small") == "{no_cones} | {idle}"
  expect tab.is_disabled("Undo")
}

test "on a phone held sideways, swipes on the road scroll to every control and change nothing" {
  set_time_limit(4m)
  screen = each(touch_screen(844, 390), touch_screen(800, 360), touch_screen(932, 430))
  tab = open_game(screen)
  play.swipe_to(tab, "Pause", screen)
  tab.tap("Pause")
  for down in [-100.0, 100.0] {
    was = tab.bounding_box(css("#road")).y
    play.swipe(tab, 300.0, 200.0, 0.0, down)
    expect (tab.bounding_box(css("#road")).y - was) / down > 0.5
  }

  for control in ["Call the drone", "Undo", "Resume"] { play.swipe_to(tab, control, screen) }
  expect_no_change(tab)

  play.tap(tab, 900.0, 360.0)
  for control in ["Place cones", "Scrub", "Rosa", "Otis"] {
    play.swipe_to(tab, control, screen)
    tab.tap(control)
    expect tab.attribute(control, "aria-pressed") == "true"
  }

  expect tab.is_enabled("Undo")
  for control in ["Undo", "Call the drone"] {
    play.swipe_to(tab, control, screen)
    tab.tap(control)
  }

  expect text(tab, "#cone-count") == no_cones and tab.is_visible("Finish")
}

// These are on both sides of each size at which the layout changes.
const widths = [320, 704, 705, 800, 896, 897]
const heights = [320, 480, 481, 560, 800]

test "on any touch screen, a swipe on the road scrolls, or it's a tablet with room to swipe beside it" {
  set_time_limit(5m)
  tab = open_paused(play.phone)
  for width in widths {
    for height in heights {
      tab.resize(width, height)
      road = tab.bounding_box(css(".stage"))
      room = max(F64(width) - road.width, F64(height) - road.height)
      if min(width, height) > 480 and room >= 64.0 { continue }

      play.swipe_to(tab, "Resume", touch_screen(width, height))
      was = tab.bounding_box(css("#road"))
      play.swipe(tab, F64(width) / 2.0, 250.0, 0.0, -100.0)
      expect tab.bounding_box(css("#road")).y < was.y
      expect_no_change(tab)
    }
  }
}

test "a tap that slips sends a painter or calls one off, and with Scrub on it sets out no cone" {
  set_time_limit(3m)
  screen = each(touch_screen(390, 800), touch_screen(844, 390), touch_screen(1024, 768))
  tab = open_paused(screen)
  play.slide(tab, 200.0, 360.0, [(6.0, 0.0)])
  expect text(tab, ".painter small") == "Waiting for a job | Off to the west center line"
  expect text(tab, "#cone-count") == no_cones
  play.slide(tab, 200.0, 360.0, [(14.0, 0.0)])
  expect_no_change(tab)

  tab.tap("Scrub")
  play.slide(tab, 200.0, 360.0, [(10.0, 0.0)])
  expect tab.has_text(css(".toast"), "There's nothing to scrub.")
  expect_no_change(tab)
}

test "a tap that slips any way sets out a cone where the finger came down, or puts it back" {
  set_time_limit(3m)
  screen = each(touch_screen(390, 800), touch_screen(1024, 768))
  tab = open_paused(screen)
  tab.scroll_by(css(".stage"), 400.0, 0.0)
  for slip in [(14.0, 0.0), (0.0, -14.0), (-8.4, 11.2)] {
    play.slide(tab, 900.0, 360.0, [slip])
    expect play.shows_cone(tab, 900.0, 360.0)
    play.slide(tab, 900.0, 360.0, [slip])
    expect text(tab, "#cone-count") == no_cones
  }
}

// Chromium only takes a touch over to scroll once it has gone 15 pixels.
test "on a phone, a touch that goes any further changes nothing, even if it comes back" {
  set_time_limit(3m)
  screen = each(touch_screen(390, 800), touch_screen(844, 390))
  tab = open_paused(screen)
  for x in [200.0, 500.0] {
    play.slide(tab, x, 360.0, [(14.5, 0.0)])
    play.slide(tab, x, 360.0, [(14.5, 0.0), (0.0, 0.0)])
    play.slide(tab, x, 360.0, [(60.0, 0.0)])
    expect_no_change(tab)
  }
}

test "a finger drags a cone on a tablet, and so does a mouse in a window of a phone's size" {
  set_time_limit(3m)
  screen = each(touch_screen(1024, 768), touch_screen(768, 1024), touch_screen(853, 533))
  tab = open_paused(screen)
  play.tap(tab, 900.0, 360.0)
  play.touch(tab, 900.0, 360.0)
  play.move_finger(tab, 1000.0, 360.0)
  tab.finger_up()
  expect play.shows_cone(tab, 1000.0, 360.0)
  expect text(tab, "#cone-count") == "9 on the truck, 1 on the road"

  // This is under 14 of the screen's pixels.
  tab.resize(844, 390)
  play.grab(tab, 1000.0, 360.0)
  play.drop(tab, 985.0, 360.0)
  expect play.shows_cone(tab, 985.0, 360.0) and not play.shows_cone(tab, 1000.0, 360.0)
}
