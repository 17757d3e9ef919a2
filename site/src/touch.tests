// Taps, swipes and drags, on phones and tablets.
import test_tabs { BrowserTab, css }
import ./game { Seeds }
import ./play { SeedOne, idle, no_cones, open_touch_game, text }

with test_tabs, Seeds = SeedOne {}

fn open_paused(width: Int, height: Int) -> BrowserTab {
  tab = open_touch_game(width, height)
  tab.tap("Pause")
  tab
}

fn expect_no_change(tab: BrowserTab) {
  expect text(tab, "#cone-count, .painter small") == "{no_cones} | {idle}"
  expect tab.is_disabled("Undo")
}

test "on a phone held sideways, swipes on the road scroll to every control and change nothing" {
  set_time_limit(4m)
  (width, height) = each((844, 390), (800, 360), (932, 430))
  tab = open_touch_game(width, height)
  play.swipe_to(tab, "Pause", width, height)
  tab.tap("Pause")
  for down in [-100.0, 100.0] {
    was = tab.bounding_box(css("#road")).y
    play.swipe(tab, 300.0, 200.0, 0.0, down)
    expect (tab.bounding_box(css("#road")).y - was) / down > 0.5
  }

  for control in ["Call the drone", "Undo", "Resume"] { play.swipe_to(tab, control, width, height) }
  expect_no_change(tab)

  play.tap(tab, 900.0, 360.0)
  for control in ["Place cones", "Scrub", "Rosa", "Otis"] {
    play.swipe_to(tab, control, width, height)
    tab.tap(control)
    expect tab.attribute(control, "aria-pressed") == "true"
  }

  expect tab.is_enabled("Undo")
  for control in ["Undo", "Call the drone"] {
    play.swipe_to(tab, control, width, height)
    tab.tap(control)
  }

  expect text(tab, "#cone-count") == no_cones and tab.is_visible("Finish")
}

// These are on both sides of each size at which the layout changes.
const widths = [320, 704, 705, 800, 896, 897]
const heights = [320, 480, 481, 560, 800]

test "on any touch screen, a swipe on the road scrolls, or it's a tablet with room to swipe beside it" {
  set_time_limit(5m)
  tab = open_paused(390, 800)
  for width in widths {
    for height in heights {
      tab.resize(width, height)
      road = tab.bounding_box(css(".stage"))
      room = max(F64(width) - road.width, F64(height) - road.height)
      if min(width, height) > 480 and room >= 64.0 { continue }

      play.swipe_to(tab, "Resume", width, height)
      was = tab.bounding_box(css("#road"))
      play.swipe(tab, F64(width) / 2.0, 250.0, 0.0, -100.0)
      expect tab.bounding_box(css("#road")).y < was.y
      expect_no_change(tab)
    }
  }
}

test "a tap that slips sends a painter or calls one off, and with Scrub on it sets out no cone" {
  set_time_limit(3m)
  (width, height) = each((390, 800), (844, 390), (1024, 768))
  tab = open_paused(width, height)
  play.slide(tab, 200.0, 360.0, [(6.0, 0.0)])
  expect text(tab, ".painter small") == "Waiting for a job | Off to the west center line"
  expect text(tab, "#cone-count") == no_cones
  play.slide(tab, 200.0, 360.0, [(14.0, 0.0)])
  expect_no_change(tab)

  tab.tap("Scrub")
  play.slide(tab, 200.0, 360.0, [(10.0, 0.0)])
  expect tab.has_text(css(".toast"), "There's nothing to scrub.")
  expect_no_change(tab)
}

test "a tap that slips any way sets out a cone where the finger came down, or puts it back" {
  set_time_limit(3m)
  (width, height) = each((390, 800), (1024, 768))
  tab = open_paused(width, height)
  tab.scroll_by(css(".stage"), 400.0, 0.0)
  for slip in [(14.0, 0.0), (0.0, -14.0), (-8.4, 11.2)] {
    play.slide(tab, 900.0, 360.0, [slip])
    expect play.shows_cone(tab, 900.0, 360.0)
    play.slide(tab, 900.0, 360.0, [slip])
    expect text(tab, "#cone-count") == no_cones
  }
}

// Chromium only takes a touch over to scroll once it has gone 15 pixels.
test "on a phone, a touch that goes any further changes nothing, even if it comes back" {
  set_time_limit(3m)
  (width, height) = each((390, 800), (844, 390))
  tab = open_paused(width, height)
  for x in [200.0, 500.0] {
    play.slide(tab, x, 360.0, [(14.5, 0.0)])
    play.slide(tab, x, 360.0, [(14.5, 0.0), (0.0, 0.0)])
    play.slide(tab, x, 360.0, [(60.0, 0.0)])
    expect_no_change(tab)
  }
}

test "a finger drags a cone on a tablet, and so does a mouse in a window of a phone's size" {
  set_time_limit(3m)
  (width, height) = each((1024, 768), (768, 1024), (853, 533))
  tab = open_paused(width, height)
  play.tap(tab, 900.0, 360.0)
  play.touch(tab, 900.0, 360.0)
  play.move_finger(tab, 1000.0, 360.0)
  tab.finger_up()
  expect play.shows_cone(tab, 1000.0, 360.0)
  expect text(tab, "#cone-count") == "9 on the truck, 1 on the road"

  // This is under 14 of the screen's pixels.
  tab.resize(844, 390)
  play.grab(tab, 1000.0, 360.0)
  play.drop(tab, 985.0, 360.0)
  expect play.shows_cone(tab, 985.0, 360.0) and not play.shows_cone(tab, 1000.0, 360.0)
}
