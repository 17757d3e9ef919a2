// Taps, swipes and drags, on phones and tablets.
import test_tabs { BrowserTab, css }
import ./game { Seeds }
import ./play { SeedOne, open_touch_game, text }

with test_tabs, Seeds = SeedOne {}

const idle = "Waiting for a job | Waiting for a job"
const no_cones = "10 on the truck, 0 on the road"

fn expect_no_change(tab: BrowserTab) {
  expect text(tab, "#cone-count, .painter small") == "{no_cones} | {idle}"
  expect tab.is_disabled("Undo")
}

test "on a phone held sideways, swipes on the road scroll to every control and change nothing" {
  set_time_limit(4m)
  (width, height) = each((844, 390), (800, 360), (932, 430))
  tab = open_touch_game(width, height)
  play.swipe_to(tab, "Pause", width, height)
  tab.tap("Pause")
  for down in [-100.0, 100.0] {
    was = tab.bounding_box(css("#road")).y
    play.swipe(tab, 300.0, 200.0, 0.0, down)
    expect (tab.bounding_box(css("#road")).y - was) / down > 0.5
  }

  for control in ["Call the drone", "Undo", "Resume"] { play.swipe_to(tab, control, width, height) }
  expect_no_change(tab)

  play.tap(tab, 900.0, 360.0)
  for control in ["Place cones", "Scrub", "Rosa", "Otis"] {
    play.swipe_to(tab, control, width, height)
    tab.tap(control)
    expect tab.attribute(control, "aria-pressed") == "true"
  }

  expect tab.is_enabled("Undo")
  for control in ["Undo", "Call the drone"] {
    play.swipe_to(tab, control, width, height)
    tab.tap(control)
  }

  expect text(tab, "#cone-count") == no_cones and tab.is_visible("Finish")
}

// These are on both sides of each size at which the layout changes.
const widths = [320, 704, 705, 800, 896, 897]
const heights = [320, 480, 481, 560, 800]

test "on any touch screen, a swipe on the road scrolls, or it's a tablet with room to swipe beside it" {
  set_time_limit(5m)
  tab = open_touch_game(390, 800)
  tab.tap("Pause")
  for width in widths {
    for height in heights {
      tab.resize(width, height)
      road = tab.bounding_box(css(".stage"))
      room = max(F64(width) - road.width, F64(height) - road.height)
      if min(width, height) > 480 and room >= 64.0 { continue }

      play.swipe_to(tab, "Resume", width, height)
      was = tab.bounding_box(css("#road"))
      play.swipe(tab, F64(width) / 2.0, 250.0, 0.0, -100.0)
      expect tab.bounding_box(css("#road")).y < was.y
      expect_no_change(tab)
    }
  }
}
