import test_tabs { BrowserTab, css, wait }
import ./game { Seeds }
import ./play { SeedOne, text }

with test_tabs, Seeds = SeedOne {}

fn expect_one_clear_notice(tab: BrowserTab, width: Int, height: Int) {
  expect tab.count(css(".toast")) == 1 and play.is_in_sight(tab, css(".toast"), width, height)
  shown = tab.bounding_box(css(".toast"))
  controls = tab.bounding_boxes(css(":is(header, main, aside) button, #clock"))
  expect controls.all(control => not control.overlaps(shown))
}

test "three quick presses of Undo take back three cones, and each shows one notice" {
  set_time_limit(3m)
  (width, height, is_touch) = each((390, 664, true), (844, 390, true), (1280, 800, false))
  tab = if is_touch { play.open_touch_game(width, height) } else { play.open_game() }
  tab.press("p")
  if is_touch { play.swipe(tab, 370.0, 200.0, -350.0, 0.0) }
  for x in [900.0, 950.0, 1000.0] {
    if is_touch { play.tap(tab, x, 360.0) } else { play.click(tab, x, 360.0) }
  }

  play.swipe_to(tab, "Undo", width, height)
  button = tab.bounding_box("Undo")
  for on_truck in 8..=10 {
    if is_touch { tab.tap("Undo") } else { tab.click("Undo") }
    wait(500ms)
    expect text(tab, "#cone-count") == "{on_truck} on the truck, {10 - on_truck} on the road"
    expect tab.bounding_box("Undo") == button
    expect_one_clear_notice(tab, width, height)
  }

  // The last one has its own 3 seconds.
  wait(2400ms)
  expect tab.has_text(css(".toast"), "Cone put back on the truck.")
  wait(200ms)
  expect tab.count(css(".toast")) == 0
}
