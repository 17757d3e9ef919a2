import test_tabs { BrowserTab, css, wait }
import ./game { Seeds }
import ./play { Screen, SeedOne, text, touch_screen }

with test_tabs, Seeds = SeedOne {}

fn expect_nothing_hidden(tab: BrowserTab) {
  shown = tab.bounding_box(css(".toast"))
  controls = tab.bounding_boxes(css(":is(header, main, aside) button, #clock"))
  expect controls.all(control => not control.overlaps(shown))
}

fn expect_one_clear_notice(tab: BrowserTab, screen: Screen) {
  expect tab.count(css(".toast")) == 1 and play.is_in_sight(tab, css(".toast"), screen)
  expect_nothing_hidden(tab)
}

test "three quick presses of Undo take back three cones, and each shows one notice" {
  set_time_limit(3m)
  screen = each(touch_screen(390, 664), touch_screen(844, 390), play.desktop)
  tab = play.open_game(screen)
  tab.press("p")
  if screen.is_touch { play.swipe(tab, 370.0, 200.0, -350.0, 0.0) }
  for x in [900.0, 950.0, 1000.0] {
    if screen.is_touch { play.tap(tab, x, 360.0) } else { play.click(tab, x, 360.0) }
  }

  play.swipe_to(tab, "Undo", screen)
  button = tab.bounding_box("Undo")
  for on_truck in 8..=10 {
    if screen.is_touch { tab.tap("Undo") } else { tab.click("Undo") }
    wait(500ms)
    expect text(tab, "#cone-count") == "{on_truck} on the truck, {10 - on_truck} on the road"
    expect tab.bounding_box("Undo") == button
    expect_one_clear_notice(tab, screen)
  }

  // The last one has its own 3 seconds.
  wait(2400ms)
  expect tab.has_text(css(".toast"), "Cone put back on the truck.")
  wait(200ms)
  expect tab.count(css(".toast")) == 0
}

test "however far the page is scrolled, a notice is in sight and hides no button or clock" {
  set_time_limit(4m)
  screen = each(
    touch_screen(320, 568),
    touch_screen(390, 664),
    touch_screen(844, 390),
    touch_screen(932, 430),
  )
  tab = play.open_game(screen)
  tab.press("p")

  // These set out a cone and put it back, which leaves ten changes to undo.
  tab.press("right")
  for _ in 0..10 { tab.press("enter") }
  play.swipe_to(tab, "Resume", screen)
  for _ in 0..10 {
    (undo, was_in_sight) = (tab.bounding_box("Undo"), play.is_in_sight(tab, "Undo", screen))
    tab.press("z")
    wait(500ms)
    expect_one_clear_notice(tab, screen)
    expect not was_in_sight or tab.bounding_box("Undo") == undo
    play.swipe(tab, 160.0, 300.0, 0.0, -100.0)
    expect_nothing_hidden(tab)
  }
}

test "a tap or a click on a notice goes through to the road" {
  set_time_limit(3m)
  is_touch = each(true, false)
  tab = play.open_game(touch_screen(844, 390))
  tab.press("p")
  play.tap(tab, 900.0, 360.0)

  // With Scrub on, every spot gives an answer, even beyond the curb.
  for key in ["s", "z"] { tab.press(key) }
  wait(500ms)
  road = tab.bounding_box(css("#road"))
  (x, y) = play.spot_under(tab, css(".toast"))
  if is_touch { play.tap(tab, x, y) } else { play.click(tab, x, y) }

  // A step scrolls the page to get round whatever is in its way.
  expect tab.bounding_box(css("#road")) == road
  expect text(tab, ".toast") == "There's nothing to scrub. That square has no stray paint."
}
