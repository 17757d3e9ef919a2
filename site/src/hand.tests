// Most of these put cones on the middle of the road, where no vehicle can be in the way.
import test_tabs { BrowserTab, css }
import ./game { Seeds }
import ./play { SeedOne, idle, no_cones, open_game, shows_cone, text }
import ./rules/plan { Plan }
import ./rules/roads { Arm }

with test_tabs, Seeds = SeedOne {}

test "a click sets out a cone from the truck, and a second click puts it back" {
  set_time_limit(2m)
  tab = open_game()
  expect shows_cone(tab, 194.0, 582.0)
  play.click(tab, 1000.0, 360.0)
  expect text(tab, "#cone-count") == "9 on the truck, 1 on the road"
  expect shows_cone(tab, 1000.0, 360.0) and not shows_cone(tab, 194.0, 582.0)
  expect tab.count(css(".rack .out")) == 1
  play.click(tab, 1004.0, 362.0)
  expect text(tab, "#cone-count") == no_cones
}

test "a cone is dragged from the truck, along the road and off it again" {
  set_time_limit(2m)
  tab = open_game()
  play.grab(tab, 250.0, 560.0)
  play.drop(tab, 1000.0, 360.0)
  play.grab(tab, 1000.0, 360.0)
  play.drop(tab, 940.0, 360.0)
  expect shows_cone(tab, 940.0, 360.0) and not shows_cone(tab, 1000.0, 360.0)
  expect text(tab, "#cone-count") == "9 on the truck, 1 on the road"
  play.grab(tab, 940.0, 360.0)
  play.drop(tab, 940.0, 100.0)
  expect text(tab, "#cone-count") == no_cones
}

test "dragging one of two cones leaves the other where it is" {
  set_time_limit(2m)
  tab = open_game()
  for x in [900.0, 1000.0] { play.click(tab, x, 360.0) }
  play.grab(tab, 1000.0, 360.0)
  play.drop(tab, 950.0, 360.0)
  expect [900.0, 950.0, 1000.0].map(x => shows_cone(tab, x, 360.0)) == [true, true, false]
}

test "a mouse that slips 7 pixels on chalk sends a painter, and one that goes 11 drags a cone" {
  set_time_limit(2m)
  tab = open_game()
  tab.click("Pause")
  orders = "Waiting for a job | Off to the west center line"
  play.grab(tab, 200.0, 360.0)
  play.drop(tab, 207.0, 360.0)
  expect text(tab, "#clock, #cone-count, .painter small") == "4:00 | {no_cones} | {orders}"
  play.grab(tab, 200.0, 360.0)
  play.drop(tab, 211.0, 360.0)
  expect shows_cone(tab, 211.0, 360.0)
  expect text(tab, "#cone-count, .painter small") == "9 on the truck, 1 on the road | {orders}"
}

test "an eleventh cone is refused, and all ten can be collected" {
  set_time_limit(2m)
  tab = open_game()
  for i in 0..11 { play.click(tab, 850.0 + 20.0 * F64(i), 360.0) }
  expect text(tab, "#cone-count") == "0 on the truck, 10 on the road"
  expect tab.has_text(css(".toast"), "The truck is out of cones.")
  tab.click("Collect all")
  expect text(tab, "#cone-count") == no_cones
}

test "a drag that's interrupted, or joined by a second finger, moves nothing" {
  set_time_limit(2m)
  tab = open_game()
  play.click(tab, 900.0, 360.0)
  play.touch(tab, 900.0, 360.0)
  play.move_finger(tab, 956.0, 360.0)
  play.touch(tab, 1012.0, 360.0, finger: 2)
  tab.finger_up(finger: 2)
  tab.cancel_touch()
  expect shows_cone(tab, 900.0, 360.0)
  play.click(tab, 1000.0, 360.0)
  expect text(tab, "#cone-count") == "8 on the truck, 2 on the road"
}

// This is on the west arrow's chalk.
fn tap_the_arrow(tab: BrowserTab) { play.tap(tab, 290.0, 385.0) }

test "on a phone or in a narrow window, Place cones lets a tap put a cone on chalk" {
  set_time_limit(3m)
  screen = each(play.phone, play.narrow_window)
  tab = open_game(screen)
  for part in ["Place cones", css(".stage")] { expect play.is_in_sight(tab, part, screen) }
  expect play.is_spot_in_sight(tab, 0.0, 0.0, screen)

  // With seed 1, no vehicle is on the arrow as the shift starts.
  tab.tap("Pause")
  tab.tap("Place cones")
  tap_the_arrow(tab)
  expect text(tab, "#cone-count") == "9 on the truck, 1 on the road"
  expect text(tab, ".painter small") == idle
  tap_the_arrow(tab)
  expect text(tab, "#cone-count") == no_cones

  tab.tap("Place cones")
  tap_the_arrow(tab)
  expect tab.has_text(css(".painter"), "the west arrow")
  expect text(tab, "#cone-count") == no_cones
}

type Input = mouse | finger | enter

test "while placing cones, every marking takes one or says why not, and no order changes" {
  set_time_limit(4m)
  input = each(Input.all)
  tab = open_game()
  tab.click("Pause")
  for (x, y) in [(60.0, 360.0), (100.0, 280.0)] { play.click(tab, x, y) }
  orders = text(tab, ".painter small")
  expect orders == "Off to the west bus stop | Off to the west center line"

  tab.click("Place cones")
  var placed = 0
  for marking in Plan([Arm.west]).markings {
    Vector { x, y } = marking.bounds.middle()
    play.point(tab, x, y)
    expect text(tab, "#hint") == "Placing cones. Click the road to set one out, even on chalk."
    match input {
      :mouse => play.click(tab, x, y)
      :finger => play.tap(tab, x, y)
      :enter => tab.press_in(css("#road"), "enter")
    }

    expect text(tab, ".painter small") == orders
    if text(tab, "#cone-count") == "9 on the truck, 1 on the road" {
      placed += 1
      tab.click("Collect all")
    } else {
      expect tab.has_text(css(".toast"), "There's a vehicle in the way.")
    }
  }

  expect placed >= 6
}

test "while placing cones, drags are as usual, and a press that began before sends nobody" {
  set_time_limit(2m)
  tab = open_game()
  play.grab(tab, 60.0, 360.0)
  tab.press_in("Place cones", "space")
  tab.pointer_up()
  expect tab.attribute("Place cones", "aria-pressed") == "true"
  expect text(tab, ".painter small") == idle

  play.grab(tab, 250.0, 560.0)
  play.drop(tab, 1000.0, 360.0)
  play.grab(tab, 1000.0, 360.0)
  play.drop(tab, 940.0, 360.0)
  expect shows_cone(tab, 940.0, 360.0) and not shows_cone(tab, 1000.0, 360.0)
  expect tab.attribute("Place cones", "aria-pressed") == "true"
}

test "turning Place cones on ends a drag, but turning Scrub on doesn't" {
  set_time_limit(2m)
  (toggle, goes_on) = each(("Place cones", false), ("Scrub", true))
  tab = open_game()
  play.grab(tab, 250.0, 560.0)
  play.point(tab, 900.0, 360.0)
  tab.press_in(toggle, "space")
  play.drop(tab, 1000.0, 360.0)
  expect shows_cone(tab, 1000.0, 360.0) == goes_on
}

test "if it's turned off during a press on chalk, Place cones still counts, but Scrub doesn't" {
  set_time_limit(2m)
  (toggle, panel) = each(
    ("Place cones", "9 on the truck, 1 on the road | {idle}"),
    ("Scrub", "{no_cones} | Waiting for a job | Off to the west center line"),
  )
  tab = open_game()
  tab.click(toggle)
  play.grab(tab, 60.0, 360.0)
  tab.press_in(toggle, "space")
  tab.pointer_up()
  expect text(tab, "#cone-count, .painter small") == panel
}

test "a cone that goes back on the truck while it's being dragged is dropped as a new one" {
  set_time_limit(2m)
  tab = open_game()
  play.click(tab, 900.0, 360.0)
  play.grab(tab, 900.0, 360.0)
  tab.press("x")
  play.drop(tab, 1000.0, 360.0)
  expect shows_cone(tab, 1000.0, 360.0)
  tab.press("z")
  expect text(tab, ".toast") == "Cone put back on the truck."
    and text(tab, "#cone-count") == no_cones
}
