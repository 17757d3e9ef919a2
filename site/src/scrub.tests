// Scrubbing, as a player meets it.
import test_tabs { BrowserTab, TestColor, becomes_true, css, wait }
import ./game { Seeds }
import ./play { SeedOne, idle, no_cones, open_game, text }

with test_tabs, Seeds = SeedOne {}

// Sunday morning with seed 1 and no cones, paused at 2:30, when all its tracks are printed.
fn open_tracked_sunday() -> BrowserTab {
  tab = open_game()
  play.order_everything(tab)
  wait(90250ms)
  tab.press("p")
  expect text(tab, "#clock, #resemblance, #lost") == "2:30 | 58% | 39%"
  tab
}

fn toggles(tab: BrowserTab) -> Text {
  ["Place cones", "Scrub"]
    .filter(label => tab.attribute(label, "aria-pressed") == "true")
    .join(" | ")
}

// Resumes until the painters are done.
fn let_them_work(tab: BrowserTab) {
  tab.press("p")
  expect becomes_true(100s, () => text(tab, ".painter small") == idle)
  tab.press("p")
}

test "a click orders a square, and the water and the score follow the work" {
  set_time_limit(4m)
  tab = open_tracked_sunday()
  tab.click("Scrub")

  // There are only old markings here.
  play.click(tab, 930.0, 330.0)
  expect tab.has_text(css(".toast"), "There's nothing to scrub.")
  expect text(tab, "#cone-count, #water") == "{no_cones} | 12 left, 0 set aside, 0 used"

  play.click(tab, 450.0, 390.0)
  expect text(tab, "#water") == "11 left, 1 set aside, 0 used"
  expect tab.has_text(css(".painter"), "Off to scrub a square")
  tab.press("p")
  expect becomes_true(30s, () => tab.has_text(css(".painter"), "Scrubbing a square"))
  tab.press("p")
  let_them_work(tab)
  expect text(tab, "#resemblance, #lost, #water") == "61% | 36% | 11 left, 0 set aside, 1 used"

  play.point(tab, 510.0, 390.0)
  tab.press_in(css("#road"), "enter")
  let_them_work(tab)
  expect text(tab, "#resemblance, #cone-count") == "64% | {no_cones}"
}

// Whether the square has the dark label that its points are written on.
fn has_label(tab: BrowserTab, x: Int, y: Int, canvas: Str = "#road") -> Bool {
  play.color_on(tab, canvas, F64(x) + 17.0, F64(y) + 5.0)
    == TestColor { r: 27, g: 29, b: 35, a: 255 }
}

fn count_labels(tab: BrowserTab) -> Int {
  wait(250ms)
  List.filled_by(18 * 12, i => i).count(i => has_label(tab, i % 18 * 60, i / 18 * 60))
}

test "while Scrub is on, squares with stray paint show their points, and orders show their place" {
  set_time_limit(5m)
  tab = open_tracked_sunday()
  tab.press("s")
  expect count_labels(tab) == 41
  tab.press("2")
  for (x, y, points) in [(450.0, 390.0, "3.0"), (510.0, 390.0, "2.0"), (570.0, 450.0, "1.4")] {
    play.point(tab, x, y)
    expect text(tab, "#hint") == "Click to send Otis to scrub this square, for {points} points."
  }

  // Otis's badge and outline stay when Scrub is turned off, and the other outlines go.
  play.click(tab, 450.0, 390.0)
  play.point(tab, 800.0, 100.0)
  expect play.color(tab, 510.0, 418.0).g > 110
  tab.press("s")
  expect play.color(tab, 510.0, 418.0).g < 80 and not has_label(tab, 480, 360)
  expect play.color(tab, 462.0, 371.0) == TestColor { r: 98, g: 212, b: 255, a: 255 }
  expect play.color(tab, 450.0, 418.0).b > 150

  // With less stray paint left, each of the other squares is worth more.
  tab.press("s")
  let_them_work(tab)
  play.point(tab, 510.0, 390.0)
  expect text(tab, "#hint").ends_with("for 2.2 points.") and count_labels(tab) == 40
}

test "a square that's called off keeps its load only if the scrubbing has started" {
  set_time_limit(4m)
  tab = open_tracked_sunday()
  tab.press("s")
  for _ in 0..2 { play.click(tab, 450.0, 390.0) }
  expect text(tab, ".painter small, #water") == "{idle} | 12 left, 0 set aside, 0 used"

  play.click(tab, 450.0, 390.0)
  expect text(tab, "#hint") == "Click to call off this square."
  tab.press("p")
  expect becomes_true(30s, () => text(tab, "#resemblance") != "58%")
  tab.press("p")
  play.click(tab, 450.0, 390.0)
  expect text(tab, ".painter small, #water") == "{idle} | 11 left, 0 set aside, 1 used"
  expect text(tab, "#hint").contains("points") and not text(tab, "#hint").contains("3.0")

  play.click(tab, 450.0, 390.0)
  let_them_work(tab)
  expect text(tab, "#resemblance, #water") == "61% | 10 left, 0 set aside, 2 used"
  tab.click("Call the drone")
  expect becomes_true(2s, () => text(tab, "#score, #scrubbed") == "61% like the plan | 1")
}

test "twelve squares use all the water, and the report counts them and leaves out their notes" {
  set_time_limit(6m)
  tab = open_tracked_sunday()
  tab.press("s")
  for (x, y) in [
    (420, 360), (480, 360), (540, 420), (540, 240), (600, 420), (480, 300), (0, 240), (540, 300),
    (480, 420), (660, 420), (540, 120), (60, 240), (540, 60),
  ] {
    expect tab.count(css(".toast")) == 0
    play.click(tab, F64(x) + 30.0, F64(y) + 30.0)
  }

  expect tab.has_text(css(".toast"), "There's no water left")
  expect tab.texts(css(".painter small")).map(card => card.ends_with("then 5 more")) == [true, true]
  expect text(tab, "#water") == "0 left, 12 set aside, 0 used"
  let_them_work(tab)
  expect has_label(tab, 540, 60)
  tab.click("Call the drone")
  expect becomes_true(2s, () => tab.is_visible("Try again"))
  expect text(tab, "#score, #coverage, #scrubbed") == "79% like the plan | 97% | 12"
  expect not has_label(tab, 540, 60, canvas: "#print")
}

test "calling the drone with a square still ordered asks first, and the next shift starts afresh" {
  set_time_limit(4m)
  tab = open_tracked_sunday()
  for button in ["Otis", "Scrub"] { tab.click(button) }

  // A refused order doesn't use up the pick.
  for (x, y) in [(930.0, 330.0), (30.0, 270.0)] {
    expect tab.attribute("Otis", "aria-pressed") == "true"
    play.click(tab, x, y)
  }

  expect text(tab, ".painter small") == "Waiting for a job | Off to scrub a square"
  expect toggles(tab) == "Scrub" and tab.attribute("Otis", "aria-pressed") == "false"
  tab.click("Call the drone")
  expect tab.has_text(css("dialog"), "Finish with 1 square still to scrub?")
  tab.click("Finish")
  expect becomes_true(2s, () => text(tab, "#score, #scrubbed") == "58% like the plan | 0")
  wait(1s)
  tab.click("Try again")
  tab.click("Start the shift")
  expect text(tab, "#water") == "12 left, 0 set aside, 0 used" and toggles(tab) == ""
}

test "Scrub keeps a pick and a pick keeps Scrub, but Place cones and Scrub turn each other off" {
  set_time_limit(2m)
  tab = open_game()
  expect toggles(tab) == ""
  for (target, toggle, picked) in [
    ("Otis", "", "Otis"), ("Scrub", "Scrub", "Otis"), ("Rosa", "Scrub", "Rosa"),
    ("Rosa", "Scrub", ""), ("Otis", "Scrub", "Otis"), ("Scrub", "", "Otis"),
    ("Place cones", "Place cones", ""), ("Scrub", "Scrub", ""), ("Place cones", "Place cones", ""),
  ] {
    tab.click(target)
    expect toggles(tab) == toggle
    expect text(tab, ".painter[aria-pressed=true] strong") == picked
  }

  tab.press("s")
  expect toggles(tab) == "Scrub" and text(tab, ".toggle small") == "Off | On"
  tab.press("s")
  expect toggles(tab) == ""
}

test "with Scrub on, drags are as usual, a click puts a cone back, and no press orders paint" {
  set_time_limit(2m)
  tab = open_game()
  play.grab(tab, 60.0, 360.0)
  tab.press("s")
  tab.pointer_up()
  expect text(tab, ".painter small") == idle

  // These begin on the truck, a cone, the road and the grass.
  for (x, y, to) in [
    (250.0, 560.0, 1000.0), (1000.0, 360.0, 950.0), (800.0, 360.0, 900.0), (800.0, 100.0, 850.0),
  ] {
    play.grab(tab, x, y)
    play.drop(tab, to, 360.0)
  }

  expect [850.0, 900.0, 950.0, 1000.0].map(x => play.shows_cone(tab, x, 360.0))
    == [false, true, true, false]
  for x in [900.0, 950.0] { play.click(tab, x, 360.0) }
  expect text(tab, "#cone-count") == no_cones and toggles(tab) == "Scrub"
}

test "on a phone or in a narrow window, a tap on a track on chalk orders only its square" {
  set_time_limit(3m)
  screen = each(play.phone, play.narrow_window)
  tab = open_game(screen)

  // If the bike lane is painted now, a cyclist prints its green across the crosswalk's chalk.
  wait(10s)
  play.tap(tab, 300.0, 462.0)
  wait(20s)
  tab.press("p")
  track = play.color(tab, 385.0, 461.5)
  expect track.g > track.b + 20 and text(tab, "#painted") == "1 of 12"
  for toggle in ["Place cones", "Scrub"] { tab.tap(toggle) }
  expect toggles(tab) == "Scrub" and not tab.overflows_horizontally(css("html"))
  for part in ["Place cones", "Scrub", css("#hint"), css(".stage")] {
    expect play.is_in_sight(tab, part, screen)
  }

  play.tap(tab, 385.0, 462.0)
  orders = text(tab, ".painter small")
  expect orders.contains("Off to scrub a square") and orders.contains("Waiting for a job")
  expect text(tab, "#cone-count, #water") == "{no_cones} | 11 left, 1 set aside, 0 used"
  tab.tap("Place cones")
  expect toggles(tab) == "Place cones" and text(tab, ".painter small") == orders
  tab.click("Call the drone")
  expect tab.has_text(css("dialog"), "11 markings still to paint and 1 square still to scrub?")
}

test "Scrub is suggested once in each shift, as soon as 5 points are lost to tracks" {
  set_time_limit(4m)
  tab = open_game()
  for _ in 0..2 {
    play.order_everything(tab)

    // The mouse is on the truck, which has a hint of its own.
    play.point(tab, 250.0, 560.0)
    while ["0%", "1%", "2%", "3%", "4%"].has(text(tab, "#lost")) {
      expect not text(tab, "#hint").contains("Scrub")
      wait(1s)
    }

    expect text(tab, "#hint").contains("Turn on Scrub")
    wait(8s)
    expect text(tab, "#hint").contains("Turn on Scrub")
    wait(2s)
    expect not becomes_true(10s, () => text(tab, "#hint").contains("Scrub"))

    tab.click("Call the drone")
    if tab.is_visible("Finish") { tab.click("Finish") }
    expect becomes_true(15s, () => tab.is_visible("Try again"))
    wait(1s)
    for button in ["Try again", "Start the shift"] { tab.click(button) }
  }
}
