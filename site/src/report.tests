import test_tabs { BrowserTab, TestColor, becomes_true, css, wait }
import ./play { is_in_sight, no_cones, open_game, text, touch_screen }

with test_tabs

fn print_color(tab: BrowserTab, x: F64, y: F64) -> TestColor { play.color_on(tab, "#print", x, y) }

fn percent(tab: BrowserTab, selector: Str) -> Int {
  text(tab, selector).cut('%').0.to_int() else panic("not a number")
}

test "an untouched road scores nothing, and the next shift starts afresh" {
  set_time_limit(2m)
  tab = open_game()
  play.click(tab, 1000.0, 360.0)
  tab.click("Rosa")
  play.finish(tab)
  expect text(tab, "#score, .stamp, dd")
    == "0% like the plan | F | 0% | 0% | 0 of 12 | 0 | 0 | 0 | 0%"
  expect tab.is_disabled("Next: Lunch hour") and tab.is_disabled("Try again")
  wait(1s)
  tab.click("Next: Lunch hour")
  tab.click("Start the shift")
  expect text(tab, "#clock, #painted, #cone-count") == "5:00 | 0 of 23 | {no_cones}"
  expect tab.attribute("Rosa", "aria-pressed") == "false"
}

test "one clean marking of twelve scores 8%, and the picture shows just that one" {
  set_time_limit(3m)
  tab = open_game()
  play.click(tab, 60.0, 360.0)
  expect becomes_true(30s, () => text(tab, "#painted") == "1 of 12")
  expect becomes_true(2s, () => text(tab, "#resemblance, #lost") == "8% | 0%")

  // The line's countdown has a full ring at first, and the drone waits for it to run out.
  expect play.color(tab, 182.0, 371.0).r > 200
  tab.click("Call the drone")
  tab.click("Finish")
  wait(9s)
  expect tab.is_visible("The drone is waiting for the last paint to dry.")
  expect tab.is_disabled("Call the drone")
  expect play.color(tab, 182.0, 371.0).r < 70
  wait(6s)
  expect text(tab, "#score, dd") == "8% like the plan | 8% | 0% | 1 of 12 | 0 | 0 | 0 | 8%"
  expect print_color(tab, 200.0, 362.5).r > 230 and print_color(tab, 390.0, 371.0).r < 70

  tab.click(css("[role=tab]", text: "The plan"))
  expect print_color(tab, 390.0, 371.0).r > 230
  play.save_picture(tab)
  expect tab.downloads().size == 1
  expect tab.downloads()[0].body[1..4] == "PNG".bytes
}

test "an unguarded crosswalk is printed down the road, and the report counts the cost" {
  set_time_limit(3m)
  tab = open_game()
  for y in [280.0, 340.0, 385.0, 440.0] { play.click(tab, 390.0, y) }
  expect becomes_true(60s, () => text(tab, "#painted") == "4 of 12")
  wait(5s)
  (running, lost) = (percent(tab, "#resemblance"), percent(tab, "#lost"))
  expect lost > 0 and 25 <= running + lost <= 33
  play.finish(tab)
  expect 25 <= percent(tab, "#coverage") <= 33 and percent(tab, "#penalty") > 0
  expect percent(tab, "#score") == percent(tab, "#coverage") - percent(tab, "#penalty")
  expect text(tab, "#smeared") != "0" and text(tab, "#misled") != "0"

  // There's a print a turn of a wheel beyond the stripes, whichever way the traffic crossed them.
  expect List.filled_by(36, i => 4.0 + 3.0 * F64(i)).any(offset => {
    print_color(tab, 434.0, 360.0 + offset).r > 110
      or print_color(tab, 346.0, 360.0 - offset).r > 110
  })
}

test "cyclists who ride through the bike lane print a line that leads nobody astray" {
  set_time_limit(3m)
  tab = open_game()
  play.click(tab, 300.0, 462.0)
  play.click(tab, 300.0, 258.0)
  expect becomes_true(40s, () => text(tab, "#painted") == "2 of 12")
  play.finish(tab)
  expect text(tab, "#smeared") != "0" and text(tab, "#misled") == "0"
}

test "on a phone the report opens on the whole picture, which is saved at its full size" {
  set_time_limit(3m)
  screen = each(touch_screen(390, 664), touch_screen(390, 800), touch_screen(844, 390))
  tab = open_game(screen)
  play.swipe_to(tab, "Call the drone", screen)
  for button in ["Call the drone", "Finish"] { tab.tap(button) }
  wait(2s)
  expect is_in_sight(tab, css("#print"), screen)
  expect screen.width > screen.height or is_in_sight(tab, css("#score"), screen)
  expect tab.is_focused(css(".report"))

  play.swipe_to(tab, "Save the picture", screen)
  play.save_picture(tab)
  png = tab.downloads()[0].body
  expect png.be32(16) == 2160 and png.be32(20) == 1440
}

test "in any window, the report opens on the whole picture, and if it's upright, on the score" {
  set_time_limit(5m)
  tab = open_game(touch_screen(1280, 800))
  for (width, height) in [
    (320, 480), (568, 320), (704, 481), (896, 414), (897, 320), (853, 533), (768, 1024),
    (1366, 500),
  ] {
    screen = touch_screen(width, height)
    tab.resize(width, height)
    play.finish(tab)
    wait(1s)
    expect is_in_sight(tab, css("#print"), screen)
    expect width > height or is_in_sight(tab, css("#score"), screen)
    for button in ["Try again", "Start the shift"] { tab.click(button) }
  }
}
