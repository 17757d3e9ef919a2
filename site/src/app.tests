import test_tabs { becomes_true, css, wait }
import ./play { color, idle, no_cones, open_briefing, open_game, text }

with test_tabs

test "the old markings are drawn, and the repaved arm is bare" {
  set_time_limit(2m)
  tab = open_game()
  expect color(tab, 900.0, 362.5).r > 200
  expect color(tab, 100.0, 362.5).r < 70
}

test "nothing can be done, and no time is lost, before the shift starts" {
  set_time_limit(2m)
  tab = open_briefing()
  play.click(tab, 60.0, 360.0)
  play.click(tab, 540.0, 20.0)
  wait(3s)
  tab.click("Start the shift")
  expect text(tab, "#clock, #painted, #cone-count") == "4:00 | 0 of 12 | {no_cones}"
  expect text(tab, ".painter small") == idle
}

test "another work order has its own road, time and markings" {
  set_time_limit(2m)
  tab = open_briefing()
  tab.click("Rush hour")
  tab.click("Start the shift")
  expect text(tab, "#clock, #painted") == "7:00 | 0 of 45"
  expect color(tab, 900.0, 362.5).r < 70
}

test "a pause stops the clock, but not the cones" {
  set_time_limit(2m)
  tab = open_game()
  wait(2500ms)
  tab.click("Pause")
  wait(3s)
  play.click(tab, 1000.0, 360.0)
  expect text(tab, "#clock") == "3:58" and play.shows_cone(tab, 1000.0, 360.0)
  tab.click("Resume")
  wait(1250ms)
  expect text(tab, "#clock") == "3:57"
}

test "calling the drone early asks first, and the clock waits for the answer" {
  set_time_limit(2m)
  tab = open_game()
  tab.click("Call the drone")
  expect tab.has_text(css("dialog"), "Finish with 12 markings still to paint?")
  wait(3s)
  tab.click("Keep working")
  wait(1750ms)
  expect text(tab, "#clock") == "3:59"
}

test "a roadblock doesn't last, and its cones go back on the truck" {
  set_time_limit(3m)
  tab = open_game()
  tab.click("Pause")
  for y in [378.0, 418.0, 455.0] { play.click(tab, 1040.0, y) }
  expect text(tab, "#cone-count") == "7 on the truck, 3 on the road"
  tab.click("Resume")
  expect becomes_true(45s, () => text(tab, "#cone-count") == "8 on the truck, 2 on the road")

  // It's in the air first, and then in the eighth place on the truck.
  expect not play.shows_cone(tab, 215.0, 582.0)
  wait(1s)
  expect play.shows_cone(tab, 215.0, 582.0)
}

test "the sound stays off after a reload" {
  set_time_limit(2m)
  tab = open_briefing()
  expect tab.attribute("Sound", "aria-pressed") == "true"
  tab.click("Sound")
  tab.reload()
  expect tab.attribute("Sound", "aria-pressed") == "false"
}

test "a reload in the middle of a shift asks first" {
  set_time_limit(2m)
  tab = open_game()
  play.click(tab, 60.0, 360.0)
  tab.reload()
  expect tab.browser_messages() == ["Leave site?"]
}

// Two shifts in a row, and whether there's a shift or an unsaved picture to lose after each step.
table Step     | has_work: Bool {
  choose       | false
  start        | true
  pause        | true
  finish       | true
  save         | false
  try_again    | false
  start_again  | true
  finish_again | true
}

test "leaving the page asks first just when there's something to lose" {
  set_time_limit(3m)
  last = each(Step.all)
  tab = open_briefing()
  for step in Step.all[..Int(last) + 1] {
    match step {
      :choose => tab.click("Lunch hour")
      :start | :start_again => tab.click("Start the shift")
      :pause => tab.click("Pause")
      :finish | :finish_again => play.finish(tab)
      :save => play.save_picture(tab)
      :try_again => {
        wait(1s)
        tab.click("Try again")
      }
    }
  }

  tab.reload()
  expect tab.browser_messages().has("Leave site?") == last.has_work
}

test "on a phone or in a narrow window, the page fits, and taps set out cones and send painters" {
  set_time_limit(2m)
  tab = open_briefing(each(play.phone, play.narrow_window))
  expect not tab.overflows_horizontally(css("html"))
  tab.click("Start the shift")
  tab.click("Pause")

  // These are the center line and the middle of the map.
  for x in [94.0, 540.0] { play.tap(tab, x, 360.0) }
  expect text(tab, "#cone-count") == "9 on the truck, 1 on the road"
  expect tab.has_text(css(".painter"), "Off to the west center line")
  expect not tab.overflows_horizontally(css("html"))
}

test "random clicks and keys don't break the page" {
  set_time_limit(3m)
  open_game().run_random_steps(30)
}
