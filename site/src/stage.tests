import test_tabs { TestColor, becomes_true, wait }
import ./play { color, open_game }

with test_tabs

test "the west light shows red over a waiting queue, which leaves when it turns green" {
  set_time_limit(2m)
  tab = open_game()
  expect color(tab, 346.0, 491.0).r == 255 and color(tab, 326.0, 491.0).g < 100

  // There's only bare asphalt here, unless a car's hood is over it.
  hoods = [385.0, 395.0, 425.0, 435.0].filter(y => color(tab, 345.0, y).r > 100)
  expect not hoods.is_empty()
  wait(3s)
  expect color(tab, 346.0, 491.0).r < 100 and color(tab, 326.0, 491.0).g > 200

  // Each look takes a frame, so this watches for six seconds.
  expect List.filled_by(24, _ => color(tab, 345.0, hoods[0])).any(seen => seen.r < 60)
}

test "a painter is drawn leaving for a job, which is tagged in that painter's color" {
  set_time_limit(2m)
  pink = TestColor { r: 255, g: 143, b: 196, a: 255 }
  tab = open_game()
  expect color(tab, 286.0, 504.0) == pink
  tab.click("Rosa")
  play.click(tab, 60.0, 360.0)
  wait(1s)
  expect color(tab, 286.0, 504.0) != pink and color(tab, 176.0, 360.0) == pink
}

test "a line that's left half painted counts down while it's wet" {
  set_time_limit(2m)
  tab = open_game()
  play.click(tab, 60.0, 360.0)
  wait(5s)
  tab.click("Call the drone")
  tab.click("Finish")
  expect play.text(tab, "#painted") == "0 of 12" and color(tab, 10.0, 362.5).r > 230

  // This is on the countdown's ring.
  expect color(tab, 182.0, 371.0).r > 200
}
