import test_tabs
import ./play { color, open_game }

with test_tabs

test "the old markings are drawn, and the repaved arm is bare" {
  tab = open_game()
  expect color(tab, 900.0, 362.5).r > 200
  expect color(tab, 100.0, 362.5).r < 70
}
