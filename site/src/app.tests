import test_tabs { css, open_tab }

test "the old markings are drawn, and the repaved arm is bare" with test_tabs {
  tab = open_tab("/")
  expect tab.color_at(css("#road"), 900.0, 362.0).r > 200
  expect tab.color_at(css("#road"), 100.0, 362.0).r < 70
}
