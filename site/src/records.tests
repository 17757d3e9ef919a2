import test_tabs { becomes_true, wait }
import ./game { Seeds }
import ./play { SeedOne, open_game, text }

with test_tabs, Seeds = SeedOne {}

test "a worse shift leaves the best score alone, and each work order has its own" {
  set_time_limit(2m)
  tab = open_game()
  tab.store(:local, "best-scores", `{"sunday":71}`)
  play.finish(tab)
  expect text(tab, "#best") == "71%"
  tab.reload()
  expect text(tab, ".choice .badge") == "Best 71%"
  expect text(tab, ".choice:first-child .badge") == "Best 71%"
}

test "a better shift replaces the best score, and the last work order has no next one" {
  set_time_limit(3m)
  tab = open_game()
  tab.store(:local, "best-scores", `{"sunday":3}`)
  play.click(tab, 60.0, 360.0)
  expect becomes_true(30s, () => text(tab, "#painted") == "1 of 12")
  play.finish(tab)
  expect text(tab, "#score, #best") == "8% like the plan | 8%"
  wait(1s)
  tab.click("Try again")
  expect text(tab, ".choice:first-child :is(strong, .badge)") == "Sunday morning | Best 8%"

  for button in ["Rush hour", "Start the shift"] { tab.click(button) }
  play.finish(tab)
  expect text(tab, ".report button") == "Save the picture | Try again"
}
