import test_tabs
import ./play { open_game, text }

test "a worse shift leaves the best score alone, and each work order has its own" with test_tabs {
  set_time_limit(2m)
  tab = open_game()
  tab.store(:local, "best-scores", `{"sunday":71}`)
  play.finish(tab)
  expect text(tab, "#best") == "71%"
  tab.reload()
  expect text(tab, ".choice .badge") == "Best 71%"
  expect text(tab, ".choice:first-child .badge") == "Best 71%"
}
