// The page as a whole. Each subject has its own tests in page_tests.
import test_tabs
import ./page_tests/helpers/opening { Silence, hexagon_link, open_game, open_link }
import ./speaker { Speaker }

with test_tabs, Speaker = Silence {}

test "no run of clicks, keys and reloads breaks the page" {
  set_time_limit(2m)
  tab = open_game()
  tab.click(each("Play", "Endless", "Studio"))
  tab.run_random_steps(60)
  expect tab.title() == "Thirty-One Slices"
}

test "no run of clicks, keys and reloads from a link breaks the page" {
  set_time_limit(2m)
  tab = open_link(hexagon_link())
  tab.run_random_steps(60)
  expect tab.title() == "Thirty-One Slices"
}
