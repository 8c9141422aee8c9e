// The page as a whole. Each subject has a .tests file of its own beside this one.
import test_tabs
import ./steps { begin_story, finish_with_hopes }

test "no run of clicks and reloads breaks the page" with test_tabs {
  set_time_limit(120s)
  tab = if each(true, false) { begin_story() } else { finish_with_hopes(:stays, :sold) }
  tab.run_random_steps(80)
}
