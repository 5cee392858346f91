// The page as a whole. The tests of each of its rules are in page_tests/.
import test_tabs { open_tab }
import ./page_tests/helpers { spell }

with test_tabs

test "clicking and typing at random never breaks the page" {
  set_time_limit(120s)
  tab = open_tab("/")
  spell(tab, "poet")
  tab.run_random_steps(80)
}
