import test_tabs { open_tab }
import ./views/helpers { drawn_in }

with test_tabs

test "no run of clicks breaks the page" {
  set_time_limit(120s)
  open_tab("/").run_random_steps(80)
}

test "the mascot is 6174" { expect drawn_in(open_tab("/"), "h1") == "6174" }
